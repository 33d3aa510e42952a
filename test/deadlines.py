#!/usr/bin/env python3
"""Runs the built server with very many submissions that have short validities."""
from harness import DAY, Client, resend, run, seconds_for, stamp

DEPARTURE = stamp(9 * DAY)
HOUR = 3600


def resend_among_live_confirmations():
    gateway, operator, names = Client("gateway"), Client("operator"), [f"P{n}" for n in range(1, 200_001)]
    gateway.report([f"SENT {name} {stamp(11 * DAY)} 1 1/1 jio {name.lower()} {stamp(0)} 6h" for name in names])
    gateway.report([f"BOOKED Z {stamp(11 * DAY + HOUR)}"])
    period = f"{stamp(11 * DAY)} {stamp(12 * DAY)}"
    unsent = "Z 2027-01-26T14:30:00+05:30 unsent attempts=0 doubts=0 avoid=-"
    assert resend(operator, f"{period} {stamp(2 * HOUR)}") == [unsent]

    overdue = [f"{name} 2027-01-26T13:30:00+05:30 pending attempts=1 doubts=0 avoid=jio" for name in sorted(names)]
    assert resend(operator, f"{period} {stamp(6 * HOUR + 121)}") == overdue + [unsent]


def receipts_behind_expired_submissions():
    """A carrier gives every message one identifier, and all but two are past their deadlines. The
    proofs assume that the index of submissions misses none, so this also tries that on disk."""
    gateway, operator = Client("gateway"), Client("operator")
    sent = [(f"gone{n}", n / 1000, f"{n % 24 + 1}h") for n in range(60_000)]
    sent += [("first", 60, "4319m"), ("last", 3 * DAY + 120, "1m")]
    lines = [f"SENT {name} {DEPARTURE} 1 1/1 vi 0 {stamp(at)} {validity}" for name, at, validity in sent]
    storing = seconds_for(lambda: gateway.report(lines))

    # These run from the earliest time that fits the last, to just past the deadline of the first.
    receipts = [f"RECEIPT vi 0 DELIVRD {stamp(3 * DAY + n)} -" for n in range(122)]
    pairing = seconds_for(lambda: gateway.report(receipts))
    listing = seconds_for(lambda: operator.ask("DOUBTFUL vi"))
    assert max(pairing, listing) < storing / 10, (pairing, listing, storing)

    assert [line.split()[1] for line in operator.ask("DOUBTFUL vi")] == ["vi", "first", "last"] * 121
    assert " delivered " in operator.ask("SHOW last")[0]


def longer_validity_behind_many_owners():
    """One report takes a receipt from as many submissions as can each have one of their own. Their
    confirmations are large enough for it to be saved in steps."""
    gateway, operator = Client("gateway"), Client("operator")
    times = range(0, 3 * DAY, 151)
    gateway.report([f"SENT own{at} {stamp(0)} 1 1/1 bsnl 0 {stamp(at)} 1m" for at in times])
    for n in range(14):
        gateway.report([f"SENT own{at} {stamp(0)} 1 1/1 bsnl {at}-{n} {stamp(at)}" for at in times])
    gateway.report([f"RECEIPT bsnl 0 DELIVRD {stamp(at + 30)} -" for at in times])
    due = f"DUE {stamp(0)} {stamp(1)}"
    assert operator.ask(due) == []

    rival = f"SENT rival {DEPARTURE} 1 1/1 bsnl 0 {stamp(0)}"
    gateway.report([f"{rival} 1m"])
    seconds = seconds_for(lambda: gateway.report([rival, f"{rival} 6h"]))
    assert seconds < 2, f"the SENT took {seconds:.1f} s"
    assert [line.split()[-1] for line in operator.ask(due)] == ["doubts=1"] * len(times)


run(resend_among_live_confirmations, receipts_behind_expired_submissions, longer_validity_behind_many_owners)
