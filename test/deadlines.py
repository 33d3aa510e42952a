#!/usr/bin/env python3
"""Runs the built server with very many submissions that have short validities."""
from harness import Client, resend, run, seconds_for
from lines import DAY, HOUR, booked, period, receipt, sent, stamp


def resend_among_live_confirmations():
    gateway, operator, names = Client("gateway"), Client("operator"), [f"P{n}" for n in range(1, 200_001)]
    gateway.report([sent(name, "jio", name.lower(), 0, "6h", departure=11 * DAY) for name in names])
    gateway.report([booked("Z", 11 * DAY + HOUR)])
    unsent = f"Z {stamp(11 * DAY + HOUR)} unsent attempts=0 doubts=0 avoid=-"
    assert resend(operator, f"{period(11 * DAY)} {stamp(2 * HOUR)}") == [unsent]

    overdue = [f"{name} {stamp(11 * DAY)} pending attempts=1 doubts=0 avoid=jio" for name in sorted(names)]
    assert resend(operator, f"{period(11 * DAY)} {stamp(6 * HOUR + 121)}") == overdue + [unsent]


def receipts_behind_expired_submissions():
    """A carrier gives every message one identifier, and all but two are past their deadlines. The
    proofs assume that the index of submissions misses none, so this also tries that on disk."""
    gateway, operator = Client("gateway"), Client("operator")
    uses = [(f"gone{n}", n / 1000, f"{n % 24 + 1}h") for n in range(60_000)]
    uses += [("first", 60, "4319m"), ("last", 3 * DAY + 120, "1m")]
    lines = [sent(name, "vi", 0, at, validity) for name, at, validity in uses]
    storing = seconds_for(lambda: gateway.report(lines))

    # These run from the earliest time that fits the last, to just past the deadline of the first.
    receipts = [receipt("vi", 0, 3 * DAY + n) for n in range(122)]
    pairing = seconds_for(lambda: gateway.report(receipts))
    listing = seconds_for(lambda: operator.ask("DOUBTFUL vi"))
    assert max(pairing, listing) < storing / 10, (pairing, listing, storing)

    assert [line.split()[1] for line in operator.ask("DOUBTFUL vi")] == ["vi", "first", "last"] * 121
    assert " delivered " in operator.ask("SHOW last")[0]


def longer_validity_behind_many_owners():
    """One report takes a receipt from as many submissions as can each have one of their own. Their
    confirmations are large enough for it to be saved in steps."""
    gateway, operator = Client("gateway"), Client("operator")
    times = range(0, 3 * DAY, 151)
    gateway.report([sent(f"own{at}", "bsnl", 0, at, "1m", departure=0) for at in times])
    for n in range(14):
        gateway.report([sent(f"own{at}", "bsnl", f"{at}-{n}", at, departure=0) for at in times])
    gateway.report([receipt("bsnl", 0, at + 30) for at in times])
    due = f"DUE {period(0, 1)}"
    assert operator.ask(due) == []

    gateway.report([sent("rival", "bsnl", 0, 0, "1m")])
    longer = [sent("rival", "bsnl", 0, 0, validity) for validity in ("", "6h")]
    seconds = seconds_for(lambda: gateway.report(longer))
    assert seconds < 2, f"the SENT took {seconds:.1f} s"
    assert [line.split()[-1] for line in operator.ask(due)] == ["doubts=1"] * len(times)


run(resend_among_live_confirmations, receipts_behind_expired_submissions, longer_validity_behind_many_owners)
