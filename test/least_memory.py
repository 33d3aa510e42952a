#!/usr/bin/env python3
"""Runs the built server in the least memory that README.md allows. A record of sending has to be
saved, however many receipts and confirmations it puts in doubt."""
from harness import LEAST_MEMORY, Client, run
from lines import DAY, DEPARTURE, LONGEST_CARRIER, booked, longest, longest_receipt, period, sent, stamp

SHARED_ID = longest("shared")
OWNERS = [longest(k) for k in range(1, 1701)]
IN_DOUBT = ["pending", "attempts=1", "doubts=1"]


def summary(operator, name):
    return operator.ask(f"SHOW {name}")[0].split()[2:]


def send_behind_flood():
    gateway = Client("gateway")
    gateway.report([sent("4521873690", LONGEST_CARRIER, SHARED_ID, 0)])
    for submitted in (None, 0):
        gateway.report([longest_receipt(SHARED_ID, n, submitted) for n in range(1, 10_001)])
    gateway.report([sent("4521873691", LONGEST_CARRIER, SHARED_ID, 0)])
    both_are_due()


def both_are_due():
    due = Client("operator").ask(f"DUE {period(8 * DAY)}")
    expected = [[name, stamp(DEPARTURE), *IN_DOUBT] for name in ("4521873690", "4521873691")]
    assert [line.split() for line in due] == expected


def send_behind_owners(receipts_each, dated_receipts, outcome):
    """Each owner has 100 departure times, which all go onto the list when it loses its receipts."""
    gateway, operator = Client("gateway"), Client("operator")
    times = [20 * DAY + 60 * n for n in range(100)]
    for k, name in enumerate(OWNERS, 1):
        at = 152 * k
        lines = [booked(name, time) for time in times]
        lines += [sent(name, LONGEST_CARRIER, SHARED_ID, at, "1m", times[0])]
        lines += [longest_receipt(SHARED_ID, at + 29 + n / 10) for n in range(receipts_each)]
        gateway.report(lines)
    gateway.report([longest_receipt(SHARED_ID, 1 + n, 0) for n in range(dated_receipts)])
    assert all(summary(operator, name)[0] == "delivered" for name in OWNERS)

    gateway.report([sent("Q", LONGEST_CARRIER, SHARED_ID, 0)])
    assert all(summary(operator, name) == IN_DOUBT for name in OWNERS)
    assert summary(operator, "Q") == outcome


def send_behind_many_owners():
    send_behind_owners(1, 0, IN_DOUBT)


def send_behind_many_owners_and_flood():
    send_behind_owners(5, 9_999, ["delivered", "attempts=1", "doubts=0"])


for data, step in [
    ("flood", send_behind_flood),
    ("flood", both_are_due),
    ("owners", send_behind_many_owners),
    ("both", send_behind_many_owners_and_flood),
]:
    run(step, data=data, memory=LEAST_MEMORY, ends_by_kill=True)
