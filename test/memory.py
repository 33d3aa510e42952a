#!/usr/bin/env python3
"""Runs the built server in the least memory that README.md allows. A record of sending has to be
saved, however many receipts and confirmations it puts in doubt."""
from harness import DAY, DEPARTURE, LEAST_MEMORY, TEN_AM, Client, march, run

SHARED = f"{'c' * 32} {'i' * 64}"
T = march(TEN_AM)
OWNERS = [f"{k:p>64}" for k in range(1, 1701)]
IN_DOUBT = ["pending", "attempts=1", "doubts=1"]


def summary(operator, name):
    return operator.ask(f"SHOW {name}")[0].split()[2:]


def send_behind_flood():
    gateway = Client("gateway")
    gateway.report([f"SENT 4521873690 {DEPARTURE} 1 1/1 {SHARED} {T}"])
    for submitted in ("-", T):
        gateway.report([f"RECEIPT {SHARED} DELIVRD {march(TEN_AM + n)} {submitted}" for n in range(1, 10_001)])
    gateway.report([f"SENT 4521873691 {DEPARTURE} 1 1/1 {SHARED} {T}"])
    both_are_due()


def both_are_due():
    due = Client("operator").ask(f"DUE {march(8 * DAY)} {march(9 * DAY)}")
    assert [line.split() for line in due] == [[name, DEPARTURE, *IN_DOUBT] for name in ("4521873690", "4521873691")]


def send_behind_owners(receipts_each, dated_receipts, outcome):
    """Each owner has 100 departure times, which all go onto the list when it loses its receipts."""
    gateway, operator = Client("gateway"), Client("operator")
    times = [march(20 * DAY + TEN_AM + 60 * n) for n in range(100)]
    for k, name in enumerate(OWNERS, 1):
        at = TEN_AM + 152 * k
        lines = [f"BOOKED {name} {time}" for time in times]
        lines += [f"SENT {name} {times[0]} 1 1/1 {SHARED} {march(at)} 1m"]
        lines += [f"RECEIPT {SHARED} DELIVRD {march(at + 29 + n / 10)} -" for n in range(receipts_each)]
        gateway.report(lines)
    gateway.report([f"RECEIPT {SHARED} DELIVRD {march(TEN_AM + 1 + n)} {T}" for n in range(dated_receipts)])
    assert all(summary(operator, name)[0] == "delivered" for name in OWNERS)

    gateway.report([f"SENT Q {DEPARTURE} 1 1/1 {SHARED} {T}"])
    assert all(summary(operator, name) == IN_DOUBT for name in OWNERS)
    assert summary(operator, "Q") == outcome


def send_behind_many_owners():
    send_behind_owners(1, 0, IN_DOUBT)


def send_behind_many_owners_and_flood():
    send_behind_owners(5, 9_999, ["delivered", "attempts=1", "doubts=0"])


for data, step in [
    ("flood", send_behind_flood),
    ("flood", both_are_due),
    ("owners", send_behind_many_owners),
    ("both", send_behind_many_owners_and_flood),
]:
    run(step, data=data, memory=LEAST_MEMORY, ends_by_kill=True)
