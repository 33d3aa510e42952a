#!/usr/bin/env python3
"""One SENT takes a receipt from each of 300 of the largest confirmations, which is more than one
change can save. Storing them takes minutes, so run this by hand, in an empty folder:

    PORT=7000 PROGRAM=PROJECT/tmp/main PYTHONPATH=PROJECT/test PROJECT/slow/large_owners.py"""
from harness import DAY, LEAST_MEMORY, Client, run, stamp

OWNERS = 300
CARRIER, SHARED_ID = "c" * 32, "i" * 64


def store_owners():
    gateway = Client("gateway")
    for owner in range(OWNERS):
        sent, at = f"SENT {owner:p>64} {stamp(9 * DAY)} {'l' * 64} 1/1 {CARRIER}", 600 * owner
        gateway.report([f"{sent} {owner * 1000 + n:064} {stamp(0)}" for n in range(999)])
        gateway.report([f"{sent} {SHARED_ID} {stamp(at)} 1m"])
        gateway.report([f"RECEIPT {CARRIER} {SHARED_ID} DELIVRD {stamp(at + 30)} -"])


def send_rival():
    Client("gateway").report([f"SENT rival {stamp(0)} 1 1/1 {CARRIER} {SHARED_ID} {stamp(0)}"])
    [figures] = Client("operator").ask(f"CARRIERS {stamp(0)} {stamp(4 * DAY)}")
    assert " delivered=0 " in figures and f" doubtful_receipts={OWNERS} " in figures, figures


run(store_owners, send_rival, memory=LEAST_MEMORY)
