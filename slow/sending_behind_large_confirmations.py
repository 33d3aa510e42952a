#!/usr/bin/env python3
"""One SENT takes a receipt from each of 300 of the largest confirmations, which is more than one
change can save. Storing them takes minutes, so run this by hand, in an empty folder:

    PORT=7000 PROGRAM=PROJECT/tmp/main PYTHONPATH=PROJECT/test PROJECT/slow/sending_behind_large_confirmations.py"""
from harness import LEAST_MEMORY, Client, run
from lines import DAY, longest_receipt, longest_sent, period

OWNERS = 300


def store_owners():
    gateway = Client("gateway")
    for owner in range(OWNERS):
        at = 600 * owner
        gateway.report([longest_sent(owner, owner * 1000 + n, 0) for n in range(999)])
        gateway.report([longest_sent(owner, "shared", at, "1m")])
        gateway.report([longest_receipt("shared", at + 30)])


def send_rival():
    Client("gateway").report([longest_sent("rival", "shared", 0)])
    [figures] = Client("operator").ask(f"CARRIERS {period(0, 4 * DAY)}")
    assert " delivered=0 " in figures and f" doubtful_receipts={OWNERS} " in figures, figures


run(store_owners, send_rival, memory=LEAST_MEMORY)
