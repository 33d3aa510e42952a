#!/usr/bin/env python3
"""Moves and receipts are found again once they're in the store's files. The server is killed after each
step, so each reads what the last one saved."""
from harness import Client, check_rows_are_in_files, run, server
from lines import DAY, booked, moved, period, receipt, sent

NAMES = sorted(f"P{n}" for n in range(40_000))


def book_everyone():
    Client("gateway").report([booked(name, DAY) for name in NAMES])


def move_everyone():
    """Every tenth train is then moved back."""
    check_rows_are_in_files()
    gateway = Client("gateway")
    gateway.report([moved(name, DAY, 2 * DAY) for name in NAMES])
    gateway.report([moved(name, 2 * DAY, DAY) for name in NAMES[::10]])


def check_everyone():
    operator = Client("operator")
    for number, names in [(1, NAMES[::10]), (2, NAMES)]:
        for request in [f"DUE {period(number * DAY)}", f"RESEND {period(number * DAY)} now"]:
            assert [line.split()[0] for line in operator.ask(request)] == names, request
            assert operator.slowest_page < 2


def receipts_in_files():
    """The proofs assume that the index of receipts misses none. A scene has too few rows to reach
    the store's files, so this tries it there, at both ends of the times that a receipt allows."""
    count, at = 20_000, 10 * DAY
    submitted = [at, None]
    earliest = [at - 120, at - 3 * DAY - 120]
    rounds = [
        ([receipt("jio", n, at, submitted[n % 2]) for n in range(count)], 0),
        ([sent(f"a{n}", "jio", n, earliest[n % 2], departure=0) for n in range(count)], 0),
        ([sent(f"b{n}", "jio", n, at + 120, departure=0) for n in range(count)], 2 * count),
    ]
    for lines, doubted in rounds:
        with server(data="files", memory="100M", ends_by_kill=True):
            Client("gateway").report(lines)
            due = Client("operator").ask(f"DUE {period(0, 1)}")
            assert len(due) == doubted and all(line.endswith("doubts=1") for line in due)
            check_rows_are_in_files("files")


for step in (book_everyone, move_everyone, check_everyone):
    run(step, memory="100M", ends_by_kill=True)
receipts_in_files()
