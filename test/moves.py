#!/usr/bin/env python3
"""Runs the built server with very many moves, and with the largest confirmations."""
from harness import Client, check_rows_are_in_files, run, seconds_for
from lines import DAY, LONGEST_CARRIER, booked, largest_confirmation, longest, moved, period, stamp

NAMES = sorted(f"P{n}" for n in range(40_000))


def book_everyone():
    Client("gateway").report([booked(name, DAY) for name in NAMES])


def move_everyone():
    """Every tenth train is then moved back."""
    check_rows_are_in_files()
    gateway = Client("gateway")
    gateway.report([moved(name, DAY, 2 * DAY) for name in NAMES])
    gateway.report([moved(name, 2 * DAY, DAY) for name in NAMES[::10]])


def check_everyone():
    operator = Client("operator")
    for number, names in [(1, NAMES[::10]), (2, NAMES)]:
        for request in [f"DUE {period(number * DAY)}", f"RESEND {period(number * DAY)} now"]:
            assert [line.split()[0] for line in operator.ask(request)] == names, request
            assert operator.slowest_page < 2


def move_largest_confirmation():
    """It has 1,000 submissions, and is moved through 100 times and then back to the first."""
    gateway, operator, name = Client("gateway"), Client("operator"), longest("moved")
    times = [3 * DAY + n for n in range(100)]
    gateway.report(largest_confirmation(name, 0, "1h", times[:1]))

    moves = [moved(name, old, new) for old, new in zip(times, times[1:] + times[:1])]
    for lines, listed, out_of_date in [(moves[:99], 1, 99), (moves[99:], 100, 100)]:
        slowest = max(seconds_for(lambda: gateway.report([line])) for line in lines)
        assert slowest < 2, f"a MOVED took {slowest:.1f} s"
        assert gateway.send([moved(name, times[0], 4 * DAY)]) == ["ERR full"]

        shown = operator.ask(f"SHOW {name}")
        assert len(shown[0].split(",")) == listed
        assert sum(line.startswith("moved ") for line in shown) == out_of_date
        assert operator.ask(f"DUE {period(3 * DAY)}") == shown[:1]
        assert set(operator.ask(f"RESEND {period(3 * DAY)} {stamp(DAY)}")) == {f"{shown[0]} avoid={LONGEST_CARRIER}"}
        assert operator.slowest_page < 2


# The server is killed after each step, so each reads what the last one saved.
for step in (book_everyone, move_everyone, check_everyone, move_largest_confirmation):
    run(step, memory="100M", ends_by_kill=True)
