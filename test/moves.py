#!/usr/bin/env python3
"""Runs the built server with very many moves, and with the largest confirmations."""
from harness import DAY, Client, check_rows_are_in_files, run, seconds_for, stamp

NAMES = sorted(f"P{n}" for n in range(40_000))


def day(number):
    return f"{stamp(number * DAY)} {stamp((number + 1) * DAY)}"


def book_everyone():
    Client("gateway").report([f"BOOKED {name} {stamp(DAY)}" for name in NAMES])


def move_everyone():
    """Every tenth train is then moved back."""
    check_rows_are_in_files()
    gateway = Client("gateway")
    gateway.report([f"MOVED {name} {stamp(DAY)} {stamp(2 * DAY)}" for name in NAMES])
    gateway.report([f"MOVED {name} {stamp(2 * DAY)} {stamp(DAY)}" for name in NAMES[::10]])


def check_everyone():
    operator = Client("operator")
    for number, names in [(1, NAMES[::10]), (2, NAMES)]:
        for request in [f"DUE {day(number)}", f"RESEND {day(number)} now"]:
            assert [line.split()[0] for line in operator.ask(request)] == names, request
            assert operator.slowest_page < 2


def largest_confirmation():
    """It has 1,000 submissions, and is moved through 100 times and then back to the first."""
    gateway, operator, name = Client("gateway"), Client("operator"), "p" * 64
    times = [stamp(3 * DAY + n) for n in range(100)]
    attempt = f"{name} {times[0]} {'l' * 64}"
    gateway.report([f"SENT {attempt} {n % 255 + 1}/255 {'c' * 32} {n:064} {stamp(0)} 1h" for n in range(1000)])

    moves = [f"MOVED {name} {old} {new}" for old, new in zip(times, times[1:] + times[:1])]
    for lines, listed, moved in [(moves[:99], 1, 99), (moves[99:], 100, 100)]:
        slowest = max(seconds_for(lambda: gateway.report([line])) for line in lines)
        assert slowest < 2, f"a MOVED took {slowest:.1f} s"
        assert gateway.send([f"MOVED {name} {times[0]} {stamp(4 * DAY)}"]) == ["ERR full"]

        shown = operator.ask(f"SHOW {name}")
        assert len(shown[0].split(",")) == listed
        assert sum(line.startswith("moved ") for line in shown) == moved
        assert operator.ask(f"DUE {day(3)}") == shown[:1]
        assert set(operator.ask(f"RESEND {day(3)} {stamp(DAY)}")) == {f"{shown[0]} avoid={'c' * 32}"}
        assert operator.slowest_page < 2


# The server is killed after each step, so each reads what the last one saved.
for step in (book_everyone, move_everyone, check_everyone, largest_confirmation):
    run(step, memory="100M", ends_by_kill=True)
