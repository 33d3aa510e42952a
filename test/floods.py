#!/usr/bin/env python3
"""Runs the built server behind a carrier that gives very many receipts one identifier. Records of
sending have to get through, and an identifier that's only busy mustn't be taken for a flood."""
import itertools
import random

from harness import DAY, DEPARTURE, TEN_AM, Client, march, run, seconds_for, stamp


def flood(gateway, receipts):
    replies = gateway.send(receipts)
    assert set(replies[:1000]) == {"OK"} and set(replies) <= {"OK", "ERR full"}, set(replies)


def report_quickly(gateway, line):
    seconds = seconds_for(lambda: gateway.report([line]))
    assert seconds < 2, f"{line} took {seconds:.1f} s"


def every_message_is_zero():
    gateway, operator = Client("gateway"), Client("operator")
    receipts = [f"RECEIPT vi 0 DELIVRD {march(TEN_AM + 1 + n)} -" for n in range(250_000)]
    flood(gateway, receipts)
    for name in "PQ":
        report_quickly(gateway, f"SENT {name} {DEPARTURE} 1 1/1 vi 0 {march(TEN_AM)}")

    due = operator.ask(f"DUE {march(8 * DAY)} {march(9 * DAY)}")
    assert due == [f"{name} {DEPARTURE} pending attempts=1 doubts=1" for name in "PQ"], due
    gateway.report([receipts[0], f"RECEIPT vi 1 DELIVRD {march(TEN_AM + 1)} -"])


def busy_identifier():
    Client("gateway").report([f"RECEIPT bsnl 7 DELIVRD {march(87 * n)} -" for n in range(30_000)])


def receipt(carrier, message_id, stat, done, submitted):
    submitted_at = "-" if submitted is None else stamp(submitted)
    return f"RECEIPT {carrier} {message_id} {stat} {stamp(done)} {submitted_at}"


def reorder(lines, order, rng):
    if order == "shuffled":
        return rng.sample(lines, len(lines))
    return lines[::-1] if order == "newest first" else lines


ORDERS = ["oldest first", "newest first", "shuffled"]

# The stat, done_at and submitted_at of a flood's nth receipt. All fit a sending at 0.
FLOODS = {
    "one minute": lambda n: ("DELIVRD", n / 1000, None),
    "three days": lambda n: (["ENROUTE", "EXPIRED"][n % 2], n * 6, None),
    "done over years": lambda n: ("DELIVRD", n * 3600, 0),
    "each delivered earlier": lambda n: ("DELIVRD", DAY - n, n / 200 - 100),
    "both kinds": lambda n: ("DELIVRD", n * 6, [0, None][n % 2]),
}


def floods_of_every_shape():
    """Each flood has the longest names, and is paired with the largest confirmation. Two more
    sendings then put every receipt in doubt."""
    gateway, operator, rng = Client("gateway"), Client("operator"), random.Random(1)
    carrier, label, departure = "c" * 32, "l" * 64, stamp(9 * DAY)
    large = "p" * 64
    sent = f"SENT {large} {departure} {label}"
    gateway.report([f"{sent} {n % 255 + 1}/255 jio {n:064} {stamp(0)}" for n in range(990)])
    for kind, ((shape, nth), order) in enumerate(zip(FLOODS.items(), itertools.cycle(ORDERS))):
        message_id, rival = f"{kind:064}", f"{kind:r>64}"
        receipts = [receipt(carrier, message_id, *nth(n)) for n in range(40_000)]
        flood(gateway, reorder(receipts, order, rng))
        print(f"{shape}, {order}", flush=True)
        report_quickly(gateway, f"{sent} 1/255 {carrier} {message_id} {stamp(0)}")
        for at in (121, 0):
            line = f"SENT {rival} {departure} {label} 1/1 {carrier} {message_id} {stamp(at)}"
            report_quickly(gateway, line)

        shown = operator.ask(f"SHOW {large}") + operator.ask(f"SHOW {rival}")
        parts = [line.split() for line in shown if line.startswith(f"part 1 {carrier} {message_id}")]
        assert [words[-1] for words in parts] == ["awaiting"] * 3, parts


def a_thousand_a_day():
    """Each day's receipts come in a burst, and every other burst runs into the next day's."""
    gateway, rng = Client("gateway"), random.Random(2)
    times = [day * DAY + (n if day % 2 else DAY - 1 - n) for day in range(12) for n in range(1000)]
    for kind, (is_dated, order) in enumerate(itertools.product([False, True], ORDERS)):
        lines = [receipt("steady", kind, "DELIVRD", at, at - 5 if is_dated else None) for at in times]
        gateway.report(reorder(lines, order, rng))


run(every_message_is_zero, busy_identifier, floods_of_every_shape, a_thousand_a_day)
