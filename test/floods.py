#!/usr/bin/env python3
"""Runs the built server behind a carrier that gives very many receipts one identifier. Records of
sending have to get through, and an identifier that's only busy mustn't be taken for a flood."""
import itertools
import random

from harness import Client, run, seconds_for
from lines import (
    DAY, DEPARTURE, LONGEST_CARRIER, largest_confirmation, longest, longest_receipt, longest_sent, period, receipt,
    sent, stamp,
)


def flood(gateway, receipts):
    replies = gateway.send(receipts)
    assert set(replies[:1000]) == {"OK"} and set(replies) <= {"OK", "ERR full"}, set(replies)


def report_quickly(gateway, line):
    seconds = seconds_for(lambda: gateway.report([line]))
    assert seconds < 2, f"{line} took {seconds:.1f} s"


def every_message_is_zero():
    gateway, operator = Client("gateway"), Client("operator")
    receipts = [receipt("vi", 0, 1 + n) for n in range(250_000)]
    flood(gateway, receipts)
    for name in "PQ":
        report_quickly(gateway, sent(name, "vi", 0, 0))

    due = operator.ask(f"DUE {period(8 * DAY)}")
    assert due == [f"{name} {stamp(DEPARTURE)} pending attempts=1 doubts=1" for name in "PQ"], due
    gateway.report([receipts[0], receipt("vi", 1, 1)])


def busy_identifier():
    Client("gateway").report([receipt("bsnl", 7, 87 * n) for n in range(30_000)])


def reorder(lines, order, rng):
    if order == "shuffled":
        return rng.sample(lines, len(lines))
    return lines[::-1] if order == "newest first" else lines


ORDERS = ["oldest first", "newest first", "shuffled"]

# The done_at, submitted_at and stat of a flood's nth receipt. All fit a sending at 0.
FLOODS = {
    "one minute": lambda n: (n / 1000, None, "DELIVRD"),
    "three days": lambda n: (n * 6, None, ["ENROUTE", "EXPIRED"][n % 2]),
    "done over years": lambda n: (n * 3600, 0, "DELIVRD"),
    "each delivered earlier": lambda n: (DAY - n, n / 200 - 100, "DELIVRD"),
    "both kinds": lambda n: (n * 6, [0, None][n % 2], "DELIVRD"),
}


def floods_of_every_shape():
    """Each flood has the longest names, and is paired with the largest confirmation. Two more
    sendings then put every receipt in doubt."""
    gateway, operator, rng = Client("gateway"), Client("operator"), random.Random(1)
    gateway.report(largest_confirmation("large", 0, submissions=990))
    for kind, ((shape, nth), order) in enumerate(zip(FLOODS.items(), itertools.cycle(ORDERS))):
        message_id, rival = longest(f"flood{kind}"), f"rival{kind}"
        receipts = [longest_receipt(message_id, *nth(n)) for n in range(40_000)]
        flood(gateway, reorder(receipts, order, rng))
        print(f"{shape}, {order}", flush=True)
        report_quickly(gateway, longest_sent("large", message_id, 0, part="1/255"))
        for at in (121, 0):
            report_quickly(gateway, longest_sent(rival, message_id, at))

        shown = operator.ask(f"SHOW {longest('large')}") + operator.ask(f"SHOW {longest(rival)}")
        parts = [line.split() for line in shown if line.startswith(f"part 1 {LONGEST_CARRIER} {message_id}")]
        assert [words[-1] for words in parts] == ["awaiting"] * 3, parts


def a_thousand_a_day():
    """Each day's receipts come in a burst, and every other burst runs into the next day's."""
    gateway, rng = Client("gateway"), random.Random(2)
    times = [day * DAY + (n if day % 2 else DAY - 1 - n) for day in range(12) for n in range(1000)]
    for kind, (is_dated, order) in enumerate(itertools.product([False, True], ORDERS)):
        lines = [receipt("steady", kind, at, at - 5 if is_dated else None) for at in times]
        gateway.report(reorder(lines, order, rng))


run(every_message_is_zero, busy_identifier, floods_of_every_shape, a_thousand_a_day)
