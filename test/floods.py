#!/usr/bin/env python3
"""A carrier gives very many receipts one identifier. Records of sending have to get through, DUE and SHOW
have to stay quick, and an identifier that's only busy mustn't be taken for a flood."""
import itertools
import random

from harness import Client, run, seconds_for
from lines import (
    DAY, DEPARTURE, LONGEST_CARRIER, assign, dismiss, largest_confirmation, longest, longest_receipt, longest_sent,
    period, receipt, sent, stamp,
)


def flood(gateway, receipts):
    replies = gateway.send(receipts)
    assert set(replies[:1000]) == {"OK"} and set(replies) <= {"OK", "ERR full"}, set(replies)


def report_quickly(gateway, line):
    seconds = seconds_for(lambda: gateway.report([line]))
    assert seconds < 2, f"{line} took {seconds:.1f} s"


def every_message_is_zero():
    gateway, operator = Client("gateway"), Client("operator")
    receipts = [receipt("vi", 0, 1 + n) for n in range(250_000)]
    flood(gateway, receipts)
    for name in "PQ":
        report_quickly(gateway, sent(name, "vi", 0, 0))

    due = operator.ask(f"DUE {period(8 * DAY)}")
    assert due == [f"{name} {stamp(DEPARTURE)} pending attempts=1 doubts=1" for name in "PQ"], due
    gateway.report([receipts[0], receipt("vi", 1, 1)])


def busy_identifier():
    Client("gateway").report([receipt("bsnl", 7, 87 * n) for n in range(30_000)])


def reorder(lines, order, rng):
    if order == "shuffled":
        return rng.sample(lines, len(lines))
    return lines[::-1] if order == "newest first" else lines


ORDERS = ["oldest first", "newest first", "shuffled"]

# The done_at, submitted_at and stat of a flood's nth receipt. All fit a sending at 0.
FLOODS = {
    "one minute": lambda n: (n / 1000, None, "DELIVRD"),
    "three days": lambda n: (n * 6, None, ["ENROUTE", "EXPIRED"][n % 2]),
    "done over years": lambda n: (n * 3600, 0, "DELIVRD"),
    "each delivered earlier": lambda n: (DAY - n, n / 200 - 100, "DELIVRD"),
    "both kinds": lambda n: (n * 6, [0, None][n % 2], "DELIVRD"),
}


def floods_of_every_shape():
    """Each flood has the longest names, and is paired with the largest confirmation. Two more
    sendings then put every receipt in doubt."""
    gateway, operator, rng = Client("gateway"), Client("operator"), random.Random(1)
    gateway.report(largest_confirmation("large", 0, submissions=990))
    for kind, ((shape, nth), order) in enumerate(zip(FLOODS.items(), itertools.cycle(ORDERS))):
        message_id, rival = longest(f"flood{kind}"), f"rival{kind}"
        receipts = [longest_receipt(message_id, *nth(n)) for n in range(40_000)]
        flood(gateway, reorder(receipts, order, rng))
        print(f"{shape}, {order}", flush=True)
        report_quickly(gateway, longest_sent("large", message_id, 0, part="1/255"))
        for at in (121, 0):
            report_quickly(gateway, longest_sent(rival, message_id, at))

        shown = operator.ask(f"SHOW {longest('large')}") + operator.ask(f"SHOW {longest(rival)}")
        parts = [line.split() for line in shown if line.startswith(f"part 1 {LONGEST_CARRIER} {message_id}")]
        assert [words[-1] for words in parts] == ["awaiting"] * 3, parts


def a_thousand_a_day():
    """Each day's receipts come in a burst, and every other burst runs into the next day's."""
    gateway, rng = Client("gateway"), random.Random(2)
    times = [day * DAY + (n if day % 2 else DAY - 1 - n) for day in range(12) for n in range(1000)]
    for kind, (is_dated, order) in enumerate(itertools.product([False, True], ORDERS)):
        lines = [receipt("steady", kind, at, at - 5 if is_dated else None) for at in times]
        gateway.report(reorder(lines, order, rng))


def due_behind_many_receipts():
    """A page of DUE is quick, however many receipts share its submissions' identifier. Receipts can
    be progress or dismissed, and may give the time of submission."""
    gateway, operator = Client("gateway"), Client("operator")
    kinds = itertools.product(["ENROUTE", "DELIVRD"], [False, True])
    for kind, (stat, is_dated) in enumerate(kinds):
        at = 210 * DAY + kind
        gateway.report([sent(f"s{kind}-{n}", "slow", kind, at, departure=at) for n in range(100)])
        receipts = [receipt("slow", kind, at + n, at if is_dated else None, stat) for n in range(10_000)]
        storing = seconds_for(lambda: gateway.report(receipts))
        if stat == "DELIVRD":
            operator.report([dismiss(each) for each in receipts])

        request = f"DUE {period(at, 1)}"
        assert [line.split()[-1] for line in operator.ask(request)] == ["doubts=0"] * 100
        reading = min(seconds_for(lambda: operator.ask(request)) for _ in range(3))
        assert reading < storing / 5, f"DUE took {reading:.3f} s, and storing {storing:.3f} s"


USES = range(1000)


def failure(n):
    return receipt("vi", 0, 2 * DAY + n, stat="EXPIRED")


def delivery(n):
    return receipt("vi", 0, DAY + n)


def assign_behind_flood():
    """One confirmation uses an identifier 1,000 times. One use in three is given a failure, and then one
    in two a delivery. Those come after thousands of receipts that are in doubt."""
    gateway, operator = Client("gateway"), Client("operator")
    gateway.report([sent("P", "vi", 0, n) for n in USES])
    gateway.report([delivery(n) for n in range(9000)])
    gateway.report([failure(n) for n in USES])
    operator.report([assign(failure(n), "P", n) for n in USES[::3]])
    operator.report([assign(delivery(8000 + n), "P", n) for n in USES[::2]])


def show_behind_flood():
    """This follows a restart, so each use's own receipts are found by the indexes in the store's files."""
    operator = Client("operator")
    lines = operator.ask("SHOW P")[2:]
    assert operator.slowest_page < 2, f"SHOW took {operator.slowest_page:.1f} s"
    assert len(lines) == 22 * len(USES)
    for n in USES:
        _, *receipts, more = [line.split() for line in lines[22 * n : 22 * n + 22]]
        own = ["DELIVRD"] * (n % 2 == 0) + ["EXPIRED"] * (n % 3 == 0)
        expected = [("DELIVRD", "doubtful")] * (20 - len(own)) + [(stat, "assigned") for stat in own]
        assert [(words[3], words[6]) for words in receipts] == expected and more == ["more"], n


run(every_message_is_zero, busy_identifier, floods_of_every_shape, a_thousand_a_day)
run(due_behind_many_receipts, data="due")
for step in (assign_behind_flood, show_behind_flood):
    run(step, data="show", memory="100M", ends_by_kill=True)
