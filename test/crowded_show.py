#!/usr/bin/env python3
"""Times SHOW in the built server, for the largest confirmation behind a flood. Each submission's own
receipts come after thousands that are in doubt, and are found by the indexes in the store's files."""
from harness import DAY, Client, run, stamp

USES = range(1000)


def store():
    """One use in three is given a failure, and then one in two a delivery."""
    gateway, operator = Client("gateway"), Client("operator")
    gateway.report([f"SENT P {stamp(9 * DAY)} 1 1/1 vi 0 {stamp(n)}" for n in USES])
    gateway.report([f"RECEIPT vi 0 DELIVRD {stamp(DAY + n)} -" for n in range(9000)])
    gateway.report([f"RECEIPT vi 0 EXPIRED {stamp(2 * DAY + n)} -" for n in USES])
    operator.report([f"ASSIGN {failure(n)} P delhi/1 1 {stamp(n)}" for n in USES[::3]])
    operator.report([f"ASSIGN {delivery(n)} P delhi/1 1 {stamp(n)}" for n in USES[::2]])


def failure(n):
    return f"vi 0 EXPIRED {stamp(2 * DAY + n)} -"


def delivery(n):
    return f"vi 0 DELIVRD {stamp(DAY + 8000 + n)} -"


def show():
    operator = Client("operator")
    lines = operator.ask("SHOW P")[2:]
    assert operator.slowest_page < 2, f"SHOW took {operator.slowest_page:.1f} s"
    assert len(lines) == 22 * len(USES)
    for n in USES:
        _, *receipts, more = [line.split() for line in lines[22 * n : 22 * n + 22]]
        own = ["DELIVRD"] * (n % 2 == 0) + ["EXPIRED"] * (n % 3 == 0)
        expected = [("DELIVRD", "doubtful")] * (20 - len(own)) + [(stat, "assigned") for stat in own]
        assert [(words[3], words[6]) for words in receipts] == expected and more == ["more"], n


for step in (store, show):
    run(step, memory="100M", ends_by_kill=True)
