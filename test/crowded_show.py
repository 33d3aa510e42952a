#!/usr/bin/env python3
"""Times SHOW in the built server, for the largest confirmation behind a flood. Each submission's own
receipts come after thousands that are in doubt, and are found by the indexes in the store's files."""
from harness import Client, run
from lines import DAY, assign, receipt, sent

USES = range(1000)


def store():
    """One use in three is given a failure, and then one in two a delivery."""
    gateway, operator = Client("gateway"), Client("operator")
    gateway.report([sent("P", "vi", 0, n) for n in USES])
    gateway.report([delivery(n) for n in range(9000)])
    gateway.report([failure(n) for n in USES])
    operator.report([assign(failure(n), "P", n) for n in USES[::3]])
    operator.report([assign(delivery(8000 + n), "P", n) for n in USES[::2]])


def failure(n):
    return receipt("vi", 0, 2 * DAY + n, stat="EXPIRED")


def delivery(n):
    return receipt("vi", 0, DAY + n)


def show():
    operator = Client("operator")
    lines = operator.ask("SHOW P")[2:]
    assert operator.slowest_page < 2, f"SHOW took {operator.slowest_page:.1f} s"
    assert len(lines) == 22 * len(USES)
    for n in USES:
        _, *receipts, more = [line.split() for line in lines[22 * n : 22 * n + 22]]
        own = ["DELIVRD"] * (n % 2 == 0) + ["EXPIRED"] * (n % 3 == 0)
        expected = [("DELIVRD", "doubtful")] * (20 - len(own)) + [(stat, "assigned") for stat in own]
        assert [(words[3], words[6]) for words in receipts] == expected and more == ["more"], n


for step in (store, show):
    run(step, memory="100M", ends_by_kill=True)
