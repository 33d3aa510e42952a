#!/usr/bin/env python3
"""The largest confirmation that the limits allow is delivered, moved and listed by RESEND."""
from harness import Client, resend, run, seconds_for
from lines import DAY, HOUR, LONGEST_CARRIER, largest_confirmation, longest, longest_receipt, moved, period, stamp


def deliver_largest_confirmation():
    name, at = longest("delivered"), 100 * DAY
    gateway, operator = Client("gateway"), Client("operator")
    gateway.report(largest_confirmation(name, at, departures=[at]))
    gateway.report([longest_receipt(n, at) for n in range(254)])
    assert " pending " in operator.ask(f"SHOW {name}")[0]
    gateway.report([longest_receipt(254, at)])
    assert " delivered " in operator.ask(f"SHOW {name}")[0]


def move_largest_confirmation():
    """It has 1,000 submissions, and is moved through 100 times and then back to the first."""
    gateway, operator, name = Client("gateway"), Client("operator"), longest("moved")
    times = [3 * DAY + n for n in range(100)]
    gateway.report(largest_confirmation(name, 0, "1h", times[:1]))

    moves = [moved(name, old, new) for old, new in zip(times, times[1:] + times[:1])]
    for lines, listed, out_of_date in [(moves[:99], 1, 99), (moves[99:], 100, 100)]:
        slowest = max(seconds_for(lambda: gateway.report([line])) for line in lines)
        assert slowest < 2, f"a MOVED took {slowest:.1f} s"
        assert gateway.send([moved(name, times[0], 4 * DAY)]) == ["ERR full"]

        shown = operator.ask(f"SHOW {name}")
        assert len(shown[0].split(",")) == listed
        assert sum(line.startswith("moved ") for line in shown) == out_of_date
        assert operator.ask(f"DUE {period(3 * DAY)}") == shown[:1]
        assert set(operator.ask(f"RESEND {period(3 * DAY)} {stamp(DAY)}")) == {f"{shown[0]} avoid={LONGEST_CARRIER}"}
        assert operator.slowest_page < 2


def resend_among_largest_confirmations():
    """Each has 100 departure times, so it's read 100 times. One has a part that was never sent."""
    gateway, operator = Client("gateway"), Client("operator")
    for start, parts_sent in [(20 * DAY, 255), (22 * DAY, 254)]:
        name = longest(f"resend{parts_sent}")
        gateway.report(largest_confirmation(name, 0, "1h", range(start, start + 100), parts_sent=parts_sent))
        assert resend(operator, f"{period(start)} {stamp(HOUR)}") == []
        assert {line.split()[0] for line in resend(operator, f"{period(start)} {stamp(DAY)}")} == {name}


run(deliver_largest_confirmation, data="deliver")
run(move_largest_confirmation, data="move", memory="100M")
run(resend_among_largest_confirmations, data="resend")
