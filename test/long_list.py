#!/usr/bin/env python3
"""Each page of RESEND is quick among 200,000 undelivered confirmations, whether it lists one or all."""
from harness import Client, resend, run
from lines import DAY, HOUR, booked, period, sent, stamp


def resend_among_live_confirmations():
    gateway, operator, names = Client("gateway"), Client("operator"), [f"P{n}" for n in range(1, 200_001)]
    gateway.report([sent(name, "jio", name.lower(), 0, "6h", departure=11 * DAY) for name in names])
    gateway.report([booked("Z", 11 * DAY + HOUR)])
    unsent = f"Z {stamp(11 * DAY + HOUR)} unsent attempts=0 doubts=0 avoid=-"
    assert resend(operator, f"{period(11 * DAY)} {stamp(2 * HOUR)}") == [unsent]

    overdue = [f"{name} {stamp(11 * DAY)} pending attempts=1 doubts=0 avoid=jio" for name in sorted(names)]
    assert resend(operator, f"{period(11 * DAY)} {stamp(6 * HOUR + 121)}") == overdue + [unsent]


run(resend_among_live_confirmations)
