#!/usr/bin/env python3
"""Times RESEND in the built server, among the largest confirmations."""
from harness import DAY, Client, resend, run, stamp

HOUR = 3600


def resend_among_largest_confirmations():
    """Each has 100 departure times, so it's read 100 times. One has a part that was never sent."""
    gateway, operator = Client("gateway"), Client("operator")
    for first, parts in [(20, 255), (22, 254)]:
        name = f"{first:p>64}"
        for n in range(1000):
            part = f"{name} {stamp(first * DAY + n % 100)} {'l' * 64} {n % parts + 1}/255"
            gateway.report([f"SENT {part} {'c' * 32} {n:064} {stamp(0)} 1h"])

        period = f"{stamp(first * DAY)} {stamp((first + 1) * DAY)}"
        assert resend(operator, f"{period} {stamp(HOUR)}") == []
        assert {line.split()[0] for line in resend(operator, f"{period} {stamp(DAY)}")} == {name}


run(resend_among_largest_confirmations)
