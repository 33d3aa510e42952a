#!/usr/bin/env python3
"""Times RESEND in the built server, among the largest confirmations."""
from harness import Client, resend, run
from lines import DAY, HOUR, largest_confirmation, longest, period, stamp


def resend_among_largest_confirmations():
    """Each has 100 departure times, so it's read 100 times. One has a part that was never sent."""
    gateway, operator = Client("gateway"), Client("operator")
    for start, parts_sent in [(20 * DAY, 255), (22 * DAY, 254)]:
        name = longest(f"resend{parts_sent}")
        gateway.report(largest_confirmation(name, 0, "1h", range(start, start + 100), parts_sent=parts_sent))
        assert resend(operator, f"{period(start)} {stamp(HOUR)}") == []
        assert {line.split()[0] for line in resend(operator, f"{period(start)} {stamp(DAY)}")} == {name}


run(resend_among_largest_confirmations)
