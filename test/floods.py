#!/usr/bin/env python3
"""Runs the built server behind a carrier that gives very many receipts one identifier. Records of
sending have to get through, and an identifier that's only busy mustn't be taken for a flood."""
import time

from harness import DAY, Client, seconds_for, start_server, stop_server, timed

TEN_AM = 10 * 3600


def march(seconds):
    """A time in India, counted from the start of 2027-03-01."""
    return time.strftime("%Y-%m-%dT%H:%M:%S+05:30", time.gmtime(1_803_859_200 + seconds))


DEPARTURE = march(8 * DAY + 18 * 3600 + 1800)


def flood(gateway, receipts):
    replies = gateway.send(receipts)
    assert set(replies[:1000]) == {"OK"} and set(replies) <= {"OK", "ERR full"}, set(replies)


def report_quickly(gateway, line):
    seconds = seconds_for(lambda: gateway.report([line]))
    assert seconds < 2, f"{line} took {seconds:.1f} s"


def every_message_is_zero():
    gateway, operator = Client("gateway"), Client("operator")
    receipts = [f"RECEIPT vi 0 DELIVRD {march(TEN_AM + 1 + n)} -" for n in range(250_000)]
    flood(gateway, receipts)
    for name in "PQ":
        report_quickly(gateway, f"SENT {name} {DEPARTURE} 1 1/1 vi 0 {march(TEN_AM)}")

    due = operator.ask(f"DUE {march(8 * DAY)} {march(9 * DAY)}")
    assert due == [f"{name} {DEPARTURE} pending attempts=1 doubts=1" for name in "PQ"], due
    gateway.report([receipts[0], f"RECEIPT vi 1 DELIVRD {march(TEN_AM + 1)} -"])


def busy_identifier():
    Client("gateway").report([f"RECEIPT bsnl 7 DELIVRD {march(87 * n)} -" for n in range(30_000)])


server = start_server()
try:
    for step in (every_message_is_zero, busy_identifier):
        timed(step)
    stop_server(server)
finally:
    server.kill()
