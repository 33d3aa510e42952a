#!/usr/bin/env python3
"""Runs the built server with a busy identifier that has many different validities."""
import concurrent.futures
import time

from harness import DEPARTURE, TEN_AM, Client, march, seconds_for, start_server, stop_server, timed


def sendings(carrier, uses):
    """Each use is a time in seconds and a validity in minutes."""
    return [
        f"SENT P{n} {DEPARTURE} 1 1/1 {carrier} 0 {march(TEN_AM + at)} {validity}m"
        for n, (at, validity) in enumerate(uses)
    ]


def receipts(carrier, times):
    return [f"RECEIPT {carrier} 0 DELIVRD {march(TEN_AM + at)} -" for at in times]


def count_doubtful(operator, carrier):
    return sum(line.startswith("receipt ") for line in operator.ask(f"DOUBTFUL {carrier}"))


def a_thousand_a_day():
    gateway, operator, uses = Client("gateway"), Client("operator"), range(6951)
    gateway.report(sendings("vi", [(87 * n, 7 * n % 1440 + 1) for n in uses]))
    lines = receipts("vi", [87 * n + 5 for n in uses])
    pairing = seconds_for(lambda: gateway.report(lines))
    listing = seconds_for(lambda: operator.ask("DOUBTFUL vi"))
    print(f"the receipts took {pairing:.1f} s, and the list {listing:.1f} s", flush=True)
    assert pairing < 10 and listing < 10
    assert count_doubtful(operator, "vi") == len(uses)


def every_three_seconds():
    gateway, operator, uses = Client("gateway"), Client("operator"), range(201_600)
    gateway.report(sendings("vi", [(3 * n, 7 * n % 4320 + 1) for n in uses]))
    gateway.report(receipts("vi", [3 * n + 5 for n in uses[-100:]]))

    def read_page():
        assert count_doubtful(operator, "vi") == 100
        assert operator.slowest_page < 2, f"the page took {operator.slowest_page:.1f} s"

    def send_steadily(other):
        for n in range(200):
            other.report([f"BOOKED other{n} {DEPARTURE}"])
            time.sleep(0.01)

    read_page()
    with concurrent.futures.ThreadPoolExecutor() as pool:
        sending = pool.submit(send_steadily, Client("gateway"))
        while not sending.done():
            read_page()
            time.sleep(0.1)
        sending.result()


for step in (a_thousand_a_day, every_three_seconds):
    server = start_server(data=step.__name__)
    try:
        timed(step)
        stop_server(server)
    finally:
        server.kill()
