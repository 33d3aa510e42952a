#!/usr/bin/env python3
"""Sends the costliest records of sending that the limits allow, to one server in the least memory
that README.md allows. Every name is as long as it can be. Storing what they put in doubt takes
minutes, so run this by hand, in an empty folder:

    PORT=7000 PROGRAM=PROJECT/tmp/main PYTHONPATH=PROJECT/test PROJECT/slow/heaviest_sendings.py"""
import concurrent.futures

from harness import LEAST_MEMORY, Client, run, seconds_for
from lines import DEPARTURE, booked, longest, longest_receipt, longest_sent

TIMES = [DEPARTURE + n for n in range(100)]


def store_owner(gateway, message_id, at, times=1, submissions=1):
    """Stores a confirmation that's delivered by a receipt with no time of submission."""
    name = f"{message_id}-{at}"
    lines = [booked(longest(name), time) for time in TIMES[:times]]
    lines += [longest_sent(name, f"{name}-{n}", 0) for n in range(submissions - 1)]
    gateway.report(lines + [longest_sent(name, message_id, at, "1m"), longest_receipt(message_id, at + 29)])
    return name


def send_rival(message_id, owners):
    seconds = seconds_for(lambda: Client("gateway").report([longest_sent(f"{message_id}-rival", message_id, 0)]))
    print(f"a SENT behind {len(owners)} owners took {seconds:.1f} s", flush=True)
    operator = Client("operator")
    for name in owners:
        assert operator.ask(f"SHOW {longest(name)}")[0].endswith(" pending attempts=1 doubts=1"), name


def owners_with_floods_of_their_own():
    """An owner's status is worked out again from all of its receipts. These 7 million also leave the
    store's caches full for the next step."""
    gateway, owners = Client("gateway"), []
    for at in range(300, 701 * 300, 300):
        owners.append(store_owner(gateway, "own", at))
        gateway.report([longest_receipt("own", at + n / 1000, at, "ENROUTE") for n in range(10_000)])
    send_rival("own", owners)


def store_flood_and_owners(message_id, count, times, submissions):
    """The first owner has the rest of the 20,000 receipts, which no shorter validity leaves out. Those
    that give the time of submission each change the carrier's figures for another quarter hour."""
    gateway = Client("gateway")
    owners = [store_owner(gateway, message_id, 152 * k, times, submissions) for k in range(count)]
    gateway.report([longest_receipt(message_id, n / 1000) for n in range(10_000 - count)])
    gateway.report([longest_receipt(message_id, n * 900, 0) for n in range(10_000)])
    return owners


def floods_and_owners_at_once():
    shapes = [(1, 100, 1000), (25, 100, 1000), (1700, 100, 11), (1700, 100, 1), (1700, 1, 1), (200, 100, 100)]
    owners = {f"id{n}": store_flood_and_owners(f"id{n}", *shape) for n, shape in enumerate(shapes)}
    with concurrent.futures.ThreadPoolExecutor(len(shapes)) as pool:
        list(pool.map(send_rival, owners.keys(), owners.values()))


run(owners_with_floods_of_their_own, floods_and_owners_at_once, memory=LEAST_MEMORY)
