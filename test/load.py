#!/usr/bin/env python3
"""Runs the built server on real sockets: a busy spell, the largest confirmation, a carrier that
gives every message one identifier, kills, receipts that wait in the store's files, and more clients
than fit. BOOKINGS sets the size of the busy spell."""
import concurrent.futures
import itertools
import os
import random
import socket
import threading

from harness import PORT, TOKENS, Client, check_rows_are_in_files, run, seconds_for, server
from lines import DAY, assign, booked, dismiss, largest_confirmation, longest, longest_receipt, period, receipt, sent

BOOKINGS = int(os.environ.get("BOOKINGS", 10_000))
GATEWAYS = 4
CARRIERS = ["airtel", "bsnl", "jio", "vi"]
MAX_FILES = 256


def booking_reports(number):
    """A booking has three parts, and every 50th loses its last. Identifiers are 16 bits."""
    carrier = CARRIERS[number % 4]
    at = number * DAY // 1_300_000
    departure = 2 * DAY + number * 7919 % (60 * DAY)
    for part in (1, 2, 3):
        message_id = f"{(number // 4 * 3 + part) % 65_536:x}"
        stat = "UNDELIV" if part == 3 and number % 50 == 0 else "DELIVRD"
        yield sent(f"pnr{number}", carrier, message_id, at, departure=departure, part=f"{part}/3")
        yield receipt(carrier, message_id, at + 5, at, stat)


def run_gateway(index):
    client, rng = Client("gateway"), random.Random(index)
    for first in range(index * 100, BOOKINGS, GATEWAYS * 100):
        numbers = range(first, min(first + 100, BOOKINGS))
        lines = [line for number in numbers for line in booking_reports(number)]
        rng.shuffle(lines)
        client.report(lines)


def busy_spell():
    threads = [threading.Thread(target=run_gateway, args=(i,)) for i in range(GATEWAYS)]
    for thread in threads:
        thread.start()
    for thread in threads:
        thread.join()


def check_busy_spell():
    operator = Client("operator")
    lost = {f"pnr{number}" for number in range(0, BOOKINGS, 50)}
    due = operator.ask(f"DUE {period(0, 70 * DAY)}")
    assert sorted(line.split()[0] for line in due) == sorted(lost), "the wrong bookings are due"

    carriers = operator.ask(f"CARRIERS {period(0, 70 * DAY)}")
    figures = [dict(word.split("=") for word in line.split()[1:]) for line in carriers]
    assert sum(int(each["sent"]) for each in figures) == 3 * BOOKINGS
    assert sum(int(each["failed"]) for each in figures) == len(lost)


def deliver_largest_confirmation():
    name, at = longest("delivered"), 100 * DAY
    gateway, operator = Client("gateway"), Client("operator")
    gateway.report(largest_confirmation(name, at, departures=[at]))
    gateway.report([longest_receipt(n, at) for n in range(254)])
    assert " pending " in operator.ask(f"SHOW {name}")[0]
    gateway.report([longest_receipt(254, at)])
    assert " delivered " in operator.ask(f"SHOW {name}")[0]


def one_identifier():
    count, at = 10_000, 200 * DAY
    lines = []
    for n in range(count):
        lines.append(receipt("broken", 0, at + count - n))
        lines.append(sent(f"zero{n}", "broken", 0, at, departure=at))
    Client("gateway").report(lines)
    operator = Client("operator")
    due = operator.ask(f"DUE {period(at, 1)}")
    assert len(due) == count and all(line.endswith("doubts=1") for line in due)
    assert sum(line.startswith("receipt") for line in operator.ask("DOUBTFUL broken")) == count


def due_behind_many_receipts():
    """A page of DUE is quick, however many receipts share its submissions' identifier. Receipts can
    be progress or dismissed, and may give the time of submission."""
    gateway, operator = Client("gateway"), Client("operator")
    kinds = itertools.product(["ENROUTE", "DELIVRD"], [False, True])
    for kind, (stat, is_dated) in enumerate(kinds):
        at = 210 * DAY + kind
        gateway.report([sent(f"s{kind}-{n}", "slow", kind, at, departure=at) for n in range(100)])
        receipts = [receipt("slow", kind, at + n, at if is_dated else None, stat) for n in range(10_000)]
        storing = seconds_for(lambda: gateway.report(receipts))
        if stat == "DELIVRD":
            operator.report([dismiss(each) for each in receipts])

        request = f"DUE {period(at, 1)}"
        assert [line.split()[-1] for line in operator.ask(request)] == ["doubts=0"] * 100
        reading = min(seconds_for(lambda: operator.ask(request)) for _ in range(3))
        assert reading < storing / 5, f"DUE took {reading:.3f} s, and storing {storing:.3f} s"


def check_takes_turns(client, lines):
    """Sends costly lines all at once, and checks that another gateway isn't kept waiting."""
    other, waits = Client("gateway"), []
    with concurrent.futures.ThreadPoolExecutor() as pool:
        running = pool.submit(seconds_for, lambda: client.report(lines))
        while not running.done():
            waits.append(seconds_for(lambda: other.report([booked("other", 300 * DAY)])))
    whole = running.result()
    assert max(waits) < whole / 3, f"a report waited {max(waits):.2f} s, out of {whole:.2f} s"


def costly_batches():
    """Each of these commands takes a receipt from a submission, whose others are then read again."""
    at, gateway, operator = 220 * DAY, Client("gateway"), Client("operator")
    gateway.report([receipt("late", 0, at + n) for n in range(10_000)])
    numbers = range(440, 120, -1)
    backlog = [sent(f"late{n}", "late", 0, at + n, departure=at) for n in numbers]
    gateway.report(backlog[:2])
    check_takes_turns(gateway, backlog[2:])

    assigns = [assign(receipt("late", 0, at + 440), f"late{n}", at + n) for n in numbers]
    check_takes_turns(operator, assigns)

    # Batches that were saved in several changes have been run whole, and in order.
    due = {line.split()[0] for line in operator.ask(f"DUE {period(at, 1)}")}
    assert due == {f"late{n}" for n in numbers[:-1]}

    receipts = [receipt("late", 0, at + 500 + n) for n in range(320)]
    operator.report([assign(each, "late440", at + 440) for each in receipts])
    check_takes_turns(operator, [dismiss(each) for each in receipts])


def receipts_in_files():
    """The proofs assume that the index of receipts misses none. A scene has too few rows to reach
    the store's files, so this tries it there, at both ends of the times that a receipt allows."""
    count, at = 20_000, 10 * DAY
    submitted = [at, None]
    earliest = [at - 120, at - 3 * DAY - 120]
    rounds = [
        ([receipt("jio", n, at, submitted[n % 2]) for n in range(count)], 0),
        ([sent(f"a{n}", "jio", n, earliest[n % 2], departure=0) for n in range(count)], 0),
        ([sent(f"b{n}", "jio", n, at + 120, departure=0) for n in range(count)], 2 * count),
    ]
    for lines, doubted in rounds:
        with server(data="files", memory="100M", ends_by_kill=True):
            Client("gateway").report(lines)
            due = Client("operator").ask(f"DUE {period(0, 1)}")
            assert len(due) == doubted and all(line.endswith("doubts=1") for line in due)
            check_rows_are_in_files("files")


def too_many_clients():
    """The server has too few files for everyone, and goes on serving those who are signed in."""
    gateway, admitted = Client("gateway"), []
    for _ in range(MAX_FILES):
        client = socket.create_connection(("127.0.0.1", PORT), timeout=120)
        client.sendall(f"AUTH operator {TOKENS['operator']}\n".encode())
        reply = client.makefile().readline()
        if reply != "OK\n":
            break
        admitted.append(client)
    assert reply == "ERR busy\n", f"client {len(admitted)} got {reply!r}"
    gateway.report([booked("crowded", 300 * DAY)])


run(busy_spell, ends_by_kill=True)
run(check_busy_spell, deliver_largest_confirmation, one_identifier, due_behind_many_receipts, costly_batches)
receipts_in_files()
run(too_many_clients, max_files=MAX_FILES)
