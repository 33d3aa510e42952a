#!/usr/bin/env python3
"""Many clients at once: a busy spell that ends in a kill, gateways that have to take turns, and more
clients than fit. BOOKINGS sets the size of the busy spell."""
import concurrent.futures
import os
import random
import socket
import threading

from harness import PORT, TOKENS, Client, run, seconds_for
from lines import DAY, assign, booked, dismiss, period, receipt, sent

BOOKINGS = int(os.environ.get("BOOKINGS", 10_000))
GATEWAYS = 4
CARRIERS = ["airtel", "bsnl", "jio", "vi"]
MAX_FILES = 256


def booking_reports(number):
    """A booking has three parts, and every 50th loses its last. Identifiers are 16 bits."""
    carrier = CARRIERS[number % 4]
    at = number * DAY // 1_300_000
    departure = 2 * DAY + number * 7919 % (60 * DAY)
    for part in (1, 2, 3):
        message_id = f"{(number // 4 * 3 + part) % 65_536:x}"
        stat = "UNDELIV" if part == 3 and number % 50 == 0 else "DELIVRD"
        yield sent(f"pnr{number}", carrier, message_id, at, departure=departure, part=f"{part}/3")
        yield receipt(carrier, message_id, at + 5, at, stat)


def run_gateway(index):
    client, rng = Client("gateway"), random.Random(index)
    for first in range(index * 100, BOOKINGS, GATEWAYS * 100):
        numbers = range(first, min(first + 100, BOOKINGS))
        lines = [line for number in numbers for line in booking_reports(number)]
        rng.shuffle(lines)
        client.report(lines)


def busy_spell():
    threads = [threading.Thread(target=run_gateway, args=(i,)) for i in range(GATEWAYS)]
    for thread in threads:
        thread.start()
    for thread in threads:
        thread.join()


def check_busy_spell():
    operator = Client("operator")
    lost = {f"pnr{number}" for number in range(0, BOOKINGS, 50)}
    due = operator.ask(f"DUE {period(0, 70 * DAY)}")
    assert sorted(line.split()[0] for line in due) == sorted(lost), "the wrong bookings are due"

    carriers = operator.ask(f"CARRIERS {period(0, 70 * DAY)}")
    figures = [dict(word.split("=") for word in line.split()[1:]) for line in carriers]
    assert sum(int(each["sent"]) for each in figures) == 3 * BOOKINGS
    assert sum(int(each["failed"]) for each in figures) == len(lost)


def check_takes_turns(client, lines):
    """Sends costly lines all at once, and checks that another gateway isn't kept waiting."""
    other, waits = Client("gateway"), []
    with concurrent.futures.ThreadPoolExecutor() as pool:
        running = pool.submit(seconds_for, lambda: client.report(lines))
        while not running.done():
            waits.append(seconds_for(lambda: other.report([booked("other", 300 * DAY)])))
    whole = running.result()
    assert max(waits) < whole / 3, f"a report waited {max(waits):.2f} s, out of {whole:.2f} s"


def costly_batches():
    """Each of these commands takes a receipt from a submission, whose others are then read again."""
    at, gateway, operator = 220 * DAY, Client("gateway"), Client("operator")
    gateway.report([receipt("late", 0, at + n) for n in range(10_000)])
    numbers = range(440, 120, -1)
    backlog = [sent(f"late{n}", "late", 0, at + n, departure=at) for n in numbers]
    gateway.report(backlog[:2])
    check_takes_turns(gateway, backlog[2:])

    assigns = [assign(receipt("late", 0, at + 440), f"late{n}", at + n) for n in numbers]
    check_takes_turns(operator, assigns)

    # Batches that were saved in several changes have been run whole, and in order.
    due = {line.split()[0] for line in operator.ask(f"DUE {period(at, 1)}")}
    assert due == {f"late{n}" for n in numbers[:-1]}

    receipts = [receipt("late", 0, at + 500 + n) for n in range(320)]
    operator.report([assign(each, "late440", at + 440) for each in receipts])
    check_takes_turns(operator, [dismiss(each) for each in receipts])


def too_many_clients():
    """The server has too few files for everyone, and goes on serving those who are signed in."""
    gateway, admitted = Client("gateway"), []
    for _ in range(MAX_FILES):
        client = socket.create_connection(("127.0.0.1", PORT), timeout=120)
        client.sendall(f"AUTH operator {TOKENS['operator']}\n".encode())
        reply = client.makefile().readline()
        if reply != "OK\n":
            break
        admitted.append(client)
    assert reply == "ERR busy\n", f"client {len(admitted)} got {reply!r}"
    gateway.report([booked("crowded", 300 * DAY)])


run(busy_spell, ends_by_kill=True)
run(check_busy_spell, costly_batches)
run(too_many_clients, max_files=MAX_FILES)
