#!/usr/bin/env python3
"""Runs the built server on real sockets: a busy spell, the largest confirmation, a carrier that
gives every message one identifier, kills, receipts that wait in the store's files, and more clients
than fit. BOOKINGS sets the size of the busy spell."""
import concurrent.futures
import itertools
import os
import random
import socket
import threading

from harness import DAY, PORT, TOKENS, Client, check_rows_are_in_files, run, seconds_for, server, stamp

BOOKINGS = int(os.environ.get("BOOKINGS", 10_000))
GATEWAYS = 4
CARRIERS = ["airtel", "bsnl", "jio", "vi"]
MAX_FILES = 256


def booking_reports(number):
    """A booking has three parts, and every 50th loses its last. Identifiers are 16 bits."""
    carrier = CARRIERS[number % 4]
    sent = number * DAY // 1_300_000
    departure = stamp(2 * DAY + number * 7919 % (60 * DAY))
    for part in (1, 2, 3):
        message_id = f"{(number // 4 * 3 + part) % 65_536:x}"
        stat = "UNDELIV" if part == 3 and number % 50 == 0 else "DELIVRD"
        yield f"SENT pnr{number} {departure} 1 {part}/3 {carrier} {message_id} {stamp(sent)}"
        yield f"RECEIPT {carrier} {message_id} {stat} {stamp(sent + 5)} {stamp(sent)}"


def run_gateway(index):
    client, rng = Client("gateway"), random.Random(index)
    for first in range(index * 100, BOOKINGS, GATEWAYS * 100):
        numbers = range(first, min(first + 100, BOOKINGS))
        lines = [line for number in numbers for line in booking_reports(number)]
        rng.shuffle(lines)
        client.report(lines)


def busy_spell():
    threads = [threading.Thread(target=run_gateway, args=(i,)) for i in range(GATEWAYS)]
    for thread in threads:
        thread.start()
    for thread in threads:
        thread.join()


def check_busy_spell():
    operator = Client("operator")
    lost = {f"pnr{number}" for number in range(0, BOOKINGS, 50)}
    due = operator.ask(f"DUE {stamp(0)} {stamp(70 * DAY)}")
    assert sorted(line.split()[0] for line in due) == sorted(lost), "the wrong bookings are due"

    carriers = operator.ask(f"CARRIERS {stamp(0)} {stamp(70 * DAY)}")
    figures = [dict(word.split("=") for word in line.split()[1:]) for line in carriers]
    assert sum(int(each["sent"]) for each in figures) == 3 * BOOKINGS
    assert sum(int(each["failed"]) for each in figures) == len(lost)


def largest_confirmation():
    name, label, at = "p" * 64, "l" * 64, stamp(100 * DAY)
    gateway, operator = Client("gateway"), Client("operator")
    gateway.report([f"SENT {name} {at} {label} {n % 255 + 1}/255 jio {n:064} {at}" for n in range(1000)])
    gateway.report([f"RECEIPT jio {n:064} DELIVRD {at} -" for n in range(254)])
    assert " pending " in operator.ask(f"SHOW {name}")[0]
    gateway.report([f"RECEIPT jio {254:064} DELIVRD {at} -"])
    assert " delivered " in operator.ask(f"SHOW {name}")[0]


def one_identifier():
    count, at = 10_000, 200 * DAY
    lines = []
    for n in range(count):
        lines.append(f"RECEIPT broken 0 DELIVRD {stamp(at + count - n)} -")
        lines.append(f"SENT zero{n} {stamp(at)} 1 1/1 broken 0 {stamp(at)}")
    Client("gateway").report(lines)
    operator = Client("operator")
    due = operator.ask(f"DUE {stamp(at)} {stamp(at + 1)}")
    assert len(due) == count and all(line.endswith("doubts=1") for line in due)
    assert sum(line.startswith("receipt") for line in operator.ask("DOUBTFUL broken")) == count


def due_behind_many_receipts():
    """A page of DUE is quick, however many receipts share its submissions' identifier. Receipts can
    be progress or dismissed, and may give the time of submission."""
    gateway, operator = Client("gateway"), Client("operator")
    kinds = itertools.product(["ENROUTE", "DELIVRD"], [False, True])
    for kind, (stat, is_dated) in enumerate(kinds):
        at = 210 * DAY + kind
        gateway.report([f"SENT s{kind}-{n} {stamp(at)} 1 1/1 slow {kind} {stamp(at)}" for n in range(100)])
        submitted = stamp(at) if is_dated else "-"
        receipts = [f"slow {kind} {stat} {stamp(at + n)} {submitted}" for n in range(10_000)]
        storing = seconds_for(lambda: gateway.report([f"RECEIPT {each}" for each in receipts]))
        if stat == "DELIVRD":
            operator.report([f"DISMISS {each}" for each in receipts])

        request = f"DUE {stamp(at)} {stamp(at + 1)}"
        assert [line.split()[-1] for line in operator.ask(request)] == ["doubts=0"] * 100
        reading = min(seconds_for(lambda: operator.ask(request)) for _ in range(3))
        assert reading < storing / 5, f"DUE took {reading:.3f} s, and storing {storing:.3f} s"


def check_takes_turns(client, lines):
    """Sends costly lines all at once, and checks that another gateway isn't kept waiting."""
    other, waits = Client("gateway"), []
    with concurrent.futures.ThreadPoolExecutor() as pool:
        running = pool.submit(seconds_for, lambda: client.report(lines))
        while not running.done():
            waits.append(seconds_for(lambda: other.report([f"BOOKED other {stamp(300 * DAY)}"])))
    whole = running.result()
    assert max(waits) < whole / 3, f"a report waited {max(waits):.2f} s, out of {whole:.2f} s"


def costly_batches():
    """Each of these commands takes a receipt from a submission, whose others are then read again."""
    at, gateway, operator = 220 * DAY, Client("gateway"), Client("operator")
    gateway.report([f"RECEIPT late 0 DELIVRD {stamp(at + n)} -" for n in range(10_000)])
    numbers = range(440, 120, -1)
    backlog = [f"SENT late{n} {stamp(at)} 1 1/1 late 0 {stamp(at + n)}" for n in numbers]
    gateway.report(backlog[:2])
    check_takes_turns(gateway, backlog[2:])

    receipt = f"late 0 DELIVRD {stamp(at + 440)} -"
    assigns = [f"ASSIGN {receipt} late{n} delhi/1 1 {stamp(at + n)}" for n in numbers]
    check_takes_turns(operator, assigns)

    # Batches that were saved in several changes have been run whole, and in order.
    due = {line.split()[0] for line in operator.ask(f"DUE {stamp(at)} {stamp(at + 1)}")}
    assert due == {f"late{n}" for n in numbers[:-1]}

    receipts = [f"late 0 DELIVRD {stamp(at + 500 + n)} -" for n in range(320)]
    operator.report([f"ASSIGN {each} late440 delhi/1 1 {stamp(at + 440)}" for each in receipts])
    check_takes_turns(operator, [f"DISMISS {each}" for each in receipts])


def receipts_in_files():
    """The proofs assume that the index of receipts misses none. A scene has too few rows to reach
    the store's files, so this tries it there, at both ends of the times that a receipt allows."""
    count, at, day = 20_000, 10 * DAY, f"{stamp(0)} {stamp(1)}"
    submitted = [stamp(at), "-"]
    earliest = [at - 120, at - 3 * DAY - 120]
    rounds = [
        ([f"RECEIPT jio {n} DELIVRD {stamp(at)} {submitted[n % 2]}" for n in range(count)], 0),
        ([f"SENT a{n} {stamp(0)} 1 1/1 jio {n} {stamp(earliest[n % 2])}" for n in range(count)], 0),
        ([f"SENT b{n} {stamp(0)} 1 1/1 jio {n} {stamp(at + 120)}" for n in range(count)], 2 * count),
    ]
    for lines, doubted in rounds:
        with server(data="files", memory="100M", ends_by_kill=True):
            Client("gateway").report(lines)
            due = Client("operator").ask(f"DUE {day}")
            assert len(due) == doubted and all(line.endswith("doubts=1") for line in due)
            check_rows_are_in_files("files")


def too_many_clients():
    """The server has too few files for everyone, and goes on serving those who are signed in."""
    gateway, admitted = Client("gateway"), []
    for _ in range(MAX_FILES):
        client = socket.create_connection(("127.0.0.1", PORT), timeout=120)
        client.sendall(f"AUTH operator {TOKENS['operator']}\n".encode())
        reply = client.makefile().readline()
        if reply != "OK\n":
            break
        admitted.append(client)
    assert reply == "ERR busy\n", f"client {len(admitted)} got {reply!r}"
    gateway.report([f"BOOKED crowded {stamp(300 * DAY)}"])


run(busy_spell, ends_by_kill=True)
run(check_busy_spell, largest_confirmation, one_identifier, due_behind_many_receipts, costly_batches)
receipts_in_files()
run(too_many_clients, max_files=MAX_FILES)
