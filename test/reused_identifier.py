#!/usr/bin/env python3
"""A carrier gives very many submissions one identifier. Pairing and DOUBTFUL have to stay quick and right,
whatever their validities."""
import concurrent.futures
import random
import time

from harness import Client, check_rows_are_in_files, run, seconds_for
from lines import DAY, booked, period, receipt, sent


def all_at_one_time():
    count, at = 10_000, 200 * DAY
    lines = []
    for n in range(count):
        lines.append(receipt("broken", 0, at + count - n))
        lines.append(sent(f"zero{n}", "broken", 0, at, departure=at))
    Client("gateway").report(lines)
    operator = Client("operator")
    due = operator.ask(f"DUE {period(at, 1)}")
    assert len(due) == count and all(line.endswith("doubts=1") for line in due)
    assert sum(line.startswith("receipt") for line in operator.ask("DOUBTFUL broken")) == count


def receipts_behind_expired_submissions():
    """A carrier gives every message one identifier, and all but two are past their deadlines. The
    proofs assume that the index of submissions misses none, so this also tries that on disk."""
    gateway, operator = Client("gateway"), Client("operator")
    uses = [(f"gone{n}", n / 1000, f"{n % 24 + 1}h") for n in range(60_000)]
    uses += [("first", 60, "4319m"), ("last", 3 * DAY + 120, "1m")]
    lines = [sent(name, "vi", 0, at, validity) for name, at, validity in uses]
    storing = seconds_for(lambda: gateway.report(lines))
    check_rows_are_in_files()

    # These run from the earliest time that fits the last, to just past the deadline of the first.
    receipts = [receipt("vi", 0, 3 * DAY + n) for n in range(122)]
    pairing = seconds_for(lambda: gateway.report(receipts))
    listing = seconds_for(lambda: operator.ask("DOUBTFUL vi"))
    assert max(pairing, listing) < storing / 10, (pairing, listing, storing)

    assert [line.split()[1] for line in operator.ask("DOUBTFUL vi")] == ["vi", "first", "last"] * 121
    assert " delivered " in operator.ask("SHOW last")[0]


def longer_validity_behind_many_owners():
    """One report takes a receipt from as many submissions as can each have one of their own. Their
    confirmations are large enough for it to be saved in steps."""
    gateway, operator = Client("gateway"), Client("operator")
    times = range(0, 3 * DAY, 151)
    gateway.report([sent(f"own{at}", "bsnl", 0, at, "1m", departure=0) for at in times])
    for n in range(14):
        gateway.report([sent(f"own{at}", "bsnl", f"{at}-{n}", at, departure=0) for at in times])
    gateway.report([receipt("bsnl", 0, at + 30) for at in times])
    due = f"DUE {period(0, 1)}"
    assert operator.ask(due) == []

    gateway.report([sent("rival", "bsnl", 0, 0, "1m")])
    longer = [sent("rival", "bsnl", 0, 0, validity) for validity in ("", "6h")]
    seconds = seconds_for(lambda: gateway.report(longer))
    assert seconds < 2, f"the SENT took {seconds:.1f} s"
    assert [line.split()[-1] for line in operator.ask(due)] == ["doubts=1"] * len(times)


def sendings(carrier, uses):
    """Each use is a time in seconds and a validity in minutes."""
    return [sent(f"P{n}", carrier, 0, at, f"{validity}m") for n, (at, validity) in enumerate(uses)]


def receipts(carrier, times):
    return [receipt(carrier, 0, at) for at in times]


def count_doubtful(operator, carrier):
    return sum(line.startswith("receipt ") for line in operator.ask(f"DOUBTFUL {carrier}"))


def a_thousand_a_day():
    gateway, operator, uses = Client("gateway"), Client("operator"), range(6951)
    gateway.report(sendings("vi", [(87 * n, 7 * n % 1440 + 1) for n in uses]))
    lines = receipts("vi", [87 * n + 5 for n in uses])
    pairing = seconds_for(lambda: gateway.report(lines))
    listing = seconds_for(lambda: operator.ask("DOUBTFUL vi"))
    print(f"the receipts took {pairing:.1f} s, and the list {listing:.1f} s", flush=True)
    assert pairing < 10 and listing < 10
    assert count_doubtful(operator, "vi") == len(uses)


def every_three_seconds():
    gateway, operator, uses = Client("gateway"), Client("operator"), range(201_600)
    gateway.report(sendings("vi", [(3 * n, 7 * n % 4320 + 1) for n in uses]))
    gateway.report(receipts("vi", [3 * n + 5 for n in uses[-100:]]))

    def read_page():
        assert count_doubtful(operator, "vi") == 100
        assert operator.slowest_page < 2, f"the page took {operator.slowest_page:.1f} s"

    def send_steadily(other):
        for n in range(200):
            other.report([booked(f"other{n}")])
            time.sleep(0.01)

    read_page()
    with concurrent.futures.ThreadPoolExecutor() as pool:
        sending = pool.submit(send_steadily, Client("gateway"))
        while not sending.done():
            read_page()
            time.sleep(0.1)
        sending.result()


# The validity of a use that's sent this many minutes before the last.
MIXES = {
    "one validity": lambda age, rng: 90,
    "any at random": lambda age, rng: rng.randint(1, 4320),
    "kept until one train leaves": lambda age, rng: min(age + 1, 4319),
    "the same, with a few for longer": lambda age, rng: 4319 if rng.random() < 0.001 else min(age + 1, 4319),
    "the same, with later trains": lambda age, rng: min(age + rng.choice([1, 1, 1, 20]) * (age > 300) + 1, 4319),
    "long ones and then short": lambda age, rng: rng.randint(2200, 4319) if age > 2000 else rng.randint(1, 7),
    "whole hours": lambda age, rng: 60 * rng.randint(1, 72) if age > 500 else 1,
}


def doubtful(carrier, uses, times):
    """The first two words of each line of DOUBTFUL, for receipts that come after every use."""
    deadlines, lines = [round(1000 * (at + 60 * validity + 120)) for at, validity in uses], []
    for done in [round(1000 * at) for at in reversed(times)]:
        fitting = [f"could_be P{n}" for n, deadline in enumerate(deadlines) if done <= deadline]
        if len(fitting) > 1:
            lines += [f"receipt {carrier}"] + fitting[-20:] + ["more"] * (len(fitting) > 20)
    return lines


def every_mix():
    """The receipts come after the last use, so most of these have thousands of uses that are past their
    deadlines, and some have few that fit or none. The proofs assume that the index of submissions misses
    none, so each reply is checked too."""
    gateway, operator, rng, count = Client("gateway"), Client("operator"), random.Random(1), 15_000
    for kind, (mix, validity) in enumerate(MIXES.items()):
        carrier = f"carrier{kind}"
        uses = [(17.3 * n, validity(int(17.3 * (count - n)) // 60, rng)) for n in range(count)]
        gateway.report(sendings(carrier, uses))
        times = [17.3 * count + 130 + 13.1 * n for n in range(100)]
        lines = receipts(carrier, times)
        pairing = seconds_for(lambda: gateway.report(lines))
        listed = operator.ask(f"DOUBTFUL {carrier}")
        assert [" ".join(line.split()[:2]) for line in listed] == doubtful(carrier, uses, times), mix
        print(f"{mix}: the receipts took {pairing:.2f} s, and the page {operator.slowest_page:.2f} s", flush=True)
        assert pairing < 2 and operator.slowest_page < 2


run(receipts_behind_expired_submissions, memory="100M")
for step in (all_at_one_time, longer_validity_behind_many_owners, every_mix, a_thousand_a_day, every_three_seconds):
    run(step, data=step.__name__)
