"""Writes the lines that the scripts send. Every time is a number of seconds after 10:00 in India on
2027-03-01, which `stamp` turns into a word."""
import time

HOUR = 3600
DAY = 24 * HOUR
DEPARTURE = 8 * DAY + 8.5 * HOUR  # 18:30 on the 9th
LONGEST_CARRIER = "c" * 32


def stamp(seconds):
    whole, ms = divmod(round(seconds * 1000), 1000)
    fraction = f".{ms:03}" if ms else ""
    return time.strftime(f"%Y-%m-%dT%H:%M:%S{fraction}+05:30", time.gmtime(1_803_895_200 + whole))


def period(start, length=DAY):
    return f"{stamp(start)} {stamp(start + length)}"


def booked(name, departure=DEPARTURE):
    return f"BOOKED {name} {stamp(departure)}"


def moved(name, old, new):
    return f"MOVED {name} {stamp(old)} {stamp(new)}"


def sent(name, carrier, message_id, at, validity="", departure=DEPARTURE, label="1", part="1/1"):
    return f"SENT {name} {stamp(departure)} {label} {part} {carrier} {message_id} {stamp(at)} {validity}".rstrip()


def receipt(carrier, message_id, done, submitted=None, stat="DELIVRD"):
    submitted_at = "-" if submitted is None else stamp(submitted)
    return f"RECEIPT {carrier} {message_id} {stat} {stamp(done)} {submitted_at}"


def assign(receipt_line, name, sent_at):
    """Gives the receipt to a submission that has the usual label and part."""
    return f"ASSIGN {receipt_line.removeprefix('RECEIPT ')} {name} delhi/1 1 {stamp(sent_at)}"


def dismiss(receipt_line):
    return f"DISMISS {receipt_line.removeprefix('RECEIPT ')}"


def longest(word):
    """Pads a confirmation's name, a label or an identifier to the most that's allowed."""
    return f"{word:0>64}"


def longest_sent(name, message_id, at, validity="", departure=DEPARTURE, part="1/1"):
    return sent(longest(name), LONGEST_CARRIER, longest(message_id), at, validity, departure, longest(1), part)


def longest_receipt(message_id, done, submitted=None, stat="DELIVRD"):
    return receipt(LONGEST_CARRIER, longest(message_id), done, submitted, stat)


def largest_confirmation(name, at, validity="", departures=(DEPARTURE,), submissions=1000, parts_sent=255):
    """One attempt of 255 parts, with the longest names. Its nth submission has the identifier n, and
    they go round the parts and the departure times."""
    return [
        longest_sent(name, n, at, validity, departures[n % len(departures)], f"{n % parts_sent + 1}/255")
        for n in range(submissions)
    ]
