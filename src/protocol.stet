// Parses a line into a request. README.md lists the commands.
import time
import ./access { Caller, Role }
import ./cursors { Cursor }
import ./rejection { Rejection }
import ./reports {
  AttemptId, AttemptLabel, ConfirmationId, MessageId, Move, Name, PartId, PartNumber, Receipt,
  Sending, Stat, Submission, Time, Validity, longest_validity,
}

pub type Request = command(Command) | query(Query)

pub type Command =
  | booked(confirmation: ConfirmationId, departure: Time)
  | moved(Move)
  | sent(Sending)
  | receipt(Receipt)
  | assign(receipt: Receipt, submission: Submission, operator: Name)
  | dismiss(receipt: Receipt, operator: Name)

// It includes `from`, and not `until`.
pub data Period { from: Time, until: Time }

pub type Query =
  | show(confirmation: ConfirmationId)
  | due(period: Period, cursor: Cursor)
  | resend(period: Period, at: Time, cursor: Cursor)
  | carriers(period: Period)
  | doubtful(carrier: Name, cursor: Cursor)
  | unmatched(carrier: Name, cursor: Cursor)

// Parses a connection's first line, and returns the role and the token.
pub fn parse_sign_in(line: [u8]) -> (Role, Text)? {
  match (try line.utf8()).words().list()[..] {
    ["AUTH", role, token] => (try Role.from_name(role), token)
    else => none
  }
}

pub fn parse(caller: Caller, line: [u8], now: Moment) -> Request {
  // A caller can only make the requests of its role, and in its own name.
  claim if succeeds {
    match result {
      :command(:sent(sending)) =>
        caller is :gateway(name) and sending.submission.part.attempt.gateway == name
      :command(:booked(_, _) | :moved(_) | :receipt(_)) => caller is :gateway(_)
      :command(:assign(_, _, operator) | :dismiss(_, operator)) =>
        caller is :operator(name) and operator == name
      :query(_) => caller is :operator(_)
    }
  }

  text = line.utf8_lossy()  // No word's type allows the character that replaces a stray byte.
  words = text.words().list()
  command = words.first() else fail Rejection.unknown
  match (caller, role_for(command) else fail Rejection.unknown) {
    (:gateway(name), :gateway) => :command(parse_report(name, words))
    (:operator(name), :operator) => parse_from_operator(name, words, now)
    (:gateway(_), :operator) | (:operator(_), :gateway) => fail Rejection.denied
  }
}

table role_for(command: Str) -> Role? {
  "BOOKED" or "MOVED" or "SENT" or "RECEIPT" => :gateway
  "SHOW" or "DUE" or "RESEND" or "CARRIERS" or "DOUBTFUL" or "UNMATCHED" => :operator
  "ASSIGN" or "DISMISS"                      => :operator
  else                                       => none
}

fn parse_report(gateway: Name, words: [Str]) -> Command {
  match words {
    ["BOOKED", id, departure] => :booked(parse_confirmation(id), parse_time(departure))
    ["MOVED", id, old_time, new_time] => {
      (from, to) = (parse_time(old_time), parse_time(new_time))
      if from == to { fail Rejection.bad }
      :moved(Move { confirmation: parse_confirmation(id), from, to })
    }
    ["SENT", id, departure, label, position, carrier, message_id, sent_at, ..] => {
      validity = parse_validity(words[8..])
      (number, part_count) = parse_position(position)
      attempt = AttemptId { gateway, label: parse_label(label) }
      submission = Submission {
        carrier: parse_name(carrier),
        message_id: parse_message_id(message_id),
        sent_at: parse_time(sent_at),
        part: PartId { confirmation: parse_confirmation(id), attempt, number },
      }

      if submission.part.number > part_count { fail Rejection.bad }
      :sent(Sending { submission, part_count, departure: parse_time(departure), validity })
    }
    ["RECEIPT", ..] => :receipt(parse_receipt(words[1..]))
    else => fail Rejection.args
  }
}

fn parse_from_operator(operator: Name, words: [Str], now: Moment) -> Request {
  match words {
    ["ASSIGN", _, _, _, _, _, id, attempt, number, sent_at] => {
      receipt = parse_receipt(words[1..6])
      submission = Submission {
        carrier: receipt.carrier,
        message_id: receipt.message_id,
        sent_at: parse_time(sent_at),
        part: PartId {
          confirmation: parse_confirmation(id),
          attempt: parse_attempt(attempt),
          number: parse_part_number(number),
        },
      }

      :command(:assign(receipt, submission, operator))
    }
    ["DISMISS", ..] => :command(:dismiss(parse_receipt(words[1..]), operator))
    else => :query(parse_query(words, now))
  }
}

fn parse_query(words: [Str], now: Moment) -> Query {
  match words {
    ["SHOW", id] => :show(parse_confirmation(id))
    ["DUE", from, until, ..] =>
      :due(parse_period(from, until, now), parse_cursor(words[..3], words[3..]))
    ["RESEND", from, until, at, ..] => :resend(
      parse_period(from, until, now),
      parse_relative_time(at, now),
      parse_cursor(words[..3], words[4..]),
    )
    ["CARRIERS", from, until] => :carriers(parse_period(from, until, now))
    ["DOUBTFUL", carrier, ..] =>
      :doubtful(parse_name(carrier), parse_cursor(words[..2], words[2..]))
    ["UNMATCHED", carrier, ..] =>
      :unmatched(parse_name(carrier), parse_cursor(words[..2], words[2..]))
    else => fail Rejection.args
  }
}

fn parse_receipt(words: [Str]) -> Receipt {
  [carrier, message_id, code, done_at, submitted_at] = words else fail Rejection.args
  Receipt {
    carrier: parse_name(carrier),
    message_id: parse_message_id(message_id),
    stat: Stat.all.first_where(stat => stat.code == code) else fail Rejection.bad,
    done_at: parse_time(done_at),
    submitted_at: if submitted_at == "-" { none } else { parse_time(submitted_at) },
  }
}

// Parses a SENT's optional last word, such as "90m" or "6h".
fn parse_validity(words: [Str]) -> Validity {
  if words.is_empty() { return longest_validity }
  [word] = words else fail Rejection.args
  (digits, unit) = match word.strip_suffix("h") {
    some(hours) => (hours, 60)
    none => (word.strip_suffix("m") else fail Rejection.bad, 1)
  }

  count = digits.parse_digits(10) else fail Rejection.bad
  Validity.of(count.checked_mul(unit) else fail Rejection.bad) else fail Rejection.bad
}

// `list` has a period as it was written, so that one which is relative to now can still go on.
fn parse_cursor(list: [Str], words: [Str]) -> Cursor {
  if words.size > 1 { fail Rejection.args }
  cursors.parse(list, words.first())
}

// Parses "delhi/1", which is a gateway and its label.
fn parse_attempt(word: Str) -> AttemptId {
  (gateway, label) = word.cut('/')
  AttemptId { gateway: parse_name(gateway), label: parse_label(label else fail Rejection.bad) }
}

// Parses "2/3", which is the second part of three.
fn parse_position(word: Str) -> (PartNumber, PartNumber) {
  (number, count) = word.cut('/')
  (parse_part_number(number), parse_part_number(count else fail Rejection.bad))
}

fn parse_part_number(word: Str) -> PartNumber {
  number = word.parse_digits(10) else fail Rejection.bad
  PartNumber.of(number) else fail Rejection.bad
}

fn parse_name(word: Str) -> Name { Name.of(word) else fail Rejection.bad }
fn parse_label(word: Str) -> AttemptLabel { AttemptLabel.of(word) else fail Rejection.bad }
fn parse_message_id(word: Str) -> MessageId { MessageId.of(word) else fail Rejection.bad }

fn parse_confirmation(word: Str) -> ConfirmationId {
  ConfirmationId.of(word) else fail Rejection.bad
}

fn parse_time(word: Str) -> Time {
  moment = time.parse(word) else fail Rejection.bad
  Time.of(moment) else fail Rejection.bad
}

fn parse_period(from: Str, until: Str, now: Moment) -> Period {
  period = Period { from: parse_relative_time(from, now), until: parse_relative_time(until, now) }
  if period.until < period.from { fail Rejection.bad }
  period
}

// Parses a time, "now", or a distance from now such as "+90m" or "-2h".
fn parse_relative_time(word: Str, now: Moment) -> Time {
  moment = if word == "now" {
    now
  } else if word.strip_prefix("+") is some(distance) {
    now + parse_distance(distance)
  } else if word.strip_prefix("-") is some(distance) {
    now - parse_distance(distance)
  } else {
    return parse_time(word)
  }

  Time.of(moment) else fail Rejection.bad
}

fn parse_distance(word: Str) -> Duration { time.parse_duration(word) else fail Rejection.bad }
