// Compares the server's replies with a slow model, which keeps the reports in plain lists and works
// everything out again for each question. It follows SPEC.md, README.md and NOTES.md, and calls
// none of the server's rules.
import random
import ./desk { Desk }

// Times are in minutes. `attempt` is a gateway and its label.
data Sent { pnr: Int, attempt: (Str, Int), part: Int, parts: Int, carrier: Str, id: Int, at: Int }

// The validity that one report gave a submission.
data Told { sent: Sent, minutes: Int }

data Heard { carrier: Str, id: Int, stat: Str, done: Int, submitted: Int? }

// A decision with no owner is a dismissal.
data Decision { receipt: Heard, owner: Sent?, operator: Str }

type Model {
  departures: List<(Int, Int)> = [],  // a time and a PNR
  moved_from: List<(Int, Int)> = [],  // the same, for the old time of each MOVED
  sent: List<Sent> = [],
  refused: List<Sent> = [],
  told: List<Told> = [],
  heard: List<Heard> = [],
  decisions: List<Decision> = [],
}

const carriers: List<Str> = ["bsnl", "jio"]
const failures: List<Str> = ["UNDELIV", "EXPIRED", "DELETED", "REJECTD"]
const progress: List<Str> = ["ENROUTE", "ACCEPTD", "UNKNOWN"]

// ## The rules

fn Model.validity(self, sent: Sent) -> Int {
  given = @told.filter(it => it.sent.is_same_as(sent)).map(it => it.minutes)
  given.max() else panic("it was reported")
}

fn Model.deadline(self, sent: Sent) -> Int { sent.at + @validity(sent) + 2 }

fn Model.could_be(self, receipt: Heard, sent: Sent) -> Bool {
  if receipt.carrier != sent.carrier or receipt.id != sent.id { return false }
  if receipt.done < sent.at - 2 { return false }
  if receipt.submitted is some(at) {
    (at - sent.at).abs() <= 2
  } else {
    receipt.done <= @deadline(sent)
  }
}

// Reports that differ only in their number of parts are of one submission.
fn Sent.is_same_as(self, other: Sent) -> Bool { Sent { ..self, parts: other.parts } == other }

fn Model.candidates(self, receipt: Heard) -> List<Sent> {
  var found = List<Sent>()
  for sent in @sent + @refused {
    if @could_be(receipt, sent) and not found.any(it => it.is_same_as(sent)) { found.push(sent) }
  }

  found
}

fn Model.owner(self, receipt: Heard) -> Sent? {
  if @decisions.last_where(it => it.receipt == receipt) is some(decision) { return decision.owner }
  candidates = @candidates(receipt)
  if candidates.size == 1 { candidates[0] } else { none }
}

fn Model.pairing(self, receipt: Heard) -> Text {
  if @decisions.last_where(it => it.receipt == receipt) is some(decision) {
    action = decision.owner.map(it => "assigned {it.words()}") else "dismissed"
    return "{action} by={decision.operator}"
  }

  match @candidates(receipt).size {
    0 => "unmatched"
    1 => "paired"
    else => "doubtful"
  }
}

fn Model.owned_by(self, sent: Sent) -> List<Heard> {
  @heard.filter(it => @could_be(it, sent) and @owner(it)?.is_same_as(sent) == true)
}

fn Model.status(self, sent: Sent) -> Str {
  own = @owned_by(sent)
  match (own.any(it => it.stat == "DELIVRD"), own.any(it => failures.has(it.stat))) {
    (true, true) => "conflicting"
    (true, false) => "delivered"
    (false, true) => "failed"
    (false, false) => if own.is_empty() { "awaiting" } else { "in_progress" }
  }
}

// Each attempt is a list of its submissions.
fn Model.attempts(self, pnr: Int) -> List<List<Sent>> {
  own = @sent.filter(it => it.pnr == pnr).sorted_by(it => (it.part, it.carrier, it.id, it.at))
  Set.of(own.map(it => it.attempt)).keys().sorted().map(id => own.filter(it => it.attempt == id))
}

// The model's reports are only ever refused with ERR conflict.
fn Model.is_disputed(self, attempt: [Sent]) -> Bool {
  @refused.any(it => it.pnr == attempt[0].pnr and it.attempt == attempt[0].attempt)
}

fn Model.attempt_outcome(self, attempt: [Sent]) -> Str {
  if @is_disputed(attempt) { return "failed" }
  parts = List.filled_by(attempt[0].parts, i => attempt.filter(it => it.part == i + 1))
  if parts.all(tries => tries.any(it => @status(it) == "delivered")) { return "delivered" }
  has_failed_part = parts.any(tries => tries.size > 0 and tries.all(it => @status(it) == "failed"))
  if has_failed_part { "failed" } else { "pending" }
}

fn Model.outcome(self, pnr: Int) -> Str {
  outcomes = @attempts(pnr).map(it => @attempt_outcome(it))
  if outcomes.has("delivered") { return "delivered" }
  if outcomes.has("pending") { return "pending" }
  if outcomes.is_empty() { "unsent" } else { "failed" }
}

fn Model.finals(self) -> List<Heard> { @heard.filter(it => not progress.has(it.stat)) }

fn Model.awaits_decision(self, sent: Sent) -> Bool {
  match @status(sent) {
    "conflicting" => true
    "delivered" | "failed" => false
    else => @finals().any(it => @could_be(it, sent) and @pairing(it) == "doubtful")
  }
}

fn Model.is_spent(self, sent: Sent, at: Int) -> Bool {
  match @status(sent) {
    "failed" | "conflicting" => true
    "awaiting" | "in_progress" => at > @deadline(sent)
    else => false
  }
}

fn Model.is_live(self, attempt: [Sent], at: Int) -> Bool {
  parts = List.filled_by(attempt[0].parts, i => attempt.filter(it => it.part == i + 1))
  has_lost_part = parts.any(tries => {
    if tries.is_empty() {
      attempt.all(it => at > @deadline(it))
    } else {
      tries.all(it => @is_spent(it, at))
    }
  })

  not @is_disputed(attempt) and not has_lost_part
}

// The times and PNRs that aren't out of date. Nobody is left off the list, so a PNR with no such
// time has all of its others.
fn Model.listings(self) -> List<(Int, Int)> {
  current = @departures.filter(it => not @moved_from.has(it))
  stranded = @moved_from.filter(it => not current.any(other => other.1 == it.1))
  (current + stranded).sorted()
}

// ## The lines of each reply

fn Model.summary(self, pnr: Int) -> Text {
  times = @listings().filter(it => it.1 == pnr).map(it => stamp(it.0)).join(",")
  doubts = @sent.count(it => it.pnr == pnr and @awaits_decision(it))
  "{pnr} {times} {@outcome(pnr)} attempts={@attempts(pnr).size} doubts={doubts}"
}

fn Model.due(self, from: Int, until: Int) -> List<Text> {
  leaving = Set.of(@listings().filter(it => from <= it.0 < until).map(it => it.1)).keys()
  leaving.filter(pnr => @outcome(pnr) != "delivered").map(pnr => @summary(pnr))
}

fn Model.resend(self, from: Int, until: Int, at: Int) -> List<Text> {
  var lines = List<Text>()
  for line in @due(from, until) {
    pnr = line.cut(' ').0.to_int() else panic("a line begins with its PNR")
    if @attempts(pnr).any(it => @is_live(it, at)) { continue }
    avoid = carriers.filter(
      name => @sent.any(it => it.pnr == pnr and it.carrier == name and @is_spent(it, at))
    )
    lines.push(if avoid.is_empty() { "{line} avoid=-" } else { "{line} avoid={avoid.join(",")}" })
  }

  lines
}

fn Model.show(self, pnr: Int) -> List<Text> {
  var lines: List<Text> = [@summary(pnr)]
  for (time, _) in @moved_from.filter(it => it.1 == pnr).sorted() {
    lines.push("moved {stamp(time)}")
  }

  for attempt in @attempts(pnr) {
    (gateway, label) = attempt[0].attempt
    outcome = if @is_disputed(attempt) { "disputed" } else { @attempt_outcome(attempt) }
    lines.push("attempt {gateway}/{label} parts={attempt[0].parts} {outcome}")
    for sent in attempt {
      part = "part {sent.part} {sent.carrier} {sent.id} {stamp(sent.at)} {@status(sent)}"
      is_short = @validity(sent) < 72 * 60
      lines.push(if is_short { "{part} deadline={stamp(@deadline(sent))}" } else { part })
      fitting = @finals().filter(it => @could_be(it, sent)).sorted_by(it => {
        (it.submitted is none, it.submitted else 0, it.done, it.stat)
      })

      chosen = @most_telling(fitting, sent)
      for it in fitting.filter(it => chosen.has(it)) {
        lines.push("receipt {it.words()} {@pairing(it)}")
      }

      if fitting.size > 20 { lines.push("more") }
    }
  }

  lines
}

// The 20 receipts that SHOW chooses.
fn Model.most_telling(self, fitting: [Heard], sent: Sent) -> List<Heard> {
  own = @owned_by(sent)
  failed = fitting.filter(it => own.has(it) and failures.has(it.stat))
  delivered = fitting.filter(it => own.has(it) and it.stat == "DELIVRD")
  copy (failed + delivered + fitting.filter(it => not own.has(it))).first_items(20)
}

fn Model.unpaired(self, carrier: Str, pairing: Str) -> List<Heard> {
  @finals().filter(it => it.carrier == carrier and @pairing(it) == pairing)
}

fn Model.list(self, carrier: Str, pairing: Str) -> List<Text> {
  oldest_first = @unpaired(carrier, pairing).sorted_by(it => {
    (it.done, it.id, it.submitted is not none, it.submitted else 0, it.stat)
  })

  oldest_first.reversed().flat_map(receipt => {
    candidates = @candidates(receipt).sorted_by(it => (it.at, it.pnr, it.attempt, it.part))
    ["receipt {receipt.words()}"] + last_20(candidates.map(it => "could_be {it.words()}"))
  })
}

fn Model.seconds_to_deliver(self, sent: Sent) -> Int {
  deliveries = @owned_by(sent).filter(it => it.stat == "DELIVRD")
  60 * max((deliveries.map(it => it.done).min() else panic("it was delivered")) - sent.at, 0)
}

// A carrier's line of CARRIERS, if it has anything to count.
fn Model.figures(self, carrier: Str, from: Int, until: Int) -> Text? {
  (first, end) = (from / 15 * 15, (until + 14) / 15 * 15)
  own = @sent.filter(it => it.carrier == carrier and first <= it.at < end)
  doubtful = @unpaired(carrier, "doubtful").count(it => first <= it.done < end)
  unmatched = @unpaired(carrier, "unmatched").count(it => first <= it.done < end)
  if own.size + doubtful + unmatched == 0 { return none }

  statuses = own.map(it => @status(it))
  seconds = own.filter(it => @status(it) == "delivered").map(it => @seconds_to_deliver(it))
  [
    "{carrier} sent={own.size} delivered={seconds.size}",
    "failed={statuses.count(it => it == "failed")}",
    "pending={statuses.count(it => it == "awaiting" or it == "in_progress")}",
    "conflicting={statuses.count(it => it == "conflicting")}",
    "delivered_percent={ratio(100 * seconds.size, own.size)}",
    "mean_seconds={ratio(seconds.sum(), seconds.size)}",
    "doubtful_receipts={doubtful} unmatched_receipts={unmatched}",
  ].join(" ")
}

fn ratio(total: Int, count: Int) -> Text {
  if count == 0 { "-" } else { "{total / count}" }
}

fn last_20(take lines: List<Text>) -> List<Text> {
  if lines.size > 20 { lines.last_items(20) + ["more"] } else { lines }
}

fn reply(take lines: List<Text>) -> Text { (["OK {lines.size}"] + lines).join("\n") }

// Minute 0 is midnight in India on 2027-04-01. Desk only shortens the times in March.
fn stamp(minute: Int) -> Text {
  (day, hour) = (1 + minute / 1440, minute / 60 % 24)
  "2027-04-{day.zero_pad(2)}T{hour.zero_pad(2)}:{(minute % 60).zero_pad(2)}:00+05:30"
}

fn Sent.words(self) -> Text { "{@pnr} {@attempt.0}/{@attempt.1} {@part} {stamp(@at)}" }

fn Heard.words(self) -> Text {
  "{@carrier} {@id} {@stat} {stamp(@done)} {@submitted.map(at => stamp(at)) else "-"}"
}

// ## Random requests

const pnr_count = 4

// These are few, and close to the limits of 2 minutes and 72 hours.
const minutes = [0, 2, 3, 5, 60, 4320, 4322, 4323]

// Each is a word and its minutes. Many of their deadlines fall on those times, or just before.
const validities: List<(Str, Int)> = [
  ("", 4320),
  ("", 4320),
  ("72h", 4320),
  ("4319m", 4319),
  ("1h", 60),
  ("55m", 55),
  ("1m", 1),
]

const departure_minutes = [8000, 8001, 9000]

// Periods begin and end on those times, and on either side of a quarter hour.
const period_ends = [0, 1, 14, 15, 60, 61, 4320, 4334, 4335, 8000, 8001, 9000, 9001]

fn pick<T: Copy>(edit rng: random.Rng, choices: [T]) -> T { choices[rng.below(choices.size)] }

// Attempt n has n parts.
fn random_sent(edit rng: random.Rng) -> Sent {
  label = 1 + rng.below(2)
  Sent {
    pnr: rng.below(pnr_count),
    attempt: (pick(edit rng, ["delhi", "delhi", "mumbai"]), label),
    part: 1 + rng.below(label),
    parts: label,
    carrier: pick(edit rng, ["jio", "jio", "bsnl"]),
    id: rng.below(2),
    at: pick(edit rng, minutes),
  }
}

fn random_receipt(edit rng: random.Rng) -> Heard {
  other_stats = [pick(edit rng, failures), pick(edit rng, progress)]
  Heard {
    carrier: pick(edit rng, ["jio", "jio", "bsnl"]),
    id: rng.below(2),
    stat: if rng.below(5) < 3 { "DELIVRD" } else { pick(edit rng, other_stats) },
    done: pick(edit rng, minutes),
    submitted: if rng.below(2) == 0 { none } else { pick(edit rng, minutes) },
  }
}

// A line, and the gateway that sends it.
data Report { gateway: Str, line: Text }

fn Sent.report(self, departure: Int, validity: Str) -> Report {
  part = "{@attempt.1} {@part}/{@parts} {@carrier} {@id} {stamp(@at)}"
  Report { gateway: @attempt.0, line: "SENT {@pnr} {stamp(departure)} {part} {validity}" }
}

fn Heard.report(self) -> Report { Report { gateway: "delhi", line: "RECEIPT {@words()}" } }

fn booking(pnr: Int, departure: Int) -> Report {
  Report { gateway: "mumbai", line: "BOOKED {pnr} {stamp(departure)}" }
}

fn moving(gateway: Str, pnr: Int, from: Int, to: Int) -> Report {
  Report { gateway, line: "MOVED {pnr} {stamp(from)} {stamp(to)}" }
}

fn Report.send(self, edit desk: Desk) -> Text { desk.request(:gateway(@gateway), @line) }

// ## Steps, which are each taken by both the server and the model

fn book(edit rng: random.Rng, edit desk: Desk, edit model: Model) {
  (pnr, departure) = (rng.below(pnr_count), pick(edit rng, departure_minutes))
  expect booking(pnr, departure).send(edit desk) == "OK"
  model.departures.push_unique((departure, pnr))
}

fn reschedule(edit rng: random.Rng, edit desk: Desk, edit model: Model) {
  (gateway, pnr) = (pick(edit rng, ["delhi", "mumbai"]), rng.below(pnr_count))
  (from, to) = (pick(edit rng, departure_minutes), pick(edit rng, departure_minutes))
  answer = moving(gateway, pnr, from, to).send(edit desk)
  if from == to {
    expect answer == "ERR bad"
    return
  }

  expect answer == "OK"
  model.departures.push_unique((to, pnr))
  model.moved_from.push_unique((from, pnr))
}

fn submit(edit rng: random.Rng, edit desk: Desk, edit model: Model) {
  var sent = random_sent(edit rng)
  if rng.below(4) == 0 { sent = rng.choice(model.sent) else sent }
  if rng.below(6) == 0 and rng.choice(model.refused) is some(refused) {
    sent = Sent { ..refused, parts: refused.attempt.1 }
  }

  if rng.below(5) == 0 { sent.parts += 1 }
  departure = pick(edit rng, departure_minutes)
  (validity, length) = pick(edit rng, validities)
  answer = sent.report(departure, validity).send(edit desk)
  model.told.push(Told { sent, minutes: length })
  same_attempt = model.sent.filter(it => it.pnr == sent.pnr and it.attempt == sent.attempt)
  if same_attempt.any(it => it.parts != sent.parts) {
    expect answer == "ERR conflict"
    model.refused.push_unique(sent)
    return
  }

  expect answer == "OK"
  model.sent.push_unique(sent)
  model.departures.push_unique((departure, sent.pnr))
}

// Some receipts are aimed at a submission, or few attempts would ever have all of their parts.
fn hear(edit rng: random.Rng, edit desk: Desk, edit model: Model) {
  var receipt = random_receipt(edit rng)
  if rng.below(3) == 0 and rng.choice(model.sent) is some(sent) {
    Sent { carrier, id, at, .. } = sent
    receipt = Heard { carrier, id, stat: receipt.stat, done: at + rng.below(3), submitted: at }
  }

  expect receipt.report().send(edit desk) == "OK"
  model.heard.push_unique(receipt)
}

fn decide(edit rng: random.Rng, edit desk: Desk, edit model: Model) {
  receipt = rng.choice(model.heard) else return
  operator = pick(edit rng, ["asha", "ravi"])
  same_id = model.sent.filter(it => it.carrier == receipt.carrier and it.id == receipt.id)
  candidates = model.candidates(receipt)
  owner: Sent? = match rng.below(4) {
    0 => none
    1 => rng.choice(same_id)
    else => rng.choice(candidates)
  }

  request = match owner {
    some(it) => "ASSIGN {receipt.words()} {it.words()}"
    none => "DISMISS {receipt.words()}"
  }

  answer = desk.request(:operator(operator), request)
  if owner is some(it) and not model.could_be(receipt, it) {
    expect answer == "ERR unrelated"
    return
  }

  expect answer == "OK"
  model.decisions.push(Decision { receipt, owner, operator })
}

// ## Tests

fn expect_reply(edit desk: Desk, question: Str, take lines: List<Text>) {
  expect desk.ask(question) == reply(lines)
}

fn expect_agreement(edit rng: random.Rng, edit desk: Desk, model: Model) {
  (one, other) = (pick(edit rng, period_ends), pick(edit rng, period_ends))
  for (from, until) in [(0, 9001), (min(one, other), max(one, other))] {
    period = "{stamp(from)} {stamp(until)}"
    expect_reply(edit desk, "DUE {period}", model.due(from, until))
    at = (rng.choice(model.sent).map(it => model.deadline(it)) else 0) + rng.below(2)
    expect_reply(edit desk, "RESEND {period} {stamp(at)}", model.resend(from, until, at))
    figures = carriers.filter_map(carrier => model.figures(carrier, from, until))
    expect_reply(edit desk, "CARRIERS {period}", figures)
  }

  for pnr in 0..pnr_count {
    if model.departures.any(it => it.1 == pnr) {
      expect_reply(edit desk, "SHOW {pnr}", model.show(pnr))
    } else {
      expect desk.ask("SHOW {pnr}") == "ERR missing"
    }
  }

  for carrier in carriers {
    expect_reply(edit desk, "DOUBTFUL {carrier}", model.list(carrier, "doubtful"))
    expect_reply(edit desk, "UNMATCHED {carrier}", model.list(carrier, "unmatched"))
  }
}

test "every reply agrees with the model after every step" (seed: u32) {
  var rng = random.new(seed), desk = Desk(), model = Model {}
  for _ in 0..54 {
    match rng.below(21) {
      0..=5 => submit(edit rng, edit desk, edit model)
      6..=13 => hear(edit rng, edit desk, edit model)
      14 | 15 => decide(edit rng, edit desk, edit model)
      16..=19 => reschedule(edit rng, edit desk, edit model)
      else => book(edit rng, edit desk, edit model)
    }

    expect_agreement(edit rng, edit desk, model)
  }
}

// Gives one identifier so many reports that replies may have to leave some out.
fn crowd(edit rng: random.Rng, edit desk: Desk, edit model: Model, uses: Int, receipts: Int) {
  for _ in 0..uses {
    sent = Sent { ..random_sent(edit rng), carrier: "jio", id: 0, at: rng.below(30) }
    (validity, length) = pick(edit rng, validities)
    expect sent.report(8000, validity).send(edit desk) == "OK"
    model.told.push(Told { sent, minutes: length })
    model.sent.push_unique(sent)
    model.departures.push_unique((8000, sent.pnr))
  }

  usual_stat = pick(edit rng, ["DELIVRD", "DELIVRD", "EXPIRED"])
  for _ in 0..receipts {
    receipt = Heard {
      carrier: "jio",
      id: 0,
      stat: if rng.below(8) == 0 { random_receipt(edit rng).stat } else { usual_stat },
      done: rng.below(60),
      submitted: if rng.below(4) == 0 { pick(edit rng, model.sent).at } else { none },
    }

    expect receipt.report().send(edit desk) == "OK"
    model.heard.push_unique(receipt)
  }

  for _ in 0..rng.below(receipts) { decide(edit rng, edit desk, edit model) }
}

test "replies agree with the model when submissions have many receipts" (seed: u32) {
  var rng = random.new(seed), desk = Desk(), model = Model {}
  uses = 1 + rng.below(3)
  crowd(edit rng, edit desk, edit model, uses, receipts: 20 + rng.below(50))
  expect_agreement(edit rng, edit desk, model)
}

test "replies agree with the model when receipts fit many submissions" (seed: u32) {
  var rng = random.new(seed), desk = Desk(), model = Model {}
  uses = 20 + rng.below(30)
  crowd(edit rng, edit desk, edit model, uses, receipts: 6)
  expect_agreement(edit rng, edit desk, model)
}

test "an operator can settle every conflict by dismissing failures that SHOW gives" (seed: u32) {
  var rng = random.new(seed), desk = Desk(), model = Model {}
  uses = 1 + rng.below(3)
  crowd(edit rng, edit desk, edit model, uses, receipts: 20 + rng.below(50))
  for sent in copy model.sent {
    while model.status(sent) == "conflicting" {
      shown = desk.ask("SHOW {sent.pnr}")
      own_failures = model.owned_by(sent).filter(it => failures.has(it.stat))
      receipt = own_failures.first_where(it => shown.contains(it.words()))
        else panic("SHOW gives none of its failures")
      expect desk.ask("DISMISS {receipt.words()}") == "OK"
      model.decisions.push(Decision { receipt, owner: none, operator: "asha" })
    }
  }
}

fn all_answers(reports: [Report]) -> List<Text> {
  var desk = Desk()
  for report in reports { expect report.send(edit desk) == "OK" }

  all_time = "{stamp(0)} {stamp(9001)}"
  var answers: List<Text> = [desk.ask("DUE {all_time}"), desk.ask("CARRIERS {all_time}")]
  for at in departure_minutes { answers.push(desk.ask("DUE {stamp(at)} {stamp(at + 1)}")) }
  for at in minutes { answers.push(desk.ask("RESEND {all_time} {stamp(at)}")) }
  for pnr in 0..pnr_count { answers.push(desk.ask("SHOW {pnr}")) }
  for carrier in carriers {
    for list in ["DOUBTFUL", "UNMATCHED"] { answers.push(desk.ask("{list} {carrier}")) }
  }

  answers
}

test "reports that are reordered and repeated give the same answers" (seed: u32) {
  var rng = random.new(seed), reports = List<Report>()
  for _ in 0..2 {
    reports.push(booking(rng.below(pnr_count), pick(edit rng, departure_minutes)))
  }

  for _ in 0..rng.below(12) {
    (from, to) = (pick(edit rng, departure_minutes), pick(edit rng, departure_minutes))
    if from != to {
      reports.push(moving("delhi", rng.below(pnr_count), from, to))
    }
  }

  for _ in 0..12 {
    (sent, departure) = (random_sent(edit rng), pick(edit rng, departure_minutes))
    for _ in 0..=rng.below(3) {
      reports.push(sent.report(departure, pick(edit rng, validities).0))
    }

    for _ in 0..2 { reports.push(random_receipt(edit rng).report()) }
  }

  var jumbled = reports + reports.filter(_ => rng.below(3) == 0)
  rng.shuffle(edit jumbled)
  expect all_answers(jumbled) == all_answers(reports)
}
