// Compares the server's answers with a slow model, which keeps the reports in plain lists and works
// everything out again for each question. It follows SPEC.md and README.md, and calls none of the
// server's rules.
import random
import time
import ./desk { Desk }

// Times are in minutes. These are few, and close to the limits of 2 minutes and 72 hours.
const minutes = [0, 2, 3, 5, 60, 4320, 4322, 4323]

// Attempt n has n parts.
data Sent { pnr: Int, departure: Int, attempt: Int, part: Int, carrier: Str, id: Int, at: Int }
data Heard { carrier: Str, id: Int, stat: Str, done: Int, submitted: Int? }

// A decision with no owner is a dismissal.
data Decision { receipt: Heard, owner: Sent? }

type Model { sent: List<Sent> = [], heard: List<Heard> = [], decisions: List<Decision> = [] }

fn could_be(receipt: Heard, sent: Sent) -> Bool {
  if receipt.carrier != sent.carrier or receipt.id != sent.id { return false }
  if receipt.done < sent.at - 2 { return false }
  if receipt.submitted is some(at) {
    (at - sent.at).abs() <= 2
  } else {
    receipt.done <= sent.at + 72 * 60
  }
}

fn Model.owner(self, receipt: Heard) -> Sent? {
  if @decisions.last_where(it => it.receipt == receipt) is some(decision) { return decision.owner }
  candidates = @sent.filter(it => could_be(receipt, it))
  if candidates.size == 1 { candidates[0] } else { none }
}

fn Model.has(self, sent: Sent, stat: Str) -> Bool {
  @heard.any(it => it.stat == stat and could_be(it, sent) and @owner(it) == sent)
}

fn Model.is_delivered(self, sent: Sent) -> Bool {
  @has(sent, "DELIVRD") and not @has(sent, "UNDELIV")
}

fn Model.has_failed(self, sent: Sent) -> Bool {
  @has(sent, "UNDELIV") and not @has(sent, "DELIVRD")
}

fn Model.outcome(self, pnr: Int) -> Str {
  own = @sent.filter(it => it.pnr == pnr)
  var could_arrive = false
  for attempt in Set.of(own.map(it => it.attempt)) {
    parts =
      List.filled_by(attempt, i => own.filter(it => it.attempt == attempt and it.part == i + 1))
    if parts.all(tries => tries.any(it => @is_delivered(it))) { return "delivered" }
    if not parts.any(tries => tries.size > 0 and tries.all(it => @has_failed(it))) {
      could_arrive = true
    }
  }

  if could_arrive { "pending" } else { "failed" }
}

// The PNR and outcome on each line of DUE.
fn Model.due(self) -> List<Text> {
  by_departure = Set.of(@sent.map(it => (it.departure, it.pnr))).keys().sorted()
  undelivered = by_departure.filter(((_, pnr)) => @outcome(pnr) != "delivered")
  undelivered.map(((_, pnr)) => "{pnr} {@outcome(pnr)}")
}

fn Model.count_undecided(self, carrier: Str, is_counted: fn(Int) -> Bool) -> Int {
  @heard.count(receipt => {
    receipt.carrier == carrier
      and receipt.stat != "ENROUTE"
      and not @decisions.any(it => it.receipt == receipt)
      and is_counted(@sent.count(it => could_be(receipt, it)))
  })
}

// Some of the words on a carrier's line of CARRIERS.
fn Model.figures(self, carrier: Str) -> List<Text> {
  own = @sent.filter(it => it.carrier == carrier)
  [
    "sent={own.size}",
    "delivered={own.count(it => @is_delivered(it))}",
    "failed={own.count(it => @has_failed(it))}",
    "doubtful_receipts={@count_undecided(carrier, n => n > 1)}",
    "unmatched_receipts={@count_undecided(carrier, n => n == 0)}",
  ]
}

// ## Random reports

fn pick<T: Copy>(edit rng: random.Rng, choices: [T]) -> T { choices[rng.below(choices.size)] }

fn random_sent(edit rng: random.Rng) -> Sent {
  pnr = rng.below(4)
  attempt = 1 + rng.below(2)
  Sent {
    pnr,
    departure: 9000 - pnr,
    attempt,
    part: 1 + rng.below(attempt),
    carrier: pick(edit rng, ["jio", "jio", "bsnl"]),
    id: rng.below(2),
    at: pick(edit rng, minutes),
  }
}

fn random_receipt(edit rng: random.Rng) -> Heard {
  Heard {
    carrier: pick(edit rng, ["jio", "jio", "bsnl"]),
    id: rng.below(2),
    stat: pick(edit rng, ["DELIVRD", "DELIVRD", "DELIVRD", "UNDELIV", "ENROUTE"]),
    done: pick(edit rng, minutes),
    submitted: if rng.below(2) == 0 { none } else { pick(edit rng, minutes) },
  }
}

fn stamp(minute: Int) -> Text {
  time.format(Moment.from_seconds(1_800_000_000 + 60 * minute))
}

fn Sent.line(self) -> Text {
  "SENT {@pnr} {stamp(@departure)} {@attempt} {@part}/{@attempt} {@carrier} {@id} {stamp(@at)}"
}

fn Heard.words(self) -> Text {
  "{@carrier} {@id} {@stat} {stamp(@done)} {@submitted.map(at => stamp(at)) else "-"}"
}

fn all_time() -> Text { "{stamp(0)} {stamp(9001)}" }

// ## Tests

fn decide(edit rng: random.Rng, edit desk: Desk, edit model: Model) {
  receipt = rng.choice(model.heard) else return
  candidates = model.sent.filter(it => could_be(receipt, it))
  owner: Sent? = if rng.below(3) == 0 { none } else { rng.choice(candidates) }
  request = match owner {
    some(it) => "ASSIGN {receipt.words()} {it.pnr} delhi/{it.attempt} {it.part} {stamp(it.at)}"
    none => "DISMISS {receipt.words()}"
  }

  expect desk.ask(request) == "OK"
  model.decisions.push(Decision { receipt, owner })
}

fn expect_agreement(edit desk: Desk, model: Model) {
  due = desk.pages("DUE {all_time()}")[0].map(line => {
    words = line.words().list()
    "{words[0]} {words[2]}"
  })

  expect due == model.due()

  for line in desk.pages("CARRIERS {all_time()}")[0] {
    words = line.words().list()
    expect model.figures(words[0]).all(figure => words.has(figure))
  }
}

test "the server agrees with the model after every step" (seed: u32) {
  var rng = random.new(seed), desk = Desk(), model = Model {}
  for _ in 0..40 {
    match rng.below(8) {
      0..=2 => {
        sent = random_sent(edit rng)
        desk.report(sent.line())
        model.sent.push_unique(sent)
      }
      3..=6 => {
        receipt = random_receipt(edit rng)
        desk.report("RECEIPT {receipt.words()}")
        model.heard.push_unique(receipt)
      }
      else => decide(edit rng, edit desk, edit model)
    }

    expect_agreement(edit desk, model)
  }
}

fn all_answers(reports: [Text]) -> List<Text> {
  var desk = Desk()
  for report in reports { desk.report(report) }

  var answers: List<Text> = [desk.ask("DUE {all_time()}"), desk.ask("CARRIERS {all_time()}")]
  for pnr in 0..4 { answers.push(desk.ask("SHOW {pnr}")) }
  for carrier in ["jio", "bsnl"] {
    for list in ["DOUBTFUL", "UNMATCHED"] { answers.push(desk.ask("{list} {carrier}")) }
  }

  answers
}

test "reports that are reordered and repeated give the same answers" (seed: u32) {
  var rng = random.new(seed), reports = List<Text>()
  for _ in 0..12 {
    reports.push(Sent { ..random_sent(edit rng), departure: 8000 + rng.below(3) }.line())
    for _ in 0..2 { reports.push("RECEIPT {random_receipt(edit rng).words()}") }
  }

  var jumbled = reports + reports.filter(_ => rng.below(3) == 0)
  rng.shuffle(edit jumbled)
  expect all_answers(jumbled) == all_answers(reports)
}
