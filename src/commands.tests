import ./confirmations { Outcome }
import ./desk { Desk, departure, due_that_day }

test "submissions are gathered into attempts, and each gateway has its own" {
  var desk = Desk()
  desk.report("SENT pnr @18:00 1 2/2 jio b @10:01")
  desk.report("SENT pnr @18:00 1 1/2 airtel a @10:00")
  desk.report("SENT pnr @18:00 1 1/2 airtel a @10:00")
  expect desk.request(:gateway("mumbai"), "SENT pnr @17:00 1 1/1 jio c @10:30") == "OK"
  expect desk.ask("SHOW pnr") == """
    OK 6
    pnr @17:00,@18:00 pending attempts=2 doubts=0
    attempt delhi/1 parts=2 pending
    part 1 airtel a @10:00 awaiting
    part 2 jio b @10:01 awaiting
    attempt mumbai/1 parts=1 pending
    part 1 jio c @10:30 awaiting
    """
}

test "an attempt can't change its number of parts" {
  var desk = Desk()
  desk.report("SENT pnr @18:00 1 1/3 jio a @10:00")
  expect desk.send("SENT pnr @17:00 1 1/1 jio b @10:00") == "ERR conflict"
  expect desk.ask("SHOW pnr") == """
    OK 3
    pnr @18:00 failed attempts=1 doubts=0
    attempt delhi/1 parts=3 disputed
    part 1 jio a @10:00 awaiting
    """
}

test "a confirmation has room for 1,000 submissions, which can still be repeated" {
  var desk = Desk()
  for n in 0..1000 { desk.report("SENT pnr @18:00 1 1/1 jio {n} @10:00") }
  expect desk.send("SENT pnr @18:00 2 1/1 jio x @10:00") == "ERR full"
  desk.report("SENT pnr @18:00 1 1/1 jio 0 @10:00")
}

test "a receipt may come before the record of sending" {
  var desk = Desk()
  desk.report("RECEIPT jio b DELIVRD @10:01 @10:00")
  desk.report("SENT pnr @18:00 1 1/2 airtel a @10:00")
  desk.report("RECEIPT airtel a DELIVRD @10:01 -")
  expect desk.outcome("pnr") == :pending
  desk.report("SENT pnr @18:00 1 2/2 jio b @10:00")
  expect desk.outcome("pnr") == :delivered
  desk.report("RECEIPT jio b ENROUTE @10:09 @10:00")
  expect desk.outcome("pnr") == :delivered
}

test "a late record of sending takes back a delivery that it puts in doubt" {
  var desk = Desk()
  desk.report("SENT first @18:00 1 1/1 jio 7 @10:00")
  desk.report("RECEIPT jio 7 DELIVRD @12:01 -")
  expect desk.outcome("first") == :delivered
  desk.report("SENT second @18:00 1 1/1 jio 7 @12:00")
  expect desk.outcome("first") == :pending and desk.outcome("second") == :pending

  // The carrier repeats the receipt, with the time of submission.
  desk.report("RECEIPT jio 7 DELIVRD @12:01 @12:00")
  expect desk.outcome("first") == :pending and desk.outcome("second") == :delivered
}

test "a submission that loses one receipt to doubt keeps its others" {
  var desk = Desk()
  desk.report("SENT first @18:00 1 1/1 jio 7 @10:00")
  desk.report("RECEIPT jio 7 DELIVRD @10:01 -")
  desk.report("RECEIPT jio 7 UNDELIV @12:01 -")
  expect desk.outcome("first") == :pending
  desk.report("SENT second @18:00 1 1/1 jio 7 @12:00")
  expect desk.outcome("first") == :delivered and desk.outcome("second") == :pending
}

test "a receipt that was done long before it was submitted matches nothing" {
  var desk = Desk()
  for sent_at in ["@09:00", "@10:00", "@11:00"] {
    desk.report("SENT pnr @18:00 1 1/1 jio 7 {sent_at}")
  }

  desk.report("RECEIPT jio 7 DELIVRD @09:00 @11:00")
  expect desk.outcome("pnr") == :pending
}

const doubted = "jio 7 DELIVRD @12:01 -"

fn desk_with_doubt() -> Desk {
  var desk = Desk()
  desk.report("SENT first @18:00 1 1/1 jio 7 @10:00")
  desk.report("SENT second @18:00 1 1/1 jio 7 @12:00")
  desk.report("RECEIPT {doubted}")
  desk
}

test "an operator resolves a doubt, and can correct the decision" {
  var desk = desk_with_doubt()
  expect desk.ask("ASSIGN {doubted} first delhi/1 1 @10:00") == "OK"
  expect desk.outcome("first") == :delivered and desk.outcome("second") == :pending
  expect desk.ask("DOUBTFUL jio") == "OK 0"

  expect desk.ask("ASSIGN {doubted} second delhi/1 1 @12:00") == "OK"
  expect desk.outcome("first") == :pending and desk.outcome("second") == :delivered
  expect desk.ask("SHOW first").ends_with("{doubted} assigned second delhi/1 1 @12:00 by=asha")

  expect desk.ask("DISMISS {doubted}") == "OK"
  expect desk.outcome("first") == :pending and desk.outcome("second") == :pending
}

test "a decision outlasts a repeat of the receipt, and another use of the identifier" {
  var desk = desk_with_doubt()
  expect desk.ask("ASSIGN {doubted} second delhi/1 1 @12:00") == "OK"
  desk.report("RECEIPT {doubted}")
  desk.report("SENT third @18:00 1 1/1 jio 7 @11:00")
  expect desk.outcome("second") == :delivered and desk.outcome("third") == :pending
}

test "an operator can't make up a receipt, or give one to a submission that it doesn't fit" {
  var desk = desk_with_doubt()
  desk.report("SENT later @18:00 1 1/1 jio 7 @13:00")
  expect desk.ask("ASSIGN {doubted} later delhi/1 1 @13:00") == "ERR unrelated"
  expect desk.ask("ASSIGN {doubted} first delhi/2 1 @10:00") == "ERR missing"
  expect desk.ask("ASSIGN jio 7 DELIVRD @10:01 - first delhi/1 1 @10:00") == "ERR missing"
  expect desk.ask("DISMISS jio 7 DELIVRD @10:01 -") == "ERR missing"
  expect desk.send("ASSIGN {doubted} first delhi/1 1 @10:00") == "ERR denied"
  expect ["first", "second", "later"].all(id => desk.outcome(id) == :pending)
}

test "dismissing a failure settles conflicting receipts" {
  var desk = Desk()
  desk.report("SENT pnr @18:00 1 1/1 jio 7 @10:00")
  for stat in ["UNDELIV", "DELIVRD"] { desk.report("RECEIPT jio 7 {stat} @10:01 -") }
  expect desk.outcome("pnr") == :pending
  expect desk.ask("DISMISS jio 7 UNDELIV @10:01 -") == "OK"
  expect desk.outcome("pnr") == :delivered
}

test "a confirmation has room for 100 departure times" {
  var desk = Desk()
  for year in 2100..2200 { desk.report("BOOKED pnr {year}-01-01T00:00:00Z") }
  shown = desk.ask("SHOW pnr")
  for line in ["BOOKED pnr @18:00", "SENT pnr @18:00 1 1/1 jio 7 @10:00"] {
    expect desk.send(line) == "ERR full"
  }

  expect desk.ask("SHOW pnr") == shown
}

test "the words of DOUBTFUL can be pasted into ASSIGN, whatever the times and labels" {
  var desk = Desk()
  desk.report("SENT first @18:00 a/b 1/1 jio 7 2027-03-02T00:00:00.123456789-08:00")
  desk.report("SENT second @18:00 a/b 1/1 jio 7 2027-03-02T09:00:00Z")
  desk.report("RECEIPT jio 7 DELIVRD 2027-03-02T10:00:01.000001Z -")
  lines = desk.pages("DOUBTFUL jio")[0]
  expect desk.ask("ASSIGN {lines[0].trim_prefix("receipt")} {lines[1].trim_prefix("could_be")}")
    == "OK"
  expect desk.outcome("first") == :delivered
}

// The words are SMPP's, and are written out here so that a slip in `Stat` shows.
test "each of SMPP's words means what it should, and progress overturns none of them" {
  (stat, status) = each(
    ("ENROUTE", "in_progress"),
    ("ACCEPTD", "in_progress"),
    ("UNKNOWN", "in_progress"),
    ("DELIVRD", "delivered"),
    ("UNDELIV", "failed"),
    ("EXPIRED", "failed"),
    ("DELETED", "failed"),
    ("REJECTD", "failed"),
  )
  var desk = Desk()
  desk.report("SENT pnr @18:00 1 1/1 jio 7 @10:00")
  desk.report("RECEIPT jio 7 {stat} @10:01 -")
  shown = desk.ask("SHOW pnr")
  expect shown.lines()[3] == "part 1 jio 7 @10:00 {status}"
  expect shown.ends_with("receipt jio 7 {stat} @10:01 - paired") == (status != "in_progress")

  for late in ["ENROUTE", "ACCEPTD", "UNKNOWN"] { desk.report("RECEIPT jio 7 {late} @10:09 -") }
  expect desk.ask("SHOW pnr") == shown
}

// The carrier took the message, whatever the server makes of the gateway's report.
test "a submission that's refused still puts in doubt a receipt that could be its own" {
  var desk = Desk()
  desk.report("SENT first @18:00 1 1/1 jio 7 @10:00")
  desk.report("SENT second @18:00 1 1/2 jio 8 @12:00")
  for year in 2100..2199 { desk.report("BOOKED second {year}-01-01T00:00:00Z") }
  is_receipt_first = each(true, false)
  if is_receipt_first { desk.report("RECEIPT {doubted}") }

  (words, reply) = each(("@18:00 1 2/3", "ERR conflict"), ("@19:00 1 2/2", "ERR full"))
  expect desk.send("SENT second {words} jio 7 @12:00") == reply
  if not is_receipt_first { desk.report("RECEIPT {doubted}") }
  expect desk.outcome("first") == :pending
  expect desk.ask("DOUBTFUL jio").ends_with("could_be second delhi/1 2 @12:00")
}

test "a refused submission's receipt counts once its report has been corrected" {
  var desk = Desk()
  desk.report("SENT pnr @18:00 1 1/2 jio a @10:00")
  expect desk.send("SENT pnr @18:00 1 2/3 jio b @10:00") == "ERR conflict"
  for id in ["a", "b"] { desk.report("RECEIPT jio {id} DELIVRD @10:01 -") }
  expect desk.ask("CARRIERS @10:00 @11:00").contains("jio sent=1 delivered=1 ")
  desk.report("SENT pnr @18:00 1 2/2 jio b @10:00")
  expect desk.ask("SHOW pnr").contains("\npart 2 jio b @10:00 delivered\n")
  expect desk.ask("CARRIERS @10:00 @11:00").contains("jio sent=2 delivered=2 ")
  expect desk.outcome("pnr") == :failed
}

test "a conflict takes back an attempt's delivery, and another attempt can still deliver" {
  var desk = Desk()
  desk.report("SENT A {departure} 1 1/1 jio a1 @10:00")
  desk.report("RECEIPT jio a1 DELIVRD @10:00:09 -")
  expect desk.ask(due_that_day) == "OK 0"
  expect desk.send("SENT A @09T20:00 1 2/2 jio a2 @10:00") == "ERR conflict"
  expect desk.ask(due_that_day) == "OK 1\nA {departure} failed attempts=1 doubts=0"
  expect desk.ask("SHOW A")
    .contains("\nattempt delhi/1 parts=1 disputed\npart 1 jio a1 @10:00 delivered\n")
  expect desk.ask("CARRIERS @10:00 @10:15").contains("jio sent=1 delivered=1 failed=0 ")

  desk.report("SENT A {departure} 2 1/1 jio a3 @12:00")
  expect desk.ask(due_that_day) == "OK 1\nA {departure} pending attempts=2 doubts=0"
  desk.report("RECEIPT jio a3 DELIVRD @12:00:09 -")
  expect desk.ask(due_that_day) == "OK 0" and desk.outcome("A") == :delivered
  expect desk.ask("SHOW A").contains("\nattempt delhi/1 parts=1 disputed\n")
}

test "an attempt stays disputed once its report is corrected and every part is delivered" {
  var desk = Desk()
  desk.report("SENT B {departure} 1 2/2 jio b2 @11:00")
  expect desk.send("SENT B {departure} 1 1/1 jio b1 @11:00") == "ERR conflict"
  expect desk.outcome("B") == :failed
  expect desk.ask("SHOW B").contains("\nattempt delhi/1 parts=2 disputed\n")

  desk.report("SENT B {departure} 1 1/2 jio b1 @11:00")
  for id in ["b1", "b2"] { desk.report("RECEIPT jio {id} DELIVRD @11:00:09 -") }
  for part in [1, 2] {
    expect desk.ask("SHOW B").contains("\npart {part} jio b{part} @11:00 delivered\n")
  }

  expect desk.ask(due_that_day) == "OK 1\nB {departure} failed attempts=1 doubts=0"
}

test "only ERR conflict disputes an attempt, and it comes before ERR full" {
  var desk = Desk()
  desk.report("SENT pnr @18:00 1 1/1 jio a @10:00")
  desk.report("RECEIPT jio a DELIVRD @10:01 -")
  for year in 2100..2199 { desk.report("BOOKED pnr {year}-01-01T00:00:00Z") }
  (words, reply, outcome) = each(
    ("@19:00 1 1/1", "ERR full", Outcome.delivered),
    ("@18:00 1 3/2", "ERR bad", Outcome.delivered),
    ("@19:00 1 2/2", "ERR conflict", Outcome.failed),
  )
  expect desk.send("SENT pnr {words} jio b @10:00") == reply
  expect desk.outcome("pnr") == outcome
}

test "a receipt that's dated just past 72 hours doesn't confirm a later use of its identifier" {
  var desk = Desk()
  desk.report("SENT C {departure} 1 1/1 jio c @10:00")
  desk.report("SENT E {departure} 1 1/1 jio c @04T09:00")
  desk.report("RECEIPT jio c DELIVRD @04T10:00:30 -")
  doubt = "{departure} pending attempts=1 doubts=1"
  expect desk.ask(due_that_day) == "OK 2\nC {doubt}\nE {doubt}"

  expect desk.ask("ASSIGN jio c DELIVRD @04T10:00:30 - C delhi/1 1 @10:00") == "OK"
  expect desk.outcome("C") == :delivered
  expect desk.ask(due_that_day) == "OK 1\nE {departure} pending attempts=1 doubts=0"
}

test "a carrier's last receipt counts up to 2 minutes past the 72 hours" {
  var desk = Desk()
  desk.report("RECEIPT jio f EXPIRED @04T10:02 -")
  desk.report("SENT F {departure} 1 1/1 jio f @10:00")
  expect desk.outcome("F") == :failed

  desk.report("SENT G {departure} 1 1/1 jio g @10:00")
  desk.report("RECEIPT jio g EXPIRED @04T10:02:01 -")
  expect desk.outcome("G") == :pending
  expect desk.ask("UNMATCHED jio") == "OK 1\nreceipt jio g EXPIRED @04T10:02:01 -"
}

// ## Validity

test "the longest validity stands, and SHOW gives the deadline if that's under 72 hours" {
  var desk = Desk()
  for (validity, ending) in [
    ("1m", " deadline=@10:03"),
    ("6h", " deadline=@16:02"),
    ("30m", " deadline=@16:02"),
    ("4319m", " deadline=@04T10:01"),
    (each("", "72h", "4320m"), ""),
    ("6h", ""),
  ] {
    desk.report("SENT pnr @18:00 1 1/1 jio 7 @10:00 {validity}")
    expect desk.ask("SHOW pnr").lines()[3..] == ["part 1 jio 7 @10:00 awaiting{ending}"]
  }

  expect desk.ask("CARRIERS @10:00 @11:00").contains("jio sent=1 ")
}

test "a refused report's validity counts, whether it comes before the accepted one or after" {
  var desk = Desk()
  desk.report("SENT pnr @18:00 1 1/2 jio a @10:00")
  for year in 2100..2199 { desk.report("BOOKED pnr {year}-01-01T00:00:00Z") }
  accepted = "SENT pnr @18:00 1 2/2 jio b @10:00 1h"
  if each(true, false) { desk.report(accepted) }
  (words, reply) = each(("@18:00 1 2/3", "ERR conflict"), ("@19:00 1 2/2", "ERR full"))
  expect desk.send("SENT pnr {words} jio b @10:00 2h") == reply
  desk.report(accepted)
  expect desk.ask("SHOW pnr").ends_with("part 2 jio b @10:00 awaiting deadline=@12:02")
}

test "a report with a malformed validity isn't kept" {
  var desk = Desk()
  expect desk.send("SENT M @18:00 1 1/1 jio m @10:00 73h") == "ERR bad"
  expect desk.ask("SHOW M") == "ERR missing"
}

test "a deadline may be after the last time that can be reported" {
  var desk = Desk()
  desk.report("SENT pnr @18:00 1 1/1 jio 7 2999-12-31T23:59:00Z 48h")
  expect desk.ask("SHOW pnr").ends_with(" deadline=3000-01-03T05:31:00+05:30")
}

// Each choice is another order of three reports.
fn desk_after_any_order(reports: [Text]) -> Desk {
  var desk = Desk()
  (first, step) = (each(0..3), each(1, 2))
  for n in 0..3 { desk.report(reports[(first + n * step) % 3]) }
  desk
}

const b_delivery = "bsnl 7b DELIVRD @02T19:00:08 -"

test "a receipt that's past one use's deadline goes to the next use, in any order" {
  reports: List<Text> = [
    "SENT A {departure} 1 1/1 bsnl 7b @10:00 6h",
    "SENT B {departure} 1 1/1 bsnl 7b @02T19:00 6h",
    "RECEIPT {b_delivery}",
  ]
  var desk = desk_after_any_order(reports)
  expect desk.outcome("B") == :delivered and desk.ask("DOUBTFUL bsnl") == "OK 0"
  expect desk.ask(due_that_day) == "OK 1\nA {departure} pending attempts=1 doubts=0"
  expect desk.ask("SHOW A").ends_with("\npart 1 bsnl 7b @10:00 awaiting deadline=@16:02")
  expect desk.ask("ASSIGN {b_delivery} A delhi/1 1 @10:00") == "ERR unrelated"

  desk.report("RECEIPT bsnl 7b DELIVRD @16:02:01 -")
  expect desk.ask("UNMATCHED bsnl") == "OK 1\nreceipt bsnl 7b DELIVRD @16:02:01 -"
  expect desk.outcome("A") == :pending
  desk.report("RECEIPT bsnl 7b DELIVRD @16:02 -")
  expect desk.outcome("A") == :delivered and desk.ask(due_that_day) == "OK 0"
}

test "a longer validity adds to the receipts that a submission has" {
  var desk = Desk()
  desk.report("SENT pnr @18:00 1 1/1 jio 7 @10:00 1h")
  desk.report("RECEIPT jio 7 UNDELIV @10:01 -")
  desk.report("RECEIPT jio 7 DELIVRD @12:00 -")
  expect desk.outcome("pnr") == :failed
  desk.report("SENT pnr @18:00 1 1/1 jio 7 @10:00 2h")
  expect desk.ask("SHOW pnr").contains(" @10:00 conflicting deadline=@12:02\n")
}

test "a longer validity undoes no decision" {
  var desk = Desk()
  desk.report("SENT first @18:00 1 1/1 jio 7 @10:00 1h")
  desk.report("SENT second @18:00 1 1/1 jio 7 @12:00 1h")
  desk.report("RECEIPT {doubted}")
  (decision, outcome) = each(
    ("ASSIGN {doubted} second delhi/1 1 @12:00", Outcome.delivered),
    ("DISMISS {doubted}", Outcome.pending),
  )
  expect desk.ask(decision) == "OK"
  desk.report("SENT first @18:00 1 1/1 jio 7 @10:00 6h")
  expect desk.outcome("first") == :pending and desk.outcome("second") == outcome
}

test "a refused submission's longer validity puts another's delivery in doubt" {
  var desk = Desk()
  desk.report("SENT C {departure} 1 1/2 vi c1 @11:00 1h")
  refused = "SENT C {departure} 1 2/3 vi c2 @11:00"
  expect desk.send("{refused} 1h") == "ERR conflict"
  desk.report("SENT E {departure} 1 1/1 vi c2 @13:00 1h")
  desk.report("RECEIPT vi c2 DELIVRD @13:00:05 -")
  expect desk.outcome("E") == :delivered

  expect desk.send("{refused} 2h") == "ERR conflict"
  expect desk.ask(due_that_day).ends_with("\nE {departure} pending attempts=1 doubts=1")
}

// ## Moves

// These are later than `departure`, on the next day.
const dawn = "@10T06:30"
const morning = "@10T09:00"
const due_next_day = "DUE @10T00:00 @11T00:00"

fn desk_with_move() -> Desk {
  reports: List<Text> = ["SENT P1 {departure} 1 1/1 jio a @10:00 1h", "MOVED P1 {departure} {dawn}"]
  var desk = Desk()
  first = each(0, 1)
  for at in [first, 1 - first] { desk.report(reports[at]) }
  desk
}

test "a passenger is listed for the new time and not the old, whichever report comes first" {
  var desk = desk_with_move()
  line = "P1 {dawn} pending attempts=1 doubts=0"
  expect desk.ask(due_that_day) == "OK 0" and desk.ask(due_next_day) == "OK 1\n{line}"
  expect desk.ask("RESEND @09T00:00 @10T00:00 @11:02:01") == "OK 0"
  expect desk.ask("RESEND @10T00:00 @11T00:00 @11:02:01") == "OK 1\n{line} avoid=jio"
  expect desk.ask("SHOW P1") == """
    OK 4
    {line}
    moved {departure}
    attempt delhi/1 parts=1 pending
    part 1 jio a @10:00 awaiting deadline=@11:02
    """
}

test "later reports of the old time count without bringing it back, and a move keeps a delivery" {
  var desk = desk_with_move()
  expect desk.request(:gateway("mumbai"), "MOVED P1 {departure} {dawn}") == "OK"
  desk.report("BOOKED P1 {departure}")
  desk.report("SENT P1 {departure} 2 1/1 vi b @11:05")
  line = "P1 {dawn} pending attempts=2 doubts=0"
  expect desk.ask(due_that_day) == "OK 0" and desk.ask(due_next_day) == "OK 1\n{line}"
  expect desk.ask("SHOW P1").starts_with("OK 6\n{line}\nmoved {departure}\nattempt ")

  desk.report("RECEIPT vi b DELIVRD @11:05:09 -")
  figures = desk.ask("CARRIERS @00:00 @02T00:00")
  desk.report("MOVED P1 {dawn} {morning}")
  expect desk.ask(due_that_day) == "OK 0" and desk.ask(due_next_day) == "OK 0"
  expect desk.ask("SHOW P1").lines()[1..4].join("\n")
    == "P1 {morning} delivered attempts=2 doubts=0\nmoved {departure}\nmoved {dawn}"
  expect desk.ask("CARRIERS @00:00 @02T00:00") == figures
}

test "a train that's moved twice is listed for its last time, in any order" {
  var desk = desk_after_any_order([
    "BOOKED P2 {departure}",
    "MOVED P2 {departure} {dawn}",
    "MOVED P2 {dawn} {morning}",
  ])
  line = "P2 {morning} unsent attempts=0 doubts=0"
  expect desk.ask(due_that_day) == "OK 0" and desk.ask(due_next_day) == "OK 1\n{line}"
  expect desk.ask("DUE {dawn} {morning}") == "OK 0"
  expect desk.ask("SHOW P2") == "OK 3\n{line}\nmoved {departure}\nmoved {dawn}"
}

test "a move may create a confirmation, go earlier or use another zone, and other times stay" {
  var desk = Desk()
  desk.report("MOVED P2 {dawn} {morning}")
  desk.report("MOVED P3 {dawn} {departure}")
  line = "P3 {departure} unsent attempts=0 doubts=0"
  expect desk.ask(due_that_day) == "OK 1\n{line}"
    and desk.ask("SHOW P3") == "OK 2\n{line}\nmoved {dawn}"

  for time in [departure, morning] { desk.report("BOOKED P4 {time}") }
  desk.report("MOVED P4 2027-03-09T13:00:00Z {dawn}")
  expect desk.ask(due_that_day) == "OK 1\n{line}"
  expect desk.ask(due_next_day) == """
    OK 2
    P4 {dawn},{morning} unsent attempts=0 doubts=0
    P2 {morning} unsent attempts=0 doubts=0
    """
}

test "a move needs two different times and a gateway" {
  var desk = Desk()
  for time in [departure, "2027-03-09T13:00:00Z", "soon"] {
    expect desk.send("MOVED P5 {departure} {time}") == "ERR bad"
  }

  for times in ["{departure}", "{departure} {dawn} {morning}"] {
    expect desk.send("MOVED P5 {times}") == "ERR args"
  }

  expect desk.ask("MOVED P5 {departure} {dawn}") == "ERR denied"
  expect desk.ask("SHOW P5") == "ERR missing"
}

test "times that are out of date count toward the 100, and a move that passes it changes nothing" {
  var desk = Desk()
  for n in 0..99 {
    desk.report("BOOKED P6 @12T0{n / 60}:{(n % 60).zero_pad(2)}")
  }

  shown = desk.ask("SHOW P6")
  expect desk.send("MOVED P6 @13T00:00 @14T00:00") == "ERR full"
  expect desk.ask("SHOW P6") == shown

  desk.report("MOVED P6 @12T00:00 @14T00:00")
  for line in [
    "BOOKED P6 @15T00:00",
    "MOVED P6 @12T00:02 @15T00:00",
    "MOVED P6 @15T00:00 @14T00:00",
  ] {
    expect desk.send(line) == "ERR full"
  }

  for _ in 0..2 { desk.report("MOVED P6 @12T00:01 @14T00:00") }
  desk.report("BOOKED P6 @12T00:00")
  lines = desk.pages("SHOW P6")[0]
  expect lines[0].split(',').count() == 98
  expect lines[1..] == ["moved @12T00:00", "moved @12T00:01"]
}

test "a passenger whose train is moved back is listed for both times, until there's a third" {
  var desk = desk_after_any_order([
    "BOOKED P {departure}",
    "MOVED P {departure} {dawn}",
    "MOVED P {dawn} {departure}",
  ])
  line = "P {departure},{dawn} unsent attempts=0 doubts=0"
  for period in ["@09T00:00 @10T00:00", "@10T00:00 @11T00:00"] {
    expect desk.ask("DUE {period}") == "OK 1\n{line}"
    expect desk.ask("RESEND {period} now") == "OK 1\n{line} avoid=-"
  }

  expect desk.ask("SHOW P") == "OK 3\n{line}\nmoved {departure}\nmoved {dawn}"

  desk.report("MOVED P {departure} {morning}")
  expect desk.ask(due_that_day) == "OK 0" and desk.ask("DUE {dawn} {morning}") == "OK 0"
  expect desk.ask(due_next_day) == "OK 1\nP {morning} unsent attempts=0 doubts=0"
}

test "two moves alone list a passenger for both times, and a later booking for its time only" {
  var desk = Desk()
  desk.report("MOVED P {departure} {dawn}")
  desk.report("MOVED P {dawn} {departure}")
  for day in [due_that_day, due_next_day] {
    expect desk.ask(day) == "OK 1\nP {departure},{dawn} unsent attempts=0 doubts=0"
  }

  desk.report("BOOKED P @10T08:30")
  expect desk.ask(due_that_day) == "OK 0"
  expect desk.ask(due_next_day) == "OK 1\nP @10T08:30 unsent attempts=0 doubts=0"
}
