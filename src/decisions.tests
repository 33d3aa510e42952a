// Operators' decisions, by ASSIGN and DISMISS.
import ./confirmations { Outcome }
import ./desk { Desk, departure, due_that_day }

const doubted = "jio 7 DELIVRD @12:01 -"

fn desk_with_doubt() -> Desk {
  var desk = Desk()
  desk.report("SENT first @18:00 1 1/1 jio 7 @10:00")
  desk.report("SENT second @18:00 1 1/1 jio 7 @12:00")
  desk.report("RECEIPT {doubted}")
  desk
}

test "an operator resolves a doubt, and can correct the decision" {
  var desk = desk_with_doubt()
  expect desk.ask("ASSIGN {doubted} first delhi/1 1 @10:00") == "OK"
  expect desk.outcome("first") == :delivered and desk.outcome("second") == :pending
  expect desk.ask("DOUBTFUL jio") == "OK 0"

  expect desk.ask("ASSIGN {doubted} second delhi/1 1 @12:00") == "OK"
  expect desk.outcome("first") == :pending and desk.outcome("second") == :delivered
  expect desk.ask("SHOW first").ends_with("{doubted} assigned second delhi/1 1 @12:00 by=asha")

  expect desk.ask("DISMISS {doubted}") == "OK"
  expect desk.outcome("first") == :pending and desk.outcome("second") == :pending
}

test "a decision outlasts a repeat of the receipt, and another use of the identifier" {
  var desk = desk_with_doubt()
  expect desk.ask("ASSIGN {doubted} second delhi/1 1 @12:00") == "OK"
  desk.report("RECEIPT {doubted}")
  desk.report("SENT third @18:00 1 1/1 jio 7 @11:00")
  expect desk.outcome("second") == :delivered and desk.outcome("third") == :pending
}

test "an operator can't make up a receipt, or give one to a submission that it doesn't fit" {
  var desk = desk_with_doubt()
  desk.report("SENT later @18:00 1 1/1 jio 7 @13:00")
  expect desk.ask("ASSIGN {doubted} later delhi/1 1 @13:00") == "ERR unrelated"
  expect desk.ask("ASSIGN {doubted} first delhi/2 1 @10:00") == "ERR missing"
  expect desk.ask("ASSIGN jio 7 DELIVRD @10:01 - first delhi/1 1 @10:00") == "ERR missing"
  expect desk.ask("DISMISS jio 7 DELIVRD @10:01 -") == "ERR missing"
  expect desk.send("ASSIGN {doubted} first delhi/1 1 @10:00") == "ERR denied"
  expect ["first", "second", "later"].all(id => desk.outcome(id) == :pending)
}

test "dismissing a failure settles conflicting receipts" {
  var desk = Desk()
  desk.report("SENT pnr @18:00 1 1/1 jio 7 @10:00")
  for stat in ["UNDELIV", "DELIVRD"] { desk.report("RECEIPT jio 7 {stat} @10:01 -") }
  expect desk.outcome("pnr") == :pending
  expect desk.ask("DISMISS jio 7 UNDELIV @10:01 -") == "OK"
  expect desk.outcome("pnr") == :delivered
}

test "the words of DOUBTFUL can be pasted into ASSIGN, whatever the times and labels" {
  var desk = Desk()
  desk.report("SENT first @18:00 a/b 1/1 jio 7 2027-03-02T00:00:00.123456789-08:00")
  desk.report("SENT second @18:00 a/b 1/1 jio 7 2027-03-02T09:00:00Z")
  desk.report("RECEIPT jio 7 DELIVRD 2027-03-02T10:00:01.000001Z -")
  lines = desk.pages("DOUBTFUL jio")[0]
  expect desk.ask("ASSIGN {lines[0].trim_prefix("receipt")} {lines[1].trim_prefix("could_be")}")
    == "OK"
  expect desk.outcome("first") == :delivered
}

test "a longer validity undoes no decision" {
  var desk = Desk()
  desk.report("SENT first @18:00 1 1/1 jio 7 @10:00 1h")
  desk.report("SENT second @18:00 1 1/1 jio 7 @12:00 1h")
  desk.report("RECEIPT {doubted}")
  (decision, outcome) = each(
    ("ASSIGN {doubted} second delhi/1 1 @12:00", Outcome.delivered),
    ("DISMISS {doubted}", Outcome.pending),
  )
  expect desk.ask(decision) == "OK"
  desk.report("SENT first @18:00 1 1/1 jio 7 @10:00 6h")
  expect desk.outcome("first") == :pending and desk.outcome("second") == outcome
}

test "a wrong ASSIGN stands when the carrier names the real owner, until it's dismissed" {
  var desk = Desk()
  desk.report("SENT A {departure} 1 1/1 jio a @10:00")
  desk.report("SENT B {departure} 1 1/1 jio a @11:00")
  desk.report("RECEIPT jio a DELIVRD @11:00:05 -")
  expect desk.ask("ASSIGN jio a DELIVRD @11:00:05 - A delhi/1 1 @10:00") == "OK"
  desk.report("RECEIPT jio a DELIVRD @11:00:05 @11:00")
  expect desk.ask(due_that_day) == "OK 0"

  expect desk.ask("DISMISS jio a DELIVRD @11:00:05 -") == "OK"
  expect desk.ask(due_that_day) == "OK 1\nA {departure} pending attempts=1 doubts=0"
}
