// Attempts that are reported with two different numbers of parts.
import ./confirmations { Outcome }
import ./desk { Desk, departure, due_that_day }

test "an attempt can't change its number of parts" {
  var desk = Desk()
  desk.report("SENT pnr @18:00 1 1/3 jio a @10:00")
  expect desk.send("SENT pnr @17:00 1 1/1 jio b @10:00") == "ERR conflict"
  expect desk.ask("SHOW pnr") == """
    OK 3
    pnr @18:00 failed attempts=1 doubts=0
    attempt delhi/1 parts=3 disputed
    part 1 jio a @10:00 awaiting
    """
}

test "a refused submission's receipt counts once its report has been corrected" {
  var desk = Desk()
  desk.report("SENT pnr @18:00 1 1/2 jio a @10:00")
  expect desk.send("SENT pnr @18:00 1 2/3 jio b @10:00") == "ERR conflict"
  for id in ["a", "b"] { desk.report("RECEIPT jio {id} DELIVRD @10:01 -") }
  expect desk.ask("CARRIERS @10:00 @11:00").contains("jio sent=1 delivered=1 ")
  desk.report("SENT pnr @18:00 1 2/2 jio b @10:00")
  expect desk.ask("SHOW pnr").contains("\npart 2 jio b @10:00 delivered\n")
  expect desk.ask("CARRIERS @10:00 @11:00").contains("jio sent=2 delivered=2 ")
  expect desk.outcome("pnr") == :failed
}

test "a conflict takes back an attempt's delivery, and another attempt can still deliver" {
  var desk = Desk()
  desk.report("SENT A {departure} 1 1/1 jio a1 @10:00")
  desk.report("RECEIPT jio a1 DELIVRD @10:00:09 -")
  expect desk.ask(due_that_day) == "OK 0"
  expect desk.send("SENT A @09T20:00 1 2/2 jio a2 @10:00") == "ERR conflict"
  expect desk.ask(due_that_day) == "OK 1\nA {departure} failed attempts=1 doubts=0"
  expect desk.ask("SHOW A")
    .contains("\nattempt delhi/1 parts=1 disputed\npart 1 jio a1 @10:00 delivered\n")
  expect desk.ask("CARRIERS @10:00 @10:15").contains("jio sent=1 delivered=1 failed=0 ")

  desk.report("SENT A {departure} 2 1/1 jio a3 @12:00")
  expect desk.ask(due_that_day) == "OK 1\nA {departure} pending attempts=2 doubts=0"
  desk.report("RECEIPT jio a3 DELIVRD @12:00:09 -")
  expect desk.ask(due_that_day) == "OK 0" and desk.outcome("A") == :delivered
  expect desk.ask("SHOW A").contains("\nattempt delhi/1 parts=1 disputed\n")
}

test "an attempt stays disputed once its report is corrected and every part is delivered" {
  var desk = Desk()
  desk.report("SENT B {departure} 1 2/2 jio b2 @11:00")
  expect desk.send("SENT B {departure} 1 1/1 jio b1 @11:00") == "ERR conflict"
  expect desk.outcome("B") == :failed
  expect desk.ask("SHOW B").contains("\nattempt delhi/1 parts=2 disputed\n")

  desk.report("SENT B {departure} 1 1/2 jio b1 @11:00")
  for id in ["b1", "b2"] { desk.report("RECEIPT jio {id} DELIVRD @11:00:09 -") }
  for part in [1, 2] {
    expect desk.ask("SHOW B").contains("\npart {part} jio b{part} @11:00 delivered\n")
  }

  expect desk.ask(due_that_day) == "OK 1\nB {departure} failed attempts=1 doubts=0"
}

test "only ERR conflict disputes an attempt, and it comes before ERR full" {
  var desk = Desk()
  desk.report("SENT pnr @18:00 1 1/1 jio a @10:00")
  desk.report("RECEIPT jio a DELIVRD @10:01 -")
  for year in 2100..2199 { desk.report("BOOKED pnr {year}-01-01T00:00:00Z") }
  (words, reply, outcome) = each(
    ("@19:00 1 1/1", "ERR full", Outcome.delivered),
    ("@18:00 1 3/2", "ERR bad", Outcome.delivered),
    ("@19:00 1 2/2", "ERR conflict", Outcome.failed),
  )
  expect desk.send("SENT pnr {words} jio b @10:00") == reply
  expect desk.outcome("pnr") == outcome
}
