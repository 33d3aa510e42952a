// The validity that a SENT may give, and the deadline that follows from it.
import ./desk { Desk, departure, desk_after_any_order, due_that_day }

test "the longest validity stands, and SHOW gives the deadline if that's under 72 hours" {
  var desk = Desk()
  for (validity, ending) in [
    ("1m", " deadline=@10:03"),
    ("6h", " deadline=@16:02"),
    ("30m", " deadline=@16:02"),
    ("4319m", " deadline=@04T10:01"),
    (each("", "72h", "4320m"), ""),
    ("6h", ""),
  ] {
    desk.report("SENT pnr @18:00 1 1/1 jio 7 @10:00 {validity}")
    expect desk.ask("SHOW pnr").lines()[3..] == ["part 1 jio 7 @10:00 awaiting{ending}"]
  }

  expect desk.ask("CARRIERS @10:00 @11:00").contains("jio sent=1 ")
}

test "a refused report's validity counts, whether it comes before the accepted one or after" {
  var desk = Desk()
  desk.report("SENT pnr @18:00 1 1/2 jio a @10:00")
  for year in 2100..2199 { desk.report("BOOKED pnr {year}-01-01T00:00:00Z") }
  accepted = "SENT pnr @18:00 1 2/2 jio b @10:00 1h"
  if each(true, false) { desk.report(accepted) }
  (words, reply) = each(("@18:00 1 2/3", "ERR conflict"), ("@19:00 1 2/2", "ERR full"))
  expect desk.send("SENT pnr {words} jio b @10:00 2h") == reply
  desk.report(accepted)
  expect desk.ask("SHOW pnr").ends_with("part 2 jio b @10:00 awaiting deadline=@12:02")
}

test "a report with a malformed validity isn't kept" {
  var desk = Desk()
  expect desk.send("SENT M @18:00 1 1/1 jio m @10:00 73h") == "ERR bad"
  expect desk.ask("SHOW M") == "ERR missing"
}

test "a deadline may be after the last time that can be reported" {
  var desk = Desk()
  desk.report("SENT pnr @18:00 1 1/1 jio 7 2999-12-31T23:59:00Z 48h")
  expect desk.ask("SHOW pnr").ends_with(" deadline=3000-01-03T05:31:00+05:30")
}

const b_delivery = "bsnl 7b DELIVRD @02T19:00:08 -"

test "a receipt that's past one use's deadline goes to the next use, in any order" {
  reports: List<Text> = [
    "SENT A {departure} 1 1/1 bsnl 7b @10:00 6h",
    "SENT B {departure} 1 1/1 bsnl 7b @02T19:00 6h",
    "RECEIPT {b_delivery}",
  ]
  var desk = desk_after_any_order(reports)
  expect desk.outcome("B") == :delivered and desk.ask("DOUBTFUL bsnl") == "OK 0"
  expect desk.ask(due_that_day) == "OK 1\nA {departure} pending attempts=1 doubts=0"
  expect desk.ask("SHOW A").ends_with("\npart 1 bsnl 7b @10:00 awaiting deadline=@16:02")
  expect desk.ask("ASSIGN {b_delivery} A delhi/1 1 @10:00") == "ERR unrelated"

  desk.report("RECEIPT bsnl 7b DELIVRD @16:02:01 -")
  expect desk.ask("UNMATCHED bsnl") == "OK 1\nreceipt bsnl 7b DELIVRD @16:02:01 -"
  expect desk.outcome("A") == :pending
  desk.report("RECEIPT bsnl 7b DELIVRD @16:02 -")
  expect desk.outcome("A") == :delivered and desk.ask(due_that_day) == "OK 0"
}

test "a longer validity adds to the receipts that a submission has" {
  var desk = Desk()
  desk.report("SENT pnr @18:00 1 1/1 jio 7 @10:00 1h")
  desk.report("RECEIPT jio 7 UNDELIV @10:01 -")
  desk.report("RECEIPT jio 7 DELIVRD @12:00 -")
  expect desk.outcome("pnr") == :failed
  desk.report("SENT pnr @18:00 1 1/1 jio 7 @10:00 2h")
  expect desk.ask("SHOW pnr").contains(" @10:00 conflicting deadline=@12:02\n")
}

test "a refused submission's longer validity puts another's delivery in doubt" {
  var desk = Desk()
  desk.report("SENT C {departure} 1 1/2 vi c1 @11:00 1h")
  refused = "SENT C {departure} 1 2/3 vi c2 @11:00"
  expect desk.send("{refused} 1h") == "ERR conflict"
  desk.report("SENT E {departure} 1 1/1 vi c2 @13:00 1h")
  desk.report("RECEIPT vi c2 DELIVRD @13:00:05 -")
  expect desk.outcome("E") == :delivered

  expect desk.send("{refused} 2h") == "ERR conflict"
  expect desk.ask(due_that_day).ends_with("\nE {departure} pending attempts=1 doubts=1")
}
