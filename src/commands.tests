// How reports build up a confirmation, and its limits.
import ./desk { Desk, departure, due_that_day }

test "submissions are gathered into attempts, and each gateway has its own" {
  var desk = Desk()
  desk.report("SENT pnr @18:00 1 2/2 jio b @10:01")
  desk.report("SENT pnr @18:00 1 1/2 airtel a @10:00")
  desk.report("SENT pnr @18:00 1 1/2 airtel a @10:00")
  expect desk.request(:gateway("mumbai"), "SENT pnr @17:00 1 1/1 jio c @10:30") == "OK"
  expect desk.ask("SHOW pnr") == """
    OK 6
    pnr @17:00,@18:00 pending attempts=2 doubts=0
    attempt delhi/1 parts=2 pending
    part 1 airtel a @10:00 awaiting
    part 2 jio b @10:01 awaiting
    attempt mumbai/1 parts=1 pending
    part 1 jio c @10:30 awaiting
    """
}

test "a confirmation has room for 1,000 submissions, which can still be repeated" {
  var desk = Desk()
  for n in 0..1000 { desk.report("SENT pnr @18:00 1 1/1 jio {n} @10:00") }
  expect desk.send("SENT pnr @18:00 2 1/1 jio x @10:00") == "ERR full"
  desk.report("SENT pnr @18:00 1 1/1 jio 0 @10:00")
}

test "a confirmation has room for 100 departure times" {
  var desk = Desk()
  for year in 2100..2200 { desk.report("BOOKED pnr {year}-01-01T00:00:00Z") }
  shown = desk.ask("SHOW pnr")
  for line in ["BOOKED pnr @18:00", "SENT pnr @18:00 1 1/1 jio 7 @10:00"] {
    expect desk.send(line) == "ERR full"
  }

  expect desk.ask("SHOW pnr") == shown
}

test "a name that's used again a year later joins the old confirmation, unless it's made distinct" {
  var desk = Desk()
  next_year = "2028-03-09T18:30:00+05:30"
  desk.report("SENT P {departure} 1 1/1 jio a @10:00")
  desk.report("RECEIPT jio a DELIVRD @10:00:05 -")
  desk.report("SENT P {next_year} 2 1/1 jio b 2028-03-01T10:00:00+05:30")
  desk.report("RECEIPT jio b UNDELIV 2028-03-01T10:00:05+05:30 -")
  expect desk.ask("SHOW P").lines()[1] == "P {departure},{next_year} delivered attempts=2 doubts=0"
  expect desk.ask("DUE 2028-01-01T00:00:00+05:30 2029-01-01T00:00:00+05:30") == "OK 0"

  desk.report("BOOKED P-20280301 {next_year}")
  expect desk.ask("DUE 2028-01-01T00:00:00+05:30 2029-01-01T00:00:00+05:30")
    == "OK 1\nP-20280301 {next_year} unsent attempts=0 doubts=0"
}
