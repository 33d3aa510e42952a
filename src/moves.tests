// Trains that are rescheduled by MOVED.
import ./desk { Desk, departure, desk_after_any_order, due_that_day }

// These are later than `departure`, on the next day.
const dawn = "@10T06:30"
const morning = "@10T09:00"
const due_next_day = "DUE @10T00:00 @11T00:00"

fn desk_with_move() -> Desk {
  reports: List<Text> = ["SENT P1 {departure} 1 1/1 jio a @10:00 1h", "MOVED P1 {departure} {dawn}"]
  var desk = Desk()
  first = each(0, 1)
  for at in [first, 1 - first] { desk.report(reports[at]) }
  desk
}

test "a passenger is listed for the new time and not the old, whichever report comes first" {
  var desk = desk_with_move()
  line = "P1 {dawn} pending attempts=1 doubts=0"
  expect desk.ask(due_that_day) == "OK 0" and desk.ask(due_next_day) == "OK 1\n{line}"
  expect desk.ask("RESEND @09T00:00 @10T00:00 @11:02:01") == "OK 0"
  expect desk.ask("RESEND @10T00:00 @11T00:00 @11:02:01") == "OK 1\n{line} avoid=jio"
  expect desk.ask("SHOW P1") == """
    OK 4
    {line}
    moved {departure}
    attempt delhi/1 parts=1 pending
    part 1 jio a @10:00 awaiting deadline=@11:02
    """
}

test "later reports of the old time count without bringing it back, and a move keeps a delivery" {
  var desk = desk_with_move()
  expect desk.request(:gateway("mumbai"), "MOVED P1 {departure} {dawn}") == "OK"
  desk.report("BOOKED P1 {departure}")
  desk.report("SENT P1 {departure} 2 1/1 vi b @11:05")
  line = "P1 {dawn} pending attempts=2 doubts=0"
  expect desk.ask(due_that_day) == "OK 0" and desk.ask(due_next_day) == "OK 1\n{line}"
  expect desk.ask("SHOW P1").starts_with("OK 6\n{line}\nmoved {departure}\nattempt ")

  desk.report("RECEIPT vi b DELIVRD @11:05:09 -")
  figures = desk.ask("CARRIERS @00:00 @02T00:00")
  desk.report("MOVED P1 {dawn} {morning}")
  expect desk.ask(due_that_day) == "OK 0" and desk.ask(due_next_day) == "OK 0"
  expect desk.ask("SHOW P1").lines()[1..4].join("\n")
    == "P1 {morning} delivered attempts=2 doubts=0\nmoved {departure}\nmoved {dawn}"
  expect desk.ask("CARRIERS @00:00 @02T00:00") == figures
}

test "a train that's moved twice is listed for its last time, in any order" {
  var desk = desk_after_any_order([
    "BOOKED P2 {departure}",
    "MOVED P2 {departure} {dawn}",
    "MOVED P2 {dawn} {morning}",
  ])
  line = "P2 {morning} unsent attempts=0 doubts=0"
  expect desk.ask(due_that_day) == "OK 0" and desk.ask(due_next_day) == "OK 1\n{line}"
  expect desk.ask("DUE {dawn} {morning}") == "OK 0"
  expect desk.ask("SHOW P2") == "OK 3\n{line}\nmoved {departure}\nmoved {dawn}"
}

test "a move may create a confirmation, go earlier or use another zone, and other times stay" {
  var desk = Desk()
  desk.report("MOVED P2 {dawn} {morning}")
  desk.report("MOVED P3 {dawn} {departure}")
  line = "P3 {departure} unsent attempts=0 doubts=0"
  expect desk.ask(due_that_day) == "OK 1\n{line}"
    and desk.ask("SHOW P3") == "OK 2\n{line}\nmoved {dawn}"

  for time in [departure, morning] { desk.report("BOOKED P4 {time}") }
  desk.report("MOVED P4 2027-03-09T13:00:00Z {dawn}")
  expect desk.ask(due_that_day) == "OK 1\n{line}"
  expect desk.ask(due_next_day) == """
    OK 2
    P4 {dawn},{morning} unsent attempts=0 doubts=0
    P2 {morning} unsent attempts=0 doubts=0
    """
}

test "a move needs two different times and a gateway" {
  var desk = Desk()
  for time in [departure, "2027-03-09T13:00:00Z", "soon"] {
    expect desk.send("MOVED P5 {departure} {time}") == "ERR bad"
  }

  for times in ["{departure}", "{departure} {dawn} {morning}"] {
    expect desk.send("MOVED P5 {times}") == "ERR args"
  }

  expect desk.ask("MOVED P5 {departure} {dawn}") == "ERR denied"
  expect desk.ask("SHOW P5") == "ERR missing"
}

test "times that are out of date count toward the 100, and a move that passes it changes nothing" {
  var desk = Desk()
  for n in 0..99 {
    desk.report("BOOKED P6 @12T0{n / 60}:{(n % 60).zero_pad(2)}")
  }

  shown = desk.ask("SHOW P6")
  expect desk.send("MOVED P6 @13T00:00 @14T00:00") == "ERR full"
  expect desk.ask("SHOW P6") == shown

  desk.report("MOVED P6 @12T00:00 @14T00:00")
  for line in [
    "BOOKED P6 @15T00:00",
    "MOVED P6 @12T00:02 @15T00:00",
    "MOVED P6 @15T00:00 @14T00:00",
  ] {
    expect desk.send(line) == "ERR full"
  }

  for _ in 0..2 { desk.report("MOVED P6 @12T00:01 @14T00:00") }
  desk.report("BOOKED P6 @12T00:00")
  lines = desk.pages("SHOW P6")[0]
  expect lines[0].split(',').count() == 98
  expect lines[1..] == ["moved @12T00:00", "moved @12T00:01"]
}

test "a passenger whose train is moved back is listed for both times, until there's a third" {
  var desk = desk_after_any_order([
    "BOOKED P {departure}",
    "MOVED P {departure} {dawn}",
    "MOVED P {dawn} {departure}",
  ])
  line = "P {departure},{dawn} unsent attempts=0 doubts=0"
  for period in ["@09T00:00 @10T00:00", "@10T00:00 @11T00:00"] {
    expect desk.ask("DUE {period}") == "OK 1\n{line}"
    expect desk.ask("RESEND {period} now") == "OK 1\n{line} avoid=-"
  }

  expect desk.ask("SHOW P") == "OK 3\n{line}\nmoved {departure}\nmoved {dawn}"

  desk.report("MOVED P {departure} {morning}")
  expect desk.ask(due_that_day) == "OK 0" and desk.ask("DUE {dawn} {morning}") == "OK 0"
  expect desk.ask(due_next_day) == "OK 1\nP {morning} unsent attempts=0 doubts=0"
}

test "two moves alone list a passenger for both times, and a later booking for its time only" {
  var desk = Desk()
  desk.report("MOVED P {departure} {dawn}")
  desk.report("MOVED P {dawn} {departure}")
  for day in [due_that_day, due_next_day] {
    expect desk.ask(day) == "OK 1\nP {departure},{dawn} unsent attempts=0 doubts=0"
  }

  desk.report("BOOKED P @10T08:30")
  expect desk.ask(due_that_day) == "OK 0"
  expect desk.ask(due_next_day) == "OK 1\nP @10T08:30 unsent attempts=0 doubts=0"
}
