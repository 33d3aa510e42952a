import ./desk { Desk, departure, due_that_day }
import ./fixtures { receipt, submission }

test "a receipt fits from 2 minutes before the sending to 72 hours and 2 minutes after" {
  expect fits(receipt(:delivered, each(-2m, 0s, 72h, 72h + 2m)), submission(0s), longest_validity)
  expect not fits(
    receipt(:delivered, each(-2m - 1ms, 72h + 2m + 1ms)),
    submission(0s),
    longest_validity,
  )
}

test "a receipt that gives the time of submission fits within 2 minutes of it, however late it is" {
  expect fits(receipt(:expired, 200h, each(-2m, 2m)), submission(0s), each(1, longest_validity))
  expect not fits(
    receipt(:delivered, 1h, each(-2m - 1ms, 2m + 1ms)),
    submission(0s),
    longest_validity,
  )
}

expect not fits(receipt(:delivered, -1h, 0s), submission(0s), longest_validity)

expect not fits(
  Receipt { ..receipt(:delivered, 1m), carrier: "airtel" },
  submission(0s),
  longest_validity,
)

expect not fits(
  Receipt { ..receipt(:delivered, 1m), message_id: "07" },
  submission(0s),
  longest_validity,
)

test "a receipt with no time of submission fits up to the deadline" (validity: Validity) {
  last = 1m * validity + 2m
  for done in [-2m, last] {
    expect fits(receipt(:delivered, done), submission(0s), validity)
  }

  for done in [-2m - 1ms, last + 1ms] {
    expect not fits(receipt(:delivered, done), submission(0s), validity)
  }
}

fn use_at(sent: Duration, label: Str = "1") -> Candidate {
  Candidate { submission: submission(sent, label), validity: longest_validity }
}

test "time tells the uses of an identifier apart" {
  uses_of_id = [use_at(0s), use_at(5h, "2")]
  expect pair(receipt(:delivered, -1h), uses_of_id) == :unmatched
  expect pair(receipt(:delivered, 1h), uses_of_id) == :paired(uses_of_id[0].submission)
  expect pair(receipt(:delivered, 6h), uses_of_id) == :doubtful
  expect pair(receipt(:delivered, 6h, 0s), uses_of_id) == :paired(uses_of_id[0].submission)
  expect pair(receipt(:delivered, 73h), uses_of_id) == :paired(uses_of_id[1].submission)
}

// A tie goes to neither, and nor does a receipt go to the nearer of two.
expect pair(receipt(:delivered, 1m, 0s), [use_at(0s), use_at(0s, "2")]) == :doubtful
expect pair(receipt(:delivered, 1m, 0s), [use_at(0s), use_at(2m, "2")]) == :doubtful

// ## As reports arrive

test "a receipt may come before the record of sending" {
  var desk = Desk()
  desk.report("RECEIPT jio b DELIVRD @10:01 @10:00")
  desk.report("SENT pnr @18:00 1 1/2 airtel a @10:00")
  desk.report("RECEIPT airtel a DELIVRD @10:01 -")
  expect desk.outcome("pnr") == :pending
  desk.report("SENT pnr @18:00 1 2/2 jio b @10:00")
  expect desk.outcome("pnr") == :delivered
  desk.report("RECEIPT jio b ENROUTE @10:09 @10:00")
  expect desk.outcome("pnr") == :delivered
}

test "a late record of sending takes back a delivery that it puts in doubt" {
  var desk = Desk()
  desk.report("SENT first @18:00 1 1/1 jio 7 @10:00")
  desk.report("RECEIPT jio 7 DELIVRD @12:01 -")
  expect desk.outcome("first") == :delivered
  desk.report("SENT second @18:00 1 1/1 jio 7 @12:00")
  expect desk.outcome("first") == :pending and desk.outcome("second") == :pending

  // The carrier repeats the receipt, with the time of submission.
  desk.report("RECEIPT jio 7 DELIVRD @12:01 @12:00")
  expect desk.outcome("first") == :pending and desk.outcome("second") == :delivered
}

test "a submission that loses one receipt to doubt keeps its others" {
  var desk = Desk()
  desk.report("SENT first @18:00 1 1/1 jio 7 @10:00")
  desk.report("RECEIPT jio 7 DELIVRD @10:01 -")
  desk.report("RECEIPT jio 7 UNDELIV @12:01 -")
  expect desk.outcome("first") == :pending
  desk.report("SENT second @18:00 1 1/1 jio 7 @12:00")
  expect desk.outcome("first") == :delivered and desk.outcome("second") == :pending
}

test "a receipt that was done long before it was submitted matches nothing" {
  var desk = Desk()
  for sent_at in ["@09:00", "@10:00", "@11:00"] {
    desk.report("SENT pnr @18:00 1 1/1 jio 7 {sent_at}")
  }

  desk.report("RECEIPT jio 7 DELIVRD @09:00 @11:00")
  expect desk.outcome("pnr") == :pending
}

// The carrier took the message, whatever the server makes of the gateway's report.
test "a submission that's refused still puts in doubt a receipt that could be its own" {
  var desk = Desk()
  desk.report("SENT first @18:00 1 1/1 jio 7 @10:00")
  desk.report("SENT second @18:00 1 1/2 jio 8 @12:00")
  for year in 2100..2199 { desk.report("BOOKED second {year}-01-01T00:00:00Z") }
  is_receipt_first = each(true, false)
  if is_receipt_first { desk.report("RECEIPT jio 7 DELIVRD @12:01 -") }

  (words, reply) = each(("@18:00 1 2/3", "ERR conflict"), ("@19:00 1 2/2", "ERR full"))
  expect desk.send("SENT second {words} jio 7 @12:00") == reply
  if not is_receipt_first { desk.report("RECEIPT jio 7 DELIVRD @12:01 -") }
  expect desk.outcome("first") == :pending
  expect desk.ask("DOUBTFUL jio").ends_with("could_be second delhi/1 2 @12:00")
}

test "a receipt that's dated just past 72 hours doesn't confirm a later use of its identifier" {
  var desk = Desk()
  desk.report("SENT C {departure} 1 1/1 jio c @10:00")
  desk.report("SENT E {departure} 1 1/1 jio c @04T09:00")
  desk.report("RECEIPT jio c DELIVRD @04T10:00:30 -")
  doubt = "{departure} pending attempts=1 doubts=1"
  expect desk.ask(due_that_day) == "OK 2\nC {doubt}\nE {doubt}"

  expect desk.ask("ASSIGN jio c DELIVRD @04T10:00:30 - C delhi/1 1 @10:00") == "OK"
  expect desk.outcome("C") == :delivered
  expect desk.ask(due_that_day) == "OK 1\nE {departure} pending attempts=1 doubts=0"
}

test "a carrier's last receipt counts up to 2 minutes past the 72 hours" {
  var desk = Desk()
  desk.report("RECEIPT jio f EXPIRED @04T10:02 -")
  desk.report("SENT F {departure} 1 1/1 jio f @10:00")
  expect desk.outcome("F") == :failed

  desk.report("SENT G {departure} 1 1/1 jio g @10:00")
  desk.report("RECEIPT jio g EXPIRED @04T10:02:01 -")
  expect desk.outcome("G") == :pending
  expect desk.ask("UNMATCHED jio") == "OK 1\nreceipt jio g EXPIRED @04T10:02:01 -"
}

// The carrier delivers B's message at 10:01:25. Its clock is 90 s slow, and it rounds down.
test "a carrier's rounding comes out of the 2 minutes for clocks" {
  var desk = Desk()
  desk.report("SENT A {departure} 1 1/1 jio a 2027-02-28T10:00:00+05:30")
  desk.report("SENT B {departure} 1 1/1 jio a @10:01:20")
  desk.report("RECEIPT jio a DELIVRD @09:59 -")
  expect desk.ask(due_that_day) == "OK 1\nB {departure} pending attempts=1 doubts=0"
  expect desk.ask("DOUBTFUL jio") == "OK 0"
}

test "one submission that two gateways report is its own rival, until an operator decides" {
  var desk = Desk()
  (sent, delivery) = ("SENT P {departure} 1 1/1 jio a @10:00", "jio a DELIVRD @10:00:05 @10:00")
  desk.report(sent)
  desk.report("RECEIPT {delivery}")
  expect desk.request(:gateway("mumbai"), sent) == "OK"
  expect desk.ask(due_that_day) == "OK 1\nP {departure} pending attempts=2 doubts=2"
  expect desk.ask("DOUBTFUL jio") == """
    OK 3
    receipt {delivery}
    could_be P delhi/1 1 @10:00
    could_be P mumbai/1 1 @10:00
    """

  expect desk.ask("ASSIGN {delivery} P mumbai/1 1 @10:00") == "OK"
  expect desk.ask("SHOW P").lines()[1] == "P {departure} delivered attempts=2 doubts=0"
}
