import ./desk { Desk, departure }

fn Desk.resend_at(edit self, at: Str) -> List<Text> {
  @pages("RESEND @09T00:00 @10T00:00 {at}").flat_map(page => page)
}

test "a passenger is listed just after the deadline, until a receipt comes that's dated in time" {
  var desk = Desk()
  desk.report("SENT A {departure} 1 1/1 bsnl 7b @10:00 6h")
  desk.report("SENT B {departure} 1 1/1 bsnl 7b @02T19:00 6h")
  desk.report("RECEIPT bsnl 7b DELIVRD @02T19:00:08 -")
  if each(true, false) { desk.report("RECEIPT bsnl 7b ENROUTE @10:01 -") }
  expect desk.resend_at("@16:02") == []
  expect desk.resend_at("@16:02:01") == ["A {departure} pending attempts=1 doubts=0 avoid=bsnl"]

  desk.report("RECEIPT bsnl 7b DELIVRD @16:02 -")
  expect desk.resend_at("@09T00:00") == []
}

test "a disputed attempt is never live, and neither a refused submission nor a doubt counts" {
  var desk = Desk()
  desk.report("SENT C {departure} 1 1/2 vi c1 @11:00 1h")
  desk.report("SENT E {departure} 1 1/1 vi c2 @13:00 1h")
  desk.report("RECEIPT vi c2 DELIVRD @13:00:05 -")
  for words in ["vi c2 @11:00 1h", "vi c2 @11:00 2h", "jio c3 @09:00 1m"] {
    expect desk.send("SENT C {departure} 1 2/3 {words}") == "ERR conflict"
  }

  expect desk.resend_at("@11:00") == ["C {departure} failed attempts=1 doubts=0 avoid=-"]
  expect desk.resend_at("@14:02:01") == [
    "C {departure} failed attempts=1 doubts=0 avoid=vi",
    "E {departure} pending attempts=1 doubts=1 avoid=vi",
  ]
}

test "an attempt is given up once it has a lost part, whether or not that was sent" {
  var desk = Desk()
  desk.report("SENT F {departure} 1 1/2 jio f1 @10:00 1h")
  desk.report("SENT F {departure} 1 2/2 vi f2 @10:00 1h")
  desk.report("RECEIPT jio f1 DELIVRD @10:00:09 -")
  desk.report("RECEIPT vi f2 UNDELIV @10:00:09 -")
  expect desk.resend_at("@10:30") == ["F {departure} failed attempts=1 doubts=0 avoid=vi"]

  desk.report("SENT F {departure} 2 1/2 airtel f3 @10:30 1h")
  desk.report("RECEIPT airtel f3 DELIVRD @10:30:09 -")
  expect desk.resend_at("@11:32") == []
  expect desk.resend_at("@11:32:01") == ["F {departure} pending attempts=2 doubts=0 avoid=vi"]

  desk.report("SENT F {departure} 2 2/2 airtel f4 @11:40 10m")
  expect desk.resend_at("@11:52") == []
  expect desk.resend_at("@11:52:01")
    == ["F {departure} pending attempts=2 doubts=0 avoid=airtel,vi"]

  desk.report("RECEIPT airtel f4 DELIVRD @15:00 @11:40")
  expect desk.outcome("F") == :delivered and desk.resend_at("@09T00:00") == []
}

test "the unsent and the conflicting are listed at once, and the silent after 72 hours" {
  var desk = Desk()
  desk.report("BOOKED G {departure}")
  desk.report("SENT H {departure} 1 1/1 jio h @10:00")
  desk.report("SENT J {departure} 1 1/1 jio j @10:00 4320m")
  for stat in ["DELIVRD", "UNDELIV"] { desk.report("RECEIPT jio j {stat} @10:00:09 -") }
  expect not desk.ask("SHOW J").contains("deadline=")

  g = "G {departure} unsent attempts=0 doubts=0 avoid=-"
  h = "H {departure} pending attempts=1 doubts=0 avoid=jio"
  j = "J {departure} pending attempts=1 doubts=1 avoid=jio"
  expect desk.resend_at(each("@04T10:02", "2000-01-01T00:00:00Z")) == [g, j]
  expect desk.resend_at(each("@04T10:02:01", "2999-12-31T00:00:00Z")) == [g, h, j]
}

test "a passenger isn't listed before the deadline, even when the train is leaving" {
  var desk = Desk()
  desk.report("SENT A @18:00 1 1/1 jio a @10:00")
  desk.report("SENT B @18:00 1 1/1 vi b @10:00 6h")
  pending = "@18:00 pending attempts=1 doubts=0"
  expect desk.ask("DUE @00:00 @02T00:00") == "OK 2\nA {pending}\nB {pending}"
  expect desk.ask("RESEND @00:00 @02T00:00 @18:00") == "OK 1\nB {pending} avoid=vi"
}
