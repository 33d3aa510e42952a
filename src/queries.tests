import ./desk { Desk, after_ten, departure, noon }

test "operators see which receipts are in doubt, and between which submissions" {
  var desk = Desk()
  desk.report("SENT first @18:00 1 1/1 jio 7 @10:00")
  desk.report("RECEIPT jio 7 EXPIRED @11:00 @10:00")
  desk.report("RECEIPT jio 7 ENROUTE @12:00 -")
  desk.report("RECEIPT jio 7 DELIVRD @12:01 -")
  desk.report("SENT second @18:00 a 2/2 jio 7 @12:00")
  expect desk.ask("DOUBTFUL airtel") == "OK 0"
  expect desk.ask("DOUBTFUL jio") == """
    OK 3
    receipt jio 7 DELIVRD @12:01 -
    could_be first delhi/1 1 @10:00
    could_be second delhi/a 2 @12:00
    """
  expect desk.ask("SHOW first") == """
    OK 5
    first @18:00 failed attempts=1 doubts=0
    attempt delhi/1 parts=1 failed
    part 1 jio 7 @10:00 failed
    receipt jio 7 EXPIRED @11:00 @10:00 paired
    receipt jio 7 DELIVRD @12:01 - doubtful
    """
}

test "a receipt is listed as unmatched until its record of sending comes" {
  var desk = Desk()
  desk.report("RECEIPT jio 7 DELIVRD @10:01 -")
  desk.report("RECEIPT jio 8 DELIVRD @10:02 -")
  expect desk.ask("UNMATCHED jio")
    == "OK 2\nreceipt jio 8 DELIVRD @10:02 -\nreceipt jio 7 DELIVRD @10:01 -"
  desk.report("SENT pnr @18:00 1 1/1 jio 8 @10:00")
  expect desk.ask("UNMATCHED jio") == "OK 1\nreceipt jio 7 DELIVRD @10:01 -"
}

test "a long list of receipts comes in pages" {
  var desk = Desk()
  for id in 0..250 { desk.report("RECEIPT jio {id} DELIVRD @10:01 -") }
  pages = desk.pages("UNMATCHED jio")
  expect pages.map(page => page.size) == [100, 100, 50]
  expect Set.of(pages.flat_map(page => page)).size == 250
}

test "a receipt with very many candidates says that there are more" {
  var desk = Desk()
  for n in 0..30 { desk.report("SENT pnr{n} @18:00 1 1/1 jio 0 @10:00") }
  desk.report("RECEIPT jio 0 DELIVRD @10:01 -")
  lines = desk.pages("DOUBTFUL jio")[0]
  expect lines.size == 22 and lines[21] == "more"
}

test "every kind of undelivered confirmation is due, soonest first" {
  var desk = Desk()
  desk.report("BOOKED forgotten @15:00")
  for (id, time) in [
    ("bounced", "@14:00"),
    ("silent", "@13:00"),
    ("torn", "@16:00"),
    ("fine", "@13:00"),
  ] {
    desk.report("SENT {id} {time} 1 1/1 jio {id} @10:00")
  }

  for id in ["bounced", "torn"] { desk.report("RECEIPT jio {id} UNDELIV @10:01 -") }
  for id in ["fine", "torn"] { desk.report("RECEIPT jio {id} DELIVRD @10:01 -") }
  expect desk.ask("DUE now +6h") == """
    OK 4
    silent @13:00 pending attempts=1 doubts=0
    bounced @14:00 failed attempts=1 doubts=0
    forgotten @15:00 unsent attempts=0 doubts=0
    torn @16:00 pending attempts=1 doubts=1
    """
  expect desk.ask("DUE @14:00 @15:00") == "OK 1\nbounced @14:00 failed attempts=1 doubts=0"
  expect desk.ask("DUE @14:00 @14:00") == "OK 0"
}

test "a confirmation is due again if its delivery falls into doubt" {
  var desk = Desk()
  desk.report("SENT first @13:00 1 1/1 jio 7 @10:00")
  desk.report("RECEIPT jio 7 DELIVRD @11:01 -")
  expect desk.ask("DUE now +2h") == "OK 0"
  desk.report("SENT second @23:00 1 1/1 jio 7 @11:00")
  expect desk.ask("DUE now +2h") == "OK 1\nfirst @13:00 pending attempts=1 doubts=1"
}

test "the pages miss nobody on a full train" {
  var desk = Desk()
  for n in 0..250 { desk.report("BOOKED pnr{n} @13:00") }
  pages = desk.pages("DUE now +2h")
  expect pages.map(page => page.size) == [100, 100, 50]
  expect Set.of(pages.flat_map(page => page)).size == 250
}

test "each carrier's submissions are counted once, under their present status" {
  var desk = Desk()
  for id in ["a", "b", "c", "d", "e", "f"] { desk.report("SENT {id} @18:00 1 1/1 jio {id} @10:00") }
  desk.report("SENT early @18:00 1 1/1 jio early @09:59")
  desk.report("SENT late @18:00 1 1/1 jio f @11:00")
  for receipt in [
    "jio a DELIVRD @10:05",
    "jio a DELIVRD @10:03",
    "jio b DELIVRD @09:59",
    "jio c EXPIRED @11:30",
    "jio d DELIVRD @10:01",
    "jio d UNDELIV @10:01",
    "jio e ENROUTE @10:01",
    "jio f DELIVRD @10:59",
    "airtel a DELIVRD @10:01",
    "bsnl a ENROUTE @10:01",
  ] {
    desk.report("RECEIPT {receipt} -")
  }

  expect desk.ask("CARRIERS @10:00 @11:00") == """
    OK 2
    airtel sent=0 delivered=0 failed=0 pending=0 conflicting=0 delivered_percent=- mean_seconds=- doubtful_receipts=0 unmatched_receipts=1
    jio sent=6 delivered=2 failed=1 pending=2 conflicting=1 delivered_percent=33 mean_seconds=90 doubtful_receipts=1 unmatched_receipts=0
    """
  expect desk.ask("CARRIERS @10:14 @10:46") == desk.ask("CARRIERS @10:00 @11:00")
  expect desk.ask("CARRIERS -3h now").contains("jio sent=8 ")
}

test "a rescheduled passenger is due before each time, and appears once on a page" {
  var desk = Desk()
  for time in ["@15:00", "@11:00", "@20:00"] { desk.report("BOOKED pnr {time}") }
  for period in ["-2h now", "now +4h", "+4h +9h", "-2h +9h"] {
    expect desk.ask("DUE {period}") == "OK 1\npnr @11:00,@15:00,@20:00 unsent attempts=0 doubts=0"
  }
}

test "each delivery's time is counted in whole seconds" {
  var desk = Desk()
  for second in [1, 2] {
    desk.report("SENT pnr{second} @18:00 1 1/1 jio {second} 2027-03-01T10:00:00.1+05:30")
    desk.report("RECEIPT jio {second} DELIVRD 2027-03-01T10:00:0{second}+05:30 -")
  }

  expect desk.ask("CARRIERS @10:00 @11:00").contains(" mean_seconds=0 ")
}

test "RESEND fills its pages past the confirmations that are live" {
  var desk = Desk()
  for n in 1000..1500 {
    desk.report("SENT {n} @13:00 1 1/1 jio {n} @10:00 {1 + n % 2}h")
  }

  pages = desk.pages("RESEND now +2h now")
  expect pages.map(page => page.size) == [100, 100, 50]
  expect pages.flat_map(page => page)
    == List.filled_by(250, n => "{1000 + 2 * n} @13:00 pending attempts=1 doubts=0 avoid=jio")
}

test "a page of RESEND that has read enough ends early, and the next goes on from there" {
  var desk = Desk()
  for n in 0..3 { desk.report("SENT {n} @13:00 1 1/1 jio {n} @10:00") }
  desk.report("BOOKED last @13:30")
  period = Period { from: noon, until: noon + 2h }
  first = to_resend(desk.state, period, noon, "", max_reads: 4)
  second =
    to_resend(desk.state, period, noon, first.next else panic("there's no cursor"), max_reads: 4)
  expect first.items == [] and second.next is none
  expect second.items == ["last 2027-03-01T13:30:00+05:30 unsent attempts=0 doubts=0 avoid=-"]
}

// Each of these lists has 101 rows, and the requests in a group are for the same one.
const long_lists: List<List<Text>> = [
  ["DUE @13:00 @14:00"],
  ["DUE @13:00 @13:30"],
  ["DUE @12:00 @14:00"],
  ["DUE @14:00 @15:00"],
  ["DUE now +2h"],
  ["DUE now +120m"],
  ["DUE 2027-03-01T07:30:00Z @14:00"],
  ["RESEND @13:00 @14:00 now", "RESEND @13:00 @14:00 @12:01"],
  ["RESEND @14:00 @15:00 now"],
  ["RESEND now +2h now", "RESEND  now  +2h  +1h"],
  ["DOUBTFUL jio"],
  ["DOUBTFUL vi"],
  ["UNMATCHED jio"],
  ["UNMATCHED vi"],
]

fn desk_with_long_lists() -> Desk {
  var desk = Desk()
  for carrier in ["jio", "vi"] {
    for name in ["a", "b"] { desk.report("SENT {name} @20:00 1 1/1 {carrier} 7 @10:00") }
    for n in 100..201 {
      for id in [7, 8] {
        desk.report("RECEIPT {carrier} {id} DELIVRD @10:00:00.{n} -")
      }
    }
  }

  for hour in [13, 14] {
    for n in 100..201 { desk.report("BOOKED pnr{hour}{n} @{hour}:00") }
  }

  desk
}

fn first_cursor(edit desk: Desk, request: Str) -> Text {
  desk.ask(request).lines()[0].words().get(2) else panic("there's no cursor")
}

test "a cursor gives the rest of its own list, and any other list refuses it" {
  var desk = desk_with_long_lists()
  for own in long_lists {
    cursor = first_cursor(edit desk, own[0])
    last_page = desk.pages(own[0])[1]
    for request in long_lists.flat_map(it => it) {
      reply = desk.ask("{request} {cursor}")
      if own.has(request) {
        expect reply == "OK {last_page.size}\n{last_page.join("\n")}"
      } else {
        expect reply == "ERR bad"
      }
    }
  }
}

test "a cursor that's cut, lengthened or altered anywhere is refused" {
  var desk = desk_with_long_lists()
  for request in long_lists.map(it => it[0]) {
    cursor = first_cursor(edit desk, request)
    var damaged: List<Text> = ["junk", ".", "r.", "r.x", "{cursor}A", "{cursor}."]
    for at in 0..cursor.size {
      (before, after) = (cursor[..at], cursor[at + 1..])
      for letter in ["", "A", "0", "."] { damaged.push("{before}{letter}{after}") }
      if at > 0 { damaged.extend(["{before}", "{cursor[at..]}"]) }
    }

    for word in damaged.filter(it => it != cursor) {
      expect desk.ask("{request} {word}") == "ERR bad"
    }
  }
}

test "the longest cursor fits in a request" {
  var desk = Desk()
  (carrier, id) = ("c".repeat(32), "i".repeat(64))
  for n in 100..201 {
    desk.report("RECEIPT {carrier} {id} DELIVRD @10:00:00.{n} @10:00")
  }

  request = "UNMATCHED {carrier}"
  expect "{request} {first_cursor(edit desk, request)}".size < 1_024
}

test "a failure behind 20 deliveries is shown, and can be dismissed" {
  var desk = Desk()
  desk.report("SENT P {departure} 1 1/1 jio a @10:00")
  for n in 1..=20 { desk.report("RECEIPT jio a DELIVRD {after_ten(n)} -") }
  desk.report("RECEIPT jio a EXPIRED {after_ten(30)} -")
  deliveries = List.filled_by(20, n => "receipt jio a DELIVRD {after_ten(n + 1)} - paired")
  expect desk.pages("SHOW P")[0][2..]
    == ["part 1 jio a @10:00 conflicting"]
      + deliveries[..19]
      + ["receipt jio a EXPIRED {after_ten(30)} - paired", "more"]

  expect desk.ask("DISMISS jio a EXPIRED {after_ten(30)} -") == "OK"
  expect desk.outcome("P") is :delivered
  expect desk.pages("SHOW P")[0][3..] == deliveries + ["more"]
}

// P0 to P24 use one identifier an hour apart, and a receipt is dated 5 s after the last.
fn desk_with_hourly_uses() -> Desk {
  var desk = Desk()
  for n in 0..=24 {
    desk.report("SENT P{n} {departure} 1 1/1 jio a {after_ten(3_600 * n)}")
  }

  desk.report("RECEIPT jio a DELIVRD {after_ten(86_405)} -")
  desk
}

test "an assigned receipt is shown, though over 20 doubtful ones come before it" {
  var desk = desk_with_hourly_uses()
  for n in 1..=23 {
    desk.report("RECEIPT jio a DELIVRD {after_ten(3_600 * n + 5)} -")
  }

  expect desk.ask("ASSIGN jio a DELIVRD {after_ten(86_405)} - P0 delhi/1 1 @10:00") == "OK"
  doubtful =
    List.filled_by(19, n => "receipt jio a DELIVRD {after_ten(3_600 * n + 3_605)} - doubtful")
  assigned = "receipt jio a DELIVRD {after_ten(86_405)} - assigned P0 delhi/1 1 @10:00 by=asha"
  expect desk.pages("SHOW P0")[0][3..] == doubtful + [assigned, "more"]
}

test "of over 20 submissions that fit a receipt, the last 20 are shown" {
  var desk = desk_with_hourly_uses()
  last = List.filled_by(20, n => "could_be P{n + 5} delhi/1 1 {after_ten(3_600 * (n + 5))}")
  expect desk.pages("DOUBTFUL jio")[0]
    == ["receipt jio a DELIVRD {after_ten(86_405)} -"] + last + ["more"]
}

// Pn is sent n seconds after 10:00, and its receipt comes after all of them have been.
fn report_use(edit desk: Desk, n: Int) {
  desk.report("SENT P{n} {departure} 1 1/1 jio a {after_ten(n)}")
  desk.report("RECEIPT jio a DELIVRD {after_ten(100 + n)} -")
}

test "there's no line `more` for exactly 20 receipts or submissions, and there is for 21" {
  var desk = Desk()
  heard = List.filled_by(21, n => "receipt jio a DELIVRD {after_ten(101 + n)} -")
  could_be = List.filled_by(21, n => "could_be P{n + 1} delhi/1 1 {after_ten(n + 1)}")
  shown = heard[..20].map(line => "{line} doubtful")

  for n in 1..=20 { report_use(edit desk, n) }
  expect desk.pages("DOUBTFUL jio")
    == [heard[..20].reversed().flat_map(it => [it] + could_be[..20])]
  expect desk.pages("SHOW P1")[0][3..] == shown

  report_use(edit desk, 21)
  expect desk.pages("DOUBTFUL jio")
    == [heard.reversed().flat_map(it => [it] + could_be[1..] + ["more"])]
  expect desk.pages("SHOW P1")[0][3..] == shown + ["more"]
}
