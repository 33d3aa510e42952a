const now = Moment.from_seconds(1_800_000_000)

fn from_gateway(line: Str) -> Request { parse(:gateway("delhi"), line, now) }
fn from_operator(line: Str) -> Request { parse(:operator("asha"), line, now) }

test "a time needs its zone, and a plausible year" {
  for departure in ["2027-03-02T12:00:00", "1999-12-31T23:59:59Z", "3000-01-01T00:00:00Z", "noon"] {
    expect from_gateway("BOOKED pnr {departure}") fails :bad
  }

  expect from_gateway("BOOKED pnr 2027-03-02T17:30:00+05:30")
    == from_gateway("BOOKED pnr 2027-03-02T12:00:00Z")
}

expect from_gateway("BOOKED pnr") fails :args
expect from_operator("SHOW {"x".repeat(65)}") fails :bad
expect from_gateway("") fails :unknown

test "any line is parsed or rejected" (caller: Caller, line: List<u8>) {
  _ = parse(caller, line, now) catch _ {}
}

test "a part's number is between 1 and the number of parts" {
  position = each("0/2", "3/2", "1/256", "1", "1/", "-1/2", "1/2/3", "1/99999999999999999999")
  expect from_gateway(
    "SENT pnr 2027-03-02T12:00:00Z 1 {position} jio 7 2027-03-01T09:00:00Z"
  ) fails :bad
}

expect from_gateway("SENT pnr 2027-03-02T12:00:00Z 1 1/1 Jio 7 2027-03-01T09:00:00Z") fails :bad
expect from_gateway("RECEIPT jio 7 DELIVERED 2027-03-01T09:00:00Z -") fails :bad
expect from_gateway("RECEIPT jio 7 DELIVRD 2027-03-01T09:00:00Z") fails :args

expect from_operator("DUE -90m +2h") == :query(
  :due(Period { from: now - 90m, until: now + 2h }, cursors.parse(["DUE", "-90m", "+2h"], none))
)

expect from_operator("DUE +2h now") fails :bad
expect from_operator("DUE now +99999999h") fails :bad
expect from_operator("DUE now +2") fails :bad
expect from_operator("DUE now +2h cursor extra") fails :args

test "an identifier or a label that's too long is rejected" {
  long = "x".repeat(65)
  words = each("{long} 1/1 jio 7", "1 1/1 jio {long}")
  expect from_gateway("SENT pnr 2027-03-02T12:00:00Z {words} 2027-03-01T09:00:00Z") fails :bad
}

test "an attempt in ASSIGN needs both its gateway and its label" {
  attempt = each("1", "delhi/", "/1")
  expect from_operator(
    "ASSIGN jio 7 DELIVRD 2027-03-01T09:00:05Z - pnr {attempt} 1 2027-03-01T09:00:00Z"
  ) fails :bad
}

test "a byte that isn't ASCII makes any argument malformed" (stray: u8) {
  at = "2027-03-01T09:00:00Z"
  line = each(
    "BOOKED pnr {at}",
    "MOVED pnr {at} 2027-03-02T09:00:00Z",
    "SENT pnr {at} 1 1/1 jio 7 {at}",
    "RECEIPT jio 7 DELIVRD {at} -",
  )
  for space in 0..line.size {
    if line[space] != ' ' { continue }
    damaged = concat([line.bytes[..space + 1], [stray | 0x80], line.bytes[space + 1..]])
    expect parse(:gateway("delhi"), damaged, now) fails :bad
  }
}

fn validity_from(words: Str) -> Validity {
  request = from_gateway("SENT M 2027-03-11T08:00:00Z 1 1/1 jio m 2027-03-01T10:00:00Z {words}")
  :command(:sent(sending)) = request else panic("it's a SENT")
  sending.validity
}

test "a validity is digits and then m or h, from 1 minute to 72 hours" {
  for minutes in 1..=4320 { expect validity_from("{minutes}m") == minutes }
  for hours in 1..=72 { expect validity_from("{hours}h") == 60 * hours }
  expect validity_from("") == 4320
  expect validity_from("{"0".repeat(30)}6h") == 360
  expect validity_from("6h 6h") fails :args

  for word in ["0m", "0h", "73h", "4321m", "90s", "1h30m", "6", "-", "h", "m", "6H", "6mh", "1d"] {
    expect validity_from(word) fails :bad
  }

  for number in ["+6", "-6", "1.5", "1_0", "9223372036854775807", "99999999999999999999"] {
    for unit in ["m", "h"] { expect validity_from("{number}{unit}") fails :bad }
  }
}

expect from_operator("RESEND now +6h -90m") == :query(
  :resend(
    Period { from: now, until: now + 6h },
    now - 90m,
    cursors.parse(["RESEND", "now", "+6h"], none),
  )
)

expect from_operator("RESEND now +6h") fails :args
expect from_operator("RESEND now +6h now cursor extra") fails :args
expect from_operator("RESEND now +6h soon") fails :bad
expect from_gateway("RESEND now +6h now") fails :denied
