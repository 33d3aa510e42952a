test "a time needs its zone, and a plausible year" {
  for departure in ["2027-03-02T12:00:00", "1999-12-31T23:59:59Z", "3000-01-01T00:00:00Z", "noon"] {
    expect parse("BOOKED pnr {departure}") fails :bad
  }

  expect parse("BOOKED pnr 2027-03-02T17:30:00+05:30") == parse("BOOKED pnr 2027-03-02T12:00:00Z")
}

expect parse("BOOKED pnr") fails :args
expect parse("SHOW {"x".repeat(65)}") fails :bad
expect parse("") fails :unknown

test "any line is parsed or rejected" (line: List<u8>) {
  _ = parse(line) catch _ {}
}
