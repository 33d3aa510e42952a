import ./desk { Desk }
import ./fixtures { at, receipt }

test "progress that's dated after a final receipt doesn't overturn it" {
  late = receipt(each(:enroute, :accepted, :unknown), 9m)
  expect status_from([late]) == :in_progress
  expect status_from([receipt(:delivered, 1m), late]) == :delivered(at(1m))
  expect status_from([receipt(each(:undeliverable, :expired, :deleted, :rejected), 1m), late])
    == :failed
}

expect status_from([]) == :awaiting
expect status_from([receipt(:delivered, 5m), receipt(:delivered, 1m)]) == :delivered(at(1m))
expect status_from([receipt(:delivered, 1m), receipt(:expired, 5m)]) == :conflicting

// The words are SMPP's, and are written out here so that a slip in `Stat` shows.
test "each of SMPP's words means what it should, and progress overturns none of them" {
  (stat, status) = each(
    ("ENROUTE", "in_progress"),
    ("ACCEPTD", "in_progress"),
    ("UNKNOWN", "in_progress"),
    ("DELIVRD", "delivered"),
    ("UNDELIV", "failed"),
    ("EXPIRED", "failed"),
    ("DELETED", "failed"),
    ("REJECTD", "failed"),
  )
  var desk = Desk()
  desk.report("SENT pnr @18:00 1 1/1 jio 7 @10:00")
  desk.report("RECEIPT jio 7 {stat} @10:01 -")
  shown = desk.ask("SHOW pnr")
  expect shown.lines()[3] == "part 1 jio 7 @10:00 {status}"
  expect shown.ends_with("receipt jio 7 {stat} @10:01 - paired") == (status != "in_progress")

  for late in ["ENROUTE", "ACCEPTD", "UNKNOWN"] { desk.report("RECEIPT jio 7 {late} @10:09 -") }
  expect desk.ask("SHOW pnr") == shown
}
