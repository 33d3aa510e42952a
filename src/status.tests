import ./fixtures { at, receipt }

test "progress that's dated after a final receipt doesn't overturn it" {
  late = receipt(each(:enroute, :accepted, :unknown), 9m)
  expect status_from([late]) == :in_progress
  expect status_from([receipt(:delivered, 1m), late]) == :delivered(at(1m))
  expect status_from([receipt(each(:undeliverable, :expired, :deleted, :rejected), 1m), late])
    == :failed
}

expect status_from([]) == :awaiting
expect status_from([receipt(:delivered, 5m), receipt(:delivered, 1m)]) == :delivered(at(1m))
expect status_from([receipt(:delivered, 1m), receipt(:expired, 5m)]) == :conflicting
