import ./fixtures { receipt, submission }

test "a receipt fits from 2 minutes before the sending to 72 hours and 2 minutes after" {
  expect fits(receipt(:delivered, each(-2m, 0s, 72h, 72h + 2m)), submission(0s))
  expect not fits(receipt(:delivered, each(-2m - 1ms, 72h + 2m + 1ms)), submission(0s))
}

test "a receipt that gives the time of submission fits within 2 minutes of it, however late it is" {
  expect fits(receipt(:expired, 200h, each(-2m, 2m)), submission(0s))
  expect not fits(receipt(:delivered, 1h, each(-2m - 1ms, 2m + 1ms)), submission(0s))
}

expect not fits(receipt(:delivered, -1h, 0s), submission(0s))
expect not fits(Receipt { ..receipt(:delivered, 1m), carrier: "airtel" }, submission(0s))
expect not fits(Receipt { ..receipt(:delivered, 1m), message_id: "07" }, submission(0s))

test "time tells the uses of an identifier apart" {
  uses_of_id = [submission(0s), submission(5h, "2")]
  expect pair(receipt(:delivered, -1h), uses_of_id) == :unmatched
  expect pair(receipt(:delivered, 1h), uses_of_id) == :paired(uses_of_id[0])
  expect pair(receipt(:delivered, 6h), uses_of_id) == :doubtful
  expect pair(receipt(:delivered, 6h, 0s), uses_of_id) == :paired(uses_of_id[0])
  expect pair(receipt(:delivered, 73h), uses_of_id) == :paired(uses_of_id[1])
}

// A tie goes to neither, and nor does a receipt go to the nearer of two.
expect pair(receipt(:delivered, 1m, 0s), [submission(0s), submission(0s, "2")]) == :doubtful
expect pair(receipt(:delivered, 1m, 0s), [submission(0s), submission(2m, "2")]) == :doubtful
