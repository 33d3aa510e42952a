import ./fixtures { receipt, submission }

test "a receipt fits from 2 minutes before the sending to 72 hours and 2 minutes after" {
  expect fits(receipt(:delivered, each(-2m, 0s, 72h, 72h + 2m)), submission(0s), longest_validity)
  expect not fits(
    receipt(:delivered, each(-2m - 1ms, 72h + 2m + 1ms)),
    submission(0s),
    longest_validity,
  )
}

test "a receipt that gives the time of submission fits within 2 minutes of it, however late it is" {
  expect fits(receipt(:expired, 200h, each(-2m, 2m)), submission(0s), each(1, longest_validity))
  expect not fits(
    receipt(:delivered, 1h, each(-2m - 1ms, 2m + 1ms)),
    submission(0s),
    longest_validity,
  )
}

expect not fits(receipt(:delivered, -1h, 0s), submission(0s), longest_validity)

expect not fits(
  Receipt { ..receipt(:delivered, 1m), carrier: "airtel" },
  submission(0s),
  longest_validity,
)

expect not fits(
  Receipt { ..receipt(:delivered, 1m), message_id: "07" },
  submission(0s),
  longest_validity,
)

test "a receipt with no time of submission fits up to the deadline" (validity: Validity) {
  last = 1m * validity + 2m
  for done in [-2m, last] {
    expect fits(receipt(:delivered, done), submission(0s), validity)
  }

  for done in [-2m - 1ms, last + 1ms] {
    expect not fits(receipt(:delivered, done), submission(0s), validity)
  }
}

fn use_at(sent: Duration, label: Str = "1") -> Candidate {
  Candidate { submission: submission(sent, label), validity: longest_validity }
}

test "time tells the uses of an identifier apart" {
  uses_of_id = [use_at(0s), use_at(5h, "2")]
  expect pair(receipt(:delivered, -1h), uses_of_id) == :unmatched
  expect pair(receipt(:delivered, 1h), uses_of_id) == :paired(uses_of_id[0].submission)
  expect pair(receipt(:delivered, 6h), uses_of_id) == :doubtful
  expect pair(receipt(:delivered, 6h, 0s), uses_of_id) == :paired(uses_of_id[0].submission)
  expect pair(receipt(:delivered, 73h), uses_of_id) == :paired(uses_of_id[1].submission)
}

// A tie goes to neither, and nor does a receipt go to the nearer of two.
expect pair(receipt(:delivered, 1m, 0s), [use_at(0s), use_at(0s, "2")]) == :doubtful
expect pair(receipt(:delivered, 1m, 0s), [use_at(0s), use_at(2m, "2")]) == :doubtful
