import ./fixtures { at, submission }

const arrived: Status = :delivered(at(1h))

// Each submission is an attempt's label, a part of a two-part message, and its status.
fn outcome_of(submissions: [(Str, Int, Status)]) -> Outcome {
  var confirmation = Confirmation(at(9h))
  for index, (label, number, status) in submissions {
    sent = submission(1m * index, label, number)
    expect confirmation.add(Sending { submission: sent, part_count: 2, departure: at(9h) })
    confirmation.set_status(sent, status)
  }

  confirmation.outcome()
}

expect outcome_of([]) == :unsent
expect outcome_of([("a", 1, arrived), ("a", 2, arrived)]) == :delivered

test "parts of different attempts don't add up" {
  expect outcome_of([("a", 1, arrived), ("a", 2, :failed), ("b", 1, :failed), ("b", 2, arrived)])
    == :failed
  expect outcome_of([("a", 1, arrived), ("b", 2, arrived)]) == :pending
}

test "one part that's delivered twice doesn't stand in for another" {
  expect outcome_of([("a", 1, arrived), ("a", 1, arrived)]) == :pending
}

test "a part may be retried within its attempt" {
  expect outcome_of([("a", 1, arrived), ("a", 2, :failed)]) == :failed
  expect outcome_of([("a", 1, arrived), ("a", 2, :failed), ("a", 2, :awaiting)]) == :pending
  expect outcome_of([("a", 1, arrived), ("a", 2, :failed), ("a", 2, arrived)]) == :delivered
}

test "a failed attempt doesn't spoil a delivered one" {
  expect outcome_of([("a", 1, :failed), ("b", 1, arrived), ("b", 2, arrived), ("c", 1, :failed)])
    == :delivered
}

expect outcome_of([("a", 1, arrived), ("a", 2, :conflicting)]) == :pending
