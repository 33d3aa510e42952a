import random
import ./fixtures { receipt, submission }

fn store_one(edit table: Table, submission: Submission, validity: Validity) {
  table.put(key_of(submission), Known { validity })
}

// This is `index_missed_no_submission`, which the proofs take as given.
test "the index finds the latest submissions that a receipt fits" (seed: u32) {
  var rng = random.new(seed), table: Table = store.Table()
  validities = [1, 2, 3, 60, 61, 4319, longest_validity]
  for n in 0..rng.below(60) {
    // It's sent at an end of the times that some validity allows, or just outside.
    ends = [-1m * validities[rng.below(validities.size)] - 2m, 2m]
    var sent = submission(ends[rng.below(2)] + 1ms * (rng.below(3) - 1), "{n % 9}")
    if rng.below(8) == 0 { sent.message_id = "70" }
    if rng.below(8) == 0 { sent.carrier = "vi" }
    store_one(edit table, sent, validities[rng.below(validities.size)])
  }

  expect_latest_found(table, receipt(:delivered, 0s))
}

test "the index finds them whatever their validities, at each end of its groups" (seed: u32) {
  var rng = random.new(seed), table: Table = store.Table()
  nudges = [-1s, -1ms, 0s, 0s, 1ms, 500ms, 1s, 30s, 59s]
  done = 1m * rng.below(60) + nudges[rng.below(nudges.size)]
  for n in 0..rng.below(150) {
    hours = [0, 0, 1, 71, rng.below(72)][rng.below(5)]
    validity: Validity = 60 * hours + [1, 59, 60, 1 + rng.below(60)][rng.below(4)]

    // The deadline is about this many minutes after the receipt.
    left = [-1, 0, 0, 1, 58, 59, 60, rng.below(validity + 5)][rng.below(8)]
    sent = done + 1m * (left - validity - 2) + nudges[rng.below(nudges.size)]
    store_one(edit table, submission(sent, "{n % 9}"), validity)
  }

  expect_latest_found(table, receipt(:delivered, done))
}

fn expect_latest_found(table: Table, heard: Receipt) {
  stored = table.all().map(row => {
    Candidate { submission: from_key(row.key()), validity: row.value().validity }
  })

  fitting = stored.filter(it => pairing.fits(heard, it.submission, it.validity)).reversed()
  for limit in [u8(1), 2, 21, 100, 255] {
    expect indexed_candidates(table, heard, limit) == fitting.first_items(limit)
    expect candidates(table, heard, limit) == fitting.first_items(limit)
  }
}

test "submissions that are past their deadlines hide no other, however many there are" {
  var table: Table = store.Table()
  for n in 0..max_expired + each(0, 1) { store_one(edit table, submission(1ms * n), 1 + n % 500) }
  valid = [submission(10h), submission(9h), submission(-1h)]
  for it in valid { store_one(edit table, it, 12 * 60) }
  expect candidates(table, receipt(:delivered, 10h), 21).map(it => it.submission) == valid
}
