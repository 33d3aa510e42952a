import random
import ./fixtures { receipt, submission }
import ./reports { Stat, longest_validity }

// This is `index_missed_nothing`, which the proofs take as given.
test "the index misses no undecided receipt that a submission fits" {
  paired_as = each(Pairing.unmatched, :paired(submission(1h)))
  validity = each(1, 360, longest_validity)
  end = 1m * validity
  offsets = [-2m - 1ms, -2m, 0s, 2m, 2m + 1ms, end, end + 1ms, end + 2m, end + 2m + 1ms]
  var table: Table = store.Table(), heard = List<Receipt>()
  for stat in Stat.all {
    for done in offsets {
      heard.push(receipt(stat, done))
      for submitted in offsets { heard.push(receipt(stat, done, submitted)) }
    }
  }

  for it in heard {
    table.put(key_of(it), Filed { receipt: it, pairing: paired_as })
  }

  found = open_to(table, submission(0s), validity).map(filed => filed.receipt)
  expect heard.all(it => found.has(it) or not pairing.fits(it, submission(0s), validity))
}

// This has a limit of 3, so that a few receipts meet it.
test "in any order, the limit keeps down the receipts that one submission fits" (seed: u32) {
  var rng = random.new(seed), table: Table = store.Table()
  offsets = [-4m, -2m, 0s, 1s, 2m, 4m, 36h, 72h, 72h + 2m, 72h + 4m, 144h, 1000h]
  for _ in 0..60 {
    (done, submitted) = (offsets[rng.below(offsets.size)], offsets[rng.below(offsets.size)])
    heard = receipt(Stat.all[rng.below(8)], done, if rng.below(2) == 0 { submitted } else { none })
    if count_nearby(table, heard) < 3 {
      table.put(key_of(heard), Filed { receipt: heard, pairing: :unmatched })
    }
  }

  for sent in offsets {
    found = fitting(table, submission(sent), longest_validity, 100, _ => true)
    expect found.count(it => it.receipt.submitted_at is none) <= 3
    expect found.count(it => it.receipt.submitted_at is not none) <= 3
  }
}
