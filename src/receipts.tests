import ./fixtures { receipt, submission }
import ./reports { Stat }

// This is `index_missed_nothing`, which the proofs take as given.
test "the index misses no undecided receipt that a submission fits" {
  paired_as = each(Pairing.unmatched, :paired(submission(1h)))
  offsets = [-2m - 1ms, -2m, 0s, 2m, 2m + 1ms, 72h, 72h + 1ms, 72h + 2m, 72h + 2m + 1ms]
  var table: Table = store.Table(), heard = List<Receipt>()
  for stat in Stat.all {
    for done in offsets {
      heard.push(receipt(stat, done))
      for submitted in offsets { heard.push(receipt(stat, done, submitted)) }
    }
  }

  for it in heard {
    table.put(key_of(it), Filed { receipt: it, pairing: paired_as })
  }

  found = open_to(table, submission(0s)).map(filed => filed.receipt)
  expect heard.all(it => found.has(it) or not pairing.fits(it, submission(0s)))
}
