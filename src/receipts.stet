// The table of receipts, which is kept in an order that puts a submission's receipts together.
import system
import server/store
import ./pairing { Pairing, Span, could_belong }
import ./reports { Meaning, MessageId, Name, Receipt, Submission, Time, Validity }

// A record of sending pairs all of its receipts in one change, so they have to be limited. With
// 1,000 a day, an identifier has at most 8,000 within a receipt's reach.
const max_nearby = 10_000

pub data Filed { receipt: Receipt, pairing: Pairing }

// A receipt is filed under its time of submission if it gives one, and else the time it was done.
pub type FiledBy = submitted | done

// The carrier, the identifier, the name of a FiledBy, and that time.
type Place = (Name, MessageId, Text, Moment)

// A place, the time it was done, and its stat.
pub type Key = (Name, MessageId, Text, Moment, Time, Text)

pub data Indexes {
  // The receipts whose pairing another submission could change. Without this, each use of a heavily
  // reused identifier would have to read all of its doubtful receipts.
  open: store.Index<Place>,
  // The final receipts that count for nobody yet, by carrier, pairing and the time they were done.
  unpaired: store.Index<(Name, Text, Time)>,
  // The final receipts that are in doubt, so that a list needn't read an identifier's other ones.
  doubts: store.Index<Place>,
  // With `open`, this finds the receipts that count for a submission, among any number that don't.
  assigned: store.Index<Submission>,
}

// Editing this, or what it calls, makes the next start go through every row (see AGENTS.md). That's
// why its code spells out a key's place twice, where a helper would be tidier.
pub Indexes is store.Indexes<Key, Filed> {
  fn add_keys(edit self, key: Key, filed: Filed) {
    claim if filed.pairing is :unmatched | :paired(_) { @open.has(place_of(key)) }

    if filed.pairing is :unmatched | :paired(_) { @open.add((key.0, key.1, key.2, key.3)) }
    if filed.pairing is :assigned(owner, _) { @assigned.add(owner) }
    Receipt { carrier, stat, done_at, .. } = filed.receipt
    if stat.is_final() and filed.pairing is :unmatched | :doubtful {
      @unpaired.add((carrier, filed.pairing.label(), done_at))
      if filed.pairing is :doubtful { @doubts.add((key.0, key.1, key.2, key.3)) }
    }
  }
}

pub type Table = store.Table<Key, Filed, store.OnDisk, Indexes>

pub fn key_of(receipt: Receipt) -> Key {
  (filed_by, at) = match receipt.submitted_at {
    some(submitted_at) => (FiledBy.submitted, submitted_at)
    none => (FiledBy.done, receipt.done_at)
  }

  (receipt.carrier, receipt.message_id, filed_by.name, at, receipt.done_at, receipt.stat.code)
}

// The places between two times, under one identifier and one FiledBy. Both ends are included.
data Range { first: Place, last: Place }

// Where a submission's receipts could be.
fn ranges_for(submission: Submission, validity: Validity) -> [Range; 2] {
  [range_for(submission, validity, :submitted), range_for(submission, validity, :done)]
}

fn range_for(submission: Submission, validity: Validity, filed_by: FiledBy) -> Range {
  Submission { carrier, message_id, .. } = submission
  Span { first, last } = match filed_by {
    :submitted => pairing.submitted_times(submission)
    :done => pairing.done_times(submission, validity)
  }

  Range {
    first: (carrier, message_id, filed_by.name, first),
    last: (carrier, message_id, filed_by.name, last),
  }
}

fn bound(place: Place) -> store.Prefix<Key> { place }

// ## Floods

// Whether there's no room for this receipt. So long as such receipts are refused, a submission
// fits at most `max_nearby` that give the time of submission, and as many that don't.
pub fn is_flooded(receipts: Table, receipt: Receipt) -> Bool {
  claim result == is_in_flood(receipts, receipt)

  count_nearby(receipts, receipt) >= max_nearby
}

fn count_nearby(receipts: Table, receipt: Receipt) -> Size {
  claim result == min(keys_near(receipts, receipt).size, 1 << 50)

  (carrier, message_id, filed_by, at, _, _) = key_of(receipt)
  reach = pairing.reach(receipt)
  first: Place = (carrier, message_id, filed_by, at - reach)
  last: Place = (carrier, message_id, filed_by, at + reach)
  proof bound_is_by_time(first)
  proof bound_is_by_time(last)

  // The bounds imply `under`, but the proof needs it.
  same_id = receipts.all().under((carrier, message_id, filed_by))
  nearby = same_id.from(bound(first)).through(bound(last))

  // Two lists of the same keys are the same size.
  proof pigeonhole(nearby.plan.rows.keys(), key => key, keys_near(receipts, receipt))
  proof pigeonhole(keys_near(receipts, receipt), key => key, nearby.plan.rows.keys())
  nearby.count()
}

// ## Searching the table
// These are proved to miss nothing, but they read every receipt in a submission's ranges.

// Returns up to `limit` of the wanted receipts that could belong to the submission.
pub fn fitting(
  receipts: Table,
  submission: Submission,
  validity: Validity,
  limit: Int,
  is_wanted: fn(Filed) -> Bool,
) -> List<Filed> {
  claim are_stored(receipts, result)
  claim every filed in result {
    could_belong(filed.receipt, submission, validity) and is_wanted(filed)
  }

  // Only the limit leaves one out.
  claim if result.size < limit {
    every key: Key {
      not is_missing(receipts, key, result, submission, validity, is_wanted)
    }
  }

  var found = List<Filed>()
  for done, range in ranges_for(submission, validity) {
    invariant are_stored(receipts, found)
    invariant every filed in found {
      could_belong(filed.receipt, submission, validity) and is_wanted(filed)
    }

    invariant every key: Key {
      if is_missing(receipts, key, found, submission, validity, is_wanted) {
        done == 0 or (done == 1 and key.2 == "done")
      }
    }

    Range { first, last } = range
    proof bound_is_by_time(first)
    proof bound_is_by_time(last)

    // The bounds imply `under`, but the proof needs it.
    same_id = receipts.all().under((first.0, first.1, first.2))
    for row in same_id.from(bound(first)).through(bound(last)) {
      invariant are_stored(receipts, found)
      invariant every filed in found {
        could_belong(filed.receipt, submission, validity) and is_wanted(filed)
      }

      invariant every key: Key {
        if is_missing(receipts, key, found, submission, validity, is_wanted) {
          _rest.rows_left().get(key) is not none or (done == 0 and key.2 == "done")
        }
      }

      if found.size >= limit { return found }
      filed = row.value()
      if pairing.fits(filed.receipt, submission, validity) and is_wanted(filed) {
        found.push(filed)
      }
    }
  }

  found
}

// Returns all the receipts that count for the submission. Its status rests on these.
pub fn owned_by(receipts: Table, submission: Submission, validity: Validity) -> List<Filed> {
  claim if is_well_filed(receipts) {
    every receipt: Receipt {
      result.any(filed => filed.receipt == receipt)
        == (owner_of(receipts, receipt) == submission
          and could_belong(receipt, submission, validity))
    }
  }

  fitting(
    receipts,
    submission,
    validity,
    system.no_limit,
    filed => filed.pairing.owner() == submission,
  )
}

// Sorts a submission's receipts into the order in which `fitting` finds them.
pub fn in_order(found: [Filed]) -> List<Filed> {
  found.sorted_by(filed => (filed.receipt.submitted_at is none, key_of(filed.receipt)))
}

// ## Searching the indexes
// These step over the thousands of receipts that can't matter, but it's only tested that they miss
// nothing, since the prover doesn't know which rows a disk table's index has.

// Returns the receipts whose pairing a new submission, or a longer validity, may change.
pub fn open_to(receipts: Table, submission: Submission, validity: Validity) -> List<Filed> {
  claim are_stored(receipts, result)

  ranges_for(submission, validity).flat_map(range => open_in(receipts, range))
}

// Those of them that give no time of submission, earliest first.
pub fn open_by_done_time(
  receipts: Table,
  submission: Submission,
  validity: Validity,
) -> List<Filed> {
  open_in(receipts, range_for(submission, validity, :done))
}

fn open_in(receipts: Table, range: Range) -> List<Filed> {
  claim are_stored(receipts, result)

  receipts.all_by(it => it.open).from(range.first).through(range.last).values()
}

// Returns the first `limit` of `owned_by` that have this meaning. SHOW can't use `owned_by` itself,
// which would read a flood of doubtful receipts again for each of 1,000 submissions.
pub fn first_owned_by(
  receipts: Table,
  submission: Submission,
  validity: Validity,
  meaning: Meaning,
  limit: Size,
) -> List<Filed> {
  paired = search_index(receipts, it => it.open, ranges_for(submission, validity), limit, filed => {
    filed.pairing.owner() == submission and filed.receipt.stat.meaning == meaning
  })

  assigned = receipts.all_with_key(it => it.assigned, submission).values()
  owned = paired + assigned.filter(filed => filed.receipt.stat.meaning == meaning)
  copy in_order(owned).first_items(limit)
}

// Whether a final receipt is in doubt between this submission and another.
pub fn has_doubt(receipts: Table, submission: Submission, validity: Validity) -> Bool {
  doubts = search_index(receipts, it => it.doubts, ranges_for(submission, validity), 1, filed => {
    pairing.fits(filed.receipt, submission, validity)
  })

  not doubts.is_empty()
}

// Returns the first `limit` of the wanted receipts that an index has in these ranges.
fn search_index(
  receipts: Table,
  index: pure fn(Indexes) -> store.Index<Place>,
  ranges: [Range],
  limit: Size,
  is_wanted: fn(Filed) -> Bool,
) -> List<Filed> {
  require limit > 0

  var found = List<Filed>()
  for range in ranges {
    for row in receipts.all_by(index).from(range.first).through(range.last) {
      filed = row.value()
      if is_wanted(filed) { found.push(filed) }
      if found.size == limit { return found }
    }
  }

  found
}

// ## For claims

spec fn place_of(key: Key) -> Place { (key.0, key.1, key.2, key.3) }

// A receipt's pairing, or none if it hasn't been reported.
pub spec fn pairing_of(receipts: Table, receipt: Receipt) -> Pairing? {
  receipts.row(key_of(receipt))?.pairing
}

pub spec fn owner_of(receipts: Table, receipt: Receipt) -> Submission? {
  (try pairing_of(receipts, receipt)).owner()
}

pub spec fn is_in_flood(receipts: Table, receipt: Receipt) -> Bool {
  keys_near(receipts, receipt).size >= 10_000
}

spec fn keys_near(receipts: Table, receipt: Receipt) -> [Key] {
  own = key_of(receipt)
  reach = if receipt.submitted_at is none { 72h + 4m } else { 4m }
  receipts.contents().keys().filter(key => {
    key.0 == own.0 and key.1 == own.1 and key.2 == own.2 and own.3 - reach <= key.3 <= own.3 + reach
  })
}

pub spec fn is_well_filed(receipts: Table) -> Bool {
  every key: Key {
    if receipts.row(key) is some(filed) { key_of(filed.receipt) == key }
  }
}

pub spec fn are_stored(receipts: Table, found: [Filed]) -> Bool {
  if is_well_filed(receipts) {
    every filed in found { pairing_of(receipts, filed.receipt) == filed.pairing }
  }
}

// The prover doesn't know which rows a disk table's index has. So this is the condition of each
// claim that needs `open_to` to find everything, and it's only tested.
pub spec fn index_missed_nothing() -> Bool {
  every open_to(receipts, submission, validity) returned found {
    every _, filed in receipts.contents() {
      if filed.pairing is :unmatched | :paired(_)
          and could_belong(filed.receipt, submission, validity) {
        found.has(filed)
      }
    }
  }
}

// Whether the row at this key should be among those that were found, and isn't.
spec fn is_missing(
  receipts: Table,
  key: Key,
  found: [Filed],
  submission: Submission,
  validity: Validity,
  is_wanted: fn(Filed) -> Bool,
) -> Bool {
  receipts.row(key) is some(filed)
    and key_of(filed.receipt) == key
    and could_belong(filed.receipt, submission, validity)
    and is_wanted(filed)
    and not found.has(filed)
}

// Receipts that differ in any field are never taken for repeats.
pub proof fn keys_differ() {
  claim every one: Receipt {
    every other: Receipt { key_of(one) != key_of(other) or one == other }
  }
}

// The receipts that are filed in one way under one identifier are in order of time.
proof fn bound_is_by_time(place: Place) {
  claim every key: Key {
    if key.0 == place.0 and key.1 == place.1 and key.2 == place.2 {
      bound(place).follows(key) == (key.3 < place.3)
        and bound(place).covers(key) == (key.3 == place.3)
    }
  } by {
    key_is_by_time(key, place.3)
  }
}

proof fn key_is_by_time(key: Key, at: Moment) {
  claim bound((key.0, key.1, key.2, at)).follows(key) == (key.3 < at)
}
