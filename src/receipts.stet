// The table of receipts, which is kept in an order that puts a submission's receipts together.
import system
import server/store
import ./pairing { Pairing, Span }
import ./reports { MessageId, Name, Receipt, Submission, Time }

pub data Filed { receipt: Receipt, pairing: Pairing }

// A receipt is filed under its time of submission if it gives one, and else the time it was done.
type FiledBy = submitted | done

// The carrier, the identifier, the name of a FiledBy, and that time.
type Place = (Name, MessageId, Text, Moment)

// A place, the time it was done, and its stat.
pub type Key = (Name, MessageId, Text, Moment, Time, Text)

pub data Indexes {
  // The receipts whose pairing another submission could change. Without this, each use of a heavily
  // reused identifier would have to read all of its doubtful receipts.
  open: store.Index<Place>,
  // The final receipts that count for nobody yet, by carrier, pairing and the time they were done.
  unpaired: store.Index<(Name, Text, Time)>,
}

pub Indexes is store.Indexes<Key, Filed> {
  fn add_keys(edit self, key: Key, filed: Filed) {
    if filed.pairing is :unmatched | :paired(_) { @open.add((key.0, key.1, key.2, key.3)) }
    Receipt { carrier, stat, done_at, .. } = filed.receipt
    if stat.is_final() and filed.pairing is :unmatched | :doubtful {
      @unpaired.add((carrier, filed.pairing.label(), done_at))
    }
  }
}

pub type Table = store.Table<Key, Filed, store.OnDisk, Indexes>

pub fn key_of(receipt: Receipt) -> Key {
  (filed_by, at) = match receipt.submitted_at {
    some(submitted_at) => (FiledBy.submitted, submitted_at)
    none => (FiledBy.done, receipt.done_at)
  }

  (receipt.carrier, receipt.message_id, filed_by.name, at, receipt.done_at, receipt.stat.code)
}

// The first and last places where a receipt of this submission could be.
fn places_for(submission: Submission, filed_by: FiledBy) -> (Place, Place) {
  Submission { carrier, message_id, .. } = submission
  Span { first, last } = match filed_by {
    :submitted => pairing.submitted_times(submission)
    :done => pairing.done_times(submission)
  }

  ((carrier, message_id, filed_by.name, first), (carrier, message_id, filed_by.name, last))
}

// Returns the receipts whose pairing a new submission may change.
pub fn open_to(receipts: Table, submission: Submission) -> List<Filed> {
  var found = List<Filed>()
  for filed_by in FiledBy.all {
    (first, last) = places_for(submission, filed_by)
    found.append(receipts.all_by(it => it.open).from(first).through(last).values())
  }

  found
}

// Returns up to `limit` of the wanted receipts that could belong to the submission.
pub fn fitting(
  receipts: Table,
  submission: Submission,
  limit: Int,
  is_wanted: fn(Filed) -> Bool,
) -> List<Filed> {
  var found = List<Filed>()
  for filed_by in FiledBy.all {
    (first, last) = places_for(submission, filed_by)
    for row in receipts.all().from(first).through(last) {
      if found.size >= limit { return found }
      filed = row.value()
      if pairing.fits(filed.receipt, submission) and is_wanted(filed) { found.push(filed) }
    }
  }

  found
}

pub fn owned_by(receipts: Table, submission: Submission) -> List<Filed> {
  fitting(receipts, submission, system.no_limit, filed => filed.pairing.owner() == submission)
}

// Whether a final receipt is in doubt between this submission and another.
pub fn has_doubt(receipts: Table, submission: Submission) -> Bool {
  doubts = fitting(
    receipts,
    submission,
    1,
    filed => filed.pairing is :doubtful and filed.receipt.stat.is_final(),
  )
  not doubts.is_empty()
}
