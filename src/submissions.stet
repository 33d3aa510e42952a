// The table that finds submissions by carrier, identifier and time, and keeps their validities. It
// also has those that their confirmations refused, since a receipt could be for one of them.
import server/store
import ./pairing { Candidate, could_belong }
import ./reports { MessageId, Name, PartId, Receipt, Submission, Time, Validity, longest_validity }

pub type Key = (Name, MessageId, Moment, PartId)

// The validity is the longest that has been reported.
pub data Known { validity: Validity = longest_validity }

pub data Indexes {
  // Of an identifier's submissions with one validity, those that a receipt fits are all together.
  by_validity: store.Index<(Name, MessageId, Int, Moment)>,
}

pub Indexes is store.Indexes<Key, Known> {
  fn add_keys(edit self, key: Key, known: Known) {
    @by_validity.add((key.0, key.1, known.validity, key.2))
  }
}

pub type Table = store.Table<Key, Known, store.OnDisk, Indexes>

// How many submissions that are past their deadlines a receipt steps over, before it uses the
// index.
const max_expired = 1_000

pub fn key_of(submission: Submission) -> Key {
  (submission.carrier, submission.message_id, submission.sent_at, submission.part)
}

fn from_key(key: Key) -> Submission {
  Submission { carrier: key.0, message_id: key.1, sent_at: key.2, part: key.3 }
}

pub spec fn is_known(submissions: Table, submission: Submission) -> Bool {
  submissions.row(key_of(submission)) is not none
}

// A submission's validity, or none if it hasn't been reported.
pub spec fn validity_in(submissions: Table, submission: Submission) -> Validity? {
  submissions.row(key_of(submission))?.validity
}

pub fn validity_of(submissions: Table, submission: Submission) -> Validity {
  claim validity_in(submissions, submission) == result

  (submissions.get(key_of(submission)) else panic("the submission was reported")).validity
}

// Whether the submission has been reported, and the receipt fits it by the validity that stands.
pub spec fn could_own(submissions: Table, submission: Submission, receipt: Receipt) -> Bool {
  validity_in(submissions, submission) is some(validity)
    and could_belong(receipt, submission, validity)
}

// Returns the last `limit` of the submissions that a receipt could belong to, latest first.
pub fn candidates(submissions: Table, receipt: Receipt, limit: u8) -> List<Candidate> {
  claim are_candidates(result, submissions, receipt)
  claim if finds_all(submissions, receipt) { is_complete(result, submissions, receipt, limit) }

  Receipt { carrier, message_id, .. } = receipt
  times = pairing.sending_times(receipt)
  proof bound_is_by_time(carrier, message_id, times.first)
  proof bound_is_by_time(carrier, message_id, times.last)

  // The bounds imply `under`, but the proof needs it.
  in_time = submissions.all()
    .under((carrier, message_id))
    .from(bound(carrier, message_id, times.first))
    .through(bound(carrier, message_id, times.last))
  var found = List<Candidate>(), expired = 0
  for row in in_time.reversed() {
    invariant are_candidates(found, submissions, receipt)
    invariant every each in found { _rest.rows_left().get(key_of(each.submission)) is none }
    invariant every each: Submission {
      if could_own(submissions, each, receipt) {
        found.any(it => it.submission == each) or _rest.rows_left().get(key_of(each)) is not none
      }
    }

    if found.size >= limit { return found }
    candidate = Candidate { submission: from_key(row.key()), validity: row.value().validity }
    if pairing.fits(receipt, candidate.submission, candidate.validity) {
      found.push(candidate)
    } else {
      prove receipt.submitted_at is none and candidate.validity < longest_validity
      prove validity_in(submissions, candidate.submission) == candidate.validity
      expired += 1
      if expired > max_expired { return indexed_candidates(submissions, receipt, limit) }
    }
  }

  found
}

// The same, for a receipt with no time of submission. Its cost goes by how many different
// validities the identifier has had, and not by how many submissions.
fn indexed_candidates(submissions: Table, receipt: Receipt, limit: u8) -> List<Candidate> {
  claim are_candidates(result, submissions, receipt)

  Receipt { carrier, message_id, .. } = receipt
  var found = List<Candidate>(), validity: Validity = longest_validity
  loop {
    invariant all_fit(found, submissions, receipt)

    latest = (carrier, message_id, Int(validity), pairing.sending_times(receipt).last)
    rest = submissions.all_by(it => it.by_validity).under((carrier, message_id)).through(latest)

    // The first row that doesn't fit may show that some validities aren't in use.
    var next: Validity? = none
    for row in rest.reversed().limit(limit) {
      invariant all_fit(found, submissions, receipt)

      candidate = Candidate { submission: from_key(row.key()), validity: row.value().validity }
      if candidate.validity < validity {
        next = candidate.validity
        break
      }

      next = Validity.of(validity - 1)
      if not pairing.fits(receipt, candidate.submission, candidate.validity) { break }
      found.push(candidate)
    }

    validity = next else break
  }

  found.sort()
  found.reverse()
  found.dedup()  // The index has no repeats, but the proof can't see that.
  found.truncate(limit)
  found
}

fn bound(carrier: Name, message_id: MessageId, at: Moment) -> store.Prefix<Key> {
  (carrier, message_id, at)
}

// Each is a different submission that the receipt fits, with the validity that stands.
spec fn are_candidates(found: [Candidate], submissions: Table, receipt: Receipt) -> Bool {
  all_fit(found, submissions, receipt)
    and every i in 1..found.size { found[i - 1].submission != found[i].submission }
}

spec fn all_fit(found: [Candidate], submissions: Table, receipt: Receipt) -> Bool {
  every each in found {
    validity_in(submissions, each.submission) == each.validity and each.could_own(receipt)
  }
}

// Only the limit leaves one out.
spec fn is_complete(found: [Candidate], submissions: Table, receipt: Receipt, limit: u8) -> Bool {
  if found.size < limit {
    every each: Submission {
      if could_own(submissions, each, receipt) { found.any(it => it.submission == each) }
    }
  }
}

// The index is only relied on to get past submissions whose deadlines have passed.
pub spec fn finds_all(submissions: Table, receipt: Receipt) -> Bool {
  has_short_validity = any each: Submission {
    each.carrier == receipt.carrier
      and each.message_id == receipt.message_id
      and validity_in(submissions, each) is some(validity)
      and validity < longest_validity
  }

  receipt.submitted_at is not none or not has_short_validity or index_missed_no_submission()
}

// The prover doesn't know which rows a disk table's index has, so this is only tested.
pub spec fn index_missed_no_submission() -> Bool {
  every indexed_candidates(submissions, receipt, limit) returned found {
    is_complete(found, submissions, receipt, limit)
  }
}

// The uses of one identifier are in order of time.
proof fn bound_is_by_time(carrier: Name, message_id: MessageId, at: Moment) {
  claim every key: Key {
    if key.0 == carrier and key.1 == message_id {
      bound(carrier, message_id, at).follows(key) == (key.2 < at)
        and bound(carrier, message_id, at).covers(key) == (key.2 == at)
    }
  } by {
    key_is_by_time(key, at)
  }
}

proof fn key_is_by_time(key: Key, at: Moment) {
  claim bound(key.0, key.1, at).follows(key) == (key.2 < at)
}
