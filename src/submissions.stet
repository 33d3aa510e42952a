// The table that finds submissions by carrier, identifier and time, and keeps their validities. It
// also has those that their confirmations refused, since a receipt could be for one of them.
import server/store
import ./pairing { Candidate, could_belong }
import ./reports { MessageId, Name, PartId, Receipt, Submission, Time, Validity, longest_validity }

pub type Key = (Name, MessageId, Moment, PartId)

// The validity is the longest that has been reported.
pub data Known { validity: Validity = longest_validity }

// The index puts an identifier's submissions in groups, each in order of sending. Every submission
// is grouped by the whole hours of its validity. If there are minutes left over, it's also grouped
// by the minute of its deadline, and by the second.
type Grouping = hours | minute | second

// The key is a carrier, an identifier, the name of a Grouping, a group, and the time of sending.
pub data Indexes { groups: store.Index<(Name, MessageId, Text, Int, Moment)> }

pub Indexes is store.Indexes<Key, Known> {
  fn add_keys(edit self, key: Key, known: Known) {
    (carrier, message_id, sent_at, _) = key
    @groups.add((carrier, message_id, Grouping.hours.name, known.validity / 60, sent_at))
    if known.validity % 60 == 0 { return }
    second = second_of(pairing.deadline(from_key(key), known.validity))
    @groups.add((carrier, message_id, Grouping.minute.name, second / 60, sent_at))
    @groups.add((carrier, message_id, Grouping.second.name, second, sent_at))
  }
}

fn second_of(at: Moment) -> Int { at.round_up(1s).seconds() }

pub type Table = store.Table<Key, Known, store.OnDisk, Indexes>

// How many submissions that are past their deadlines a receipt steps over, before it uses the
// index.
const max_expired = 250

pub fn key_of(submission: Submission) -> Key {
  (submission.carrier, submission.message_id, submission.sent_at, submission.part)
}

fn from_key(key: Key) -> Submission {
  Submission { carrier: key.0, message_id: key.1, sent_at: key.2, part: key.3 }
}

pub spec fn is_known(submissions: Table, submission: Submission) -> Bool {
  submissions.row(key_of(submission)) is not none
}

// A submission's validity, or none if it hasn't been reported.
pub spec fn validity_in(submissions: Table, submission: Submission) -> Validity? {
  submissions.row(key_of(submission))?.validity
}

pub fn validity_of(submissions: Table, submission: Submission) -> Validity {
  claim validity_in(submissions, submission) == result

  (submissions.get(key_of(submission)) else panic("the submission was reported")).validity
}

// Whether the submission has been reported, and the receipt fits it by the validity that stands.
pub spec fn could_own(submissions: Table, submission: Submission, receipt: Receipt) -> Bool {
  validity_in(submissions, submission) is some(validity)
    and could_belong(receipt, submission, validity)
}

// Returns the last `limit` of the submissions that a receipt could belong to, latest first.
pub fn candidates(submissions: Table, receipt: Receipt, limit: u8) -> List<Candidate> {
  claim are_candidates(result, submissions, receipt)
  claim if finds_all(submissions, receipt) { is_complete(result, submissions, receipt, limit) }

  Receipt { carrier, message_id, .. } = receipt
  times = pairing.sending_times(receipt)
  proof bound_is_by_time(carrier, message_id, times.first)
  proof bound_is_by_time(carrier, message_id, times.last)

  // The bounds imply `under`, but the proof needs it.
  in_time = submissions.all()
    .under((carrier, message_id))
    .from(bound(carrier, message_id, times.first))
    .through(bound(carrier, message_id, times.last))
  var found = List<Candidate>(), expired = 0
  for row in in_time.reversed() {
    invariant are_candidates(found, submissions, receipt)
    invariant every each in found { _rest.rows_left().get(key_of(each.submission)) is none }
    invariant every each: Submission {
      if could_own(submissions, each, receipt) {
        found.any(it => it.submission == each) or _rest.rows_left().get(key_of(each)) is not none
      }
    }

    if found.size >= limit { return found }
    candidate = Candidate { submission: from_key(row.key()), validity: row.value().validity }
    if pairing.fits(receipt, candidate.submission, candidate.validity) {
      found.push(candidate)
    } else {
      prove receipt.submitted_at is none and candidate.validity < longest_validity
      prove validity_in(submissions, candidate.submission) == candidate.validity
      expired += 1
      if expired > max_expired { return indexed_candidates(submissions, receipt, limit) }
    }
  }

  found
}

// The same, for a receipt with no time of submission. A submission that fits it either does so by
// its whole hours alone, or has its deadline in the next hour. So it reads the end of at most 192
// groups, whatever validities there are, and only steps over deadlines in the receipt's own second.
fn indexed_candidates(submissions: Table, receipt: Receipt, limit: u8) -> List<Candidate> {
  claim are_candidates(result, submissions, receipt)

  second = second_of(receipt.done_at)
  minute = second / 60
  var found = List<Candidate>()
  for (grouping, first, last) in [
    (Grouping.hours, 0, longest_validity / 60),
    (Grouping.minute, minute + 1, minute + 59),
    (Grouping.second, second, 60 * minute + 59),
  ] {
    invariant all_fit(found, submissions, receipt)

    var group = last
    while group >= first {
      invariant all_fit(found, submissions, receipt)

      group = add_from_group(edit found, submissions, receipt, limit, grouping, group) else break
    }
  }

  found.dedup()  // It has no repeats, but the proof can't see that.
  found
}

// Keeps `found` as the latest that fit, with those of one more group. Returns the next group down
// that may have any.
fn add_from_group(
  edit found: List<Candidate>,
  submissions: Table,
  receipt: Receipt,
  limit: u8,
  grouping: Grouping,
  group: Int,
) -> Int? {
  claim if all_fit(old found, submissions, receipt) { all_fit(found, submissions, receipt) }

  Receipt { carrier, message_id, .. } = receipt
  latest_first = submissions
    .all_by(it => it.groups)
    .under((carrier, message_id, grouping.name))
    .through((carrier, message_id, grouping.name, group, pairing.sending_times(receipt).last))
    .reversed()
  for row in latest_first {
    invariant if all_fit(old found, submissions, receipt) { all_fit(found, submissions, receipt) }

    if row.walk_key().3 < group { return row.walk_key().3 }
    candidate = Candidate { submission: from_key(row.key()), validity: row.value().validity }
    place = found.count(it => it > candidate)
    if place >= limit { return group - 1 }
    if pairing.fits(receipt, candidate.submission, candidate.validity) {
      if not found.has(candidate) { found.insert(place, candidate) }
      found.truncate(limit)
    } else if grouping is not :second {
      // Any that fit behind this one have their deadlines in the next hour, so are in other groups.
      return group - 1
    }
  }

  none
}

fn bound(carrier: Name, message_id: MessageId, at: Moment) -> store.Prefix<Key> {
  (carrier, message_id, at)
}

// Each is a different submission that the receipt fits, with the validity that stands.
spec fn are_candidates(found: [Candidate], submissions: Table, receipt: Receipt) -> Bool {
  all_fit(found, submissions, receipt)
    and every i in 1..found.size { found[i - 1].submission != found[i].submission }
}

spec fn all_fit(found: [Candidate], submissions: Table, receipt: Receipt) -> Bool {
  every each in found {
    validity_in(submissions, each.submission) == each.validity and each.could_own(receipt)
  }
}

// Only the limit leaves one out.
spec fn is_complete(found: [Candidate], submissions: Table, receipt: Receipt, limit: u8) -> Bool {
  if found.size < limit {
    every each: Submission {
      if could_own(submissions, each, receipt) { found.any(it => it.submission == each) }
    }
  }
}

// The index is only relied on to get past submissions whose deadlines have passed.
pub spec fn finds_all(submissions: Table, receipt: Receipt) -> Bool {
  has_short_validity = any each: Submission {
    each.carrier == receipt.carrier
      and each.message_id == receipt.message_id
      and validity_in(submissions, each) is some(validity)
      and validity < longest_validity
  }

  receipt.submitted_at is not none or not has_short_validity or index_missed_no_submission()
}

// The prover doesn't know which rows a disk table's index has, so this is only tested.
pub spec fn index_missed_no_submission() -> Bool {
  every indexed_candidates(submissions, receipt, limit) returned found {
    is_complete(found, submissions, receipt, limit)
  }
}

// The uses of one identifier are in order of time.
proof fn bound_is_by_time(carrier: Name, message_id: MessageId, at: Moment) {
  claim every key: Key {
    if key.0 == carrier and key.1 == message_id {
      bound(carrier, message_id, at).follows(key) == (key.2 < at)
        and bound(carrier, message_id, at).covers(key) == (key.2 == at)
    }
  } by {
    key_is_by_time(key, at)
  }
}

proof fn key_is_by_time(key: Key, at: Moment) {
  claim bound(key.0, key.1, at).follows(key) == (key.2 < at)
}
