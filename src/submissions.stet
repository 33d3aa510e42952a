// The table that finds submissions by carrier, identifier and time, and keeps their validities. It
// also has those that their confirmations refused, since a receipt could be for one of them.
import server/store
import ./pairing { Candidate, could_belong }
import ./reports { MessageId, Name, PartId, Receipt, Submission, Time, Validity, longest_validity }

pub type Key = (Name, MessageId, Moment, PartId)

// The validity is the longest that has been reported.
pub data Known { validity: Validity = longest_validity }

// The index lets a receipt get past any number of submissions whose deadlines have passed. It puts
// an identifier's submissions in groups, each in order of sending. One group for each validity
// would do, but a search would then have up to 4,320 to read. So there are three groupings:
// - `hours` has every submission, by the whole hours of its validity.
// - `minute` has those with minutes left over, by the minute of their deadline.
// - `second` has those again, by the second of their deadline.
type Grouping = hours | minute | second

// The key is a carrier, an identifier, the name of a Grouping, a group, and the time of sending.
pub data Indexes { groups: store.Index<(Name, MessageId, Text, Int, Moment)> }

// Editing this, or what it calls, makes the next start go through every row (see AGENTS.md).
pub Indexes is store.Indexes<Key, Known> {
  fn add_keys(edit self, key: Key, known: Known) {
    (carrier, message_id, sent_at, _) = key
    @groups.add((carrier, message_id, Grouping.hours.name, known.validity / 60, sent_at))
    if known.validity % 60 == 0 { return }
    second = second_of(pairing.deadline(from_key(key), known.validity))
    @groups.add((carrier, message_id, Grouping.minute.name, second / 60, sent_at))
    @groups.add((carrier, message_id, Grouping.second.name, second, sent_at))
  }
}

fn second_of(at: Moment) -> Int { at.round_up(1s).seconds() }

pub type Table = store.Table<Key, Known, store.OnDisk, Indexes>

// How many submissions that are past their deadlines a receipt steps over, before it uses the
// index.
const max_expired = 250

pub fn key_of(submission: Submission) -> Key {
  (submission.carrier, submission.message_id, submission.sent_at, submission.part)
}

fn from_key(key: Key) -> Submission {
  Submission { carrier: key.0, message_id: key.1, sent_at: key.2, part: key.3 }
}

fn candidate_from(key: Key, known: Known) -> Candidate {
  Candidate { submission: from_key(key), validity: known.validity }
}

pub spec fn is_known(submissions: Table, submission: Submission) -> Bool {
  submissions.row(key_of(submission)) is not none
}

// A submission's validity, or none if it hasn't been reported.
pub spec fn validity_in(submissions: Table, submission: Submission) -> Validity? {
  submissions.row(key_of(submission))?.validity
}

pub fn validity_of(submissions: Table, submission: Submission) -> Validity {
  claim validity_in(submissions, submission) == result

  (submissions.get(key_of(submission)) else panic("the submission was reported")).validity
}

// Whether the submission has been reported, and the receipt fits it by the validity that stands.
pub spec fn could_own(submissions: Table, submission: Submission, receipt: Receipt) -> Bool {
  validity_in(submissions, submission) is some(validity)
    and could_belong(receipt, submission, validity)
}

// Returns the last `limit` of the submissions that a receipt could belong to, latest first.
pub fn candidates(submissions: Table, receipt: Receipt, limit: u8) -> List<Candidate> {
  claim are_candidates(result, submissions, receipt)
  claim if finds_all(submissions, receipt) { is_complete(result, submissions, receipt, limit) }

  Receipt { carrier, message_id, .. } = receipt
  times = pairing.sending_times(receipt)
  proof bound_is_by_time(carrier, message_id, times.first)
  proof bound_is_by_time(carrier, message_id, times.last)

  // The bounds imply `under`, but the proof needs it.
  in_time = submissions.all()
    .under((carrier, message_id))
    .from(bound(carrier, message_id, times.first))
    .through(bound(carrier, message_id, times.last))
  var found = List<Candidate>(), expired = 0
  for row in in_time.reversed() {
    invariant are_candidates(found, submissions, receipt)
    invariant every each in found { _rest.rows_left().get(key_of(each.submission)) is none }
    invariant every each: Submission {
      if could_own(submissions, each, receipt) {
        found.any(it => it.submission == each) or _rest.rows_left().get(key_of(each)) is not none
      }
    }

    if found.size >= limit { return found }
    candidate = candidate_from(row.key(), row.value())
    if pairing.fits(receipt, candidate.submission, candidate.validity) {
      found.push(candidate)
    } else {
      prove receipt.submitted_at is none and candidate.validity < longest_validity
      prove validity_in(submissions, candidate.submission) == candidate.validity
      expired += 1
      if expired > max_expired { return indexed_candidates(submissions, receipt, limit) }
    }
  }

  found
}

fn bound(carrier: Name, message_id: MessageId, at: Moment) -> store.Prefix<Key> {
  (carrier, message_id, at)
}

// ## Searching the index

// Does the job of `candidates`, for a receipt with no time of submission.
fn indexed_candidates(submissions: Table, receipt: Receipt, limit: u8) -> List<Candidate> {
  claim are_candidates(result, submissions, receipt)

  var latest = Latest { limit }
  for grouping in Grouping.all {
    invariant all_fit(latest.kept, submissions, receipt)

    (first, last) = grouping.groups_to_search(receipt)
    var group = last
    while group >= first {
      invariant all_fit(latest.kept, submissions, receipt)

      // If the walk ran on into a lower group, those in between are empty.
      stopped_in = walk_group(submissions, receipt, grouping, group, edit latest) else break
      group = min(stopped_in, group - 1)
    }
  }

  latest.kept.dedup()  // It has no repeats, but the proof can't see that.
  latest.kept
}

// The first and last groups that a receipt has to search, which come to 73 + 59 + 60 = 192. The 73
// of `hours` give every submission that fits, apart from some whose deadlines are less than 59
// minutes after the receipt. Those are in the next 59 minutes, or in the rest of its own minute.
fn Grouping.groups_to_search(self, receipt: Receipt) -> (Int, Int) {
  second = second_of(receipt.done_at)
  minute = second / 60
  match self {
    :hours => (0, longest_validity / 60)
    :minute => (minute + 1, minute + 59)
    :second => (second, 60 * minute + 59)
  }
}

// Whether a walk can leave a group once it meets a submission that's past its deadline.
fn Grouping.stops_at_expired(self) -> Bool {
  match self {
    // The rest were sent no later, and their validities are at most 59 minutes longer. So any that
    // fit are found by their deadlines.
    :hours => true

    // The order of sending says nothing about these deadlines. But of the groups that are searched,
    // only the receipt's own second can have any that have passed.
    :minute | :second => false
  }
}

// Walks back through a group, and offers `latest` the submissions that fit. Returns the group of
// the row that it stopped at, or none if the grouping ran out of rows.
fn walk_group(
  submissions: Table,
  receipt: Receipt,
  grouping: Grouping,
  group: Int,
  edit latest: Latest,
) -> Int? {
  spec did_all_fit = all_fit((old latest).kept, submissions, receipt)
  claim if did_all_fit { all_fit(latest.kept, submissions, receipt) }

  Receipt { carrier, message_id, .. } = receipt
  latest_first = submissions
    .all_by(it => it.groups)
    .under((carrier, message_id, grouping.name))
    .through((carrier, message_id, grouping.name, group, pairing.sending_times(receipt).last))
    .reversed()
  for row in latest_first {
    invariant if did_all_fit { all_fit(latest.kept, submissions, receipt) }

    (_, _, _, row_group, _) = row.walk_key()
    if row_group < group { return row_group }
    candidate = candidate_from(row.key(), row.value())
    if not latest.has_room_for(candidate) { return group }
    if pairing.fits(receipt, candidate.submission, candidate.validity) {
      latest.add(candidate)
    } else if grouping.stops_at_expired() {
      return group
    }
  }

  none
}

// Keeps the last `limit` of the candidates that are added, once each and latest first.
type Latest { limit: u8, kept: List<Candidate> = [] }

fn Latest.has_room_for(self, candidate: Candidate) -> Bool {
  @kept.size < @limit or (@kept.last() is some(earliest) and earliest <= candidate)
}

fn Latest.add(edit self, take candidate: Candidate) {
  claim every each in @kept { each == old candidate or (old @kept).has(each) }

  if @kept.has(candidate) { return }
  position = @kept.count(it => it > candidate)
  @kept.insert(position, candidate)
  @kept.truncate(@limit)
}

// ## For claims

// Each is a different submission that the receipt fits, with the validity that stands.
spec fn are_candidates(found: [Candidate], submissions: Table, receipt: Receipt) -> Bool {
  all_fit(found, submissions, receipt)
    and every i in 1..found.size { found[i - 1].submission != found[i].submission }
}

spec fn all_fit(found: [Candidate], submissions: Table, receipt: Receipt) -> Bool {
  every each in found {
    validity_in(submissions, each.submission) == each.validity and each.could_own(receipt)
  }
}

// Only the limit leaves one out.
spec fn is_complete(found: [Candidate], submissions: Table, receipt: Receipt, limit: u8) -> Bool {
  if found.size < limit {
    every each: Submission {
      if could_own(submissions, each, receipt) { found.any(it => it.submission == each) }
    }
  }
}

// The index is only relied on to get past submissions whose deadlines have passed.
pub spec fn finds_all(submissions: Table, receipt: Receipt) -> Bool {
  has_short_validity = any each: Submission {
    each.carrier == receipt.carrier
      and each.message_id == receipt.message_id
      and validity_in(submissions, each) is some(validity)
      and validity < longest_validity
  }

  receipt.submitted_at is not none or not has_short_validity or index_missed_no_submission()
}

// The prover doesn't know which rows a disk table's index has, so this is only tested.
pub spec fn index_missed_no_submission() -> Bool {
  every indexed_candidates(submissions, receipt, limit) returned found {
    is_complete(found, submissions, receipt, limit)
  }
}

// The uses of one identifier are in order of time.
proof fn bound_is_by_time(carrier: Name, message_id: MessageId, at: Moment) {
  claim every key: Key {
    if key.0 == carrier and key.1 == message_id {
      bound(carrier, message_id, at).follows(key) == (key.2 < at)
        and bound(carrier, message_id, at).covers(key) == (key.2 == at)
    }
  } by {
    key_is_by_time(key, at)
  }
}

proof fn key_is_by_time(key: Key, at: Moment) {
  claim bound(key.0, key.1, at).follows(key) == (key.2 < at)
}
