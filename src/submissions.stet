// The table that finds submissions by carrier, identifier and time, and keeps their validities. It
// also has those that their confirmations refused, since a receipt could be for one of them.
import server/store
import ./pairing { Candidate, could_belong }
import ./reports { MessageId, Name, PartId, Receipt, Submission, Time, Validity, longest_validity }

pub type Key = (Name, MessageId, Moment, PartId)

// The validity is the longest that has been reported.
pub data Known { validity: Validity = longest_validity }

pub type Table = store.Table<Key, Known, store.OnDisk>

pub fn key_of(submission: Submission) -> Key {
  (submission.carrier, submission.message_id, submission.sent_at, submission.part)
}

fn from_key(key: Key) -> Submission {
  Submission { carrier: key.0, message_id: key.1, sent_at: key.2, part: key.3 }
}

pub spec fn is_known(submissions: Table, submission: Submission) -> Bool {
  submissions.row(key_of(submission)) is not none
}

// A submission's validity, or none if it hasn't been reported.
pub spec fn validity_in(submissions: Table, submission: Submission) -> Validity? {
  submissions.row(key_of(submission))?.validity
}

pub fn validity_of(submissions: Table, submission: Submission) -> Validity {
  claim validity_in(submissions, submission) == result

  (submissions.get(key_of(submission)) else panic("the submission was reported")).validity
}

// Whether the submission has been reported, and the receipt fits it by the validity that stands.
pub spec fn could_own(submissions: Table, submission: Submission, receipt: Receipt) -> Bool {
  validity_in(submissions, submission) is some(validity)
    and could_belong(receipt, submission, validity)
}

// Returns up to `limit` of the submissions that a receipt could belong to, earliest first.
pub fn candidates(submissions: Table, receipt: Receipt, limit: u8) -> List<Candidate> {
  claim every each in result {
    validity_in(submissions, each.submission) == each.validity and each.could_own(receipt)
  }

  claim every i in 1..result.size { result[i - 1].submission != result[i].submission }

  // Only the limit leaves one out.
  claim if result.size < limit {
    every each: Submission {
      if could_own(submissions, each, receipt) { result.any(it => it.submission == each) }
    }
  }

  Receipt { carrier, message_id, .. } = receipt
  times = pairing.sending_times(receipt)
  proof bound_is_by_time(carrier, message_id, times.first)
  proof bound_is_by_time(carrier, message_id, times.last)

  // The bounds imply `under`, but the proof needs it.
  in_time = submissions.all()
    .under((carrier, message_id))
    .from(bound(carrier, message_id, times.first))
    .through(bound(carrier, message_id, times.last))
  var found = List<Candidate>()
  for row in in_time {
    (submission, validity) = (from_key(row.key()), row.value().validity)
    if pairing.fits(receipt, submission, validity) {
      found.push(Candidate { submission, validity })
    }

    if found.size >= limit { break }
  }

  found
}

fn bound(carrier: Name, message_id: MessageId, at: Moment) -> store.Prefix<Key> {
  (carrier, message_id, at)
}

// The uses of one identifier are in order of time.
proof fn bound_is_by_time(carrier: Name, message_id: MessageId, at: Moment) {
  claim every key: Key {
    if key.0 == carrier and key.1 == message_id {
      bound(carrier, message_id, at).follows(key) == (key.2 < at)
        and bound(carrier, message_id, at).covers(key) == (key.2 == at)
    }
  } by {
    key_is_by_time(key, at)
  }
}

proof fn key_is_by_time(key: Key, at: Moment) {
  claim bound(key.0, key.1, at).follows(key) == (key.2 < at)
}
