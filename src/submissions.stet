// The table that finds submissions by carrier, identifier and time. Its keys say everything.
import server/store
import ./pairing
import ./reports { MessageId, Name, PartId, Receipt, Submission, Time }

pub type Key = (Name, MessageId, Moment, PartId)
pub data Known {}
pub type Table = store.Table<Key, Known, store.OnDisk>

pub fn key_of(submission: Submission) -> Key {
  (submission.carrier, submission.message_id, submission.sent_at, submission.part)
}

fn from_key(key: Key) -> Submission {
  Submission { carrier: key.0, message_id: key.1, sent_at: key.2, part: key.3 }
}

// Returns up to `limit` of the submissions that a receipt could belong to, earliest first.
pub fn candidates(submissions: Table, receipt: Receipt, limit: Int) -> List<Submission> {
  Receipt { carrier, message_id, .. } = receipt
  times = pairing.sending_times(receipt)
  in_time = submissions.all()
    .from((carrier, message_id, times.first))
    .through((carrier, message_id, times.last))
  in_time.limit(limit).keys().map(key => from_key(key))
}
