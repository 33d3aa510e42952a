// Values for tests of the pure rules.
import ./reports { AttemptId, AttemptLabel, PartId, PartNumber, Receipt, Stat, Submission, Time }

pub fn at(offset: Duration) -> Time { Moment.from_seconds(1_800_000_000) + offset }

pub fn receipt(stat: Stat, done: Duration, submitted: Duration? = none) -> Receipt {
  Receipt {
    carrier: "jio",
    message_id: "7",
    stat,
    done_at: at(done),
    submitted_at: submitted.map(it => at(it)),
  }
}

pub fn submission(sent: Duration, label: AttemptLabel = "1", number: PartNumber = 1) -> Submission {
  part = PartId { confirmation: "pnr", attempt: AttemptId { gateway: "delhi", label }, number }
  Submission { carrier: "jio", message_id: "7", sent_at: at(sent), part }
}
