// What gateways report. Each value's range is part of its type, so it's checked once, where it's
// read from a request or from the disk.

// The railway's name for one confirmation, such as a PNR.
pub type ConfirmationId = Text where is_word(it)

// A carrier's identifier for one part. The carrier may give it to another part later.
pub type MessageId = Text where is_word(it)

pub type AttemptLabel = Text where is_word(it)

// A multipart message numbers its parts in one byte.
pub type PartNumber = Int where 1 <= it <= 255

// The name of a carrier, a gateway or an operator. It's in lower case, so it has one spelling.
pub type Name = Text where is_name(it)

// The years 2000 to 2999. Anything else is a clock that was never set.
pub type Time = Moment where 946_684_800 <= it.seconds() < 32_503_680_000

// How long the carrier was told to keep trying, in minutes.
pub type Validity = Int where 1 <= it <= longest_validity

// A carrier gives up after 72 hours, unless it's told to sooner.
pub const longest_validity = 72 * 60

// Each gateway chooses its own labels, so two gateways' first attempts are different attempts.
pub data AttemptId { gateway: Name, label: AttemptLabel }

pub AttemptId is Ordered

pub data PartId { confirmation: ConfirmationId, attempt: AttemptId, number: PartNumber }

pub PartId is Ordered

// One part, handed to one carrier, once. A part that's retried has several submissions.
pub data Submission { carrier: Name, message_id: MessageId, sent_at: Time, part: PartId }

pub Submission is Ordered

// A gateway's record of sending.
pub data Sending {
  submission: Submission,
  part_count: PartNumber,
  departure: Time,
  validity: Validity = longest_validity,
} where submission.part.number <= part_count

// A gateway's word that a confirmation's train has been rescheduled, to an earlier or a later time.
pub data Move { confirmation: ConfirmationId, from: Time, to: Time } where from != to

pub type Meaning = progress | delivery | failure

// The `stat` of an SMPP receipt.
pub table Stat  | code: Str | meaning: Meaning {
  enroute       | "ENROUTE" | :progress
  accepted      | "ACCEPTD" | :progress
  unknown       | "UNKNOWN" | :progress
  delivered     | "DELIVRD" | :delivery
  undeliverable | "UNDELIV" | :failure
  expired       | "EXPIRED" | :failure
  deleted       | "DELETED" | :failure
  rejected      | "REJECTD" | :failure
}

pub fn Stat.is_final(self) -> Bool { @meaning is not :progress }

// Both times are by the carrier's clock. Two receipts that agree in every field are one receipt.
pub data Receipt {
  carrier: Name,
  message_id: MessageId,
  stat: Stat,
  done_at: Time,        // when the message reached this state
  submitted_at: Time?,  // when the carrier took the message, if it says
}

fn is_word(text: Str) -> Bool { 1 <= text.size <= 64 and text.bytes.all(c => c is '!'..='~') }

fn is_name(text: Str) -> Bool {
  1 <= text.size <= 32 and text.bytes.all(c => c is 'a'..='z' | '0'..='9' | '-' | '_')
}
