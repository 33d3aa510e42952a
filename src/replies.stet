// Writes the replies to operators' questions. Nothing here reads the tables.
import time
import ./carriers { Tally }
import ./confirmations { Attempt, Confirmation, Entry }
import ./details { Details }
import ./pairing { Pairing }
import ./receipts { Filed }
import ./reports {
  AttemptId, ConfirmationId, Name, Receipt, Submission, Time, Validity, longest_validity,
}

const india_offset_minutes = 330

// A reply is `OK n` and then n lines. A list that goes on has the next page's cursor after the n.
pub fn reply(lines: [Text], cursor: Text? = none) -> Text {
  ending = if cursor is some(word) { " {word}" } else { "" }
  (["OK {lines.size}{ending}"] + lines).join("\n")
}

// ## Lines

pub fn summary_line(id: ConfirmationId, confirmation: Confirmation, doubts: Int) -> Text {
  times = confirmation.listed_times().sorted().map(at => format_time(at)).join(",")
  attempts = confirmation.attempts.size
  "{id} {times} {confirmation.outcome().name} attempts={attempts} doubts={doubts}"
}

pub fn resend_line(summary: Str, avoid: [Name]) -> Text {
  carrier_list = if avoid.is_empty() { "-" } else { avoid.join(",") }
  "{summary} avoid={carrier_list}"
}

pub fn moved_line(departure: Time) -> Text { "moved {format_time(departure)}" }

pub fn attempt_line(attempt: Attempt) -> Text {
  outcome = if attempt.is_disputed { "disputed" } else { attempt.outcome().name }
  "attempt {format_attempt(attempt.id)} parts={attempt.part_count} {outcome}"
}

// A submission, and then its receipts.
pub fn part_lines(entry: Entry, validity: Validity, finals: Details<Filed>) -> List<Text> {
  Submission { carrier, message_id, sent_at, part } = entry.submission
  var line =
    "part {part.number} {carrier} {message_id} {format_time(sent_at)} {entry.status.label()}"
  if validity < longest_validity {
    line.add(" deadline={format_time(pairing.deadline(entry.submission, validity))}")
  }

  with_details(line, finals, it => {
    "receipt {format_receipt(it.receipt)} {format_pairing(it.pairing)}"
  })
}

// A receipt, and then the submissions that it could belong to.
pub fn receipt_lines(receipt: Receipt, candidates: Details<Submission>) -> List<Text> {
  line = "receipt {format_receipt(receipt)}"
  with_details(line, candidates, it => "could_be {format_candidate(it)}")
}

fn with_details<T>(take heading: Text, details: Details<T>, line_for: fn(T) -> Text) -> List<Text> {
  var lines: List<Text> = [heading]
  for detail in details.shown { lines.push(line_for(detail)) }
  if details.has_more { lines.push("more") }
  lines
}

pub fn carrier_line(carrier: Name, tally: Tally) -> Text {
  // It's rounded down, so that only a carrier that has delivered everything gets 100.
  percent = if tally.sent() > 0 { "{100 * tally.delivered / tally.sent()}" } else { "-" }
  mean = if tally.delivered > 0 { "{tally.delivery_seconds / tally.delivered}" } else { "-" }
  [
    "{carrier} sent={tally.sent()} delivered={tally.delivered} failed={tally.failed}",
    "pending={tally.pending} conflicting={tally.conflicting}",
    "delivered_percent={percent} mean_seconds={mean}",
    "doubtful_receipts={tally.doubtful_receipts} unmatched_receipts={tally.unmatched_receipts}",
  ].join(" ")
}

// ## Words

fn format_receipt(receipt: Receipt) -> Text {
  submitted_at = if receipt.submitted_at is some(at) { format_time(at) } else { "-" }
  "{receipt.carrier} {receipt.message_id} {receipt.stat.code} {format_time(receipt.done_at)} {submitted_at}"
}

fn format_pairing(paired_as: Pairing) -> Text {
  match paired_as {
    :assigned(owner, operator) => "assigned {format_candidate(owner)} by={operator}"
    :dismissed(operator) => "dismissed by={operator}"
    :unmatched | :paired(_) | :doubtful => paired_as.label()
  }
}

// These are the words that ASSIGN takes after a receipt's.
fn format_candidate(submission: Submission) -> Text {
  Submission { part, sent_at, .. } = submission
  "{part.confirmation} {format_attempt(part.attempt)} {part.number} {format_time(sent_at)}"
}

fn format_attempt(id: AttemptId) -> Text { "{id.gateway}/{id.label}" }

fn format_time(at: Moment) -> Text {
  time.Timestamp.of(at).format_with_offset(india_offset_minutes)
}
