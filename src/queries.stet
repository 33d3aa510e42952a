// Answers operators' questions. A reply is `OK n` followed by n lines.
import time
import ./protocol { Query }
import ./rejection { Rejection }
import ./reports { ConfirmationId, Submission, Time }
import ./state { State }

const india_offset_minutes = 330

pub fn run(state: State, query: Query) -> Text {
  lines = match query {
    :show(id) => show(state, id)
  }

  (["OK {lines.size}"] + lines).join("\n")
}

fn show(state: State, id: ConfirmationId) -> List<Text> {
  confirmation = state.confirmations.get(id) else fail Rejection.missing
  var lines: List<Text> = [
    "{id} {format_time(confirmation.departure)} {confirmation.outcome().name}",
  ]
  for attempt in confirmation.attempts.sorted_by(it => it.id) {
    lines.push(
      "attempt {attempt.id.gateway}/{attempt.id.label} parts={attempt.part_count} {attempt.outcome().name}"
    )
    for entry in attempt.entries.sorted_by(
      it => (it.submission.part.number, it.submission.sent_at, it.submission)
    ) {
      lines.push("part {format_submission(entry.submission)} {entry.status.label()}")
    }
  }

  lines
}

fn format_submission(submission: Submission) -> Text {
  Submission { carrier, message_id, sent_at, part } = submission
  "{part.number} {carrier} {message_id} {format_time(sent_at)}"
}

fn format_time(at: Time) -> Text {
  time.Timestamp.of(at).format_with_offset(india_offset_minutes)
}
