// A long validity can take receipts from some 1,700 submissions with short ones, and each of those
// has its confirmation rewritten. That's too much for one change. Since the longest validity
// stands, the same report can be saved with shorter ones first, and it ends up the same.
import ./confirmations { Confirmation }
import ./receipts
import ./reports { Sending, Submission }
import ./state { State }
import ./submissions

// The size of the confirmations that one step should rewrite. It's small, since the same step may
// have 20,000 receipts to pair, which can all fit the shortest validity. Those take about 170 MB.
const step_size = 5_000

// Any confirmation counts as 100, since its submission's other receipts are all read again. Each
// departure time may be an entry in DUE's index.
fn size_of(confirmation: Confirmation) -> Int {
  100 + confirmation.submission_count() + confirmation.departures.size
}

// Returns the report with a shorter validity, or none if it can be saved as it is.
pub fn first_step(state: State, sending: Sending, size: Int = step_size) -> Sending? {
  // It's the same report, and it lengthens the stored validity, so the steps come to an end.
  claim if result is some(step) {
    step == Sending { ..sending, validity: step.validity }
      and (submissions.validity_in(state.submissions, sending.submission) else 0) < step.validity
      and step.validity < sending.validity
  }

  Sending { submission, validity, .. } = sending
  stored: Int = state.submissions.get(submissions.key_of(submission))?.validity else 0
  if stored >= validity { return none }

  var losers = Set<Submission>(), rewritten = 0
  for filed in receipts.open_by_done_time(state.receipts, submission, validity) {
    :paired(owner) = filed.pairing else continue
    if owner == submission or not losers.add(owner) { continue }
    confirmation = state.confirmations.get(owner.part.confirmation) else panic("it was reported")
    rewritten += size_of(confirmation)
    if rewritten > size {
      // The step reaches as far as this receipt.
      shorter = max((filed.receipt.done_at - submission.sent_at).seconds() / 60, stored + 1)
      return if shorter < validity { Sending { ..sending, validity: shorter } } else { none }
    }
  }

  none
}
