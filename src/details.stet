// Chooses which receipts a reply gives for a submission, and which submissions for a receipt.
import ./confirmations { Entry }
import ./receipts { Filed }
import ./reports { Meaning, Receipt, Submission, Validity }
import ./state { State }
import ./submissions

const max_shown = 20

// A search asks for one more than can be shown, which tells whether any are left out.
const max_fetched = max_shown + 1

pub data Details<T> { shown: List<T>, has_more: Bool }

// The final receipts that could belong to a submission.
pub fn receipts_for(state: State, entry: Entry, validity: Validity) -> Details<Filed> {
  first = receipts.fitting(
    state.receipts,
    entry.submission,
    validity,
    max_fetched,
    it => it.receipt.stat.is_final(),
  )
  if first.size <= max_shown { return Details { shown: first, has_more: false } }
  Details { shown: most_telling(state, entry, validity, first), has_more: true }
}

// Chooses among too many final receipts, given the first few. Failures that count for the
// submission come before all others, so that a conflict can be settled, and then its deliveries.
fn most_telling(state: State, entry: Entry, validity: Validity, first: [Filed]) -> List<Filed> {
  // The status saves a search for what isn't there.
  meanings: List<Meaning> = match entry.status {
    :conflicting => [:failure, :delivery]
    :failed => [:failure]
    :delivered(_) => [:delivery]
    :awaiting | :in_progress => []
  }

  own = meanings.flat_map(meaning => {
    receipts.first_owned_by(state.receipts, entry.submission, validity, meaning, max_shown)
  })

  others = first.filter(it => it.pairing.owner() != entry.submission)
  receipts.in_order((own + others).first_items(max_shown))
}

// The last submissions that a receipt could belong to, in order of sending.
pub fn submissions_for(state: State, receipt: Receipt) -> Details<Submission> {
  latest_first = submissions.candidates(state.submissions, receipt, max_fetched)
  var shown = latest_first.first_items(max_shown).map(it => it.submission)
  shown.reverse()
  Details { shown, has_more: latest_first.size > max_shown }
}
