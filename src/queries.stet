// Answers operators' questions, by finding their rows and cutting long lists into pages.
import server/store { Page }
import ./carriers { Tally }
import ./confirmations { Confirmation, Entry }
import ./cursors { Cursor }
import ./details
import ./pairing { Pairing }
import ./protocol { Period, Query }
import ./receipts
import ./rejection { Rejection }
import ./replies { reply }
import ./reports { ConfirmationId, Name, Receipt, Time }
import ./resend
import ./state { State }
import ./submissions

const page_size = 100

// A page of RESEND ends once it has read this many confirmations and submissions.
const max_resend_reads = 10_000

pub fn run(state: State, query: Query) -> Text {
  match query {
    :show(id) => reply(show(state, id))
    :due(period, cursor) => paged(cursor, position => due(state, period, position))
    :resend(period, at, cursor) =>
      paged(cursor, position => to_resend(state, period, at, position, max_resend_reads))
    :carriers(period) => reply(performance(state, period))
    :doubtful(carrier, cursor) =>
      paged(cursor, position => unpaired(state, carrier, :doubtful, position))
    :unmatched(carrier, cursor) =>
      paged(cursor, position => unpaired(state, carrier, :unmatched, position))
  }
}

fn paged(cursor: Cursor, page_at: fn(Str) -> Page<Text>) -> Text {
  page = page_at(cursor.position)
  reply(page.items, page.next.map(next => cursor.word_for(next)))
}

// Reads a page of the index of undelivered confirmations, which both DUE and RESEND go by.
fn undelivered<T: Owned>(
  state: State,
  period: Period,
  position: Str,
  size: Int,
  to_item: fn(ConfirmationId, Confirmation) -> T,
) -> Page<T> {
  soonest_first =
    state.confirmations.all_by(it => it.undelivered).from(period.from).before(period.until)
  soonest_first.page<T>(position, size, (id, confirmation) => to_item(id, confirmation))
}

// Lists the undelivered confirmations that depart in the period, soonest first.
fn due(state: State, period: Period, position: Str) -> Page<Text> {
  page = undelivered<Text>(state, period, position, page_size, (id, confirmation) => {
    summary(state, id, confirmation)
  })

  // The index has a rescheduled confirmation once for each time that it's listed for.
  Page { items: Set.of(page.items).keys(), next: page.next }
}

// Lists those of them that have no live attempt. It reads one confirmation at a time, so that it
// can stop when it has read enough, however few it has found.
fn to_resend(state: State, period: Period, at: Time, start: Str, max_reads: Int) -> Page<Text> {
  var lines = Set<Text>(), position: Text = start, reads = 0
  while lines.size < page_size and reads < max_reads {
    one = undelivered(state, period, position, 1, (id, confirmation) => (id, confirmation))
    for (id, confirmation) in one.items {
      reads += 1 + confirmation.submission_count()
      if not resend.is_needed(state.submissions, confirmation, at) { continue }
      avoid = resend.carriers_to_avoid(state.submissions, confirmation, at)
      lines.add(replies.resend_line(summary(state, id, confirmation), avoid))
    }

    position = one.next else return Page { items: lines.keys() }
  }

  Page { items: lines.keys(), next: position }
}

fn summary(state: State, id: ConfirmationId, confirmation: Confirmation) -> Text {
  doubts = confirmation.attempts.sum(it => it.entries.count(entry => needs_decision(state, entry)))
  replies.summary_line(id, confirmation, doubts)
}

// Whether the submission has no final status, though an operator's decision might give it one.
fn needs_decision(state: State, entry: Entry) -> Bool {
  match entry.status {
    :delivered(_) | :failed => false
    :conflicting => true
    :awaiting | :in_progress => {
      validity = submissions.validity_of(state.submissions, entry.submission)
      receipts.has_doubt(state.receipts, entry.submission, validity)
    }
  }
}

fn show(state: State, id: ConfirmationId) -> List<Text> {
  confirmation = state.confirmations.get(id) else fail Rejection.missing
  var lines: List<Text> = [summary(state, id, confirmation)]
  for departure in confirmation.out_of_date.sorted() { lines.push(replies.moved_line(departure)) }
  for attempt in confirmation.attempts.sorted_by(it => it.id) {
    lines.push(replies.attempt_line(attempt))
    for entry in attempt.entries.sorted_by(it => (it.submission.part.number, it.submission)) {
      lines.append(show_entry(state, entry))
    }
  }

  lines
}

fn show_entry(state: State, entry: Entry) -> List<Text> {
  validity = submissions.validity_of(state.submissions, entry.submission)
  replies.part_lines(entry, validity, details.receipts_for(state, entry, validity))
}

fn performance(state: State, period: Period) -> List<Text> {
  totals = carriers.totals(state.tallies, period.from, period.until)
  active = totals.entry_list().filter(it => it.value != Tally {})
  active.sorted_by(it => it.key).map(it => replies.carrier_line(it.key, it.value))
}

// Lists a carrier's final receipts that have this pairing, newest first.
fn unpaired(state: State, carrier: Name, paired_as: Pairing, position: Str) -> Page<Text> {
  newest_first =
    state.receipts.all_by(it => it.unpaired).under((carrier, paired_as.label())).reversed()
  page = newest_first.page<Receipt>(position, page_size, (_, filed) => filed.receipt)
  lines = page.items.flat_map(it => replies.receipt_lines(it, details.submissions_for(state, it)))
  Page { items: lines, next: page.next }
}
