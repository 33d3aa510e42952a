// Answers operators' questions. A reply is `OK n` followed by n lines, and a list that goes on has
// the next page's cursor after the n.
import time
import server/store { Page }
import ./carriers { Tally }
import ./confirmations { Confirmation, Entry }
import ./cursors { Cursor }
import ./pairing { Pairing }
import ./protocol { Period, Query }
import ./receipts { Filed }
import ./rejection { Rejection }
import ./reports {
  AttemptId, ConfirmationId, Meaning, Name, Receipt, Submission, Time, Validity, longest_validity,
}
import ./resend
import ./state { State }
import ./submissions

const india_offset_minutes = 330
const page_size = 100

// A page of RESEND ends once it has read this many confirmations and submissions.
const max_resend_reads = 10_000

// The most receipts that are shown for a submission, or submissions for a receipt.
const max_details = 20

pub fn run(state: State, query: Query) -> Text {
  match query {
    :show(id) => reply(show(state, id))
    :due(period, cursor) => paged(cursor, position => due(state, period, position))
    :resend(period, at, cursor) =>
      paged(cursor, position => to_resend(state, period, at, position, max_resend_reads))
    :carriers(period) => reply(performance(state, period))
    :doubtful(carrier, cursor) =>
      paged(cursor, position => unpaired(state, carrier, :doubtful, position))
    :unmatched(carrier, cursor) =>
      paged(cursor, position => unpaired(state, carrier, :unmatched, position))
  }
}

fn paged(cursor: Cursor, page_at: fn(Str) -> Page<Text>) -> Text {
  page = page_at(cursor.position)
  reply(page.items, page.next.map(next => cursor.word_for(next)))
}

fn reply(lines: [Text], cursor: Text? = none) -> Text {
  ending = if cursor is some(word) { " {word}" } else { "" }
  (["OK {lines.size}{ending}"] + lines).join("\n")
}

// Lists the undelivered confirmations that depart in the period, soonest first.
fn due(state: State, period: Period, position: Str) -> Page<Text> {
  undelivered =
    state.confirmations.all_by(it => it.undelivered).from(period.from).before(period.until)
  page = undelivered.page<Text>(
    position,
    page_size,
    (id, confirmation) => summary(state, id, confirmation),
  )

  // The index has a rescheduled confirmation once for each time that it's listed for.
  Page { items: Set.of(page.items).keys(), next: page.next }
}

// Lists those of them that have no live attempt. It reads one confirmation at a time, so that it
// can stop when it has read enough, however few it has found.
fn to_resend(state: State, period: Period, at: Time, start: Str, max_reads: Int) -> Page<Text> {
  var lines = Set<Text>(), position: Text = start, reads = 0
  while lines.size < page_size and reads < max_reads {
    undelivered =
      state.confirmations.all_by(it => it.undelivered).from(period.from).before(period.until)
    one = undelivered.page(position, 1, (id, confirmation) => (id, confirmation))
    for (id, confirmation) in one.items {
      reads += 1 + confirmation.submission_count()
      if not resend.is_needed(state.submissions, confirmation, at) { continue }
      avoid = resend.carriers_to_avoid(state.submissions, confirmation, at)
      carrier_list = if avoid.is_empty() { "-" } else { avoid.join(",") }
      lines.add("{summary(state, id, confirmation)} avoid={carrier_list}")
    }

    position = one.next else return Page { items: lines.keys() }
  }

  Page { items: lines.keys(), next: position }
}

fn summary(state: State, id: ConfirmationId, confirmation: Confirmation) -> Text {
  attempts = confirmation.attempts
  times = confirmation.listed_times().sorted().map(at => format_time(at)).join(",")
  doubts = attempts.sum(attempt => attempt.entries.count(entry => needs_decision(state, entry)))
  "{id} {times} {confirmation.outcome().name} attempts={attempts.size} doubts={doubts}"
}

// Whether the submission has no final status, though an operator's decision might give it one.
fn needs_decision(state: State, entry: Entry) -> Bool {
  match entry.status {
    :delivered(_) | :failed => false
    :conflicting => true
    :awaiting | :in_progress => {
      validity = submissions.validity_of(state.submissions, entry.submission)
      receipts.has_doubt(state.receipts, entry.submission, validity)
    }
  }
}

fn show(state: State, id: ConfirmationId) -> List<Text> {
  confirmation = state.confirmations.get(id) else fail Rejection.missing
  var lines: List<Text> = [summary(state, id, confirmation)]
  for departure in confirmation.out_of_date.sorted() {
    lines.push("moved {format_time(departure)}")
  }

  for attempt in confirmation.attempts.sorted_by(it => it.id) {
    outcome = if attempt.is_disputed { "disputed" } else { attempt.outcome().name }
    lines.push("attempt {format_attempt(attempt.id)} parts={attempt.part_count} {outcome}")
    for entry in attempt.entries.sorted_by(it => (it.submission.part.number, it.submission)) {
      lines.append(show_entry(state, entry))
    }
  }

  lines
}

fn show_entry(state: State, entry: Entry) -> List<Text> {
  Submission { carrier, message_id, sent_at, part } = entry.submission
  validity = submissions.validity_of(state.submissions, entry.submission)
  finals = receipts.fitting(
    state.receipts,
    entry.submission,
    validity,
    max_details + 1,
    it => it.receipt.stat.is_final(),
  )
  has_more = finals.size > max_details
  shown = if has_more { most_telling(state, entry, validity, finals) } else { finals }
  details = shown.map(it => "receipt {format_receipt(it.receipt)} {format_pairing(it.pairing)}")
  var line =
    "part {part.number} {carrier} {message_id} {format_time(sent_at)} {entry.status.label()}"
  if validity < longest_validity {
    line.add(" deadline={format_time(pairing.deadline(entry.submission, validity))}")
  }

  [line] + ended(details, has_more)
}

// Chooses among too many final receipts, given the first few. Failures that count for the
// submission come before all others, so that a conflict can be settled, and then its deliveries.
fn most_telling(state: State, entry: Entry, validity: Validity, first: [Filed]) -> List<Filed> {
  // The status saves a search for what isn't there.
  meanings: List<Meaning> = match entry.status {
    :conflicting => [:failure, :delivery]
    :failed => [:failure]
    :delivered(_) => [:delivery]
    :awaiting | :in_progress => []
  }

  own = meanings.flat_map(meaning => {
    receipts.first_owned_by(state.receipts, entry.submission, validity, meaning, max_details)
  })

  others = first.filter(it => it.pairing.owner() != entry.submission)
  receipts.in_order((own + others).first_items(max_details))
}

fn performance(state: State, period: Period) -> List<Text> {
  totals = carriers.totals(state.tallies, period.from, period.until)
  active = totals.entry_list().filter(it => it.value != Tally {})
  active.sorted_by(it => it.key).map(it => "{it.key} {format_tally(it.value)}")
}

// Lists a carrier's final receipts that have this pairing, newest first.
fn unpaired(state: State, carrier: Name, paired_as: Pairing, position: Str) -> Page<Text> {
  newest_first =
    state.receipts.all_by(it => it.unpaired).under((carrier, paired_as.label())).reversed()
  page = newest_first.page<Receipt>(position, page_size, (_, filed) => filed.receipt)
  Page { items: page.items.flat_map(receipt => show_candidates(state, receipt)), next: page.next }
}

fn show_candidates(state: State, receipt: Receipt) -> List<Text> {
  candidates = submissions.candidates(state.submissions, receipt, max_details + 1)
  shown = candidates.first_items(max_details).reversed()
  details = shown.map(it => "could_be {format_candidate(it.submission)}")
  ["receipt {format_receipt(receipt)}"] + ended(details, has_more: candidates.size > max_details)
}

fn ended(take details: List<Text>, has_more: Bool) -> List<Text> {
  if has_more { details.push("more") }
  details
}

// ## Words

fn format_tally(tally: Tally) -> Text {
  // It's rounded down, so that only a carrier that has delivered everything gets 100.
  percent = if tally.sent() > 0 { "{100 * tally.delivered / tally.sent()}" } else { "-" }
  mean = if tally.delivered > 0 { "{tally.delivery_seconds / tally.delivered}" } else { "-" }
  [
    "sent={tally.sent()} delivered={tally.delivered} failed={tally.failed}",
    "pending={tally.pending} conflicting={tally.conflicting}",
    "delivered_percent={percent} mean_seconds={mean}",
    "doubtful_receipts={tally.doubtful_receipts} unmatched_receipts={tally.unmatched_receipts}",
  ].join(" ")
}

fn format_receipt(receipt: Receipt) -> Text {
  submitted_at = if receipt.submitted_at is some(at) { format_time(at) } else { "-" }
  "{receipt.carrier} {receipt.message_id} {receipt.stat.code} {format_time(receipt.done_at)} {submitted_at}"
}

fn format_pairing(paired_as: Pairing) -> Text {
  match paired_as {
    :assigned(owner, operator) => "assigned {format_candidate(owner)} by={operator}"
    :dismissed(operator) => "dismissed by={operator}"
    :unmatched | :paired(_) | :doubtful => paired_as.label()
  }
}

// These are the words that ASSIGN takes after a receipt's.
fn format_candidate(submission: Submission) -> Text {
  Submission { part, sent_at, .. } = submission
  "{part.confirmation} {format_attempt(part.attempt)} {part.number} {format_time(sent_at)}"
}

fn format_attempt(id: AttemptId) -> Text { "{id.gateway}/{id.label}" }

fn format_time(at: Moment) -> Text {
  time.Timestamp.of(at).format_with_offset(india_offset_minutes)
}
