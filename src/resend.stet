// Decides which confirmations are no longer worth waiting for. `at` is only compared with
// deadlines.
import ./confirmations { Attempt, Confirmation, Entry }
import ./pairing
import ./reports { Name, Submission, Time }
import ./submissions { validity_in }

// Whether the confirmation has no live attempt.
pub fn is_needed(known: submissions.Table, confirmation: Confirmation, at: Time) -> Bool {
  claim result == every attempt in confirmation.attempts { is_given_up(known, attempt, at) }

  // **Nobody waits for ever,** and nobody who has their message is sent it again.
  claim if confirmation.outcome() is :delivered { not result }
  claim if confirmation.outcome() is not :delivered and have_all_passed(known, confirmation, at) {
    result
  }

  not confirmation.attempts.any(attempt => is_live(known, attempt, at))
}

fn is_live(known: submissions.Table, attempt: Attempt, at: Time) -> Bool {
  claim result == not is_given_up(known, attempt, at)

  if attempt.is_disputed { return false }
  var has_unsent_part = false
  for number in 1..attempt.part_count + 1 {
    invariant has_unsent_part == any earlier in 1..number { not is_sent(attempt, earlier) }
    invariant every earlier in 1..number {
      if is_sent(attempt, earlier) { not is_lost(known, attempt, earlier, at) }
    }

    if not attempt.entries.any(it => it.is_part(number)) {
      has_unsent_part = true
    } else if attempt.entries.all(it => not it.is_part(number) or is_spent(known, it, at)) {
      return false
    }
  }

  not (has_unsent_part and attempt.entries.all(it => is_overdue(known, it.submission, at)))
}

// The carriers of the confirmation's spent submissions, once each and sorted.
pub fn carriers_to_avoid(
  known: submissions.Table,
  confirmation: Confirmation,
  at: Time,
) -> List<Name> {
  claim every carrier: Name {
    result.has(carrier) == any attempt in confirmation.attempts {
      has_spent_with(known, attempt.entries, carrier, at)
    }
  }

  var carriers = Set<Name>()
  for done, attempt in confirmation.attempts {
    invariant every carrier: Name {
      carriers.has(carrier) == any earlier in confirmation.attempts[..done] {
        has_spent_with(known, earlier.entries, carrier, at)
      }
    }

    spec before = carriers
    for seen, entry in attempt.entries {
      invariant every carrier: Name {
        carriers.has(carrier)
          == (before.has(carrier) or has_spent_with(known, attempt.entries[..seen], carrier, at))
      }

      if is_spent(known, entry, at) { carriers.add(entry.submission.carrier) }
    }
  }

  carriers.keys().sorted()
}

fn is_spent(known: submissions.Table, entry: Entry, at: Time) -> Bool {
  claim result == has_run_out(known, entry, at)

  match entry.status {
    :failed | :conflicting => true
    :awaiting | :in_progress => is_overdue(known, entry.submission, at)
    :delivered(_) => false
  }
}

fn is_overdue(known: submissions.Table, submission: Submission, at: Time) -> Bool {
  claim result == has_passed(known, submission, at)

  at > pairing.deadline(submission, submissions.validity_of(known, submission))
}

// ## The rules in plain form, for the claims

spec fn is_given_up(known: submissions.Table, attempt: Attempt, at: Time) -> Bool {
  attempt.is_disputed
    or any number in 1..attempt.part_count + 1 { is_lost(known, attempt, number, at) }
}

spec fn is_lost(known: submissions.Table, attempt: Attempt, number: Int, at: Time) -> Bool {
  if is_sent(attempt, number) {
    every entry in attempt.entries {
      if entry.submission.part.number == number { has_run_out(known, entry, at) }
    }
  } else {
    every entry in attempt.entries { has_passed(known, entry.submission, at) }
  }
}

spec fn is_sent(attempt: Attempt, number: Int) -> Bool {
  any entry in attempt.entries { entry.submission.part.number == number }
}

spec fn has_run_out(known: submissions.Table, entry: Entry, at: Time) -> Bool {
  entry.status is :failed | :conflicting
    or (entry.status is :awaiting | :in_progress and has_passed(known, entry.submission, at))
}

spec fn has_spent_with(
  known: submissions.Table,
  entries: [Entry],
  carrier: Name,
  at: Time,
) -> Bool {
  any entry in entries {
    entry.submission.carrier == carrier and has_run_out(known, entry, at)
  }
}

spec fn has_passed(known: submissions.Table, submission: Submission, at: Time) -> Bool {
  validity_in(known, submission) is some(validity) and at - submission.sent_at > 1m * validity + 2m
}

spec fn have_all_passed(known: submissions.Table, confirmation: Confirmation, at: Time) -> Bool {
  every attempt in confirmation.attempts {
    every entry in attempt.entries { has_passed(known, entry.submission, at) }
  }
}
