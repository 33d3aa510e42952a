// Decides which confirmations are no longer worth waiting for. `at` is only compared with
// deadlines, and the table of submissions is only read for their validities.
import ./confirmations { Attempt, Confirmation, Entry }
import ./pairing
import ./reports { Name, Submission, Time }
import ./submissions { validity_in }

// Whether the confirmation has no live attempt.
pub fn is_needed(validities: submissions.Table, confirmation: Confirmation, at: Time) -> Bool {
  claim result == every attempt in confirmation.attempts { is_given_up(validities, attempt, at) }

  // **Nobody waits for ever,** and nobody who has their message is sent it again.
  claim if confirmation.outcome() is :delivered { not result }
  claim if confirmation.outcome() is not :delivered
      and have_all_passed(validities, confirmation, at) {
    result
  }

  not confirmation.attempts.any(attempt => is_live(validities, attempt, at))
}

fn is_live(validities: submissions.Table, attempt: Attempt, at: Time) -> Bool {
  claim result == not is_given_up(validities, attempt, at)

  if attempt.is_disputed { return false }
  var has_unsent_part = false
  for number in 1..attempt.part_count + 1 {
    invariant has_unsent_part == any earlier in 1..number { not is_sent(attempt, earlier) }
    invariant every earlier in 1..number {
      if is_sent(attempt, earlier) { not is_lost(validities, attempt, earlier, at) }
    }

    if not attempt.entries.any(it => it.is_part(number)) {
      has_unsent_part = true
    } else if attempt.entries.all(it => not it.is_part(number) or is_spent(validities, it, at)) {
      return false
    }
  }

  not (has_unsent_part and attempt.entries.all(it => is_overdue(validities, it.submission, at)))
}

// The carriers of the confirmation's spent submissions, once each and sorted.
pub fn carriers_to_avoid(
  validities: submissions.Table,
  confirmation: Confirmation,
  at: Time,
) -> List<Name> {
  claim every carrier: Name {
    result.has(carrier) == any attempt in confirmation.attempts {
      has_spent_with(validities, attempt.entries, carrier, at)
    }
  }

  var carriers = Set<Name>()
  for done, attempt in confirmation.attempts {
    invariant every carrier: Name {
      carriers.has(carrier) == any earlier in confirmation.attempts[..done] {
        has_spent_with(validities, earlier.entries, carrier, at)
      }
    }

    spec before = carriers
    for seen, entry in attempt.entries {
      invariant every carrier: Name {
        carriers.has(carrier)
          == (before.has(carrier)
            or has_spent_with(validities, attempt.entries[..seen], carrier, at))
      }

      if is_spent(validities, entry, at) { carriers.add(entry.submission.carrier) }
    }
  }

  carriers.keys().sorted()
}

fn is_spent(validities: submissions.Table, entry: Entry, at: Time) -> Bool {
  claim result == has_run_out(validities, entry, at)

  match entry.status {
    :failed | :conflicting => true
    :awaiting | :in_progress => is_overdue(validities, entry.submission, at)
    :delivered(_) => false
  }
}

fn is_overdue(validities: submissions.Table, submission: Submission, at: Time) -> Bool {
  claim result == has_passed(validities, submission, at)

  at > pairing.deadline(submission, submissions.validity_of(validities, submission))
}

// ## The rules in plain form, for the claims

spec fn is_given_up(validities: submissions.Table, attempt: Attempt, at: Time) -> Bool {
  attempt.is_disputed
    or any number in 1..attempt.part_count + 1 { is_lost(validities, attempt, number, at) }
}

spec fn is_lost(validities: submissions.Table, attempt: Attempt, number: Int, at: Time) -> Bool {
  if is_sent(attempt, number) {
    every entry in attempt.entries {
      if entry.submission.part.number == number { has_run_out(validities, entry, at) }
    }
  } else {
    every entry in attempt.entries { has_passed(validities, entry.submission, at) }
  }
}

spec fn is_sent(attempt: Attempt, number: Int) -> Bool {
  any entry in attempt.entries { entry.submission.part.number == number }
}

spec fn has_run_out(validities: submissions.Table, entry: Entry, at: Time) -> Bool {
  entry.status is :failed | :conflicting
    or (entry.status is :awaiting | :in_progress and has_passed(validities, entry.submission, at))
}

spec fn has_spent_with(
  validities: submissions.Table,
  entries: [Entry],
  carrier: Name,
  at: Time,
) -> Bool {
  any entry in entries {
    entry.submission.carrier == carrier and has_run_out(validities, entry, at)
  }
}

spec fn has_passed(validities: submissions.Table, submission: Submission, at: Time) -> Bool {
  validity_in(validities, submission) is some(validity)
    and at - submission.sent_at > 1m * validity + 2m
}

spec fn have_all_passed(
  validities: submissions.Table,
  confirmation: Confirmation,
  at: Time,
) -> Bool {
  every attempt in confirmation.attempts {
    every entry in attempt.entries { has_passed(validities, entry.submission, at) }
  }
}
