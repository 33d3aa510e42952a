// What's true of the tables between commands. None of this runs: these are the terms for the claims
// in state.stet.
part of state

pub spec fn State.is_valid(self) -> Bool {
  @is_valid_but_for_statuses() and every submission: Submission { @has_right_status(submission) }
}

// This much also holds in the middle of a command, until its statuses are brought up to date.
spec fn State.is_valid_but_for_statuses(self) -> Bool {
  @is_well_filed() and owners_fit(@submissions, @receipts)
}

// Each row is under its own key, and a receipt can find each submission that a confirmation has.
spec fn State.is_well_filed(self) -> Bool {
  receipts.is_well_filed(@receipts)
    and confirmations.is_well_filed(@confirmations)
    and every each: Submission {
      is_known(@submissions, each) or not is_accepted(@confirmations, each)
    }
}

// A receipt only ever counts for a reported submission that it could belong to.
spec fn owners_fit(submission_table: submissions.Table, receipt_table: receipts.Table) -> Bool {
  every receipt: Receipt {
    may_own(submission_table, receipt, owner_of(receipt_table, receipt))
  }
}

spec fn may_own(submission_table: submissions.Table, receipt: Receipt, owner: Submission?) -> Bool {
  if owner is some(submission) { could_own(submission_table, submission, receipt) }
}

spec fn State.has_right_status(self, submission: Submission) -> Bool {
  if status_in(@confirmations, submission) is some(stored) {
    is_right(stored, @receipts, submission)
  }
}

// Whether this is what the receipts that count for the submission say.
spec fn is_right(stored: Status, receipt_table: receipts.Table, submission: Submission) -> Bool {
  has_progress = has_receipt(receipt_table, submission, :progress)
  has_delivery = has_receipt(receipt_table, submission, :delivery)
  has_failure = has_receipt(receipt_table, submission, :failure)
  match stored {
    :awaiting => not has_progress and not has_delivery and not has_failure
    :in_progress => has_progress and not has_delivery and not has_failure
    :delivered(at) => is_first_delivery(receipt_table, submission, at) and not has_failure
    :failed => has_failure and not has_delivery
    :conflicting => has_delivery and has_failure
  }
}

spec fn has_receipt(
  receipt_table: receipts.Table,
  submission: Submission,
  meaning: Meaning,
) -> Bool {
  any receipt: Receipt {
    owner_of(receipt_table, receipt) == submission and receipt.stat.meaning == meaning
  }
}

spec fn is_first_delivery(receipt_table: receipts.Table, submission: Submission, at: Time) -> Bool {
  (any receipt: Receipt {
    delivers(receipt_table, receipt, submission) and receipt.done_at == at
  })
    and every receipt: Receipt {
      if delivers(receipt_table, receipt, submission) { at <= receipt.done_at }
    }
}

spec fn delivers(receipt_table: receipts.Table, receipt: Receipt, submission: Submission) -> Bool {
  owner_of(receipt_table, receipt) == submission and receipt.stat is :delivered
}

// ## Pairings

// Each receipt that no operator has decided is paired if just one reported submission fits it, and
// is doubtful if several do.
pub spec fn State.is_paired_rightly(self) -> Bool {
  every receipt: Receipt {
    if pairing_of(@receipts, receipt) is some(paired_as) { suits(paired_as, @submissions, receipt) }
  }
}

spec fn suits(paired_as: Pairing, submission_table: submissions.Table, receipt: Receipt) -> Bool {
  match paired_as {
    :assigned(_, _) | :dismissed(_) => true
    :unmatched => every each: Submission { not may_own(submission_table, receipt, each) }
    :paired(owner) => every each: Submission {
      may_own(submission_table, receipt, each) == (each == owner)
    }
    :doubtful => any one: Submission {
      any other: Submission {
        one != other
          and may_own(submission_table, receipt, one)
          and may_own(submission_table, receipt, other)
      }
    }
  }
}

// ## What a command changes

// The submission has the longer of this validity and any that it had, and no other has changed.
pub spec fn has_noted(
  now: submissions.Table,
  before: submissions.Table,
  submission: Submission,
  validity: Validity,
) -> Bool {
  validity_in(now, submission) == max(validity, validity_in(before, submission) else validity)
    and every each: Submission {
      each == submission or validity_in(now, each) == validity_in(before, each)
    }
}

spec fn owns_just(receipt_table: receipts.Table, submission: Submission, owned: [Receipt]) -> Bool {
  every receipt: Receipt {
    owned.has(receipt) == (owner_of(receipt_table, receipt) == submission)
  }
}

// Whether the receipt now has this pairing, and no other receipt's has changed.
spec fn State.has_refiled(self, before: State, receipt: Receipt, paired_as: Pairing) -> Bool {
  pairing_of(@receipts, receipt) == paired_as and every other: Receipt {
    other == receipt or pairing_of(@receipts, other) == pairing_of(before.receipts, other)
  }
}

spec fn is_decision(paired_as: Pairing?) -> Bool {
  paired_as is some(:assigned(_, _) | :dismissed(_))
}

spec fn has_same_reports_and_decisions(one: receipts.Table, other: receipts.Table) -> Bool {
  every receipt: Receipt {
    (here, there) = (pairing_of(one, receipt), pairing_of(other, receipt))
    if here is none or there is none or is_decision(here) or is_decision(there) { here == there }
  }
}

// Pairing receipts changes statuses, and nothing that a gateway has reported of a confirmation.
spec fn differs_only_in_statuses(now: confirmations.Table, before: confirmations.Table) -> Bool {
  (every id: ConfirmationId { (now.row(id) is none) == (before.row(id) is none) })
    and has_same_accepted(now, before)
    and has_same_disputes(now, before)
    and has_same_times(now, before)
    and (every each: PartId { part_count_in(now, each) == part_count_in(before, each) })
    and every each: Sending { has_terms(now, each) or not has_terms(before, each) }
}

spec fn has_same_accepted(one: confirmations.Table, other: confirmations.Table) -> Bool {
  every each: Submission { is_accepted(one, each) == is_accepted(other, each) }
}

pub spec fn has_same_disputes(one: confirmations.Table, other: confirmations.Table) -> Bool {
  every each: PartId { is_disputed(one, each) == is_disputed(other, each) }
}

spec fn has_same_times(one: confirmations.Table, other: confirmations.Table) -> Bool {
  every id: ConfirmationId {
    every time: Time {
      has_time(one, id, time) == has_time(other, id, time)
        and is_out_of_date(one, id, time) == is_out_of_date(other, id, time)
    }
  }
}

// The report's confirmation has gained its departure time if it was accepted, and no other time has
// changed.
spec fn has_noted_departure(
  now: confirmations.Table,
  before: confirmations.Table,
  sending: Sending,
  was_accepted: Bool,
) -> Bool {
  every id: ConfirmationId {
    every time: Time {
      is_given = id == sending.submission.part.confirmation and time == sending.departure
      has_time(now, id, time) == (has_time(before, id, time) or (was_accepted and is_given))
        and is_out_of_date(now, id, time) == is_out_of_date(before, id, time)
    }
  }
}

// The report has disputed its attempt if it gave another number of parts. No other attempt is newly
// disputed, and no dispute has ended.
pub spec fn has_noted_dispute(
  now: confirmations.Table,
  before: confirmations.Table,
  sending: Sending,
) -> Bool {
  own = sending.submission.part
  (if disputes(sending, now, own) { is_disputed(now, own) }) and every each: PartId {
    is_disputed(now, each) == (is_disputed(before, each) or disputes(sending, before, each))
  }
}

// The submission has its old receipts and just those that it gained. Apart from the losers, every
// other has the same ones as before.
spec fn has_transferred(
  now: receipts.Table,
  before: receipts.Table,
  submission: Submission,
  gained: [Receipt],
  losers: Set<Submission>,
) -> Bool {
  every receipt: Receipt {
    (was, owner) = (owner_of(before, receipt), owner_of(now, receipt))
    if gained.has(receipt) {
      was is none and owner == submission
    } else {
      owner == was
        or (owner is none and was is some(loser) and loser != submission and losers.has(loser))
    }
  }
}

spec fn is_reconsidered(
  now: receipts.Table,
  before: receipts.Table,
  receipt: Receipt,
  candidate: Candidate,
) -> Bool {
  match pairing_of(before, receipt) {
    some(was) => pairing_of(now, receipt) == was.considering(receipt, candidate)
    none => pairing_of(now, receipt) is none
  }
}

pub proof fn a_new_state_is_valid() { claim State {}.is_valid() and State {}.is_paired_rightly() }
