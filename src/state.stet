// The stored data, and every way to change it. invariants.stet has the terms that the claims use,
// and promises.stet has what follows from them.
part invariants, promises

import server/saved_state
import server/store
import ./carriers
import ./confirmations {
  Confirmation, disputes, has_terms, has_time, is_accepted, is_disputed, is_out_of_date,
  part_count_in, status_in,
}
import ./pairing { Candidate, Pairing }
import ./receipts { Filed, index_missed_nothing, is_in_flood, owner_of, pairing_of }
import ./rejection { Rejection }
import ./reports {
  ConfirmationId, Meaning, Move, Name, PartId, Receipt, Sending, Submission, Time, Validity,
}
import ./status { Status }
import ./submissions { Known, could_own, finds_all, is_known, validity_in }

pub type State {
  pub readonly confirmations: confirmations.Table = store.Table(),
  pub readonly submissions: submissions.Table = store.Table(),
  pub readonly receipts: receipts.Table = store.Table(),
  pub readonly tallies: carriers.Table = store.Table(),
}

pub State is store.Tables

pub fn new() -> State { State {} }

pub const database = saved_state.Database<State>.new()

pub State is saved_state.Stored {
  // This runs after every change, and nothing is saved if a rule is broken.
  fn rules(before: State, after: State, edit tx: saved_state.Tx) {
    // Without its rival, a submission would be the sure owner of a doubtful receipt.
    submissions_are_kept = after.submissions.all_changes(
      before.submissions,
      (_, was, now) => match (was, now) {
        (some(earlier), some(later)) => later.validity >= earlier.validity
        else => was is none
      },
    )
    tx.guard_rule("a submission is never forgotten, or its validity cut", submissions_are_kept)

    receipts_are_kept = after.receipts.all_changes(
      before.receipts,
      (_, was, now) => was is none or was?.receipt == now?.receipt,
    )
    tx.guard_rule("a receipt is never altered or forgotten", receipts_are_kept)

    confirmations_are_kept = after.confirmations.all_changes(
      before.confirmations,
      (_, was, now) => match (was, now) {
        (some(earlier), some(later)) => later.keeps_all_of(earlier)
        else => was is none
      },
    )
    tx.guard_rule("a confirmation keeps all that was reported of it", confirmations_are_kept)

    decisions_are_kept = after.receipts.all_changes(
      before.receipts,
      (_, was, now) => match (was, now) {
        (some(earlier), some(later)) => later.pairing.may_follow(earlier.pairing)
        else => was is none
      },
    )
    tx.guard_rule("only a decision ends a doubt or replaces a decision", decisions_are_kept)

    // This is proved for every change, including any that's added later. It never runs.
    if not tx.skips_proof {
      proved require if before.is_valid() { after.is_valid() }
    }
  }
}

// ## Gateways' reports

pub fn State.record_booking(edit self, id: ConfirmationId, departure: Time) {
  claim if (old self).is_valid() { @is_valid() }
  claim identical(@submissions, old @submissions) and identical(@receipts, old @receipts)
  claim if fails { identical(self, old self) }
  claim if succeeds {
    @confirmations.row(id) is some(booked) and booked.departures.has(departure)
  }

  claim if (old @confirmations).row(id) is none { succeeds }

  var confirmation = @confirmations.get(id) else Confirmation(departure)
  confirmation.note_departure(departure)
  @confirmations.put(id, confirmation)
}

pub fn State.record_move(edit self, move: Move) {
  claim if (old self).is_valid() { @is_valid() }
  claim if fails { identical(self, old self) }

  // **A move changes no status, doubt or figure,** and no attempt, so it undoes no delivery.
  claim identical(self, State { ..old self, confirmations: @confirmations })
  claim every id: ConfirmationId {
    (@confirmations.row(id)?.attempts else []) == ((old @confirmations).row(id)?.attempts else [])
  }

  // It's only refused if its new times would make more than 100.
  claim fails
    == ((old @confirmations).row(move.confirmation) is some(earlier) and {
      added = [move.from, move.to].count(time => not earlier.departures.has(time))
      added > 0 and earlier.departures.size + added > 100
    })

  var confirmation = @confirmations.get(move.confirmation) else Confirmation(move.to)
  confirmation.note_departure(move.to)
  confirmation.note_out_of_date(move.from)
  @confirmations.put(move.confirmation, confirmation)
}

pub fn State.record_sending(edit self, sending: Sending) {
  claim if (old self).is_valid() { @is_valid() }
  claim if (old self).is_valid() and (old self).is_paired_rightly() and index_missed_nothing() {
    @is_paired_rightly()
  }

  claim if (old @confirmations).row(sending.submission.part.confirmation) is none { succeeds }

  // It records this submission and no other, and the longest validity stands, even if it's refused.
  claim has_noted(@submissions, old @submissions, sending.submission, sending.validity)

  // It can only pair a receipt or put one in doubt.
  claim if (old self).is_valid() { has_same_reports_and_decisions(@receipts, old @receipts) }

  // The submission becomes part of its confirmation unless it's refused.
  claim every each: Submission {
    is_accepted(@confirmations, each)
      == (is_accepted(old @confirmations, each) or (succeeds and each == sending.submission))
  }

  claim if succeeds { has_terms(@confirmations, sending) }
  claim has_noted_departure(@confirmations, old @confirmations, sending, succeeds)
  claim has_noted_dispute(@confirmations, old @confirmations, sending)

  // This comes first, since the carrier has the message even if its confirmation refuses it.
  found = @note_submission(sending.submission, sending.validity)
  if @add_to_confirmation(sending) { @count_accepted(sending.submission, found) }
}

pub fn State.record_receipt(edit self, receipt: Receipt) {
  claim if (old self).is_valid() { @is_valid() }
  claim if (old self).is_paired_rightly() and finds_all(@submissions, receipt) {
    @is_paired_rightly()
  }

  // A repeat changes nothing, and a new receipt is paired by the submissions that are stored.
  claim identical(@submissions, old @submissions)
  claim if succeeds and pairing_of(old @receipts, receipt) is none {
    pairing_of(@receipts, receipt) is some(paired_as)
      and not is_decision(paired_as)
      and (if finds_all(@submissions, receipt) { suits(paired_as, @submissions, receipt) })
      and @has_refiled(old self, receipt, paired_as)
  } else {
    identical(self, old self)
  }

  claim fails
    == (pairing_of(old @receipts, receipt) is none and is_in_flood(old @receipts, receipt))

  // **A late progress receipt never overturns a final one.**
  claim if receipt.stat is :enroute | :accepted | :unknown {
    every each: Submission {
      was = status_in(old @confirmations, each)
      was is some(:awaiting) or status_in(@confirmations, each) == was
    }
  }

  if @receipts.has(receipts.key_of(receipt)) { return }
  if receipts.is_flooded(@receipts, receipt) { fail Rejection.full }

  // Two candidates are enough for a doubt.
  @file(receipt, none, pairing.pair(receipt, submissions.candidates(@submissions, receipt, 2)))
}

// ## The stages of a record of sending

// Stores a submission for receipts to find, unless it has as long a validity already. If this is
// its first report, it returns all the receipts that count for it, which saves a search for them.
fn State.note_submission(edit self, submission: Submission, validity: Validity) -> List<Receipt>? {
  claim has_noted(@submissions, old @submissions, submission, validity)
  claim differs_only_in_statuses(@confirmations, old @confirmations)
  claim if (old self).is_valid() {
    @is_valid() and has_same_reports_and_decisions(@receipts, old @receipts)
  }

  claim if (old self).is_valid() and result is some(owned) {
    owns_just(@receipts, submission, owned)
  }

  claim if (old self).is_valid() and (old self).is_paired_rightly() and index_missed_nothing() {
    @is_paired_rightly()
  }

  known = @submissions.get(submissions.key_of(submission))
  if known is some(earlier) and earlier.validity >= validity { return none }
  @submissions.put(submissions.key_of(submission), Known { validity })
  prove has_noted(@submissions, old @submissions, submission, validity)
  prove every receipt: Receipt {
    every each: Submission {
      could_own(@submissions, each, receipt)
        == (could_own(old @submissions, each, receipt)
          or (each == submission and pairing.could_belong(receipt, submission, validity)))
    }
  }

  prove if (old self).is_valid() { @is_valid() }

  // Statuses come last, since a large confirmation is too costly to rewrite for each receipt.
  Transfers { gained, losers } = @pair_again(Candidate { submission, validity })
  @recount_all(losers)
  if known is none { return gained }  // It isn't in a confirmation yet, so it has no status.
  if not gained.is_empty() { @recount(submission) }
  none
}

// The receipts that a submission has gained, and the other submissions that have lost one to doubt.
data Transfers { gained: List<Receipt>, losers: Set<Submission> }

// Pairs receipts again, now that there's one more submission that they could belong to, or one
// with a later deadline. It leaves every status as it was.
fn State.pair_again(edit self, candidate: Candidate) -> Transfers {
  spec was_ready = (old self).is_valid()
    and validity_in(old @submissions, candidate.submission) == candidate.validity
  claim identical(@submissions, old @submissions) and identical(@confirmations, old @confirmations)
  claim if was_ready { @is_valid_but_for_statuses() }
  claim if was_ready { has_same_reports_and_decisions(@receipts, old @receipts) }
  claim if was_ready {
    has_transferred(@receipts, old @receipts, candidate.submission, result.gained, result.losers)
  }

  claim if was_ready and index_missed_nothing() {
    every each: Receipt { is_reconsidered(@receipts, old @receipts, each, candidate) }
  }

  Candidate { submission, validity } = candidate
  var gained = List<Receipt>(), losers = Set<Submission>()
  open = receipts.open_to(@receipts, submission, validity)
  for done, filed in open {
    invariant identical(@submissions, old @submissions)
    invariant identical(@confirmations, old @confirmations)
    invariant if was_ready { @is_valid_but_for_statuses() }
    invariant if was_ready {
      has_transferred(@receipts, old @receipts, submission, gained, losers)
    }

    invariant if was_ready {
      every earlier in open[..done] {
        is_reconsidered(@receipts, old @receipts, earlier.receipt, candidate)
      }
    }

    invariant if was_ready {
      every each: Receipt {
        pairing_of(@receipts, each) == pairing_of(old @receipts, each)
          or is_reconsidered(@receipts, old @receipts, each, candidate)
      }
    }

    revised = filed.pairing.considering(filed.receipt, candidate)
    if revised == filed.pairing { continue }
    @put_receipt(filed.receipt, filed.pairing, revised)
    if filed.pairing.owner() is some(loser) { losers.add(loser) }
    if revised.owner() == submission { gained.push(filed.receipt) }
  }

  Transfers { gained, losers }
}

// Returns false if the submission was there already.
fn State.add_to_confirmation(edit self, sending: Sending) -> Bool {
  claim identical(@submissions, old @submissions) and identical(@receipts, old @receipts)
  claim if confirmations.is_well_filed(old @confirmations) {
    confirmations.is_well_filed(@confirmations)
  }

  // A new submission starts out with no receipt, and no other status changes.
  claim if succeeds {
    result == not is_accepted(old @confirmations, sending.submission) and every each: Submission {
      status_in(@confirmations, each)
        == if result and each == sending.submission {
          some(Status.awaiting)
        } else {
          status_in(old @confirmations, each)
        }
    }
  }

  claim if succeeds { has_terms(@confirmations, sending) }
  claim has_noted_departure(@confirmations, old @confirmations, sending, succeeds)
  claim has_noted_dispute(@confirmations, old @confirmations, sending)

  // A refusal can only dispute an attempt.
  claim if fails {
    identical(self, State { ..old self, confirmations: @confirmations })
      and every each: Submission {
        status_in(@confirmations, each) == status_in(old @confirmations, each)
      }
  }

  id = sending.submission.part.confirmation
  var confirmation = @confirmations.get(id) else Confirmation(sending.departure)
  is_new = confirmation.add(sending) catch :conflict {
    @confirmations.put(id, confirmation)  // Its attempt is now disputed.
    fail Rejection.conflict
  }

  confirmation.note_departure(sending.departure)
  @confirmations.put(id, confirmation)
  is_new
}

// Gives a newly accepted submission its status, and counts it for its carrier. Its receipts are
// searched for unless they've been `found`, since it may have gained some while it was refused.
fn State.count_accepted(edit self, submission: Submission, take found: List<Receipt>?) {
  claim identical(@submissions, old @submissions) and identical(@receipts, old @receipts)
  claim differs_only_in_statuses(@confirmations, old @confirmations)
  claim if (old self).is_valid_but_for_statuses()
      and (every each: Submission { each == submission or (old self).has_right_status(each) })
      and status_in(old @confirmations, submission) is some(:awaiting)
      and (if (old found) is some(owned) { owns_just(@receipts, submission, owned) }) {
    @is_valid()
  }

  carriers.update(edit @tallies, submission.carrier, submission.sent_at, tally => {
    tally.count_submission(submission.sent_at, :awaiting, 1)
  })

  owned = found else @receipts_of(submission)
  if not owned.is_empty() { @recount_from(submission, owned) }
}

// ## Operators' decisions
// A decision replaces any earlier one. If it fails, it has changed nothing.

pub fn State.assign(edit self, receipt: Receipt, submission: Submission, operator: Name) {
  claim if (old self).is_valid() { @is_valid() }
  claim if (old self).is_paired_rightly() { @is_paired_rightly() }
  claim succeeds
    == (pairing_of(old @receipts, receipt) is not none
      and may_own(old @submissions, receipt, submission))
  claim if succeeds {
    @has_refiled(old self, receipt, :assigned(submission, operator))
  }

  claim if fails { identical(self, old self) }

  known = @submissions.get(submissions.key_of(submission)) else fail Rejection.missing
  if not pairing.fits(receipt, submission, known.validity) { fail Rejection.unrelated }
  @decide(receipt, :assigned(submission, operator))
}

pub fn State.dismiss(edit self, receipt: Receipt, operator: Name) {
  claim if (old self).is_valid() { @is_valid() }
  claim if (old self).is_paired_rightly() { @is_paired_rightly() }
  claim succeeds == (pairing_of(old @receipts, receipt) is not none)
  claim if succeeds { @has_refiled(old self, receipt, :dismissed(operator)) }
  claim if fails { identical(self, old self) }

  @decide(receipt, :dismissed(operator))
}

fn State.decide(edit self, receipt: Receipt, decision: Pairing) {
  claim identical(@submissions, old @submissions)
  claim succeeds == (pairing_of(old @receipts, receipt) is not none)
  claim if succeeds { @has_refiled(old self, receipt, decision) }
  claim if (old self).is_valid() and may_own(old @submissions, receipt, decision.owner()) {
    @is_valid()
  }

  claim if fails { identical(self, old self) }

  filed = @receipts.get(receipts.key_of(receipt)) else fail Rejection.missing
  @file(receipt, filed.pairing, decision)
  if filed.pairing.owner() is some(previous) { @recount(previous) }
}

// ## Keeping statuses up to date

// Stores a receipt, and counts it for its owner. If it had another owner, call `recount` for that.
fn State.file(edit self, receipt: Receipt, previous: Pairing?, paired_as: Pairing) {
  claim identical(@submissions, old @submissions)
  claim if (old self).is_well_filed() { @is_well_filed() }
  claim @has_refiled(old self, receipt, paired_as)
  claim differs_only_in_statuses(@confirmations, old @confirmations)
  claim every each: Submission {
    was = status_in(old @confirmations, each)
    status_in(@confirmations, each)
      == if paired_as.owner() == each and was is some(status) {
        some(status.after(receipt))
      } else {
        was
      }
  }

  // Only a submission that loses the receipt may be left with the wrong status.
  claim every each: Submission {
    if (old self).has_right_status(each)
        and (owner_of(old @receipts, receipt) != each or paired_as.owner() == each) {
      @has_right_status(each)
    }
  }

  @put_receipt(receipt, previous, paired_as)
  if paired_as.owner() is some(owner) { @change_status(owner, it => it.after(receipt)) }
}

// Stores a receipt, and leaves every status as it was.
fn State.put_receipt(edit self, receipt: Receipt, previous: Pairing?, paired_as: Pairing) {
  claim identical(@submissions, old @submissions) and identical(@confirmations, old @confirmations)
  claim if (old self).is_well_filed() { @is_well_filed() }
  claim @has_refiled(old self, receipt, paired_as)

  proof receipts.keys_differ()  // So no other receipt's row is replaced.
  @receipts.put(receipts.key_of(receipt), Filed { receipt, pairing: paired_as })
  carriers.update(edit @tallies, receipt.carrier, receipt.done_at, tally => {
    if previous is some(was) { tally.count_receipt(receipt, was, -1) }
    tally.count_receipt(receipt, paired_as, 1)
  })
}

fn State.recount_all(edit self, stale: Set<Submission>) {
  spec was_ready = (old self).is_valid_but_for_statuses()
  claim identical(@submissions, old @submissions) and identical(@receipts, old @receipts)
  claim differs_only_in_statuses(@confirmations, old @confirmations)
  claim if was_ready {
    @is_well_filed() and every each: Submission {
      if stale.has(each) or (old self).has_right_status(each) { @has_right_status(each) }
    }
  }

  for submission in stale {
    invariant identical(@submissions, old @submissions) and identical(@receipts, old @receipts)
    invariant differs_only_in_statuses(@confirmations, old @confirmations)
    invariant if was_ready {
      @is_well_filed() and every each: Submission {
        if stale.has(each) or (old self).has_right_status(each) {
          @has_right_status(each) or _rest.has(each)
        }
      }
    }

    @recount(submission)
  }
}

// Works out a submission's status again, from all of its receipts.
fn State.recount(edit self, submission: Submission) {
  claim identical(@submissions, old @submissions) and identical(@receipts, old @receipts)
  claim if (old self).is_well_filed() { @is_well_filed() }
  claim every each: Submission {
    each == submission or status_in(@confirmations, each) == status_in(old @confirmations, each)
  }

  claim differs_only_in_statuses(@confirmations, old @confirmations)
  claim if (old self).is_valid_but_for_statuses() { @has_right_status(submission) }

  @recount_from(submission, @receipts_of(submission))
}

fn State.receipts_of(self, submission: Submission) -> List<Receipt> {
  claim if @is_valid_but_for_statuses() { owns_just(@receipts, submission, result) }

  validity = submissions.validity_of(@submissions, submission)
  receipts.owned_by(@receipts, submission, validity).map(filed => filed.receipt)
}

fn State.recount_from(edit self, submission: Submission, owned: [Receipt]) {
  claim identical(@submissions, old @submissions) and identical(@receipts, old @receipts)
  claim if (old self).is_well_filed() { @is_well_filed() }
  claim every each: Submission {
    each == submission or status_in(@confirmations, each) == status_in(old @confirmations, each)
  }

  claim differs_only_in_statuses(@confirmations, old @confirmations)
  claim if owns_just(@receipts, submission, owned) { @has_right_status(submission) }

  @change_status(submission, _ => status.status_from(owned))
}

fn State.change_status(edit self, submission: Submission, revise: fn(Status) -> Status) {
  claim identical(@submissions, old @submissions) and identical(@receipts, old @receipts)
  claim if (old self).is_well_filed() { @is_well_filed() }
  claim differs_only_in_statuses(@confirmations, old @confirmations)
  claim match status_in(old @confirmations, submission) {
    some(was) => status_in(@confirmations, submission) == revise(was)
    none => status_in(@confirmations, submission) is none
  }

  claim every each: Submission {
    each == submission or status_in(@confirmations, each) == status_in(old @confirmations, each)
  }

  id = submission.part.confirmation
  var confirmation = @confirmations.get(id) else panic("a submission has a confirmation")
  previous = confirmation.status_of(submission) else return  // A refused submission has none.
  revised = revise(previous)
  if revised == previous { return }
  confirmation.set_status(submission, revised)
  @confirmations.put(id, confirmation)
  carriers.update(edit @tallies, submission.carrier, submission.sent_at, tally => {
    tally.count_submission(submission.sent_at, previous, -1)
    tally.count_submission(submission.sent_at, revised, 1)
  })
}
