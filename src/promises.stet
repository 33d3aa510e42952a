// The rules in NOTES.md, stated from the stored receipts to the outcome that an operator is told.
// The claims in state.stet show that every command keeps what these require.
part of state

// **A confirmation is delivered only when every part of a single attempt is delivered,** and then
// it always is, unless that attempt is disputed. Here a part's delivery is a stored receipt, and
// not a status.
pub proof fn delivery_rests_on_receipts(
  state: State,
  id: ConfirmationId,
  confirmation: Confirmation,
) {
  require state.is_valid(), state.confirmations.row(id) == confirmation
  claim (confirmation.outcome() is :delivered) == any attempt in confirmation.attempts {
    not attempt.is_disputed and every number in 1..attempt.part_count + 1 {
      any entry in attempt.entries {
        part = entry.submission.part
        part.confirmation == id
          and part.attempt == attempt.id
          and part.number == number
          and was_received(state, entry.submission)
      }
    }
  }

  prove every attempt in confirmation.attempts {
    every entry in attempt.entries {
      entry.submission.part.confirmation == id
        and entry.submission.part.attempt == attempt.id
        and (entry.status is :delivered(_)) == was_received(state, entry.submission)
    }
  }
}

spec fn was_received(state: State, submission: Submission) -> Bool {
  opaque
  has_receipt(state.receipts, submission, :delivery)
    and not has_receipt(state.receipts, submission, :failure)
}

// **A receipt that could belong to two submissions, each by its own deadline, confirms neither
// until the doubt is resolved.** So nobody is taken off the list on the strength of a receipt that
// may be someone else's.
pub proof fn delivery_is_never_a_guess(state: State, submission: Submission) {
  require state.is_valid(), state.is_paired_rightly()
  require status_in(state.confirmations, submission) is some(:delivered(_))
  claim any receipt: Receipt {
    receipt.stat is :delivered
      and could_own(state.submissions, submission, receipt)
      and match pairing_of(state.receipts, receipt) {
        some(:assigned(chosen, _)) => chosen == submission
        some(:paired(_)) => every other: Submission {
          if could_own(state.submissions, other, receipt) { other == submission }
        }
        else => false
      }
  }
}

// A server that confirmed nobody would keep that rule, so this is its other half.
pub proof fn a_sure_delivery_counts(state: State, receipt: Receipt, submission: Submission) {
  require state.is_valid(), state.is_paired_rightly(), receipt.stat is :delivered
  require is_accepted(state.confirmations, submission)
  require match pairing_of(state.receipts, receipt) {
    none | some(:dismissed(_)) => false
    some(:assigned(chosen, _)) => chosen == submission
    else => every each: Submission {
      may_own(state.submissions, receipt, each) == (each == submission)
    }
  }

  claim status_in(state.confirmations, submission) is some(:delivered(_) | :conflicting)
}

// Two servers that have had the same reports and decisions agree on every pairing and status,
// whatever the order in which those came.
pub proof fn order_makes_no_difference(one: State, other: State) {
  require one.is_valid(), one.is_paired_rightly(), other.is_valid(), other.is_paired_rightly()
  require every each: Submission {
    validity_in(one.submissions, each) == validity_in(other.submissions, each)
  }

  require has_same_accepted(one.confirmations, other.confirmations)
  require has_same_reports_and_decisions(one.receipts, other.receipts)
  claim every each: Receipt {
    pairing_of(one.receipts, each) == pairing_of(other.receipts, each)
  }

  claim every each: Submission {
    status_in(one.confirmations, each) == status_in(other.confirmations, each)
  }
}
