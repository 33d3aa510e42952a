// Decides which submission a receipt belongs to.
must not panic

import ./reports { Name, Receipt, Submission, Validity, longest_validity }

// How far a carrier's clock may be from a gateway's. SMPP also rounds times down to the minute.
const clock_tolerance = 2m

// How long after the sending a receipt may be dated, with the longest validity.
const longest_delivery = 1m * longest_validity + clock_tolerance

// The carrier has given up by then, even by a clock that's ahead.
pub fn deadline(submission: Submission, validity: Validity) -> Moment {
  submission.sent_at + 1m * validity + clock_tolerance
}

// Both ends are included.
pub data Span { first: Moment, last: Moment }

pub fn Span.has(self, at: Moment) -> Bool { @first <= at <= @last }

// The rule in plain form, for the claims.
pub spec fn could_belong(receipt: Receipt, submission: Submission, validity: Validity) -> Bool {
  is_in_time = match receipt.submitted_at {
    some(submitted_at) => -2m <= submitted_at - submission.sent_at <= 2m
    none => receipt.done_at - submission.sent_at <= 1m * validity + 2m
  }

  receipt.carrier == submission.carrier
    and receipt.message_id == submission.message_id
    and receipt.done_at - submission.sent_at >= -2m
    and is_in_time
}

pub fn fits(receipt: Receipt, submission: Submission, validity: Validity) -> Bool {
  claim result == could_belong(receipt, submission, validity)

  receipt.carrier == submission.carrier
    and receipt.message_id == submission.message_id
    and sending_times(receipt).has(submission.sent_at)
    and (receipt.submitted_at is not none or receipt.done_at <= deadline(submission, validity))
}

// A receipt that doesn't fit its own submission may confirm someone else. So this starts from what
// really happens: the carrier takes the message, and is done with it within its validity. Each
// time that it gives may be up to 2 minutes off by the gateway's clock.
pub proof fn a_true_receipt_fits(
  receipt: Receipt,
  submission: Submission,
  validity: Validity,
  took: Duration,
) {
  require receipt.carrier == submission.carrier, receipt.message_id == submission.message_id
  require 0s <= took <= 1m * validity, is_about(receipt.done_at, submission.sent_at + took)
  require if receipt.submitted_at is some(at) { is_about(at, submission.sent_at) }
  claim fits(receipt, submission, validity)
}

spec fn is_about(reported: Moment, actual: Moment) -> Bool { -2m <= reported - actual <= 2m }

// When the receipt's submission may have been sent, whatever its validity.
pub fn sending_times(receipt: Receipt) -> Span {
  match receipt.submitted_at {
    some(at) => Span {
      first: at - clock_tolerance,
      last: min(at, receipt.done_at) + clock_tolerance,
    }
    none => Span {
      first: receipt.done_at - longest_delivery,
      last: receipt.done_at + clock_tolerance,
    }
  }
}

// Where to look for a submission's receipts, among those that give the time of submission.
pub fn submitted_times(submission: Submission) -> Span {
  claim every receipt: Receipt {
    if could_belong(receipt, submission, longest_validity) and receipt.submitted_at is some(at) {
      result.has(at)
    }
  }

  Span { first: submission.sent_at - clock_tolerance, last: submission.sent_at + clock_tolerance }
}

// Where to look among those that don't.
pub fn done_times(submission: Submission, validity: Validity) -> Span {
  claim every receipt: Receipt {
    if could_belong(receipt, submission, validity) and receipt.submitted_at is none {
      result.has(receipt.done_at)
    }
  }

  Span { first: submission.sent_at - clock_tolerance, last: deadline(submission, validity) }
}

// How far from this receipt another of its kind can be, if one submission fits both. That's by
// their times of submission if they give them, and otherwise by the times that they were done.
pub fn reach(receipt: Receipt) -> Duration {
  claim every submission: Submission {
    span = if receipt.submitted_at is none {
      done_times(submission, longest_validity)
    } else {
      submitted_times(submission)
    }

    span.last - span.first == result
  }

  clock_tolerance + if receipt.submitted_at is none { longest_delivery } else { clock_tolerance }
}

// A submission that's considered for a receipt.
pub data Candidate { submission: Submission, validity: Validity }

pub Candidate is Ordered

pub spec fn Candidate.could_own(self, receipt: Receipt) -> Bool {
  could_belong(receipt, @submission, @validity)
}

pub type Pairing =
  | unmatched  // No submission fits it yet.
  | paired(Submission)
  | doubtful  // Several fit it.
  | assigned(submission: Submission, operator: Name)
  | dismissed(operator: Name)

// The submission that the receipt counts for.
pub fn Pairing.owner(self) -> Submission? {
  match self {
    :paired(submission) | :assigned(submission, _) => submission
    :unmatched | :doubtful | :dismissed(_) => none
  }
}

// Whether a receipt may have this pairing, after it has had the earlier one.
pub fn Pairing.may_follow(self, earlier: Pairing) -> Bool {
  match (earlier, self) {
    (:unmatched | :paired(_), _) | (_, :assigned(_, _) | :dismissed(_)) => true
    else => self == earlier
  }
}

// Returns the pairing once one more submission is known, or has a longer validity.
pub fn Pairing.considering(self, receipt: Receipt, candidate: Candidate) -> Pairing {
  // A record of sending that comes late takes back a pairing that it puts in doubt.
  claim if self is :paired(other)
      and other != candidate.submission
      and candidate.could_own(receipt) {
    result.owner() is none
  }

  // No report resolves a doubt, or undoes an operator's decision.
  claim if self is :doubtful | :assigned(_, _) | :dismissed(_) { result == self }

  Candidate { submission, validity } = candidate
  if not fits(receipt, submission, validity) { return self }
  match self {
    :unmatched => :paired(submission)
    :paired(other) if other != submission => :doubtful
    :paired(_) | :doubtful | :assigned(_, _) | :dismissed(_) => self
  }
}

pub fn pair(receipt: Receipt, candidates: [Candidate]) -> Pairing {
  // **A receipt that could belong to two submissions confirms neither.**
  claim if result.owner() is some(owner) {
    every other in candidates {
      if other.could_own(receipt) { other.submission == owner }
    }
  }

  claim describes(result, receipt, candidates)

  var pairing = Pairing.unmatched
  for done, candidate in candidates {
    invariant describes(pairing, receipt, candidates[..done])

    pairing = pairing.considering(receipt, candidate)
  }

  pairing
}

// It makes no difference whether a record of sending arrives before the receipt or after it.
pub proof fn a_late_record_is_as_good(
  pairing: Pairing,
  receipt: Receipt,
  known: [Candidate],
  late: Candidate,
) {
  require describes(pairing, receipt, known)
  claim describes(pairing.considering(receipt, late), receipt, known + [late])
}

// Whether this is the right pairing for a receipt that no operator has decided.
pub spec fn describes(pairing: Pairing, receipt: Receipt, candidates: [Candidate]) -> Bool {
  match pairing {
    :assigned(_, _) | :dismissed(_) => false
    :unmatched => every each in candidates { not each.could_own(receipt) }
    :paired(owner) => (any each in candidates { each.could_own(receipt) })
      and every each in candidates {
        if each.could_own(receipt) { each.submission == owner }
      }
    :doubtful => any one in candidates {
      any other in candidates {
        one.submission != other.submission and one.could_own(receipt) and other.could_own(receipt)
      }
    }
  }
}

pub fn Pairing.label(self) -> Str {
  match self {
    :unmatched => "unmatched"
    :paired(_) => "paired"
    :doubtful => "doubtful"
    :assigned(_, _) => "assigned"
    :dismissed(_) => "dismissed"
  }
}
