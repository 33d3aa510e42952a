// Decides which submission a receipt belongs to.
must not panic

import ./reports { Name, Receipt, Submission, Validity }

// How far a carrier's clock may be from a gateway's. SMPP also rounds times down to the minute.
const clock_tolerance = 2m

// How long after the sending a receipt may be dated. A carrier gives up after 72 hours.
const longest_delivery = 72h + clock_tolerance

// The carrier has given up by then, even by a clock that's ahead.
pub fn deadline(submission: Submission, validity: Validity) -> Moment {
  submission.sent_at + 1m * validity + clock_tolerance
}

// Both ends are included.
pub data Span { first: Moment, last: Moment }

pub fn Span.has(self, at: Moment) -> Bool { @first <= at <= @last }

// The rule in plain form, for the claims.
pub spec fn could_belong(receipt: Receipt, submission: Submission) -> Bool {
  is_in_time = match receipt.submitted_at {
    some(submitted_at) => -2m <= submitted_at - submission.sent_at <= 2m
    none => receipt.done_at - submission.sent_at <= 72h + 2m
  }

  receipt.carrier == submission.carrier
    and receipt.message_id == submission.message_id
    and receipt.done_at - submission.sent_at >= -2m
    and is_in_time
}

pub fn fits(receipt: Receipt, submission: Submission) -> Bool {
  claim result == could_belong(receipt, submission)

  receipt.carrier == submission.carrier
    and receipt.message_id == submission.message_id
    and sending_times(receipt).has(submission.sent_at)
}

// A receipt that doesn't fit its own submission may confirm someone else. So this starts from what
// really happens: the carrier takes the message, and is done with it within 72 hours. Each time
// that it gives may be up to 2 minutes off by the gateway's clock.
pub proof fn a_true_receipt_fits(receipt: Receipt, submission: Submission, took: Duration) {
  require receipt.carrier == submission.carrier, receipt.message_id == submission.message_id
  require 0s <= took <= 72h, is_about(receipt.done_at, submission.sent_at + took)
  require if receipt.submitted_at is some(at) { is_about(at, submission.sent_at) }
  claim fits(receipt, submission)
}

spec fn is_about(reported: Moment, actual: Moment) -> Bool { -2m <= reported - actual <= 2m }

// When the receipt's submission may have been sent.
pub fn sending_times(receipt: Receipt) -> Span {
  match receipt.submitted_at {
    some(at) => Span {
      first: at - clock_tolerance,
      last: min(at, receipt.done_at) + clock_tolerance,
    }
    none => Span {
      first: receipt.done_at - longest_delivery,
      last: receipt.done_at + clock_tolerance,
    }
  }
}

// Where to look for a submission's receipts, among those that give the time of submission.
pub fn submitted_times(submission: Submission) -> Span {
  claim every receipt: Receipt {
    if could_belong(receipt, submission) and receipt.submitted_at is some(at) { result.has(at) }
  }

  Span { first: submission.sent_at - clock_tolerance, last: submission.sent_at + clock_tolerance }
}

// Where to look among those that don't.
pub fn done_times(submission: Submission) -> Span {
  claim every receipt: Receipt {
    if could_belong(receipt, submission) and receipt.submitted_at is none {
      result.has(receipt.done_at)
    }
  }

  Span { first: submission.sent_at - clock_tolerance, last: submission.sent_at + longest_delivery }
}

// How far from this receipt another of its kind can be, if one submission fits both. That's by
// their times of submission if they give them, and otherwise by the times that they were done.
pub fn reach(receipt: Receipt) -> Duration {
  claim every submission: Submission {
    span = if receipt.submitted_at is none {
      done_times(submission)
    } else {
      submitted_times(submission)
    }

    span.last - span.first == result
  }

  clock_tolerance + if receipt.submitted_at is none { longest_delivery } else { clock_tolerance }
}

pub type Pairing =
  | unmatched  // No submission fits it yet.
  | paired(Submission)
  | doubtful  // Several fit it.
  | assigned(submission: Submission, operator: Name)
  | dismissed(operator: Name)

// The submission that the receipt counts for.
pub fn Pairing.owner(self) -> Submission? {
  match self {
    :paired(submission) | :assigned(submission, _) => submission
    :unmatched | :doubtful | :dismissed(_) => none
  }
}

// Whether a receipt may have this pairing, after it has had the earlier one.
pub fn Pairing.may_follow(self, earlier: Pairing) -> Bool {
  match (earlier, self) {
    (:unmatched | :paired(_), _) | (_, :assigned(_, _) | :dismissed(_)) => true
    else => self == earlier
  }
}

// Returns the pairing once one more submission is known.
pub fn Pairing.considering(self, receipt: Receipt, submission: Submission) -> Pairing {
  // A record of sending that comes late takes back a pairing that it puts in doubt.
  claim if self is :paired(other) and other != submission and could_belong(receipt, submission) {
    result.owner() is none
  }

  // No report resolves a doubt, or undoes an operator's decision.
  claim if self is :doubtful | :assigned(_, _) | :dismissed(_) { result == self }

  if not fits(receipt, submission) { return self }
  match self {
    :unmatched => :paired(submission)
    :paired(other) if other != submission => :doubtful
    :paired(_) | :doubtful | :assigned(_, _) | :dismissed(_) => self
  }
}

pub fn pair(receipt: Receipt, submissions: [Submission]) -> Pairing {
  // **A receipt that could belong to two submissions confirms neither.**
  claim if result.owner() is some(owner) {
    every other in submissions {
      if could_belong(receipt, other) { other == owner }
    }
  }

  claim describes(result, receipt, submissions)

  var pairing = Pairing.unmatched
  for done, submission in submissions {
    invariant describes(pairing, receipt, submissions[..done])

    pairing = pairing.considering(receipt, submission)
  }

  pairing
}

// It makes no difference whether a record of sending arrives before the receipt or after it.
pub proof fn a_late_record_is_as_good(
  pairing: Pairing,
  receipt: Receipt,
  known: [Submission],
  late: Submission,
) {
  require describes(pairing, receipt, known)
  claim describes(pairing.considering(receipt, late), receipt, known + [late])
}

// Whether this is the right pairing for a receipt that no operator has decided.
pub spec fn describes(pairing: Pairing, receipt: Receipt, submissions: [Submission]) -> Bool {
  match pairing {
    :assigned(_, _) | :dismissed(_) => false
    :unmatched => every each in submissions { not could_belong(receipt, each) }
    :paired(owner) => submissions.has(owner)
      and could_belong(receipt, owner)
      and every each in submissions {
        if could_belong(receipt, each) { each == owner }
      }
    :doubtful => any one in submissions {
      any other in submissions {
        one != other and could_belong(receipt, one) and could_belong(receipt, other)
      }
    }
  }
}

pub fn Pairing.label(self) -> Str {
  match self {
    :unmatched => "unmatched"
    :paired(_) => "paired"
    :doubtful => "doubtful"
    :assigned(_, _) => "assigned"
    :dismissed(_) => "dismissed"
  }
}
