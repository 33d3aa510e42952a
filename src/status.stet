// What a submission's receipts say about it, taken together.
must not panic

import ./reports { Receipt, Time }

pub type Status =
  | awaiting  // It has no receipt.
  | in_progress
  | delivered(at: Time)  // The time is that of the earliest delivery.
  | failed
  | conflicting  // The carrier has reported both a delivery and a failure.

pub fn Status.after(self, receipt: Receipt) -> Status {
  // **A late progress receipt never overturns a final one.**
  claim if receipt.stat.meaning is :progress and self is not :awaiting { result == self }

  // Nothing but a receipt that says DELIVRD makes a submission delivered.
  claim if result is :delivered(_) { self is :delivered(_) or receipt.stat is :delivered }

  match (self, receipt.stat.meaning) {
    (:awaiting, :progress) => :in_progress
    (_, :progress) => self
    (:awaiting | :in_progress, :delivery) => :delivered(receipt.done_at)
    (:delivered(at), :delivery) => :delivered(min(at, receipt.done_at))
    (:awaiting | :in_progress | :failed, :failure) => :failed
    (:failed, :delivery) | (:delivered(_), :failure) | (:conflicting, _) => :conflicting
  }
}

pub proof fn order_makes_no_difference(status: Status, first: Receipt, second: Receipt) {
  claim status.after(first).after(second) == status.after(second).after(first)
}

pub proof fn a_repeat_makes_no_difference(status: Status, receipt: Receipt) {
  claim status.after(receipt).after(receipt) == status.after(receipt)
}

pub fn status_from(receipts: [Receipt]) -> Status {
  claim describes(result, receipts)

  // A delivery is dated by its earliest receipt.
  claim if result is :delivered(at) {
    receipts.any(it => it.stat is :delivered and it.done_at == at)
      and receipts.all(it => it.stat is not :delivered or at <= it.done_at)
  }

  var status = Status.awaiting
  for receipt in receipts { status = status.after(receipt) }

  status
}

spec fn describes(status: Status, receipts: [Receipt]) -> Bool {
  has_delivery = receipts.any(receipt => receipt.stat.meaning is :delivery)
  has_failure = receipts.any(receipt => receipt.stat.meaning is :failure)
  match status {
    :awaiting => receipts.size == 0
    :in_progress => receipts.size > 0 and not has_delivery and not has_failure
    :delivered(_) => has_delivery and not has_failure
    :failed => has_failure and not has_delivery
    :conflicting => has_delivery and has_failure
  }
}

pub fn Status.label(self) -> Str {
  match self {
    :awaiting => "awaiting"
    :in_progress => "in_progress"
    :delivered(_) => "delivered"
    :failed => "failed"
    :conflicting => "conflicting"
  }
}
