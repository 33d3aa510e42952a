// Carries out the requests that write.
import ./confirmations { fails_unless_agreed, has_terms, has_time, is_accepted, is_out_of_date }
import ./pairing { could_belong }
import ./protocol { Command }
import ./receipts { index_missed_nothing, is_in_flood, pairing_of }
import ./reports { ConfirmationId, Receipt, Time }
import ./state { State, has_noted, has_noted_dispute, has_same_disputes }
import ./submissions { index_missed_no_submission }

// Returns the reply.
pub fn run(edit state: State, command: Command) -> Text {
  claim if (old state).is_valid() { state.is_valid() }

  // **A receipt that could belong to two submissions confirms neither,** whichever came first.
  claim if (old state).is_valid() and (old state).is_paired_rightly() and indexes_missed_nothing() {
    state.is_paired_rightly()
  }

  // Once a gateway has reported a submission, whatever the reply, a receipt that could be its own
  // isn't taken for someone else's.
  claim if (old state).is_valid() and (old state).is_paired_rightly() and indexes_missed_nothing() {
    every receipt: Receipt {
      if command is :sent(sending) and pairing_of(state.receipts, receipt) is some(:paired(owner)) {
        owner == sending.submission
          or not could_belong(receipt, sending.submission, sending.validity)
      }
    }
  }

  // Whatever the reply, the longest validity stands. No other command changes one.
  claim match command {
    :sent(sending) =>
      has_noted(state.submissions, old state.submissions, sending.submission, sending.validity)
    else => identical(state.submissions, old state.submissions)
  }

  // Whatever the reply, an attempt that lacks the number of parts just reported delivers nobody.
  claim if (old state).is_valid() and command is :sent(sending) {
    fails_unless_agreed(state.confirmations, sending)
  }

  // Nothing else disputes an attempt, and nothing ends a dispute.
  claim match command {
    :sent(sending) => has_noted_dispute(state.confirmations, old state.confirmations, sending)
    else => has_same_disputes(state.confirmations, old state.confirmations)
  }

  // **Neither the order of accepted reports nor a repeat changes a confirmation's times.** It has
  // just those that they've given, and one is out of date just if a move was from it.
  claim every id: ConfirmationId {
    every time: Time {
      has_time(state.confirmations, id, time)
        == (has_time(old state.confirmations, id, time)
          or (result == "OK" and gives(command, id, time)))
    }
  }

  claim every id: ConfirmationId {
    every time: Time {
      is_out_of_date(state.confirmations, id, time)
        == (is_out_of_date(old state.confirmations, id, time)
          or (result == "OK"
            and command is :moved(move)
            and move.confirmation == id
            and move.from == time))
    }
  }

  // OK means that it was recorded, and only a new receipt in a flood is turned away.
  claim if result == "OK" { is_recorded(state, command) }
  claim if command is :receipt(receipt) {
    is_new = pairing_of(old state.receipts, receipt) is none
    (result != "OK") == (is_new and is_in_flood(old state.receipts, receipt))
  }

  // A command that's rejected has changed nothing, apart from storing a refused submission.
  claim result == "OK" or command is :sent(_) or identical(state, old state)

  apply(edit state, command) catch reason { return "ERR {reason.name}" }
  "OK"
}

fn apply(edit state: State, command: Command) {
  match command {
    :booked(id, departure) => state.record_booking(id, departure)
    :moved(move) => state.record_move(move)
    :sent(sending) => state.record_sending(sending)
    :receipt(receipt) => state.record_receipt(receipt)
    :assign(receipt, submission, operator) => state.assign(receipt, submission, operator)
    :dismiss(receipt, operator) => state.dismiss(receipt, operator)
  }
}

spec fn indexes_missed_nothing() -> Bool { index_missed_nothing() and index_missed_no_submission() }

spec fn gives(command: Command, id: ConfirmationId, time: Time) -> Bool {
  match command {
    :booked(booked, departure) => booked == id and departure == time
    :moved(move) => move.confirmation == id and (move.from == time or move.to == time)
    :sent(sending) => sending.submission.part.confirmation == id and sending.departure == time
    :receipt(_) | :assign(_, _, _) | :dismiss(_, _) => false
  }
}

spec fn is_recorded(state: State, command: Command) -> Bool {
  match command {
    :booked(id, departure) =>
      state.confirmations.row(id) is some(booked) and booked.departures.has(departure)
    :moved(move) => state.confirmations.row(move.confirmation) is some(moved)
      and moved.departures.has(move.to)
      and moved.out_of_date.has(move.from)
    :sent(sending) => is_accepted(state.confirmations, sending.submission)
      and has_terms(state.confirmations, sending)
    :receipt(receipt) => pairing_of(state.receipts, receipt) is not none
    :assign(receipt, submission, operator) =>
      pairing_of(state.receipts, receipt) == some(:assigned(submission, operator))
    :dismiss(receipt, operator) => pairing_of(state.receipts, receipt) == some(:dismissed(operator))
  }
}
