// Carries out the requests that write.
import ./protocol { Command }
import ./receipts { index_missed_nothing }
import ./state { State }

// Returns the reply.
pub fn run(edit state: State, command: Command) -> Text {
  // **A receipt that could belong to two submissions confirms neither,** whichever came first.
  claim if (old state).is_valid() and (old state).is_paired_rightly() and index_missed_nothing() {
    state.is_paired_rightly()
  }

  // A command that's rejected has changed nothing.
  claim result == "OK" or identical(state, old state)

  apply(edit state, command) catch reason { return "ERR {reason.name}" }
  "OK"
}

fn apply(edit state: State, command: Command) {
  match command {
    :booked(id, departure) => state.record_booking(id, departure)
    :sent(sending) => state.record_sending(sending)
    :receipt(receipt) => state.record_receipt(receipt)
    :assign(receipt, submission, operator) => state.assign(receipt, submission, operator)
    :dismiss(receipt, operator) => state.dismiss(receipt, operator)
  }
}
