// Carries out the requests that write.
import ./protocol { Command }
import ./state { State }

// Returns the reply. A command that's rejected has changed nothing.
pub fn run(edit state: State, command: Command) -> Text {
  apply(edit state, command) catch reason { return "ERR {reason.name}" }
  "OK"
}

fn apply(edit state: State, command: Command) {
  match command {
    :booked(id, departure) => state.record_booking(id, departure)
    :sent(sending) => state.record_sending(sending)
    :receipt(receipt) => state.record_receipt(receipt)
    :assign(receipt, submission, operator) => state.assign(receipt, submission, operator)
    :dismiss(receipt, operator) => state.dismiss(receipt, operator)
  }
}
