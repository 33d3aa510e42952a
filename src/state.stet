// The stored data, and every way to change it.
import server/saved_state
import server/store
import ./confirmations { Confirmation }
import ./reports { ConfirmationId, Sending, Time }

pub type State {
  pub readonly confirmations: store.Table<ConfirmationId, Confirmation, store.OnDisk> =
    store.Table(),
}

pub State is store.Tables

pub fn new() -> State { State {} }

pub const database = saved_state.Database<State>.new()

pub State is saved_state.Stored {
  fn rules(_before: State, _after: State, edit _tx: saved_state.Tx) {}
}

pub fn State.record_booking(edit self, id: ConfirmationId, departure: Time) {
  var confirmation = @confirmations.get(id) else Confirmation(departure)
  confirmation.note_departure(departure)
  @confirmations.put(id, confirmation)
}

// If this fails, it has changed nothing.
pub fn State.record_sending(edit self, sending: Sending) {
  id = sending.submission.part.confirmation
  var confirmation = @confirmations.get(id) else Confirmation(sending.departure)
  _ = confirmation.add(sending)
  confirmation.note_departure(sending.departure)
  @confirmations.put(id, confirmation)
}
