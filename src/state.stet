// The stored data, and every way to change it.
import server/saved_state
import server/store
import ./confirmations { Confirmation }
import ./reports { ConfirmationId, Time }

pub type State {
  pub readonly confirmations: store.Table<ConfirmationId, Confirmation, store.OnDisk> =
    store.Table(),
}

pub State is store.Tables

pub const database = saved_state.Database<State>.new()

pub State is saved_state.Stored {
  fn rules(_before: State, _after: State, edit _tx: saved_state.Tx) {}
}

pub fn State.record_booking(edit self, id: ConfirmationId, departure: Time) {
  var confirmation = @confirmations.get(id) else Confirmation(departure)
  confirmation.note_departure(departure)
  @confirmations.put(id, confirmation)
}
