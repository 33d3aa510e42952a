// Answers operators' questions. A reply is `OK n` followed by n lines.
import time
import ./protocol { Query }
import ./rejection { Rejection }
import ./reports { ConfirmationId, Time }
import ./state { State }

const india_offset_minutes = 330

pub fn run(state: State, query: Query) -> Text {
  lines = match query {
    :show(id) => show(state, id)
  }

  (["OK {lines.size}"] + lines).join("\n")
}

fn show(state: State, id: ConfirmationId) -> List<Text> {
  confirmation = state.confirmations.get(id) else fail Rejection.missing
  ["{id} {format_time(confirmation.departure)}"]
}

fn format_time(at: Time) -> Text {
  time.Timestamp.of(at).format_with_offset(india_offset_minutes)
}
