// One booking's confirmation.
import server/store
import ./reports { Time }

pub type Confirmation { pub readonly departure: Time }

pub Confirmation is store.Row

pub fn Confirmation.new(departure: Time) -> Confirmation { Confirmation { departure } }

// Reports may disagree. The earliest time is kept, so operators never hear of a passenger too late.
pub fn Confirmation.note_departure(edit self, departure: Time) {
  if departure < @departure { @departure = departure }
}
