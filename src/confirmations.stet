// One booking's confirmation, and the attempts to send it.
import server/store
import ./rejection { Rejection }
import ./reports { AttemptId, PartNumber, Sending, Submission, Time }

// Each change rewrites the whole confirmation, so a gateway that retries for ever has to be
// stopped.
const max_submissions = 1_000

pub data Entry { submission: Submission }

pub data Attempt { id: AttemptId, part_count: PartNumber, entries: List<Entry> }

pub type Confirmation { pub readonly departure: Time, pub readonly attempts: List<Attempt> = [] }

pub Confirmation is store.Row

pub fn Confirmation.new(departure: Time) -> Confirmation { Confirmation { departure } }

// Reports may disagree. The earliest time is kept, so operators never hear of a passenger too late.
pub fn Confirmation.note_departure(edit self, departure: Time) {
  if departure < @departure { @departure = departure }
}

// Returns false if the submission was already recorded.
pub fn Confirmation.add(edit self, sending: Sending) -> Bool {
  submission = sending.submission
  index = @attempts.find_where(attempt => attempt.id == submission.part.attempt)
  if index is some(at) {
    if @attempts[at].part_count != sending.part_count { fail Rejection.conflict }
    if @attempts[at].entries.any(entry => entry.submission == submission) { return false }
  }

  if @attempts.sum(attempt => attempt.entries.size) >= max_submissions { fail Rejection.full }
  entry = Entry { submission }
  if index is some(at) {
    @attempts[at].entries.push(entry)
  } else {
    @attempts.push(Attempt {
      id: submission.part.attempt,
      part_count: sending.part_count,
      entries: [entry],
    })
  }

  true
}
