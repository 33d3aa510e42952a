// One booking's confirmation, and the attempts to send it.
import server/store
import ./rejection { Rejection }
import ./reports { AttemptId, ConfirmationId, PartId, PartNumber, Sending, Submission, Time }
import ./status { Status }

// Each change rewrites the whole confirmation, so a gateway that retries for ever has to be
// stopped.
const max_submissions = 1_000
const max_departures = 100

pub data Entry { submission: Submission, status: Status = :awaiting }

pub data Attempt {
  id: AttemptId,
  part_count: PartNumber,  // as it was first reported
  entries: List<Entry>,
  is_disputed: Bool = false,  // Another number of parts has been reported too.
}

pub type Confirmation {
  pub readonly departures: List<Time>,  // every time that has been reported
  pub readonly attempts: List<Attempt> = [],
  pub readonly out_of_date: List<Time> = [],  // the departures that its train was moved from
}
  // There's always a time to list the passenger for.
  claim not @departures.is_empty()

  // A part is never filed under another attempt.
  claim every attempt in @attempts {
    every entry in attempt.entries { entry.submission.part.attempt == attempt.id }
  }

pub Confirmation is store.Row

pub fn Confirmation.new(departure: Time) -> Confirmation {
  Confirmation { departures: [departure] }
}

// Reports disagree when a train is rescheduled, and their order doesn't say which is right. So
// every time is kept, and only a move puts one out of date.
pub fn Confirmation.note_departure(edit self, departure: Time) {
  claim every each: Time {
    @departures.has(each) == ((old @departures).has(each) or (succeeds and each == departure))
  }

  claim fails == ((old @departures).size >= 100 and not (old @departures).has(departure))
  claim @attempts == old @attempts and @out_of_date == old @out_of_date

  if @departures.has(departure) { return }
  if @departures.size >= max_departures { fail Rejection.full }
  @departures.push(departure)
}

// The time needn't have been reported yet, and counts toward the limit either way.
pub fn Confirmation.note_out_of_date(edit self, departure: Time) {
  @note_departure(departure)
  @out_of_date.push_unique(departure)
}

// The times that the passenger is listed for. A train that's moved back to a time that it had
// before may have none that isn't out of date. Nothing then says which is right, so they all count.
pub fn Confirmation.listed_times(self) -> List<Time> {
  claim every each: Time { result.has(each) == @is_listed_for(each) }
  claim not result.is_empty()

  current = @departures.filter(departure => not @out_of_date.has(departure))
  if current.is_empty() { @departures } else { current }
}

spec fn Confirmation.is_listed_for(self, time: Time) -> Bool {
  @departures.has(time)
    and (not @out_of_date.has(time) or every other in @departures { @out_of_date.has(other) })
}

// Returns false if the submission was already recorded. If it fails with a conflict, it has marked
// the attempt as disputed.
pub fn Confirmation.add(edit self, sending: Sending) -> Bool {
  // A new submission starts out with no receipt, and no other status changes.
  claim if succeeds { result == ((old self).recorded(sending.submission) is none) }
  claim if succeeds {
    every each: Submission {
      @recorded(each)
        == if result and each == sending.submission {
          some(Status.awaiting)
        } else {
          (old self).recorded(each)
        }
    }
  }

  claim if fails {
    every each: Submission { @recorded(each) == (old self).recorded(each) }
  }

  // The attempt needs as many parts as the gateway said.
  claim if succeeds {
    any attempt in @attempts {
      attempt.id == sending.submission.part.attempt and attempt.part_count == sending.part_count
    }
  }

  // It's only refused for another number of parts, or for lack of room.
  claim if fails {
    (old @attempts).sum(attempt => attempt.entries.size) >= 1_000 or any attempt in old @attempts {
      attempt.id == sending.submission.part.attempt and attempt.part_count != sending.part_count
    }
  }

  claim @keeps_all_of(old self)
  claim @departures == old @departures and @out_of_date == old @out_of_date
  claim if (old self).has_no_repeats() { @has_no_repeats() }

  submission = sending.submission
  index = @attempts.find_where(attempt => attempt.id == submission.part.attempt)
  if index is some(at) {
    if @attempts[at].part_count != sending.part_count {
      @attempts[at].is_disputed = true
      fail Rejection.conflict
    }

    if @attempts[at].entries.any(entry => entry.submission == submission) { return false }
  }

  if @submission_count() >= max_submissions { fail Rejection.full }
  entry = Entry { submission }
  if index is some(at) {
    @attempts[at].entries.push(entry)
  } else {
    @attempts.push(Attempt {
      id: submission.part.attempt,
      part_count: sending.part_count,
      entries: [entry],
    })
  }

  true
}

pub fn Confirmation.submission_count(self) -> Int { @attempts.sum(attempt => attempt.entries.size) }

pub fn Confirmation.status_of(self, submission: Submission) -> Status? {
  claim @recorded(submission) == result

  (attempt, entry) = try @position_of(submission)
  @attempts[attempt].entries[entry].status
}

pub fn Confirmation.set_status(edit self, submission: Submission, status: Status) {
  claim every each: Submission {
    @recorded(each) == if each == submission { some(status) } else { (old self).recorded(each) }
  }

  claim @keeps_all_of(old self)
  claim @departures == old @departures and @out_of_date == old @out_of_date
  claim if (old self).has_no_repeats() { @has_no_repeats() }

  (attempt, entry) = @position_of(submission) else panic("the submission was recorded")
  @attempts[attempt].entries[entry].status = status
}

fn Confirmation.position_of(self, submission: Submission) -> (Size, Size)? {
  attempt = try @attempts.find_where(it => it.id == submission.part.attempt)
  entry = try @attempts[attempt].entries.find_where(it => it.submission == submission)
  (attempt, entry)
}

// A submission's status, or none if it isn't one of this confirmation's.
pub spec fn Confirmation.recorded(self, submission: Submission) -> Status? {
  attempt = try @attempts.find_where(it => it.id == submission.part.attempt)
  entry = try @attempts[attempt].entries.find_where(it => it.submission == submission)
  @attempts[attempt].entries[entry].status
}

spec fn Confirmation.attempt(self, id: AttemptId) -> Attempt? {
  @attempts[try @attempts.find_where(it => it.id == id)]
}

// This isn't a claim on the type, since that would be tested each time that a row is read.
pub spec fn Confirmation.has_no_repeats(self) -> Bool {
  (every i, one in @attempts {
    every j, other in @attempts { one.id != other.id or i == j }
  })
    and every attempt in @attempts {
      every i, one in attempt.entries {
        every j, other in attempt.entries { one.submission != other.submission or i == j }
      }
    }
}

// Whether this has everything that had been reported about the earlier version. Lists only grow at
// their ends, so it compares them by position.
pub fn Confirmation.keeps_all_of(self, earlier: Confirmation) -> Bool {
  earlier.departures.all(departure => @departures.has(departure))
    and earlier.out_of_date.all(departure => @out_of_date.has(departure))
    and @attempts.size >= earlier.attempts.size
    and every at, attempt in earlier.attempts { @attempts[at].keeps_all_of(attempt) }
}

fn Attempt.keeps_all_of(self, earlier: Attempt) -> Bool {
  @id == earlier.id
    and @part_count == earlier.part_count
    and (@is_disputed or not earlier.is_disputed)
    and @entries.size >= earlier.entries.size
    and every at, entry in earlier.entries { @entries[at].submission == entry.submission }
}

// ## The table

pub data Indexes { undelivered: store.Index<Moment> }

pub Indexes is store.Indexes<ConfirmationId, Confirmation> {
  fn add_keys(edit self, _id: ConfirmationId, confirmation: Confirmation) {
    // **A passenger whose confirmation isn't delivered is on the operators' list,** however its
    // train has been moved.
    claim if not any attempt in confirmation.attempts { is_whole(attempt) } {
      any departure in confirmation.departures { @undelivered.has(departure) }
    }

    // It's there for just the times that it's listed for.
    claim every each: Time {
      @undelivered.has(each)
        == ((old @undelivered).has(each)
          or (confirmation.is_listed_for(each)
            and not any attempt in confirmation.attempts { is_whole(attempt) }))
    }

    if confirmation.outcome() is :delivered { return }
    times = confirmation.listed_times()
    for done, time in times {
      invariant every each: Time {
        @undelivered.has(each) == ((old @undelivered).has(each) or times[..done].has(each))
      }

      @undelivered.add(time)
    }
  }
}

pub type Table = store.Table<ConfirmationId, Confirmation, store.OnDisk, Indexes>

// A submission's stored status, or none if it hasn't been reported or was refused.
pub spec fn status_in(confirmations: Table, submission: Submission) -> Status? {
  (try confirmations.row(submission.part.confirmation)).recorded(submission)
}

pub spec fn is_accepted(confirmations: Table, submission: Submission) -> Bool {
  status_in(confirmations, submission) is not none
}

pub spec fn has_time(confirmations: Table, id: ConfirmationId, time: Time) -> Bool {
  confirmations.row(id) is some(confirmation) and confirmation.departures.has(time)
}

pub spec fn is_out_of_date(confirmations: Table, id: ConfirmationId, time: Time) -> Bool {
  confirmations.row(id) is some(confirmation) and confirmation.out_of_date.has(time)
}

// Whether the confirmation has the report's departure time, and its attempt's number of parts.
pub spec fn has_terms(confirmations: Table, sending: Sending) -> Bool {
  part = sending.submission.part
  confirmations.row(part.confirmation) is some(confirmation)
    and confirmation.departures.has(sending.departure)
    and any attempt in confirmation.attempts {
      attempt.id == part.attempt and attempt.part_count == sending.part_count
    }
}

// The report's attempt has the number of parts that it gives, or else has failed.
pub spec fn fails_unless_agreed(confirmations: Table, sending: Sending) -> Bool {
  part = sending.submission.part
  if confirmations.row(part.confirmation) is some(confirmation) {
    every attempt in confirmation.attempts {
      if attempt.id == part.attempt and attempt.part_count != sending.part_count {
        attempt_has_failed(attempt) and not is_whole(attempt)
      }
    }
  }
}

// The number of parts that this part's attempt was first reported with, if it has been.
pub spec fn part_count_in(confirmations: Table, part: PartId) -> PartNumber? {
  (try confirmations.row(part.confirmation)).attempt(part.attempt)?.part_count
}

pub spec fn is_disputed(confirmations: Table, part: PartId) -> Bool {
  confirmations.row(part.confirmation) is some(confirmation)
    and confirmation.attempt(part.attempt)?.is_disputed == true
}

// Whether the report gives this part's attempt another number of parts than it has.
pub spec fn disputes(sending: Sending, confirmations: Table, part: PartId) -> Bool {
  part.confirmation == sending.submission.part.confirmation
    and part.attempt == sending.submission.part.attempt
    and part_count_in(confirmations, part) is some(first)
    and first != sending.part_count
}

// Each submission is there once, under its own confirmation.
pub spec fn is_well_filed(confirmations: Table) -> Bool {
  every id: ConfirmationId {
    if confirmations.row(id) is some(confirmation) {
      confirmation.has_no_repeats() and every each: Submission {
        confirmation.recorded(each) is none or each.part.confirmation == id
      }
    }
  }
}

// ## Outcomes

pub type Outcome = unsent | pending | delivered | failed

pub fn Confirmation.outcome(self) -> Outcome {
  // **A confirmation is delivered only when every part of a single attempt is delivered,** and then
  // it always is, unless that attempt is disputed.
  claim (result is :delivered) == any attempt in @attempts { is_whole(attempt) }

  // Operators aren't told that it has failed while some attempt could still arrive.
  claim (result is :failed)
    == (@attempts.size > 0 and every attempt in @attempts { attempt_has_failed(attempt) })

  if @attempts.is_empty() { return :unsent }
  if @attempts.any(attempt => attempt.outcome() is :delivered) { return :delivered }
  if @attempts.all(attempt => attempt.outcome() is :failed) { :failed } else { :pending }
}

pub fn Attempt.outcome(self) -> Outcome {
  claim (result is :delivered) == is_whole(self)
  claim (result is :failed) == attempt_has_failed(self)

  if @is_disputed { return :failed }
  var outcome = Outcome.delivered
  for number in 1..@part_count + 1 {
    // The attempt counts as delivered for as long as every part so far has arrived.
    invariant (outcome is :delivered)
      == every earlier in 1..number { part_has_arrived(self, earlier) }
    invariant outcome is not :failed
      and every earlier in 1..number { not part_has_failed(self, earlier) }

    match @outcome_of_part(number) {
      :failed => return :failed
      :unsent | :pending => outcome = :pending
      :delivered => {}
    }
  }

  outcome
}

fn Attempt.outcome_of_part(self, number: Int) -> Outcome {
  claim (result is :delivered) == part_has_arrived(self, number)
  claim (result is :failed) == part_has_failed(self, number)

  if not @entries.any(it => it.is_part(number)) { return :unsent }
  if @entries.any(it => it.is_part(number) and it.status is :delivered(_)) { return :delivered }
  if @entries.any(it => it.is_part(number) and it.status is not :failed) {
    :pending
  } else {
    :failed
  }
}

pub fn Entry.is_part(self, number: Int) -> Bool { @submission.part.number == number }

// Nobody knows what the whole of a disputed attempt is.
spec fn is_whole(attempt: Attempt) -> Bool {
  not attempt.is_disputed
    and every number in 1..attempt.part_count + 1 { part_has_arrived(attempt, number) }
}

spec fn attempt_has_failed(attempt: Attempt) -> Bool {
  attempt.is_disputed
    or any number in 1..attempt.part_count + 1 { part_has_failed(attempt, number) }
}

spec fn part_has_arrived(attempt: Attempt, number: Int) -> Bool {
  any entry in attempt.entries {
    entry.submission.part.number == number and entry.status is :delivered(_)
  }
}

spec fn part_has_failed(attempt: Attempt, number: Int) -> Bool {
  (any entry in attempt.entries { entry.submission.part.number == number })
    and every entry in attempt.entries {
      if entry.submission.part.number == number { entry.status is :failed }
    }
}
