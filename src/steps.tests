import random
import ./desk { Desk }
import ./fixtures { at, receipt, submission }
import ./reports { ConfirmationId, longest_validity }
import ./state { new }

// Each of ten confirmations has one submission, which has a receipt of its own.
fn with_ten_owners() -> State {
  var state = new()
  for n in 1..=10 {
    var owner = submission(1h * n)
    owner.part.confirmation = "own{n}"
    state.record_sending(Sending {
      submission: owner,
      part_count: 1,
      departure: at(99h),
      validity: 1,
    })

    state.record_receipt(receipt(:delivered, 1h * n + 30s))
  }

  state.record_receipt(receipt(:delivered, 30m))
  state
}

fn answers(take state: State) -> List<Text> {
  var desk = Desk { state }
  all_time = "2027-01-01T00:00:00Z 2028-01-01T00:00:00Z"
  [
    desk.ask("DUE {all_time}"),
    desk.ask("CARRIERS {all_time}"),
    desk.ask("SHOW pnr"),
    desk.ask("DOUBTFUL jio"),
  ]
}

test "a report that's saved in steps ends up as it would have at once" {
  (owners, validity, expected) = each(
    (10, longest_validity, List<Int>()),
    (3, longest_validity, [240, 480]),
    (3, 241, [240]),
    (3, 240, List<Int>()),
    (0, 200, [60, 120, 180]),
  )
  sending = Sending { submission: submission(0s), part_count: 1, departure: at(99h), validity }
  var at_once = with_ten_owners(), in_steps = with_ten_owners(), taken = List<Int>()
  size = owners * size_of(at_once.confirmations.get("own1") else panic("it was sent"))
  while first_step(in_steps, sending, size) is some(step) {
    in_steps.record_sending(step)
    taken.push(step.validity)
  }

  expect taken == expected
  in_steps.record_sending(sending)
  at_once.record_sending(sending)
  expect answers(in_steps) == answers(at_once)
}

// Returns their names. They're as close together as they can be, if each is to have its own
// receipt.
fn add_random_owners(edit rng: random.Rng, edit state: State) -> List<ConfirmationId> {
  var ids = List<ConfirmationId>()
  (most_times, most_submissions) = (1 + rng.below(100), 1 + rng.below(20))
  for n in 1..=40 {
    var owner = submission(152s * n)
    owner.part.confirmation = "own{n}"
    sending = Sending { submission: owner, part_count: 1, departure: at(99h), validity: 1 }
    for other in 0..=rng.below(most_submissions) {
      message_id = if other == 0 { owner.message_id } else { "other{other}" }
      state.record_sending(Sending { ..sending, submission: Submission { ..owner, message_id } })
    }

    for minute in 0..rng.below(most_times) {
      state.record_booking(owner.part.confirmation, at(99h + 1m * minute))
    }

    state.record_receipt(receipt(:delivered, 152s * n + 29s))
    ids.push(owner.part.confirmation)
  }

  ids
}

// For each confirmation that has changed, how many submissions and entries of DUE's index it has.
fn rewritten(before: State, after: State, ids: [ConfirmationId]) -> List<Int> {
  changed = ids.filter(id => before.confirmations.get(id) != after.confirmations.get(id))
  listed = after.confirmations.all_by(it => it.undelivered).keys()
  changed.map(id => {
    confirmation = after.confirmations.get(id) else panic("it was sent")
    confirmation.submission_count() + listed.count(it => it == id)
  })
}

test "whatever confirmations hold, no change rewrites much more than a step's size" (seed: u32) {
  var rng = random.new(seed), state = new(), total = 0
  ids = add_random_owners(edit rng, edit state)
  size = rng.below(1_000)
  sending = Sending { submission: submission(0s), part_count: 1, departure: at(99h) }
  loop {
    before = copy state
    step = first_step(state, sending, size)
    state.record_sending(step else sending)
    sizes = rewritten(before, state, ids)
    total += sizes.size

    // A step ends 2 minutes past a whole minute, so it may reach two owners more than it should.
    expect sizes.sorted().first_items(max(sizes.size - 2, 0)).sum() <= size
    if step is none { break }
  }

  expect total == ids.size
}
