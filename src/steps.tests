import ./desk { Desk }
import ./fixtures { at, receipt, submission }
import ./reports { longest_validity }
import ./state { new }

// Each of ten confirmations has one submission, which has a receipt of its own.
fn with_ten_owners() -> State {
  var state = new()
  for n in 1..=10 {
    var owner = submission(1h * n)
    owner.part.confirmation = "own{n}"
    state.record_sending(Sending {
      submission: owner,
      part_count: 1,
      departure: at(99h),
      validity: 1,
    })

    state.record_receipt(receipt(:delivered, 1h * n + 30s))
  }

  state.record_receipt(receipt(:delivered, 30m))
  state
}

fn answers(take state: State) -> List<Text> {
  var desk = Desk { state }
  all_time = "2027-01-01T00:00:00Z 2028-01-01T00:00:00Z"
  [
    desk.ask("DUE {all_time}"),
    desk.ask("CARRIERS {all_time}"),
    desk.ask("SHOW pnr"),
    desk.ask("DOUBTFUL jio"),
  ]
}

test "a report that's saved in steps ends up as it would have at once" {
  (size, validity, expected) = each(
    (10, longest_validity, List<Int>()),
    (3, longest_validity, [240, 480]),
    (3, 241, [240]),
    (3, 240, List<Int>()),
    (0, 200, [60, 120, 180]),
  )
  sending = Sending { submission: submission(0s), part_count: 1, departure: at(99h), validity }
  var at_once = with_ten_owners(), in_steps = with_ten_owners(), taken = List<Int>()
  while first_step(in_steps, sending, size) is some(step) {
    in_steps.record_sending(step)
    taken.push(step.validity)
  }

  expect taken == expected
  in_steps.record_sending(sending)
  at_once.record_sending(sending)
  expect answers(in_steps) == answers(at_once)
}
