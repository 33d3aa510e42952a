// These tests break each rule in `State.rules` on purpose, which the commands never do.
import ./fixtures { at, receipt, submission }
import ./reports { PartNumber }

fn with_one_delivery() -> State {
  var state = new()
  state.record_sending(Sending { submission: submission(0s), part_count: 1, departure: at(9h) })
  state.record_receipt(receipt(:delivered, 1m))
  state
}

// Returns whether the rules allow this edit.
fn is_allowed(make_edit: fn(edit State)) -> Bool { is_allowed_from(with_one_delivery(), make_edit) }

fn is_allowed_from(before: State, make_edit: fn(edit State)) -> Bool {
  var after = copy before, tx = saved_state.fake_tx("", Moment.epoch())
  make_edit(edit after)
  saved_state.run_rules(before, after, edit tx)
  tx.broken_rule is none
}

test "what has been reported can't be removed" {
  expect is_allowed(state => state.file(receipt(:delivered, 1m), none, :doubtful))
  expect not is_allowed(state => state.receipts.remove(receipts.key_of(receipt(:delivered, 1m))))
  expect not is_allowed(state => state.submissions.remove(submissions.key_of(submission(0s))))
}

// Returns whether the rules allow the confirmation to be replaced by one with these contents.
fn may_become(departures: [Duration], sent: Duration, part_count: PartNumber) -> Bool {
  var confirmation = Confirmation(at(departures[0]))
  for departure in departures { confirmation.note_departure(at(departure)) }
  _ = confirmation.add(Sending { submission: submission(sent), part_count, departure: at(9h) })
  is_allowed(state => state.confirmations.put("pnr", confirmation))
}

test "a confirmation can't lose a departure time or a submission, or change its parts" {
  expect may_become([9h, 10h], sent: 0s, part_count: 1)
  expect not may_become([10h], sent: 0s, part_count: 1)
  expect not may_become([9h], sent: 1s, part_count: 1)
  expect not may_become([9h], sent: 0s, part_count: 2)
  expect not is_allowed(state => state.confirmations.put("pnr", Confirmation(at(9h))))
  expect not is_allowed(state => state.confirmations.remove("pnr"))
}

test "a dispute can't be undone" {
  undisputed = with_one_delivery().confirmations.get("pnr") else panic("it was sent")
  var before = with_one_delivery()
  second_part = Sending { submission: submission(0s, number: 2), part_count: 2, departure: at(9h) }
  expect before.record_sending(second_part) fails :conflict
  expect not is_allowed_from(before, state => state.confirmations.put("pnr", undisputed))
}

test "a time that's out of date can't be brought back" {
  var unmoved = with_one_delivery().confirmations.get("pnr") else panic("it was sent")
  unmoved.note_departure(at(10h))
  var before = with_one_delivery()
  expect is_allowed_from(before, state => state.confirmations.put("pnr", unmoved))
  before.record_move(Move { confirmation: "pnr", from: at(9h), to: at(10h) })
  expect not is_allowed_from(before, state => state.confirmations.put("pnr", unmoved))
}

fn may_refile(earlier: Pairing, later: Pairing) -> Bool {
  var before = with_one_delivery()
  before.file(receipt(:delivered, 1m), none, earlier)
  is_allowed_from(before, state => state.file(receipt(:delivered, 1m), earlier, later))
}

test "only a decision ends a doubt or replaces a decision" {
  decisions: List<Pairing> = [:assigned(submission(0s), "asha"), :dismissed("ravi")]
  earlier = each(Pairing.doubtful, decisions[0], decisions[1])
  for later in decisions { expect may_refile(earlier, later) }
  for later in [Pairing.unmatched, :paired(submission(0s)), :doubtful] {
    expect may_refile(earlier, later) == (later == earlier)
  }
}

test "a new receipt is refused once 10,000 of its kind are within reach, and changes nothing" {
  set_time_limit(120s)
  (is_dated, reach) = each((false, 72h + 4m), (true, 4m))
  var state = new()
  for n in 0..10_000 { state.record_receipt(filed_at(1ms * n, is_dated)) }

  // These just reach both the first and the last.
  for offset in [9_999ms - reach, reach] {
    refused = filed_at(offset, is_dated)
    expect state.record_receipt(refused) fails :full
    expect state.receipts.size() == 10_000
  }

  another = filed_at(10s, is_dated)
  for accepted in [
    filed_at(0s, is_dated),  // a repeat
    filed_at(9_998ms - reach, is_dated),
    filed_at(reach + 1ms, is_dated),
    filed_at(10s, not is_dated),
    Receipt { ..another, message_id: "70" },
    Receipt { ..another, carrier: "vi" },
  ] {
    state.record_receipt(accepted)
    expect state.receipts.has(receipts.key_of(accepted))
  }
}

fn filed_at(offset: Duration, is_dated: Bool) -> Receipt {
  if is_dated { receipt(:delivered, 1h, offset) } else { receipt(:delivered, offset) }
}

test "a validity can't be cut" {
  key = submissions.key_of(submission(0s))
  var before = with_one_delivery()
  before.submissions.put(key, Known { validity: 60 })
  expect is_allowed_from(before, state => state.submissions.put(key, Known { validity: 61 }))
  expect not is_allowed_from(before, state => state.submissions.put(key, Known { validity: 59 }))
}
