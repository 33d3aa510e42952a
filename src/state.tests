// These tests break each rule in `State.rules` on purpose, which the commands never do.
import ./fixtures { at, receipt, submission }

// Returns whether the rules allow this edit, starting from one submission and its receipt.
fn is_allowed(make_edit: fn(edit State)) -> Bool {
  var before = new()
  before.record_sending(Sending { submission: submission(0s), part_count: 1, departure: at(9h) })
  before.record_receipt(receipt(:delivered, 1m))

  var after = copy before, tx = saved_state.fake_tx("", Moment.epoch())
  make_edit(edit after)
  saved_state.run_rules(before, after, edit tx)
  tx.broken_rule is none
}

test "what has been reported can't be removed" {
  expect is_allowed(state => state.file(receipt(:delivered, 1m), none, :doubtful))
  expect not is_allowed(state => state.receipts.remove(receipts.key_of(receipt(:delivered, 1m))))
  expect not is_allowed(state => state.submissions.remove(submissions.key_of(submission(0s))))
}
