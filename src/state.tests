// These tests break each rule in `State.rules` on purpose. The routes never do, so nothing else
// would notice if a rule were weakened or removed.

const closing = Moment.epoch() + 24h

fn open_round() -> State {
  var state = State {}
  state.rounds.put("spring", Round { name: "Spring", closes_at: closing })
  state
}

// Returns the rule that this edit by a member breaks, or "" if it's allowed.
fn broken_rule(before: State, user_id: Str, now: Moment, make_edit: fn(edit State)) -> Text {
  var after = copy before, tx = saved_state.fake_tx(user_id, now)
  make_edit(edit after)
  saved_state.run_rules(before, after, edit tx)
  broken = tx.broken_rule else return ""
  "{broken.text()}"
}

test "only the agency opens a round" {
  fall = Round { name: "Fall", closes_at: closing }
  expect broken_rule(open_round(), "ann", Moment.epoch(), state => state.rounds.put("fall", fall))
    == "only the agency opens a round"
}
