import ./state { Round }

test "a matching isn't saved if someone has left since it began" {
  var state = State {}, tx = saved_state.fake_tx("", Moment.epoch())
  state.rounds.put("spring", Round { name: "Spring", closes_at: Moment.epoch(), stage: :matching })
  attempt = Attempt { submission_count: 1, found: Matching { proposals: [], is_fairest: true } }
  expect save(edit state, edit tx, "spring", attempt) fails error.Error { .. }
  expect state.rounds.get("spring")?.stage == :matching
}
