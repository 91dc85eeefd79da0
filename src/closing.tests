import server/private_rows { Private }
import ./samples { family, nanny }
import ./state { Round }

fn submit(edit state: State, id: Str, submission: Submission) {
  state.submissions.put(("spring", id), Private(id, submission))
}

// A round with one workable trio, and the answer that its job has worked out.
fn round_being_matched() -> (State, Attempt) {
  var state = State {}
  state.rounds.put("spring", Round { name: "Spring", closes_at: Moment.epoch(), stage: :matching })
  submit(edit state, "ann", :family(family(["nina"], ["bo"])))
  submit(edit state, "bo", :family(family(["nina"], ["ann"])))
  submit(edit state, "nina", :nanny(nanny(["ann", "bo"])))
  (submissions, roster) = entries_of(state, "spring")
  (state, Attempt(submissions, roster))
}

test "a matching is saved if the submissions are those that it was made from" {
  (before, attempt) = round_being_matched()
  var state = copy before, tx = saved_state.fake_tx("", Moment.epoch())
  save(edit state, edit tx, "spring", attempt)
  expect state.rounds.get("spring")?.stage == :matched(true)
  expect state.proposals.all().keys() == [("spring", "nina")]
}

test "a matching isn't saved if someone has left since it began, or a submission differs" {
  (before, attempt) = round_being_matched()
  var state = copy before, tx = saved_state.fake_tx("", Moment.epoch())
  state.submissions.remove(("spring", "bo"))
  if each(false, true) { submit(edit state, "bo", :family(family())) }
  expect save(edit state, edit tx, "spring", attempt) fails error.Error { .. }
  expect state.rounds.get("spring")?.stage == :matching and state.proposals.size() == 0
}
