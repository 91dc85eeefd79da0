import ./proposals
import ./sample_states { enroll, enroll_and_seal, put_round, seal }
import ./samples { family, nanny, usual_terms }
import ./state { Link }
import ./submission { Role }

fn attempt_on(state: State) -> Attempt { Attempt(entries_of(state, "spring")) }

// A round with one workable trio, and the answer that its job has worked out.
fn round_being_matched() -> (State, Attempt) {
  var state = State {}
  put_round(edit state, "spring", :matching)
  for id, submission in usual_terms().submissions("ann", "bo", "nina") {
    seal(edit state, "spring", id, submission)
  }

  (state, attempt_on(state))
}

test "a matching is saved if the submissions are those that it was made from" {
  (before, attempt) = round_being_matched()
  var state = copy before, tx = saved_state.fake_tx("", Moment.epoch())
  save(edit state, edit tx, "spring", attempt)
  expect state.rounds.get("spring")?.stage == :matched(true)
  expect state.proposals.all().keys() == [("spring", "nina")]
  expect Matchings {}.count_for(tx, "spring") == 0
}

// Whether the job saves nothing, and leaves a new job to match the round.
fn starts_again(edit state: State, attempt: Attempt) -> Bool {
  var tx = saved_state.fake_tx("", Moment.epoch())
  save(edit state, edit tx, "spring", attempt)
  state.rounds.get("spring")?.stage == :matching
    and state.proposals.size() == 0
    and Matchings {}.count_for(tx, "spring") == 1
}

test "a matching isn't saved if someone has left since it began, or a submission differs" {
  (before, attempt) = round_being_matched()
  var state = copy before
  state.submissions.remove(("spring", "bo"))
  if each(false, true) { seal(edit state, "spring", "bo") }
  expect starts_again(edit state, attempt)
}

// Nina can take Ann with either Bo or Cy. It's Cy while Bo's ranking counts both Xia and Yan, who
// have submitted nothing, and Bo once either has left.
fn contested_round() -> State {
  var state = State {}
  put_round(edit state, "spring", :matching)
  for id in ["ann", "bo", "cy", "xia", "yan"] { enroll(edit state, "spring", id) }
  enroll(edit state, "spring", "nina", :nanny)
  seal(edit state, "spring", "ann", :family(family(["nina"], ["bo", "cy"])))
  seal(edit state, "spring", "bo", :family(family(["nina"], ["xia", "yan", "ann"])))
  seal(edit state, "spring", "cy", :family(family(["nina"], ["ann"])))
  seal(edit state, "spring", "nina", :nanny(nanny(["ann", "bo", "cy"])))
  state
}

// Returns the trios that are saved if these parties leave while the job is at work. If it can't
// save, it's tried again.
fn trios_if_they_leave(before: State, leavers: [Text]) -> List<Text> {
  var state = copy before, tx = saved_state.fake_tx("", Moment.epoch())
  attempt = attempt_on(state)
  for id in leavers { state.remove_party("spring", id) }
  if starts_again(edit state, attempt) { save(edit state, edit tx, "spring", attempt_on(state)) }

  state.proposals.all().to_list().map(((_, proposal)) => proposal.offer.trio.members().join(" "))
}

test "someone who leaves during matching stops counting, whether or not they had submitted" {
  var state = contested_round()
  if each(true, false) { seal(edit state, "spring", "xia") }
  expect trios_if_they_leave(state, []) == ["nina ann cy"]
  expect trios_if_they_leave(state, ["xia"]) == ["nina ann bo"]
}

test "whoever leaves during matching, the trios are those of a round that they had left before" {
  var state = contested_round()
  for id in ["xia", "yan"] {
    if each(true, false) { seal(edit state, "spring", id) }
  }

  var without = copy state, leavers = List<Text>()
  for (_, id) in state.parties.all().keys() {
    if each(true, false) { continue }
    leavers.push(id)
    without.remove_party("spring", id)
  }

  expect trios_if_they_leave(state, leavers) == trios_if_they_leave(without, [])
}

// Makes the round a follow-up of one whose trio has just been declined.
fn decline_earlier(edit state: State, trio: Trio) {
  put_round(edit state, "winter", :matched(true))
  link = Link { follows: "winter", first: "winter", depth: 1 }
  _ = state.rounds.update("spring", round => { round.link = link })
  state.declines.put(("winter", trio.nanny), trio)
}

test "a trio that's declined during matching isn't proposed, whatever seats the three had" {
  var state = contested_round()
  attempt = attempt_on(state)
  (carer, host, guest) =
    (each("ann", "cy", "nina"), each("ann", "cy", "nina"), each("ann", "cy", "nina"))
  if carer == host or carer == guest or host == guest { return }
  decline_earlier(edit state, Trio { nanny: carer, host, guest })
  expect starts_again(edit state, attempt)
  expect trios_if_they_leave(state, []) == ["nina ann bo"]
}

test "a decline by three who aren't all in the follow-up doesn't hold up its matching" {
  var state = contested_round(), tx = saved_state.fake_tx("", Moment.epoch())
  attempt = attempt_on(state)
  decline_earlier(edit state, Trio { nanny: "nina", host: "ann", guest: "di" })
  save(edit state, edit tx, "spring", attempt)
  expect state.proposal_of("spring", "cy") is not none
}

// The ids of those in this role who live within 9 numbers of this one, lowest number first.
fn neighbors(role: Role, number: Int) -> List<Text> {
  List
    .filled_by(100, at => at)
    .filter(other => (other - number).abs() <= 9 and (role is :family or other % 2 == 0))
    .map(other => "{role}{other.zero_pad(2)}")
}

// A family lives at each of a street's 100 numbers, and a nanny at every second one. This is too
// much work for a scene's job, so test/largest_round.py checks the report after a restart.
test "the agency is told when the search was cut short" {
  set_time_limit(5m)
  var state = State {}, tx = saved_state.fake_tx("", Moment.epoch())
  put_round(edit state, "spring", :matching)
  for number in 0..100 {
    (family_id, nanny_id) = ("family{number.zero_pad(2)}", "nanny{number.zero_pad(2)}")
    families = neighbors(:family, number)
    others = families.filter(id => id != family_id)
    enroll_and_seal(
      edit state,
      "spring",
      family_id,
      :family(family(neighbors(:nanny, number), others)),
    )
    if number % 2 == 0 {
      enroll_and_seal(edit state, "spring", nanny_id, :nanny(nanny(families)))
    }
  }

  save(edit state, edit tx, "spring", attempt_on(state))
  report = proposals.report_on(state, "spring")
  expect not report.is_fairest and not report.proposals.is_empty()
}
