// These tests break each rule in `State.rules` on purpose. The routes never do, so nothing else
// would notice if a rule were weakened or removed.
import ./sample_states { enroll, enroll_and_seal, propose, put_round, seal }
import ./samples { usual_terms }

const proposal_rule = "a proposal is made at matching, and stays until a member declines or leaves"
const enrolling_rule = "only the agency or a dissolving trio enrolls a party"
const closing = Moment.epoch() + 24h

fn open_round() -> State {
  var state = State {}
  put_round(edit state, "spring", :open, closing)
  state
}

fn set_stage(edit state: State, stage: Stage) {
  _ = state.rounds.update("spring", round => { round.stage = stage })
}

// Adds an agency account, and returns its id.
fn add_agency(edit tx: Tx, name: Str) -> Text {
  id = members.add_account(edit tx, name, members.no_password(), database).id
  members.set_role(edit tx, id, agency_role, members.allowed_by_app(), database)
  id
}

// Returns the rule that this edit by a member breaks, or "" if it's allowed.
fn broken_rule(before: State, user_id: Str, now: Moment, make_edit: fn(edit State)) -> Text {
  role = if user_id == "agency" { agency_role } else { 0 }
  var after = copy before, tx = saved_state.fake_tx(user_id, now, role)
  _ = add_agency(edit tx, "office")
  make_edit(edit after)
  saved_state.run_rules(before, after, edit tx)
  broken = tx.broken_rule else return ""
  "{broken.text()}"
}

test "no change leaves the agency without an account that it can use" {
  var tx = saved_state.fake_tx("agency", Moment.epoch(), agency_role)
  _ = members.add_account(edit tx, "ann", members.no_password(), database)
  (id, has_another) = (add_agency(edit tx, "agency"), each(false, true))
  if has_another { _ = add_agency(edit tx, "office") }
  match each("removed", "disabled", "demoted") {
    "removed" => members.remove_account(edit tx, id, members.allowed_by_app(), database)
    "disabled" => members.disable(edit tx, id, members.allowed_by_app(), database)
    else => members.set_role(edit tx, id, 0, members.allowed_by_app(), database)
  }

  saved_state.run_rules(State {}, State {}, edit tx)
  expect tx.broken_rule.map(rule => "{rule.text()}")
    == if has_another { none } else { "the agency keeps an account" }
}

test "only the agency opens a round" {
  fall = Round { name: "Fall", closes_at: closing }
  expect broken_rule(open_round(), "ann", Moment.epoch(), state => state.rounds.put("fall", fall))
    == "only the agency opens a round"
}

test "only the agency enrolls a party, and only 500 of them" {
  var before = open_round()
  for number in 0..499 { enroll(edit before, "spring", "{number}") }
  expect broken_rule(before, "ann", Moment.epoch(), state => enroll(edit state, "spring", "ann"))
    == enrolling_rule
  expect broken_rule(before, "agency", Moment.epoch(), state => enroll(edit state, "spring", "ann"))
    == ""

  enroll(edit before, "spring", "ann")
  expect broken_rule(before, "agency", Moment.epoch(), state => enroll(edit state, "spring", "bo"))
    == "The round is full."
}

test "a submission is only changed by its owner" {
  var before = open_round()
  enroll_and_seal(edit before, "spring", "ann")
  (other, now, rule) =
    (each("bo", "agency"), Moment.epoch(), "a submission is only changed by its owner")
  expect broken_rule(before, other, now, state => seal(edit state, "spring", "ann", owner: other))
    == rule
  expect broken_rule(before, other, now, state => state.submissions.remove(("spring", "ann")))
    == rule
  expect broken_rule(before, "ann", now, state => seal(edit state, "spring", "ann", owner: other))
    == rule
}

fn follow_up(edit state: State) {
  link = Link { follows: "spring", first: "spring", depth: 1 }
  state.rounds.put("fall", Round { name: "Fall", closes_at: closing + 24h, link })
}

test "the agency can only copy a submission exactly, to its owner, as a follow-up opens" {
  var before = open_round()
  seal(edit before, "spring", "ann")
  set_stage(edit before, :matched(true))
  (sent, changed) = (samples.family(), samples.family(["nina"]))
  (rule, slip) = ("a submission is only changed by its owner", each("", "changed", "bo", "late"))
  if slip == "late" { follow_up(edit before) }
  expect broken_rule(before, "agency", closing, state => {
    follow_up(edit state)
    id = if slip == "bo" { "bo" } else { "ann" }
    seal(edit state, "fall", id, :family(if slip == "changed" { changed } else { sent }), "ann")
  }) == if slip == "" { "" } else { rule }
}

// Ann, Bo and Nina have a trio and Cy has none, and the round's follow-up is open and empty.
fn followed_round() -> State {
  var state = open_round()
  for id in ["ann", "bo", "nina", "cy"] { enroll_and_seal(edit state, "spring", id) }

  set_stage(edit state, :matched(true))
  propose(edit state, "spring", usual_terms())
  follow_up(edit state)
  state
}

test "a member's change only enrolls the trio that it dissolves, in its roles and its follow-up" {
  var before = followed_round()
  put_round(edit before, "other", :open, closing + 24h)
  slip = each("", "no decline", "outsider", "role", "round")
  expect broken_rule(before, "bo", closing, state => {
    if slip != "no decline" { state.decline(closing, "spring", "bo") }
    enroll(
      edit state,
      if slip == "round" { "other" } else { "fall" },
      if slip == "outsider" { "cy" } else { "ann" },
      if slip == "role" { :nanny } else { :family },
    )
  }) == if slip == "" { "" } else { enrolling_rule }
}

test "a decline only copies a submission exactly, and only for someone who joins" {
  var before = followed_round()
  slip = each("", "changed", "enrolled")
  if slip == "enrolled" { enroll(edit before, "fall", "ann") }

  sent = if slip == "changed" { samples.family(["nina"]) } else { samples.family() }
  expect broken_rule(before, "bo", closing, state => {
    state.decline(closing, "spring", "bo")
    seal(edit state, "fall", "ann", :family(sent))
  }) == if slip == "" { "" } else { "a submission is only changed by its owner" }
}

// The follow-up's stage is still `open` here, as it is until the step that closes it has run.
test "from the follow-up's deadline on, a decline succeeds and brings nobody in" {
  (now, joined) = each((closing + 24h - 1ms, 3), (closing + 24h, 0))
  expect broken_rule(followed_round(), "bo", now, state => {
    state.decline(now, "spring", "bo")
    expect state.parties.count_under("fall") == joined
  }) == ""
}

test "a deleted account's place in the follow-up is free for its trio, whichever id sorts first" {
  var before = followed_round()
  next = each("autumn", "winter")
  round = before.rounds.get("fall") else panic("it has a follow-up")
  before.rounds.remove("fall")
  before.rounds.put(next, round)
  for id in List.filled_by(498, number => "{number}") + ["bo"] { enroll(edit before, next, id) }

  var after = copy before, tx = saved_state.fake_tx("bo", closing)
  after.remove_member(tx.now, tx.user_id)
  saved_state.run_rules(before, after, edit tx)
  expect tx.broken_rule is none and after.parties.count_under(next) == 500
  expect ["ann", "bo", "nina"].map(id => after.parties.has((next, id))) == [true, false, true]
}

test "a follow-up is of a matched round, and stays so" {
  rule = "a follow-up stays linked to a matched round"
  var before = open_round()
  set_stage(edit before, each(Stage.open, Stage.matching))
  expect broken_rule(before, "agency", closing, follow_up) == rule

  set_stage(edit before, :matched(true))
  follow_up(edit before)
  expect broken_rule(before, "agency", closing, state => {
    _ = state.rounds.update("fall", round => { round.link = none })
  }) == rule
}

test "submissions don't change from the moment of closing" {
  var before = open_round()
  enroll(edit before, "spring", "ann")
  expect broken_rule(before, "ann", closing - 1ms, state => seal(edit state, "spring", "ann")) == ""
  expect broken_rule(before, "ann", closing, state => seal(edit state, "spring", "ann"))
    == "submissions don't change after closing"
}

test "a round that has closed can't be reopened" {
  var before = open_round()
  set_stage(edit before, each(Stage.matching, Stage.matched(true)))
  expect broken_rule(before, "agency", closing, state => set_stage(edit state, :open))
    == "a round closes and is matched just once"
}

test "a deadline can't be put off once it has passed" {
  later = Round { name: "Spring", closes_at: closing + 1h }
  expect broken_rule(
    open_round(),
    "agency",
    closing - 1ms,
    state => state.rounds.put("spring", later),
  ) == ""
  expect broken_rule(open_round(), "agency", closing, state => state.rounds.put("spring", later))
    == "a deadline that has passed isn't moved"
}

test "the roster doesn't change from the moment of closing" {
  var before = open_round()
  enroll(edit before, "spring", "ann")
  (id, new_role) = each(("ann", none), ("ann", some(Role.nanny)), ("bo", some(Role.family)))
  (now, rule) = each((closing - 1ms, ""), (closing, "the roster doesn't change after closing"))
  expect broken_rule(before, "agency", now, state => {
    if new_role is some(role) {
      enroll(edit state, "spring", id, role)
    } else {
      state.remove_party("spring", id)
    }
  }) == rule
}

test "proposals are only made as their round is matched" {
  var before = open_round()
  set_stage(edit before, each(Stage.open, Stage.matching, Stage.matched(true)))
  expect broken_rule(
    before,
    "agency",
    closing,
    state => propose(edit state, "spring", usual_terms()),
  ) == proposal_rule
}

test "a member who had no trio can't be told that theirs has dissolved" {
  var before = open_round()
  enroll(edit before, "spring", "cy")
  set_stage(edit before, :matched(true))
  expect broken_rule(before, "agency", closing, state => {
    _ = state.parties.update(("spring", "cy"), party => { party.has_lost_trio = true })
  }) == "only someone who had a trio can lose it"
}

test "nobody accepts for someone else" {
  var before = open_round()
  enroll(edit before, "spring", "ann")
  (sender, rule) = each(
    ("ann", ""),
    ("bo", "nobody accepts for someone else"),
    ("agency", "nobody accepts for someone else"),
  )
  expect broken_rule(before, sender, closing, state => {
    _ = state.parties.update(("spring", "ann"), party => { party.has_accepted = true })
  }) == rule
}

test "only one of its members dissolves a trio" {
  var before = open_round()
  for id in ["ann", "bo", "nina", "cy"] { enroll(edit before, "spring", id) }
  set_stage(edit before, :matched(true))
  propose(edit before, "spring", usual_terms())
  (sender, rule) = each(("bo", ""), ("cy", proposal_rule), ("agency", proposal_rule))
  expect broken_rule(before, sender, closing, state => state.decline(closing, "spring", "bo"))
    == rule
}

test "a decline is recorded, isn't made up, and only goes with a member's account" {
  var before = open_round()
  for id in ["ann", "bo", "nina"] { enroll(edit before, "spring", id) }
  set_stage(edit before, :matched(true))
  propose(edit before, "spring", usual_terms())
  key: PartyKey = ("spring", "nina")
  trio = Trio { nanny: "nina", host: "ann", guest: "bo" }
  rule = "a decline ends a proposal, and stays until a member leaves"
  expect broken_rule(before, "bo", closing, state => state.dissolve_trio_of("spring", "bo"))
    == proposal_rule
  expect broken_rule(before, "bo", closing, state => state.declines.put(key, trio)) == rule

  before.decline(closing, "spring", "bo")
  expect broken_rule(before, each("bo", "agency"), closing, state => state.declines.remove(key))
    == rule

  var after = copy before, tx = saved_state.fake_tx(each("ann", "bo", "nina"), closing)
  after.remove_member(tx.now, tx.user_id)
  saved_state.run_rules(before, after, edit tx)
  expect tx.broken_rule is none and after.declines.size() == 0
}

test "after closing, a submission only goes as its owner leaves, and a proposal as it dissolves" {
  var before = open_round()
  for id in ["ann", "bo", "nina", "cy"] { enroll_and_seal(edit before, "spring", id) }

  set_stage(edit before, :matched(true))
  propose(edit before, "spring", usual_terms())
  expect broken_rule(before, "ann", closing, state => state.submissions.remove(("spring", "ann")))
    == "submissions don't change after closing"
  expect broken_rule(before, each("ann", "agency"), closing, state => {
    state.proposals.remove(("spring", "nina"))
  }) == proposal_rule

  var after = copy before, tx = saved_state.fake_tx("ann", closing)
  after.remove_member(tx.now, tx.user_id)
  saved_state.run_rules(before, after, edit tx)
  expect tx.broken_rule is none and after.proposals.size() == 0
  expect after.submissions.all().keys().map(key => key.1) == ["bo", "cy", "nina"]
}
