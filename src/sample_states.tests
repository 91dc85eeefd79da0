// Rows for tests to start from. They're put straight in a State, without passing its rules.
import server/private_rows { Private }
import server/saved_state
import ./access { Viewer }
import ./fairness { Roster }
import ./matching
import ./samples { Terms, family }
import ./state { Party, Round, Stage, State }
import ./submission { Role, Submission }

pub fn viewer(id: Str) -> Viewer { access.writer_for(saved_state.fake_tx(id, Moment.epoch())) }

pub fn put_round(edit state: State, id: Str, stage: Stage, closes_at: Moment = Moment.epoch()) {
  state.rounds.put(id, Round { name: "Any", closes_at, stage })
}

pub fn enroll(edit state: State, round: Str, id: Str, role: Role = :family) {
  state.parties.put((round, id), Party { name: id, role })
}

// Saves a submission under this member's id. It's sealed for them, unless another owner is given.
pub fn seal(
  edit state: State,
  round: Str,
  id: Str,
  submission: Submission = :family(family()),
  owner: Str? = none,
) {
  state.submissions.put((round, id), Private(owner else id, submission))
}

pub fn enroll_and_seal(
  edit state: State,
  round: Str,
  id: Str,
  submission: Submission = :family(family()),
) {
  enroll(edit state, round, id, submission.role())
  seal(edit state, round, id, submission)
}

// Saves a proposal for Ann, Bo and Nina. Her limits on hours aren't looked at, so it can be one
// that only an earlier build would have made.
pub fn propose(edit state: State, round: Str, take terms: Terms) {
  terms.nanny.max_daily_hours = 24
  terms.nanny.max_weekly_hours = 168
  found = matching.match_submissions(terms.submissions("ann", "bo", "nina"), Roster {})
  state.proposals.put((round, "nina"), found.proposals[0])
}

// Saves a matched round of just those three, with their submissions and that proposal.
pub fn put_share(edit state: State, round: Str, terms: Terms) {
  put_round(edit state, round, :matched(true))
  for id, submission in terms.submissions("ann", "bo", "nina") {
    enroll_and_seal(edit state, round, id, submission)
  }

  propose(edit state, round, terms)
}
