// The routes for a party's own sealed submission.
import error
import server/http { Request, Response, SignedIn }
import server/private_rows { Private }
import server/verbs { Verbs }
import ./access { Viewer }
import ./rounds
import ./state { database, State }
import ./submission { Role, Submission }

pub fn add_routes(edit router: http.Router<Text>) {
  // allow(mass-assignment): a submission has only what its owner writes.
  router.write("PUT /rounds/:round/submission", submit)
  router.read("GET /rounds/:round/submission", show)
  router.write("DELETE /rounds/:round/submission", withdraw)
}

fn submit(
  caller: SignedIn<Text>,
  request: Request,
  round: Str,
  submission: Submission,
) -> Response {
  database.write(request, caller, (state, tx) => {
    save(edit state, access.writer_for(tx), tx.now, round, submission)
    http.empty(204)
  })
}

// Whether this member may send this submission now.
spec fn may_submit(state: State, id: Str, now: Moment, round_id: Str, sent: Submission) -> Bool {
  round = state.rounds.row(round_id) else return false
  party = state.parties.row((round_id, id)) else return false
  saved = state.submitted(round_id, id)
  round.stage is :open and now < round.closes_at and match sent {
    :family(family) => party.role is :family
      and may_rank(state, round_id, id, family.ranked_nannies, :nanny, saved)
      and may_rank(state, round_id, id, family.ranked_families, :family, saved)
    :nanny(nanny) =>
      party.role is :nanny and may_rank(state, round_id, id, nanny.ranked_families, :family, saved)
  }
}

spec fn may_rank(
  state: State,
  round: Str,
  own_id: Str,
  ranking: [Text],
  role: Role,
  saved: Submission?,
) -> Bool {
  every id in ranking {
    (id != own_id and state.parties.row((round, id))?.role == role) or match (saved, role) {
      (some(:family(family)), :nanny) => family.ranked_nannies.has(id)
      (some(:family(family)), :family) => family.ranked_families.has(id)
      (some(:nanny(nanny)), :family) => nanny.ranked_families.has(id)
      else => false
    }
  }
}

// A mark in any other table could show others who has submitted.
spec fn only_submissions_differ(before: State, after: State) -> Bool {
  identical(after, State { ..before, submissions: after.submissions })
}

pub fn save(edit state: State, writer: Viewer, now: Moment, round: Str, submission: Submission) {
  claim succeeds == may_submit(old state, writer.id(), now, round, submission)
  claim if succeeds { state.submitted(round, writer.id()) == submission }
  claim only_submissions_differ(old state, state)

  party = access.own_party(state, writer, round)
  rounds.check_open(error.found(state.rounds.get(round)), now)
  if submission.role() != party.role {
    fail bad_field("role", "must be the role that you're enrolled in")
  }

  check_rankings(state, writer, round, submission)
  state.submissions.put((round, writer.id()), Private(writer.id(), submission))
}

fn show(caller: SignedIn<Text>, request: Request, round: Str) -> Submission {
  database.read(
    request,
    state => error.found(access.own_submission(state, access.viewer_for(caller), round)),
  )
}

fn withdraw(caller: SignedIn<Text>, request: Request, round: Str) -> Response {
  database.write(request, caller, (state, tx) => {
    remove(edit state, access.writer_for(tx), tx.now, round)
    http.empty(204)
  })
}

pub fn remove(edit state: State, writer: Viewer, now: Moment, round: Str) {
  claim if succeeds { state.submitted(round, writer.id()) is none }
  claim only_submissions_differ(old state, state)

  _ = error.found(state.submissions.get((round, writer.id())))
  rounds.check_open(error.found(state.rounds.get(round)), now)
  state.submissions.remove((round, writer.id()))
}

fn check_rankings(state: State, writer: Viewer, round: Str, submission: Submission) {
  if not is_allowed(state, writer, round, submission, :nanny) {
    fail bad_field("ranked_nannies", "must list only nannies in this round")
  }

  if not is_allowed(state, writer, round, submission, :family) {
    fail bad_field("ranked_families", "must list only other families in this round")
  }
}

fn is_allowed(state: State, writer: Viewer, round: Str, sent: Submission, role: Role) -> Bool {
  claim result == may_rank(
    state,
    round,
    writer.id(),
    sent.ranking_of(role),
    role,
    state.submitted(round, writer.id()),
  )

  saved = access.own_submission(state, writer, round)
  sent.ranking_of(role).all(id => {
    // An id may stay after its owner has left, so that what was saved can be sent back.
    if saved is some(earlier) and earlier.ranking_of(role).has(id) { return true }
    id != writer.id() and state.parties.get((round, id))?.role == role
  })
}

fn bad_field(name: Str, take reason: error.Sentence) -> error.Error {
  error.with_field(error.bad_request(reason), name)
}
