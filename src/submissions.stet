// The routes for a party's own sealed submission.
import error
import server/http { Request, Response, SignedIn }
import server/private_rows { Private }
import server/verbs { Verbs }
import ./access { Viewer }
import ./rounds
import ./state { database, State }
import ./submission { Role, Submission }

pub fn add_routes(edit router: http.Router<Text>) {
  // allow(mass-assignment): a submission has only what its owner writes.
  router.write("PUT /rounds/:round/submission", submit)
  router.read("GET /rounds/:round/submission", show)
  router.write("DELETE /rounds/:round/submission", withdraw)
}

fn submit(
  caller: SignedIn<Text>,
  request: Request,
  round: Str,
  submission: Submission,
) -> Response {
  database.write(request, caller, (state, tx) => {
    party = error.found(state.parties.get((round, tx.user_id)))
    rounds.check_open(error.found(state.rounds.get(round)), tx.now)
    if submission.role() != party.role {
      fail bad_field("role", "must be the role that you're enrolled in")
    }

    check_rankings(state, access.viewer_for(caller), round, submission)
    state.submissions.put((round, tx.user_id), Private(tx.user_id, submission))
    http.empty(204)
  })
}

fn show(caller: SignedIn<Text>, request: Request, round: Str) -> Submission {
  database.read(
    request,
    state => error.found(access.own_submission(state, access.viewer_for(caller), round)),
  )
}

fn withdraw(caller: SignedIn<Text>, request: Request, round: Str) -> Response {
  database.write(request, caller, (state, tx) => {
    _ = error.found(state.submissions.get((round, tx.user_id)))
    rounds.check_open(error.found(state.rounds.get(round)), tx.now)
    state.submissions.remove((round, tx.user_id))
    http.empty(204)
  })
}

// This looks only at the roster and the sender's own submission, so a refusal says nothing of what
// anyone else has submitted.
fn check_rankings(state: State, viewer: Viewer, round: Str, submission: Submission) {
  saved = access.own_submission(state, viewer, round)
  for role in [Role.nanny, :family] {
    is_allowed = submission.ranking_of(role).all(id => {
      // An id may stay after its owner has left, so that what was saved can be sent back.
      if saved is some(earlier) and earlier.ranking_of(role).has(id) { return true }
      id != viewer.id() and state.parties.get((round, id))?.role == role
    })

    if is_allowed { continue }
    match role {
      :family => fail bad_field("ranked_families", "must list only other families in this round")
      :nanny => fail bad_field("ranked_nannies", "must list only nannies in this round")
    }
  }
}

fn bad_field(name: Str, take reason: error.Sentence) -> error.Error {
  error.with_field(error.bad_request(reason), name)
}
