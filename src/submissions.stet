// The routes for a party's own sealed submission.
import error
import server/http { Request, Response, SignedIn }
import server/private_rows { Private }
import server/verbs { Verbs }
import ./access
import ./rounds
import ./state { database, Role, State }
import ./submission { Submission }

pub fn add_routes(edit router: http.Router<Text>) {
  // allow(mass-assignment): a submission has only what its owner writes.
  router.write("PUT /rounds/:round/submission", submit)
  router.read("GET /rounds/:round/submission", show)
  router.write("DELETE /rounds/:round/submission", withdraw)
}

fn submit(
  caller: SignedIn<Text>,
  request: Request,
  round: Str,
  submission: Submission,
) -> Response {
  database.write(request, caller, (state, tx) => {
    party = error.found(state.parties.get((round, tx.user_id)))
    rounds.check_open(error.found(state.rounds.get(round)), tx.now)
    check_against_roster(state, round, tx.user_id, party.role, submission)
    state.submissions.put((round, tx.user_id), Private(tx.user_id, submission))
    http.empty(204)
  })
}

fn show(caller: SignedIn<Text>, request: Request, round: Str) -> Submission {
  database.read(request, state => access.own_submission(state, access.viewer_for(caller), round))
}

fn withdraw(caller: SignedIn<Text>, request: Request, round: Str) -> Response {
  database.write(request, caller, (state, tx) => {
    _ = error.found(state.submissions.get((round, tx.user_id)))
    rounds.check_open(error.found(state.rounds.get(round)), tx.now)
    state.submissions.remove((round, tx.user_id))
    http.empty(204)
  })
}

// This looks only at the roster, so a refusal says nothing of what anyone else has submitted.
fn check_against_roster(
  state: State,
  round: Str,
  own_id: Str,
  own_role: Role,
  submission: Submission,
) {
  match (own_role, submission) {
    (:family, :family(family)) => {
      check_ranking(state, round, own_id, family.ranked_nannies, :nanny)
      check_ranking(state, round, own_id, family.ranked_families, :family)
    }
    (:nanny, :nanny(nanny)) => check_ranking(state, round, own_id, nanny.ranked_families, :family)
    else => fail bad_field("role", "must be the role that you're enrolled in")
  }
}

fn check_ranking(state: State, round: Str, own_id: Str, ranking: [Text], role: Role) {
  if ranking.all(id => id != own_id and state.parties.get((round, id))?.role == role) { return }
  match role {
    :family => fail bad_field("ranked_families", "must list only other families in this round")
    :nanny => fail bad_field("ranked_nannies", "must list only nannies in this round")
  }
}

fn bad_field(name: Str, take reason: error.Sentence) -> error.Error {
  error.with_field(error.bad_request(reason), name)
}
