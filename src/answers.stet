// The routes by which a member of a trio answers its proposal.
import error
import server/http { Request, Response, SignedIn }
import server/rules
import server/verbs { Verbs }
import ./access { Viewer }
import ./matching { Proposal }
import ./proposals { Outcome }
import ./state { database, State }

pub fn add_routes(edit router: http.Router<Text>) {
  router.write("POST /rounds/:round/proposal/accept", accept)
  router.write("POST /rounds/:round/proposal/decline", decline)
}

fn accept(caller: SignedIn<Text>, request: Request, round: Str) -> Response {
  // A repeat is harmless, and a stored reply could show a member who has since left.
  database.write(request, rules.caller(caller).ignore_idempotency_key(), (state, tx) => {
    http.json_of(200, accept_own(edit state, access.writer_for(tx), round))
  })
}

pub fn accept_own(edit state: State, writer: Viewer, round: Str) -> Outcome {
  _ = proposal_to_answer(state, writer, round)
  _ = state.parties.update((round, writer.id()), party => { party.has_accepted = true })
  proposals.outcome_for(state, writer, round)
}

fn decline(caller: SignedIn<Text>, request: Request, round: Str) -> Response {
  database.write(request, caller, (state, tx) => {
    http.json_of(200, decline_own(edit state, access.writer_for(tx), round))
  })
}

pub fn decline_own(edit state: State, writer: Viewer, round: Str) -> Outcome {
  _ = proposal_to_answer(state, writer, round)
  state.dissolve_trio_of(round, writer.id())
  proposals.outcome_for(state, writer, round)
}

fn proposal_to_answer(state: State, writer: Viewer, round: Str) -> Proposal {
  _ = access.own_party(state, writer, round)
  access.own_proposal(state, writer, round)
    else fail error.conflict("You have no proposal in this round.", code: "no_proposal")
}
