// The routes by which a member of a trio answers its proposal.
import error
import server/http { Request, Response, SignedIn }
import server/rules
import server/verbs { Verbs }
import ./access { Viewer }
import ./clashes
import ./matching { Proposal }
import ./proposals { Outcome }
import ./state { database, Party, State }
import ./submission { Nanny, Role }

pub fn add_routes(edit router: http.Router<Text>) {
  router.write("POST /rounds/:round/proposal/accept", accept)
  router.write("POST /rounds/:round/proposal/decline", decline)
}

fn accept(caller: SignedIn<Text>, request: Request, round: Str) -> Response {
  // A repeat is harmless, and a stored reply could show a member who has since left.
  database.write(request, rules.caller(caller).ignore_idempotency_key(), (state, tx) => {
    http.json_of(200, accept_own(edit state, access.writer_for(tx), round))
  })
}

pub fn accept_own(edit state: State, writer: Viewer, round: Str) -> Outcome {
  proposal = proposal_to_answer(state, writer, round)
  party = access.own_party(state, writer, round)
  if not party.has_accepted {
    if not fits_with_accepted(state, writer, round, party.role, proposal) {
      fail error.conflict("It doesn't fit with your other shares, or your limits.", code: "clash")
    }

    state.parties.put((round, writer.id()), Party { ..party, has_accepted: true })
  }

  proposals.outcome_for(state, writer, round)
}

fn fits_with_accepted(
  state: State,
  writer: Viewer,
  round: Str,
  role: Role,
  wanted: Proposal,
) -> Bool {
  others = access.accepted_rounds(state, writer, role)
  accepted = others.map(other => {
    access.own_proposal(state, writer, other) else panic("an acceptance goes with its trio")
  })

  limits = match role {
    :family => List<Nanny>()
    :nanny => (others + [round]).map(it => own_limits(state, writer, it))
  }

  clashes.fits(writer.id(), wanted, accepted, limits)
}

fn own_limits(state: State, writer: Viewer, round: Str) -> Nanny {
  some(:nanny(nanny)) =
    access.own_submission(state, writer, round) else panic("a proposal's nanny has submitted")
  nanny
}

fn decline(caller: SignedIn<Text>, request: Request, round: Str) -> Response {
  database.write(request, caller, (state, tx) => {
    http.json_of(200, decline_own(edit state, access.writer_for(tx), round))
  })
}

pub fn decline_own(edit state: State, writer: Viewer, round: Str) -> Outcome {
  spec id = writer.id()
  claim if (old state).is_valid() { succeeds == (old state).has_trio(round, id) }
  claim if succeeds and (old state).is_valid() {
    result.status == proposals.status_of(state, round, id)
  }

  _ = proposal_to_answer(state, writer, round)
  state.decline(round, writer.id())
  Outcome { status: :dissolved }
}

fn proposal_to_answer(state: State, writer: Viewer, round: Str) -> Proposal {
  _ = access.own_party(state, writer, round)
  access.own_proposal(state, writer, round)
    else fail error.conflict("You have no proposal in this round.", code: "no_proposal")
}
