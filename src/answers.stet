// The routes by which a member of a trio answers its proposal.
import error
import server/http { Request, Response, SignedIn }
import server/rules
import server/verbs { Verbs }
import ./access { Viewer }
import ./clashes
import ./matching { Proposal }
import ./proposals { Outcome }
import ./state { brings_in_dissolved_trios, database, is_after_declining, State }
import ./submission { Nanny }
import ./workable { nanny_in }

pub fn add_routes(edit router: http.Router<Text>) {
  router.write("POST /rounds/:round/proposal/accept", accept)
  router.write("POST /rounds/:round/proposal/decline", decline)
}

fn accept(caller: SignedIn<Text>, request: Request, round: Str) -> Response {
  // A repeat is harmless, and a stored reply could show a member who has since left.
  database.write(request, rules.caller(caller).ignore_idempotency_key(), (state, tx) => {
    http.json_of(200, accept_own(edit state, access.writer_for(tx), round))
  })
}

pub fn accept_own(edit state: State, writer: Viewer, round: Str) -> Outcome {
  spec id = writer.id()
  claim if (old state).is_valid() {
    succeeds
      == ((old state).has_trio(round, id)
        and ((old state).has_accepted(round, id) or (old state).has_room_for(round, id)))
  }

  claim if succeeds { state.has_accepted(round, id) }
  claim if (old state).is_valid() and (fails or (old state).has_accepted(round, id)) {
    identical(state, old state)
  }

  check_has_proposal(state, writer, round)
  if not access.own_party(state, writer, round).has_accepted {
    if not fits_with_accepted(state, writer, round) {
      fail error.conflict("It doesn't fit with your other shares, or your limits.", code: "clash")
    }

    state.accept(round, writer.id())
  }

  proposals.outcome_for(state, writer, round)
}

fn fits_with_accepted(state: State, writer: Viewer, round: Str) -> Bool {
  claim result == state.has_room_for(round, writer.id())

  role = state.parties.get((round, writer.id()))?.role else panic("they have a proposal")
  match role {
    :family => fits_as_family(state, writer, round)
    :nanny => fits_as_nanny(state, writer, round)
  }
}

fn fits_as_family(state: State, writer: Viewer, round: Str) -> Bool {
  claim result == state.family_has_room_for(round, writer.id())

  wanted = standing_proposal(state, writer, round)
  accepted = standing_proposals(state, writer, access.accepted_rounds(state, writer, :family))
  clashes.fits_family(writer.id(), wanted, accepted)
}

fn fits_as_nanny(state: State, writer: Viewer, round: Str) -> Bool {
  claim result == state.nanny_has_room_for(round, writer.id())

  others = access.accepted_rounds(state, writer, :nanny)
  wanted = standing_proposal(state, writer, round)
  accepted = standing_proposals(state, writer, others)
  limits = all_own_limits(state, writer, others + [round])
  prove clashes.week_with(writer.id(), wanted, accepted) == state.week_with(round, writer.id())
  clashes.fits_nanny(writer.id(), wanted, accepted, limits)
}

fn standing_proposals(state: State, writer: Viewer, rounds: [Text]) -> List<Proposal> {
  spec id = writer.id()
  claim every slot: Int {
    clashes.any_books(result, id, slot) == any round in rounds { state.is_booked(round, id, slot) }
  }

  claim every slot: Int {
    clashes.any_uses_home(result, id, slot)
      == any round in rounds { state.uses_home(round, id, slot) }
  }

  rounds.map(round => standing_proposal(state, writer, round))
}

fn standing_proposal(state: State, writer: Viewer, round: Str) -> Proposal {
  claim every slot: Int {
    clashes.books(result, writer.id(), slot) == state.is_booked(round, writer.id(), slot)
  }

  claim every slot: Int {
    clashes.uses_home(result, writer.id(), slot) == state.uses_home(round, writer.id(), slot)
  }

  access.own_proposal(state, writer, round) else panic("an acceptance goes with its trio")
}

fn all_own_limits(state: State, writer: Viewer, rounds: [Text]) -> List<Nanny> {
  claim every nanny in result {
    any round in rounds { nanny_in(state.submitted(round, writer.id())) == nanny }
  }

  claim every round in rounds {
    nanny_in(state.submitted(round, writer.id())) is some(nanny) and result.has(nanny)
  }

  rounds.map(round => own_limits(state, writer, round))
}

fn own_limits(state: State, writer: Viewer, round: Str) -> Nanny {
  claim nanny_in(state.submitted(round, writer.id())) == result

  some(:nanny(nanny)) =
    access.own_submission(state, writer, round) else panic("a proposal's nanny has submitted")
  nanny
}

fn decline(caller: SignedIn<Text>, request: Request, round: Str) -> Response {
  database.write(request, caller, (state, tx) => {
    http.json_of(200, decline_own(edit state, access.writer_for(tx), tx.now, round))
  })
}

pub fn decline_own(edit state: State, writer: Viewer, now: Moment, round: Str) -> Outcome {
  spec id = writer.id()
  claim if (old state).is_valid() { succeeds == (old state).has_trio(round, id) }
  claim if succeeds and (old state).is_valid() {
    result.status == proposals.status_of(state, round, id)
  }

  claim if succeeds { is_after_declining(old state, state, now, id) }
  claim if succeeds and (old state).is_valid() {
    state.is_valid() and brings_in_dissolved_trios(old state, state, now)
  }

  check_has_proposal(state, writer, round)
  state.decline(now, round, writer.id())
  Outcome { status: :dissolved }
}

fn check_has_proposal(state: State, writer: Viewer, round: Str) {
  _ = access.own_party(state, writer, round)
  if access.own_proposal(state, writer, round) is none {
    fail error.conflict("You have no proposal in this round.", code: "no_proposal")
  }
}
