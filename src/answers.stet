// The routes by which a member of a trio answers its proposal.
import error
import server/http { Request, Response, SignedIn }
import server/rules
import server/verbs { Verbs }
import ./access { Viewer }
import ./clashes
import ./matching { Proposal }
import ./proposals { Outcome }
import ./state { brings_in_dissolved_trios, database, is_after_declining, State }
import ./submission { Nanny }
import ./workable { nanny_in }

pub fn add_routes(edit router: http.Router<Text>) {
  router.write("POST /rounds/:round/proposal/accept", accept)
  router.write("POST /rounds/:round/proposal/decline", decline)
}

fn accept(caller: SignedIn<Text>, request: Request, round: Str) -> Response {
  // A repeat is harmless, and a stored reply could show a member who has since left.
  database.write(request, rules.caller(caller).ignore_idempotency_key(), (state, tx) => {
    http.json_of(200, accept_own(edit state, access.writer_for(tx), round))
  })
}

pub fn accept_own(edit state: State, writer: Viewer, round: Str) -> Outcome {
  spec id = writer.id()
  claim if (old state).is_valid() {
    succeeds
      == ((old state).has_trio(round, id)
        and ((old state).has_accepted(round, id) or (old state).has_room_for(round, id)))
  }

  claim if succeeds { state.has_accepted(round, id) }
  claim if (old state).is_valid() and (fails or (old state).has_accepted(round, id)) {
    identical(state, old state)
  }

  check_has_proposal(state, writer, round)
  if not access.own_party(state, writer, round).has_accepted {
    if not fits_with_accepted(state, writer, round) {
      fail error.conflict("It doesn't fit with your other shares, or your limits.", code: "clash")
    }

    state.accept(round, writer.id())
  }

  proposals.outcome_for(state, writer, round)
}

fn fits_with_accepted(state: State, writer: Viewer, round: Str) -> Bool {
  spec id = writer.id()
  claim result == state.has_room_for(round, id)

  role = state.parties.get((round, writer.id()))?.role else panic("they have a proposal")
  others = access.accepted_rounds(state, writer, role)
  wanted = standing_proposal(state, writer, round)
  accepted = others.map(other => standing_proposal(state, writer, other))
  limits = match role {
    :family => List<Nanny>()
    :nanny => (others + [round]).map(it => own_limits(state, writer, it))
  }

  prove every slot in 0..672 {
    clashes.books(wanted, id, slot) == state.is_booked(round, id, slot)
  }

  prove every slot in 0..672 {
    clashes.any_books(accepted, id, slot) == state.is_committed(id, role, slot)
  }

  prove if role is :nanny {
    clashes.week_with(id, wanted, accepted) == state.week_with(round, id)
  }

  prove if role is :nanny {
    every nanny in limits {
      any other: Text {
        (other == round or state.has_accepted_as(other, id, :nanny))
          and nanny_in(state.submitted(other, id)) == nanny
      }
    }
  }

  prove if role is :nanny {
    every other: Text {
      if other == round or state.has_accepted_as(other, id, :nanny) {
        nanny_in(state.submitted(other, id)) is some(nanny) and limits.has(nanny)
      }
    }
  }

  prove every slot in 0..672 {
    clashes.uses_home(wanted, id, slot) == state.uses_home(round, id, slot)
  }

  prove if role is :family {
    every slot in 0..672 {
      clashes.any_uses_home(accepted, id, slot) == state.is_home_in_use(id, slot)
    }
  }

  clashes.fits(writer.id(), wanted, accepted, limits)
    and (role is :nanny or clashes.fits_in_home(writer.id(), wanted, accepted))
}

fn standing_proposal(state: State, writer: Viewer, round: Str) -> Proposal {
  claim every slot: Int {
    clashes.books(result, writer.id(), slot) == state.is_booked(round, writer.id(), slot)
  }

  claim every slot: Int {
    clashes.uses_home(result, writer.id(), slot) == state.uses_home(round, writer.id(), slot)
  }

  access.own_proposal(state, writer, round) else panic("an acceptance goes with its trio")
}

fn own_limits(state: State, writer: Viewer, round: Str) -> Nanny {
  claim nanny_in(state.submitted(round, writer.id())) == result

  some(:nanny(nanny)) =
    access.own_submission(state, writer, round) else panic("a proposal's nanny has submitted")
  nanny
}

fn decline(caller: SignedIn<Text>, request: Request, round: Str) -> Response {
  database.write(request, caller, (state, tx) => {
    http.json_of(200, decline_own(edit state, access.writer_for(tx), tx.now, round))
  })
}

pub fn decline_own(edit state: State, writer: Viewer, now: Moment, round: Str) -> Outcome {
  spec id = writer.id()
  claim if (old state).is_valid() { succeeds == (old state).has_trio(round, id) }
  claim if succeeds and (old state).is_valid() {
    result.status == proposals.status_of(state, round, id)
  }

  claim if succeeds { is_after_declining(old state, state, now, id) }
  claim if succeeds and (old state).is_valid() {
    state.is_valid() and brings_in_dissolved_trios(old state, state, now)
  }

  check_has_proposal(state, writer, round)
  state.decline(now, round, writer.id())
  Outcome { status: :dissolved }
}

fn check_has_proposal(state: State, writer: Viewer, round: Str) {
  _ = access.own_party(state, writer, round)
  if access.own_proposal(state, writer, round) is none {
    fail error.conflict("You have no proposal in this round.", code: "no_proposal")
  }
}
