// The route that opens a new round for those whom an earlier one left unplaced.
import error
import server/http { Created, Reply, Request, Response, Staff }
import server/verbs { Verbs }
import ./proposals
import ./rounds { NewRound, RoundView }
import ./state { database, Link, State }

pub fn add_routes(edit router: http.Router<Text>) {
  router.write("POST /rounds/:round/follow-up", open)
}

fn open(agency: Staff<Text>, request: Request, round: Str, new: NewRound) -> Response {
  id = rounds.new_id()
  database.write(request, agency, (state, tx) => {
    Created(follow_up(edit state, tx.now, round, id, new)).respond()
  })
}

spec fn has_follow_up(state: State, round: Str) -> Bool {
  any other: Text {
    state.rounds.row(other)?.link is some(link) and link.follows == round
  }
}

// The follow-up has just those who had no trio, in the same roles and with what they had submitted.
spec fn has_those_left(before: State, after: State, earlier: Str, round: Str) -> Bool {
  every id: Text {
    if before.has_trio(earlier, id) {
      after.parties.row((round, id)) is none and after.submitted(round, id) is none
    } else {
      after.parties.row((round, id))?.role == before.parties.row((earlier, id))?.role
        and after.submitted(round, id) == before.submitted(earlier, id)
    }
  }
}

spec fn only_adds(before: State, after: State, round: Str) -> Bool {
  identical(after.proposals, before.proposals)
    and identical(after.declines, before.declines)
    and every other: Text, id: Text {
      if other != round {
        after.rounds.row(other) == before.rounds.row(other)
          and after.parties.row((other, id)) == before.parties.row((other, id))
          and after.submitted(other, id) == before.submitted(other, id)
      }
    }
}

pub fn follow_up(
  edit state: State,
  now: Moment,
  earlier: Str,
  id: Str,
  new: NewRound,
) -> RoundView {
  claim succeeds
    == ((old state).is_matched(earlier)
      and not has_follow_up(old state, earlier)
      and now < new.closes_at)
  claim if succeeds {
    has_follow_up(state, earlier) and only_adds(old state, state, id)
  }

  claim if succeeds and (old state).is_valid() { has_those_left(old state, state, earlier, id) }

  // It comes after the round that it follows, and after all that came before that.
  claim if succeeds {
    every other: Text {
      if other == earlier or (old state).is_earlier(other, earlier) { state.is_earlier(other, id) }
    }
  }

  unplaced = proposals.report_on(state, earlier).unplaced
  if state.rounds.find(it => it.follows, earlier) is not none {
    fail error.conflict("The round already has a follow-up.", code: "followed_up")
  }

  round = state.rounds.get(earlier) else panic("it has a report")
  link = Link { follows: earlier, first: round.chain(earlier), depth: round.depth() + 1 }
  view = rounds.add(edit state, now, id, new, link)
  state.carry_over(earlier, id, unplaced.map(party => party.id))
  view
}
