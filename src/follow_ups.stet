// The route that opens a new round for those whom an earlier one left unplaced.
import error
import server/http { Created, Reply, Request, Response, Staff }
import server/verbs { Verbs }
import ./proposals
import ./rounds { NewRound, RoundView }
import ./state { database, Link, State }

pub fn add_routes(edit router: http.Router<Text>) {
  router.write("POST /rounds/:round/follow-up", open)
}

fn open(agency: Staff<Text>, request: Request, round: Str, new: NewRound) -> Response {
  id = rounds.new_id()
  database.write(request, agency, (state, tx) => {
    Created(follow_up(edit state, tx.now, round, id, new)).respond()
  })
}

pub fn follow_up(
  edit state: State,
  now: Moment,
  earlier: Str,
  id: Str,
  new: NewRound,
) -> RoundView {
  unplaced = proposals.report_on(state, earlier).unplaced
  if state.rounds.find(it => it.follows, earlier) is not none {
    fail error.conflict("The round already has a follow-up.", code: "followed_up")
  }

  round = state.rounds.get(earlier) else panic("it has a report")
  link = Link { follows: earlier, first: round.chain(earlier), depth: round.depth() + 1 }
  view = rounds.add(edit state, now, id, new, link)
  state.carry_over(earlier, id, unplaced.map(party => party.id))
  view
}
