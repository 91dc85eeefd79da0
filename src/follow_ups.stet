// The route that opens a new round for those whom an earlier one left unplaced.
import error
import server/http { Created, Reply, Request, Response, Staff }
import server/verbs { Verbs }
import ./proposals
import ./rounds { NewRound, RoundView }
import ./state { database, Link, Party, State }

pub fn add_routes(edit router: http.Router<Text>) {
  router.write("POST /rounds/:round/follow-up", open)
}

fn open(agency: Staff<Text>, request: Request, round: Str, new: NewRound) -> Response {
  id = rounds.new_id()
  database.write(request, agency, (state, tx) => {
    Created(follow_up(edit state, tx.now, round, id, new)).respond()
  })
}

pub fn follow_up(
  edit state: State,
  now: Moment,
  earlier: Str,
  id: Str,
  new: NewRound,
) -> RoundView {
  unplaced = proposals.report_on(state, earlier).unplaced
  if state.rounds.find(it => it.follows, earlier) is not none {
    fail error.conflict("The round already has a follow-up.", code: "followed_up")
  }

  round = state.rounds.get(earlier) else panic("it has a report")
  link = Link { follows: earlier, first: round.chain(earlier), depth: round.depth() + 1 }
  view = rounds.add(edit state, now, id, new, link)
  for party in unplaced { carry_over(edit state, earlier, id, party.id) }
  view
}

// The submission is copied without being opened.
fn carry_over(edit state: State, from: Str, to: Str, id: Str) {
  party = state.parties.get((from, id)) else panic("a report only lists its round's parties")
  state.parties.insert((to, id), Party { name: party.name, role: party.role, has_accepted: false })
  if state.submissions.get((from, id)) is some(sealed) {
    state.submissions.insert((to, id), sealed)
  }
}
