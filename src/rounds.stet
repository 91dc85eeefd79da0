// The routes for rounds.
import codec
import error
import json { Json }
import server/http { Created, Reply, Request, Response, SignedIn, Staff }
import server/verbs { Verbs }
import ./access { Viewer }
import ./closing
import ./state { database, Link, Round, RoundName, State }

pub fn add_routes(edit router: http.Router<Text>) {
  router.write("POST /rounds", open)
  router.read("GET /rounds", list)
  router.read("GET /rounds/:round", show)
  router.write("POST /rounds/:round/close", close_early)
}

// Fails with 409 once the round has closed.
pub fn check_open(round: Round, now: Moment) {
  if not round.is_open(now) { fail error.conflict("The round has closed.", code: "closed") }
}

pub type Status = open | matching | matched

pub data RoundView is Json {
  id: Text,
  name: Text,
  closes_at: Moment,
  status: Status,
  follows: Text?,
}

fn view_of(id: Str, round: Round) -> RoundView {
  status: Status = match round.stage {
    :open => :open
    :matching => :matching
    :matched(_) => :matched
  }

  RoundView {
    id,
    name: round.name,
    closes_at: round.closes_at,
    status,
    follows: round.link?.follows,
  }
}

const start_of_year_10000 = Moment.from_seconds(253_402_300_800)

// RFC 3339 has no later years. A saved Round doesn't use this type, since one from an earlier build
// may close later, and still has to be read.
pub type Deadline = Moment where it < start_of_year_10000, "can't be after the year 9999 in UTC"

pub data NewRound is Json { name: RoundName, closes_at: Deadline }

fn open(agency: Staff<Text>, request: Request, new: NewRound) -> Response {
  id = new_id()
  database.write(request, agency, (state, tx) => {
    Created(add(edit state, tx.now, id, new, link: none)).respond()
  })
}

// An id from `tx.new_id()` would show how many changes have been saved, sealed ones included.
pub fn new_id() -> Text { codec.hex(Random.bytes(16)) }

pub fn add(edit state: State, now: Moment, id: Str, new: NewRound, link: Link?) -> RoundView {
  error.check(now < new.closes_at, "closes_at must be in the future")
  round = Round { name: new.name, closes_at: new.closes_at, link }
  state.add_round(id, round)
  view_of(id, round)
}

pub type PageSize = Int where 1 <= it <= 200
pub data Wanted is http.Query { from: Text = "", limit: PageSize = 50 }
pub data RoundsView is Json { rounds: List<RoundView>, next: Text? }

fn list(caller: SignedIn<Text>, request: Request, wanted: Wanted) -> RoundsView {
  database.read(request, state => page_for(state, access.viewer_for(caller), wanted))
}

pub fn page_for(state: State, viewer: Viewer, wanted: Wanted) -> RoundsView {
  page = access.round_ids(state, viewer, wanted.from, wanted.limit)
  RoundsView { rounds: page.items.map(id => view_for(state, viewer, id)), next: page.next }
}

fn show(caller: SignedIn<Text>, request: Request, round: Str) -> RoundView {
  database.read(request, state => view_for(state, access.viewer_for(caller), round))
}

pub fn view_for(state: State, viewer: Viewer, id: Str) -> RoundView {
  view_of(id, access.round(state, viewer, id))
}

fn close_early(agency: Staff<Text>, request: Request, round: Str) -> Response {
  database.write(request, agency, (state, tx) => {
    check_open(error.found(state.rounds.get(round)), tx.now)
    closing.close(edit state, edit tx, round)
    http.empty(202)
  })
}
