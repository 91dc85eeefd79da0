// The routes for rounds.
import codec
import error
import json { Json }
import server/http { Created, Reply, Request, Response, Staff }
import server/verbs { Verbs }
import ./state { database, Round, RoundName }

pub fn add_routes(edit router: http.Router<Text>) { router.write("POST /rounds", open) }

data NewRound is Json { name: RoundName, closes_at: Moment }
data RoundView is Json { id: Text, name: Text, closes_at: Moment }

fn open(agency: Staff<Text>, request: Request, new: NewRound) -> Response {
  // An id from `tx.new_id()` would show how many changes have been saved, sealed ones included.
  id = codec.hex(Random.bytes(16))
  database.write(request, agency, (state, tx) => {
    error.check(tx.now < new.closes_at, "closes_at must be in the future")
    state.rounds.insert(id, Round { name: new.name, closes_at: new.closes_at })
    Created(RoundView { id, name: new.name, closes_at: new.closes_at }).respond()
  })
}
