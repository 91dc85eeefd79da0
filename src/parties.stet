// The routes for a round's roster. The agency enrolls those whom it has introduced.
import error
import json { Json }
import server/http { Created, Reply, Request, Response, SignedIn, Staff }
import server/verbs { Verbs }
import ./access { Viewer }
import ./rounds
import ./state { database, Party, State }
import ./submission { Role }

pub fn add_routes(edit router: http.Router<Text>) {
  router.write("POST /rounds/:round/parties", enroll)
  router.read("GET /rounds/:round/parties", list)
  router.write("DELETE /rounds/:round/parties/:party", remove)
}

data NewParty is Json { name: Text, role: Role }
pub data PartyView is Json { id: Text, name: Text, role: Role }
pub data RosterView is Json { parties: List<PartyView> }

fn enroll(agency: Staff<Text>, request: Request, round: Str, new: NewParty) -> Response {
  database.write(request, agency, (state, tx) => {
    rounds.check_open(error.found(state.rounds.get(round)), tx.now)

    // No name is verified here, and `by_name` would skip an address that hasn't been.
    member = error.check_field("name", tx.members.any_by_name(new.name), "must be a member's name")
    if state.parties.has((round, member.id)) {
      fail error.conflict("They're already in this round.", code: "enrolled")
    }

    state.parties.insert((round, member.id), Party { name: member.name, role: new.role })
    Created(PartyView { id: member.id, name: member.name, role: new.role }).respond()
  })
}

fn list(caller: SignedIn<Text>, request: Request, round: Str) -> RosterView {
  database.read(request, state => roster_for(state, access.viewer_for(caller), round))
}

pub fn roster_for(state: State, viewer: Viewer, round: Str) -> RosterView {
  _ = access.round(state, viewer, round)
  rows = state.parties.all().under(round).to_list()
  RosterView {
    parties: rows.map((((_, id), party)) => PartyView { id, name: party.name, role: party.role }),
  }
}

fn remove(agency: Staff<Text>, request: Request, round: Str, party: Str) -> Response {
  database.write(request, agency, (state, tx) => {
    take_out(edit state, tx.now, round, party)
    http.empty(204)
  })
}

pub fn take_out(edit state: State, now: Moment, round: Str, party: Str) {
  _ = error.found(state.parties.get((round, party)))
  rounds.check_open(error.found(state.rounds.get(round)), now)
  state.remove_party(round, party)
}
