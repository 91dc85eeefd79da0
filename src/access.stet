// Who may see what. Handlers don't test the caller themselves.
import error
import server/http
import server/private_rows { Private, Reader }
import server/saved_state { Tx }
import server/store
import ./matching { Proposal }
import ./state { agency_role, Party, Round, State }
import ./submission { Role, Submission }

// Who is asking.
pub check Viewer { reader: Reader, is_agency: Bool }

pub fn viewer_for(caller: http.SignedIn<Text>) -> Viewer {
  claim result.id() == caller.id

  Viewer { reader: private_rows.read_as(caller.id), is_agency: caller.role >= agency_role }
}

// The same for whoever a change is made for.
pub fn writer_for(tx: Tx) -> Viewer {
  claim result.id() == tx.user_id

  Viewer { reader: private_rows.read_as(tx.user_id), is_agency: tx.role >= agency_role }
}

pub fn Viewer.id(self) -> Str { @reader.owner }

// A round is for the agency and its own parties. Anyone else gets 404, as if it didn't exist.
pub fn round(state: State, viewer: Viewer, id: Str) -> Round {
  may_see = viewer.is_agency or state.parties.has((id, viewer.reader.owner))
  error.found(if may_see { state.rounds.get(id) } else { none })
}

pub fn round_ids(state: State, viewer: Viewer, cursor: Str, limit: Int) -> store.Page<Text> {
  if viewer.is_agency { return state.rounds.all().page(cursor, limit, (id, _) => id) }
  state.parties
    .all_with_key(it => it.member, viewer.reader.owner)
    .page(cursor, limit, ((id, _), _) => id)
}

pub fn own_party(state: State, viewer: Viewer, round_id: Str) -> Party {
  error.found(state.parties.get((round_id, viewer.reader.owner)))
}

pub fn own_proposal(state: State, viewer: Viewer, round_id: Str) -> Proposal? {
  claim if result is some(proposal) { proposal.offer.trio.includes(viewer.id()) }

  state.proposal_of(round_id, viewer.id())
}

// The ids of the rounds whose proposals the viewer has accepted in this role.
pub fn accepted_rounds(state: State, viewer: Viewer, role: Role) -> List<Text> {
  claim every id: Text {
    result.has(id) == state.has_accepted_as(id, viewer.id(), role)
  }

  rows = state.parties.all_with_key(it => it.member, viewer.reader.owner).to_list()
  prove every (key, party) in rows { state.parties.row((key.0, viewer.id())) == party }
  prove every id: Text {
    if state.parties.row((id, viewer.id())) is not none {
      any (key, _) in rows { key.0 == id }
    }
  }

  rows.filter(((_, party)) => party.has_accepted and party.role == role).map(((key, _)) => key.0)
}

// The viewer's own submission. Being the agency makes no difference here.
pub fn own_submission(state: State, viewer: Viewer, round_id: Str) -> Submission? {
  claim result == state.submitted(round_id, viewer.id())

  stored = try state.submissions.get((round_id, viewer.reader.owner))
  try stored.read(viewer.reader)
}

// Opens all of a round's submissions so that they can be matched. package.stet lets only
// closing.stet call this.
pub fn unseal(state: State, round_id: Str) -> Map<Text, Submission> {
  require state.rounds.get(round_id)?.stage == :matching
  claim every id: Text { result.get(id) == state.submitted(round_id, id) }

  var opened = Map<Text, Submission>()
  keys = state.submissions.all().under(round_id).keys()
  prove every key in keys { key.0 == round_id }
  prove every id: Text {
    if state.submissions.row((round_id, id)) is not none { keys.has((round_id, id)) }
  }

  for done, key in keys {
    invariant every id: Text {
      opened.get(id)
        == if keys[..done].has((round_id, id)) { state.submitted(round_id, id) } else { none }
    }

    opened[key.1] = state.submissions.get(key)?.read(private_rows.read_as(key.1))
      else panic("a submission is under its owner's id")
  }

  opened
}
