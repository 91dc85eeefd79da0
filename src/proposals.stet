// The routes that show what came of a round. All three members of a trio see the same proposal,
// which has nothing of anyone's rankings, budget or limits.
part shown, promises, proofs/promises

import error
import json { Json }
import server/http { Request, SignedIn, Staff }
import server/verbs { Verbs }
import ./access { Viewer }
import ./matching { Proposal }
import ./pool { Offer, Trio }
import ./pricing { Share }
import ./schedule { Block }
import ./state { database, Party, State }
import ./submission { Family, Money, Nanny, Submission }
import ./week { Day, TimeOfDay }
import ./workable { children_at, is_within }

pub fn add_routes(edit router: http.Router<Text>) {
  router.read("GET /rounds/:round/proposal", show_own)
  router.read("GET /rounds/:round/proposals", list)
}

pub type HourCount = Decimal(2)

pub data NannyView { id: Text, name: Text, weekly_hours: HourCount, weekly_pay: Money }

pub data FamilyView {
  id: Text,
  name: Text,
  solo_hours: HourCount,
  solo_cost: Money,
  shared_cost: Money,
  weekly_cost: Money,
}

pub data BlockView {
  day: Day,
  from: TimeOfDay,
  to: TimeOfDay,
  host_children: Int,
  guest_children: Int,
}

pub data ProposalView {
  nanny: NannyView,
  host: FamilyView,
  guest: FamilyView,
  shared_hours: HourCount,
  schedule: List<BlockView>,
  accepted: List<Text>,  // ids, in the order nanny, host, guest
}

pub type Status = pending | proposed | confirmed | unplaced | dissolved
pub data Outcome is Json { status: Status, proposal: ProposalView? = none }

fn show_own(caller: SignedIn<Text>, request: Request, round: Str) -> Outcome {
  database.read(request, state => outcome_for(state, access.viewer_for(caller), round))
}

pub fn outcome_for(state: State, viewer: Viewer, round: Str) -> Outcome {
  spec id = viewer.id()
  claim fails == (state.parties.row((round, id)) is none or state.rounds.row(round) is none)
  claim if succeeds and state.is_valid() { result.status == status_of(state, round, id) }
  claim if succeeds {
    (result.proposal is not none) == (result.status is :proposed | :confirmed)
  }

  claim if succeeds and state.is_valid() and result.proposal is some(view) {
    view.trio().includes(id) and view.is_saved_in(state, round)
  }

  stage = access.round(state, viewer, round).stage
  if access.own_party(state, viewer, round).has_lost_trio { return Outcome { status: :dissolved } }
  if stage is not :matched(_) { return Outcome { status: :pending } }
  proposal = access.own_proposal(state, viewer, round) else return Outcome { status: :unplaced }
  view = view_of(state, round, proposal)
  Outcome { status: if view.accepted.size == 3 { :confirmed } else { :proposed }, proposal: view }
}

pub data PartyName { id: Text, name: Text }

pub data Report is Json {
  is_fairest: Bool,
  proposals: List<ProposalView>,
  unplaced: List<PartyName>,
}

fn list(_: Staff<Text>, request: Request, round: Str) -> Report {
  database.read(request, state => report_on(state, round))
}

pub fn report_on(state: State, round: Str) -> Report {
  claim succeeds == state.is_matched(round)
  claim if succeeds {
    state.rounds.row(round)?.stage == :matched(result.is_fairest)
  }

  claim if succeeds and state.is_valid() {
    are_all_proposals(result.proposals, state, round)
      and are_all_unplaced(result.unplaced, state, round)
  }

  :matched(is_fairest) = error.found(state.rounds.get(round)).stage
    else fail error.conflict("The round hasn't been matched yet.", code: "pending")
  Report { is_fairest, proposals: views_in(state, round), unplaced: unplaced_in(state, round) }
}

fn views_in(state: State, round: Str) -> List<ProposalView> {
  claim if state.is_valid() { are_all_proposals(result, state, round) }

  rows = state.proposals.all().under(round).to_list()
  prove every (key, proposal) in rows {
    key.0 == round and state.proposals.row((round, key.1)) == proposal
  }

  prove if state.is_valid() {
    every (key, proposal) in rows { proposal.offer.trio.nanny == key.1 }
  }

  rows.map(((_, proposal)) => view_of(state, round, proposal))
}

fn unplaced_in(state: State, round: Str) -> List<PartyName> {
  claim are_all_unplaced(result, state, round)

  rows = state.parties.all().under(round).to_list()
  prove every (key, party) in rows {
    key.0 == round and state.parties.row((round, key.1)) == party
  }

  prove every id: Text {
    if state.parties.row((round, id)) is not none {
      any (key, _) in rows { key.1 == id }
    }
  }

  rows
    .filter(((key, _)) => state.proposal_of(round, key.1) is none)
    .map(((key, party)) => PartyName { id: key.1, name: party.name })
}

fn view_of(state: State, round: Str, proposal: Proposal) -> ProposalView {
  claim result.shows(proposal) and result.has_names_from(state, round)
  claim result.has_answers_from(state, round)

  (trio, usage, price) =
    (proposal.offer.trio, proposal.offer.quote.usage, proposal.offer.quote.price)
  ProposalView {
    nanny: NannyView {
      id: trio.nanny,
      name: party_of(state, round, trio.nanny).name,
      weekly_hours: in_hours(usage.host_only + usage.guest_only + usage.shared),
      weekly_pay: price.nanny_pay,
    },
    host: family_view(
      trio.host,
      party_of(state, round, trio.host).name,
      usage.host_only,
      price.host,
    ),
    guest: family_view(
      trio.guest,
      party_of(state, round, trio.guest).name,
      usage.guest_only,
      price.guest,
    ),
    shared_hours: in_hours(usage.shared),
    schedule: proposal.schedule.map(block_view),
    accepted: trio.members().filter(id => party_of(state, round, id).has_accepted),
  }
}

fn family_view(id: Str, name: Str, solo_quarters: Int, share: Share) -> FamilyView {
  FamilyView {
    id,
    name,
    solo_hours: in_hours(solo_quarters),
    solo_cost: share.solo_cost,
    shared_cost: share.shared_cost,
    weekly_cost: share.total,
  }
}

fn block_view(block: Block) -> BlockView {
  Block { span, host_children, guest_children } = block
  BlockView { day: span.day, from: span.from, to: span.to, host_children, guest_children }
}

fn in_hours(quarters: Int) -> HourCount { HourCount.units(25 * quarters) }

fn party_of(state: State, round: Str, id: Str) -> Party {
  state.parties.get((round, id)) else panic("a proposal's members are in its round")
}
