// The routes that show what came of a round. All three members of a trio see the same proposal,
// which has nothing of anyone's rankings, budget or limits.
import error
import json { Json }
import server/http { Request, SignedIn, Staff }
import server/verbs { Verbs }
import ./access
import ./matching { Proposal }
import ./pricing { Share }
import ./schedule { Block }
import ./state { database, State }
import ./submission { Money }
import ./week { Day, TimeOfDay }

pub fn add_routes(edit router: http.Router<Text>) {
  router.read("GET /rounds/:round/proposal", show_own)
  router.read("GET /rounds/:round/proposals", list)
}

type HourCount = Decimal(2)

data NannyView { id: Text, name: Text, weekly_hours: HourCount, weekly_pay: Money }

data FamilyView {
  id: Text,
  name: Text,
  solo_hours: HourCount,
  solo_cost: Money,
  shared_cost: Money,
  weekly_cost: Money,
}

data BlockView { day: Day, from: TimeOfDay, to: TimeOfDay, host_children: Int, guest_children: Int }

data ProposalView {
  nanny: NannyView,
  host: FamilyView,
  guest: FamilyView,
  shared_hours: HourCount,
  schedule: List<BlockView>,
}

type Status = pending | proposed | unplaced | dissolved
data Outcome is Json { status: Status, proposal: ProposalView? = none }

fn show_own(caller: SignedIn<Text>, request: Request, round: Str) -> Outcome {
  database.read(request, state => {
    viewer = access.viewer_for(caller)
    if access.own_party(state, viewer, round).has_lost_trio {
      return Outcome { status: :dissolved }
    }

    if access.round(state, viewer, round).stage is not :matched(_) {
      return Outcome { status: :pending }
    }

    proposal = access.own_proposal(state, viewer, round) else return Outcome { status: :unplaced }
    Outcome { status: :proposed, proposal: view_of(state, round, proposal) }
  })
}

data PartyName { id: Text, name: Text }
data Report is Json { is_fairest: Bool, proposals: List<ProposalView>, unplaced: List<PartyName> }

fn list(_: Staff<Text>, request: Request, round: Str) -> Report {
  database.read(request, state => {
    :matched(is_fairest) = error.found(state.rounds.get(round)).stage
      else fail error.conflict("The round hasn't been matched yet.", code: "pending")
    unplaced = state.parties.all().under(round).to_list().filter_map(((key, party)) => {
      if state.proposals.count_by(it => it.party, key) > 0 { return none }
      PartyName { id: key.1, name: party.name }
    })

    proposals = state.proposals.all().under(round).values()
    Report {
      is_fairest,
      proposals: proposals.map(proposal => view_of(state, round, proposal)),
      unplaced,
    }
  })
}

fn view_of(state: State, round: Str, proposal: Proposal) -> ProposalView {
  claim result.host.id == proposal.offer.trio.host and result.guest.id == proposal.offer.trio.guest
  claim result.host.weekly_cost == proposal.offer.quote.price.host.total
  claim result.guest.weekly_cost == proposal.offer.quote.price.guest.total
  claim result.nanny.weekly_pay == proposal.offer.quote.price.nanny_pay

  (trio, usage, price) =
    (proposal.offer.trio, proposal.offer.quote.usage, proposal.offer.quote.price)
  ProposalView {
    nanny: NannyView {
      id: trio.nanny,
      name: name_of(state, round, trio.nanny),
      weekly_hours: in_hours(usage.host_only + usage.guest_only + usage.shared),
      weekly_pay: price.nanny_pay,
    },
    host: family_view(trio.host, name_of(state, round, trio.host), usage.host_only, price.host),
    guest: family_view(
      trio.guest,
      name_of(state, round, trio.guest),
      usage.guest_only,
      price.guest,
    ),
    shared_hours: in_hours(usage.shared),
    schedule: proposal.schedule.map(block_view),
  }
}

fn family_view(id: Str, name: Str, solo_quarters: Int, share: Share) -> FamilyView {
  FamilyView {
    id,
    name,
    solo_hours: in_hours(solo_quarters),
    solo_cost: share.solo_cost,
    shared_cost: share.shared_cost,
    weekly_cost: share.total,
  }
}

fn block_view(block: Block) -> BlockView {
  Block { span, host_children, guest_children } = block
  BlockView { day: span.day, from: span.from, to: span.to, host_children, guest_children }
}

fn in_hours(quarters: Int) -> HourCount { HourCount.units(25 * quarters) }

fn name_of(state: State, round: Str, id: Str) -> Text {
  state.parties.get((round, id))?.name else panic("a proposal's members are in its round")
}
