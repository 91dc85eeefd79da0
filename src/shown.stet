// What a member and the agency are to be shown. proposals.stet is proved against this, and none of
// it runs.
part of proposals

pub spec fn status_of(state: State, round: Str, id: Str) -> Status {
  if not state.is_matched(round) { return :pending }
  if is_confirmed(state, round, id) { return :confirmed }
  if state.has_trio(round, id) { return :proposed }
  if state.has_lost_trio(round, id) { :dissolved } else { :unplaced }
}

spec fn is_confirmed(state: State, round: Str, id: Str) -> Bool {
  any nanny: Text {
    state.proposals.row((round, nanny))?.offer.trio is some(trio)
      and trio.includes(id)
      and state.has_accepted(round, trio.nanny)
      and state.has_accepted(round, trio.host)
      and state.has_accepted(round, trio.guest)
  }
}

spec fn ProposalView.trio(self) -> Trio {
  Trio { nanny: @nanny.id, host: @host.id, guest: @guest.id }
}

// Hours are shown in hundredths.
spec fn are_quarters(hours: HourCount, quarters: Int) -> Bool { 4 * hours.units == 100 * quarters }

spec fn FamilyView.shows(self, solo_quarters: Int, share: Share) -> Bool {
  are_quarters(@solo_hours, solo_quarters)
    and @solo_cost == share.solo_cost
    and @shared_cost == share.shared_cost
    and @weekly_cost == share.total
}

spec fn BlockView.shows(self, block: Block) -> Bool {
  @day == block.span.day
    and @from == block.span.from
    and @to == block.span.to
    and @host_children == block.host_children
    and @guest_children == block.guest_children
}

// Every field but the names and the answers.
spec fn ProposalView.shows(self, proposal: Proposal) -> Bool {
  (usage, price) = (proposal.offer.quote.usage, proposal.offer.quote.price)
  @trio() == proposal.offer.trio
    and @host.shows(usage.host_only, price.host)
    and @guest.shows(usage.guest_only, price.guest)
    and are_quarters(@shared_hours, usage.shared)
    and are_quarters(@nanny.weekly_hours, usage.host_only + usage.guest_only + usage.shared)
    and @nanny.weekly_pay == price.nanny_pay
    and @schedule.size == proposal.schedule.size
    and every i, block in proposal.schedule { @schedule[i].shows(block) }
}

spec fn ProposalView.has_names_from(self, state: State, round: Str) -> Bool {
  state.parties.row((round, @nanny.id))?.name == @nanny.name
    and state.parties.row((round, @host.id))?.name == @host.name
    and state.parties.row((round, @guest.id))?.name == @guest.name
}

spec fn ProposalView.has_answers_from(self, state: State, round: Str) -> Bool {
  ids: List<Text> = [@nanny.id, @host.id, @guest.id]
  @accepted == ids.filter(id => state.has_accepted(round, id))
}

spec fn ProposalView.is_saved_in(self, state: State, round: Str) -> Bool {
  state.proposals.row((round, @nanny.id)) is some(saved)
    and @shows(saved)
    and @has_names_from(state, round)
    and @has_answers_from(state, round)
}

spec fn are_all_proposals(views: [ProposalView], state: State, round: Str) -> Bool {
  every view in views { view.is_saved_in(state, round) } and every nanny: Text {
    if state.proposals.row((round, nanny)) is some(saved) {
      any view in views { view.shows(saved) }
    }
  }
}

spec fn are_all_unplaced(listed: [PartyName], state: State, round: Str) -> Bool {
  every party in listed {
    state.parties.row((round, party.id))?.name == party.name and not state.has_trio(round, party.id)
  }
    and every id: Text {
      if state.parties.row((round, id)) is not none and not state.has_trio(round, id) {
        any party in listed { party.id == id }
      }
    }
}
