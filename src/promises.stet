// What must never happen to a member, in terms of just what the trio submitted and what they're
// shown. This is worded apart from workable.stet and pricing.stet, so it would notice a fault in
// their rules.
part of proposals

spec fn needs_care(family: Family, slot: Int) -> Bool {
  any child in family.children { is_within(child.hours, slot) }
}

spec fn BlockView.includes(self, slot: Int) -> Bool {
  slot / 96 == Int(@day) and @from.quarter <= slot % 96 < @to.quarter
}

// A family isn't billed for an hour that its children don't need, or for more than it can afford.
// Rounding adds under two cents.
spec fn FamilyView.is_fair_to(self, family: Family, shared_hours: HourCount, nanny: Nanny) -> Bool {
  needed = range_list(0, 672).count(slot => needs_care(family, slot))
  @solo_hours.units + shared_hours.units == 25 * needed
    and 200 * (@weekly_cost.units - 2)
      < 2 * @solo_hours.units * nanny.solo_rate.units + shared_hours.units * nanny.shared_rate.units
    and @solo_cost.units + @shared_cost.units == @weekly_cost.units
    and 0 <= @weekly_cost <= family.weekly_budget
}

// The nanny isn't underpaid or overworked, and no money goes missing on its way to her.
spec fn ProposalView.is_fair_to(self, nanny: Nanny) -> Bool {
  solo_hours = @host.solo_hours.units + @guest.solo_hours.units
  @nanny.weekly_pay.units == @host.weekly_cost.units + @guest.weekly_cost.units
    and @nanny.weekly_pay >= nanny.min_weekly_pay
    and 100 * @nanny.weekly_pay.units
      >= solo_hours * nanny.solo_rate.units + @shared_hours.units * nanny.shared_rate.units
    and @nanny.weekly_hours.units <= 100 * nanny.max_weekly_hours
}

// No child is left without care, and the nanny is never expected when she can't come, or with more
// children than she takes.
spec fn ProposalView.is_safe_at(
  self,
  slot: Int,
  host: Family,
  guest: Family,
  nanny: Nanny,
) -> Bool {
  (not needs_care(host, slot)
      or any block in @schedule { block.includes(slot) and block.host_children > 0 })
    and (not needs_care(guest, slot)
      or any block in @schedule { block.includes(slot) and block.guest_children > 0 })
    and every block in @schedule {
      if block.includes(slot) {
        is_within(nanny.available, slot)
          and block.host_children + block.guest_children <= nanny.max_children
      }
    }
}

// The week repeats, so slot 672 is the next Monday's first.
spec fn ProposalView.has_work_at(self, slot: Int) -> Bool {
  any block in @schedule { block.includes(slot % 672) }
}

// The schedule never keeps the nanny for more than her daily limit, in one day or at one go.
spec fn ProposalView.lets_her_rest(self, nanny: Nanny) -> Bool {
  limit = 4 * nanny.max_daily_hours
  every day in 0..7 {
    range_list(96 * day, 96 * (day + 1)).count(slot => @has_work_at(slot)) <= limit
  }
    and every from in 0..672 {
      every to: Int {
        if every slot in from..to { @has_work_at(slot) } {
          to - from <= limit or nanny.max_daily_hours == 24
        }
      }
    }
}

spec fn ProposalView.harms_nobody(self, state: State, round: Str) -> Bool {
  (host, guest, nanny) = state.terms_of(round, @trio()) else return false
  @host.is_fair_to(host, @shared_hours, nanny)
    and @guest.is_fair_to(guest, @shared_hours, nanny)
    and @is_fair_to(nanny)
    and @lets_her_rest(nanny)
    and every slot in 0..672 { @is_safe_at(slot, host, guest, nanny) }
}

// A member or the agency is only shown a view that `is_saved_in` the State.
pub proof fn what_is_shown_harms_nobody(view: ProposalView, state: State, round: Str) {
  require state.is_valid(), view.is_saved_in(state, round)
  claim view.harms_nobody(state, round)

  if state.proposals.row((round, view.nanny.id)) is some(saved)
      and state.terms_of(round, view.trio()) is some((host, guest, nanny)) {
    costs_are_fair(view, saved, host, guest, nanny)
    schedule_lets_her_rest(view, saved, host, guest, nanny)
    prove every slot in 0..672 { view.is_safe_at(slot, host, guest, nanny) } by {
      schedule_is_safe(view, saved, host, guest, nanny, slot)
    }
  }
}

spec fn differ_only_in_budget(one: Submission?, other: Submission?) -> Bool {
  match (one, other) {
    (some(:family(first)), some(:family(second))) => second
      == Family { ..first, weekly_budget: second.weekly_budget }
    else => one == other
  }
}

// Whatever the families' budgets are, the same three members get the same host and the same costs.
// So a proposal says no more of a budget than that it was enough.
pub proof fn a_budget_only_says_yes_or_no(
  view: ProposalView,
  state: State,
  other_view: ProposalView,
  other_state: State,
  round: Str,
) {
  require state.is_valid(), view.is_saved_in(state, round)
  require other_state.is_valid(), other_view.is_saved_in(other_state, round)
  require every id: Text {
    differ_only_in_budget(state.submitted(round, id), other_state.submitted(round, id))
  }

  require every id in [view.nanny.id, view.host.id, view.guest.id] {
    other_view.trio().includes(id)
  }

  claim view.trio() == other_view.trio()
  claim view.host.weekly_cost == other_view.host.weekly_cost
  claim view.guest.weekly_cost == other_view.guest.weekly_cost

  if state.proposals.row((round, view.nanny.id))?.offer is some(offer)
      and other_state.proposals.row((round, other_view.nanny.id))?.offer is some(other)
      and state.terms_of(round, view.trio()) is some((host, guest, nanny))
      and other_state.terms_of(round, other_view.trio())
        is some((other_host, other_guest, other_nanny)) {
    prove offer.is_workable_for(host, guest, nanny)
    prove other.is_workable_for(other_host, other_guest, other_nanny)
    prove differ_only_in_budget(
      state.submitted(round, view.nanny.id),
      other_state.submitted(round, view.nanny.id),
    )
    prove differ_only_in_budget(
      state.submitted(round, view.host.id),
      other_state.submitted(round, view.host.id),
    )
    prove differ_only_in_budget(
      state.submitted(round, view.guest.id),
      other_state.submitted(round, view.guest.id),
    )
    prove view.nanny.id == other_view.nanny.id and nanny == other_nanny
    if view.host.id == other_view.host.id {
      costs_are_the_same(offer, host, guest, other, other_host, other_guest, nanny)
    } else {
      homes_are_not_swapped(offer, host, guest, other, other_host, other_guest, nanny)
    }
  }
}
