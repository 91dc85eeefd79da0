// Why a sound proposal harms nobody, and says no more of a budget than that it was enough.
part of proposals

proof fn hours_add_up(family: Family, other: Family, until: Int) {
  require until >= 0
  decreases until
  claim range_list(0, until).count(slot => needs_care(family, slot))
    == range_list(0, until)
        .count(slot => children_at(family, slot) > 0 and children_at(other, slot) == 0)
      + range_list(0, until)
        .count(slot => children_at(family, slot) > 0 and children_at(other, slot) > 0)

  if until > 0 { hours_add_up(family, other, until - 1) }
}

proof fn costs_are_fair(
  view: ProposalView,
  saved: Proposal,
  host: Family,
  guest: Family,
  nanny: Nanny,
) {
  require view.shows(saved), saved.offer.is_workable_for(host, guest, nanny)
  claim view.host.is_fair_to(host, view.shared_hours, nanny)
  claim view.guest.is_fair_to(guest, view.shared_hours, nanny)
  claim view.is_fair_to(nanny)

  hours_add_up(host, guest, 672)
  hours_add_up(guest, host, 672)
  prove workable.quarters_worked(host, guest, 0, 672)
    == workable.solo_quarters(host, guest)
      + workable.solo_quarters(guest, host)
      + workable.shared_quarters(host, guest)
}

proof fn schedule_is_safe(
  view: ProposalView,
  saved: Proposal,
  host: Family,
  guest: Family,
  nanny: Nanny,
  slot: Int,
) {
  require view.shows(saved), saved.is_sound_for(host, guest, nanny), 0 <= slot < 672
  claim view.is_safe_at(slot, host, guest, nanny)

  prove needs_care(host, slot) == (children_at(host, slot) > 0)
  prove needs_care(guest, slot) == (children_at(guest, slot) > 0)
  prove workable.is_safe_at(host, guest, nanny, slot)
  prove every i, block in saved.schedule {
    view.schedule[i].includes(slot) == workable.is_during(block.span, slot)
  }
}

proof fn schedule_lets_her_rest(
  view: ProposalView,
  saved: Proposal,
  host: Family,
  guest: Family,
  nanny: Nanny,
) {
  require view.shows(saved), saved.is_sound_for(host, guest, nanny)
  claim view.lets_her_rest(nanny)

  prove every slot in 0..672 {
    view.has_work_at(slot) == (children_at(host, slot) > 0 or children_at(guest, slot) > 0)
  } by {
    prove every i, block in saved.schedule {
      view.schedule[i].includes(slot) == workable.is_during(block.span, slot)
    }
  }

  spec limit = 4 * nanny.max_daily_hours
  prove every from in 0..672 {
    every to: Int {
      if to - from > limit and every slot in from..to { view.has_work_at(slot) } {
        workable.is_unbroken(host, guest, from, from + limit + 1)
      }
    }
  }
}

spec fn is_alike(one: Family, other: Family) -> Bool {
  one.children == other.children
    and one.hosting == other.hosting
    and one.pets == other.pets
    and one.avoids_pets == other.avoids_pets
}

proof fn homes_are_not_swapped(
  offer: Offer,
  host: Family,
  guest: Family,
  swapped: Offer,
  new_host: Family,
  new_guest: Family,
  nanny: Nanny,
) {
  require offer.is_workable_for(host, guest, nanny),
    swapped.is_workable_for(new_host, new_guest, nanny)
  require offer.trio.host == swapped.trio.guest, offer.trio.guest == swapped.trio.host
  claim not (is_alike(host, new_guest) and is_alike(guest, new_host))
}

proof fn costs_are_the_same(
  offer: Offer,
  host: Family,
  guest: Family,
  other: Offer,
  other_host: Family,
  other_guest: Family,
  nanny: Nanny,
) {
  require offer.quote.is_for(host, guest, nanny), other.quote.is_for(other_host, other_guest, nanny)
  require is_alike(host, other_host), is_alike(guest, other_guest)
  claim offer.quote.price == other.quote.price
}
