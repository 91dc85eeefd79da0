// What a workable trio is, in terms of just what its members submitted. quotes.stet and pool.stet
// are proved against this, so it's written to be read, and none of it runs.
import ./pricing { Price }
import ./submission { Family, Nanny }
import ./week { Day, quarters_per_day, slots_per_week }

pub spec fn have_listed_each_other(
  host_id: Str,
  host: Family,
  guest_id: Str,
  guest: Family,
  nanny_id: Str,
  nanny: Nanny,
) -> Bool {
  host_id != guest_id
    and host.ranked_families.has(guest_id)
    and host.ranked_nannies.has(nanny_id)
    and guest.ranked_families.has(host_id)
    and guest.ranked_nannies.has(nanny_id)
    and nanny.ranked_families.has(host_id)
    and nanny.ranked_families.has(guest_id)
}

pub spec fn home_suits_everyone(host: Family, guest: Family, nanny: Nanny) -> Bool {
  host.hosting is not :guest_only and guest.hosting is not :host_only and every pet in host.pets {
    not guest.avoids_pets.has(pet) and not nanny.avoids_pets.has(pet)
  }
}

pub spec fn ages_suit(family: Family, other: Family, nanny: Nanny) -> Bool {
  every child in family.children {
    nanny.ages.min_months <= child.age_months <= nanny.ages.max_months
      and other.companion_ages.min_months <= child.age_months <= other.companion_ages.max_months
  }
}

pub spec fn is_safe_at(host: Family, guest: Family, nanny: Nanny, slot: Int) -> Bool {
  children = host.children_at(slot) + guest.children_at(slot)
  children <= nanny.max_children
    and host.infants_at(slot) + guest.infants_at(slot) <= nanny.max_infants
    and (children == 0 or week.covers(nanny.available, slot))
}

pub spec fn quarters_worked(host: Family, guest: Family, from: Int, to: Int) -> Int {
  range_list(from, to).count(slot => host.children_at(slot) > 0 or guest.children_at(slot) > 0)
}

pub spec fn solo_quarters(family: Family, other: Family) -> Int {
  range_list(0, slots_per_week)
    .count(slot => family.children_at(slot) > 0 and other.children_at(slot) == 0)
}

pub spec fn shared_quarters(host: Family, guest: Family) -> Int {
  range_list(0, slots_per_week)
    .count(slot => host.children_at(slot) > 0 and guest.children_at(slot) > 0)
}

pub spec fn limits_hold_all_week(host: Family, guest: Family, nanny: Nanny) -> Bool {
  every slot in 0..slots_per_week { is_safe_at(host, guest, nanny, slot) }
    and every day in 0..7 {
      quarters_worked(host, guest, day * quarters_per_day, (day + 1) * quarters_per_day)
        <= 4 * nanny.max_daily_hours
    }
    and quarters_worked(host, guest, 0, slots_per_week) <= 4 * nanny.max_weekly_hours
}

// Every condition but the rankings and the money.
pub spec fn can_share(host: Family, guest: Family, nanny: Nanny) -> Bool {
  home_suits_everyone(host, guest, nanny)
    and ages_suit(host, guest, nanny)
    and ages_suit(guest, host, nanny)
    and limits_hold_all_week(host, guest, nanny)
    and shared_quarters(host, guest) > 0
}

pub spec fn is_affordable(price: Price, host: Family, guest: Family, nanny: Nanny) -> Bool {
  price.host.total <= host.weekly_budget
    and price.guest.total <= guest.weekly_budget
    and price.nanny_pay >= nanny.min_weekly_pay
}
