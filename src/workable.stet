// What a workable trio is, in terms of just what its members submitted. quotes.stet and pool.stet
// are proved against this, so it's written to be read, and none of it runs. It takes only types
// from the code: a function or a constant that both used could be wrong in both.
import ./pricing { Price }
import ./submission { Family, Nanny, Submission }
import ./week { Span }

pub spec fn family_in(submission: Submission?) -> Family? {
  if submission is some(:family(family)) { family } else { none }
}

pub spec fn nanny_in(submission: Submission?) -> Nanny? {
  if submission is some(:nanny(nanny)) { nanny } else { none }
}

// Slots number the week's quarter hours from 00:00 on Monday, 96 to a day and 672 in all.
pub spec fn is_during(span: Span, slot: Int) -> Bool {
  slot >= 0 and slot / 96 == Int(span.day) and span.from.quarter <= slot % 96 < span.to.quarter
}

pub spec fn is_within(hours: [Span], slot: Int) -> Bool {
  any span in hours { is_during(span, slot) }
}

pub spec fn children_at(family: Family, slot: Int) -> Int {
  family.children.count(child => is_within(child.hours, slot))
}

pub spec fn infants_at(family: Family, slot: Int) -> Int {
  family.children.count(child => child.age_months < 24 and is_within(child.hours, slot))
}

pub spec fn have_listed_each_other(
  host_id: Str,
  host: Family,
  guest_id: Str,
  guest: Family,
  nanny_id: Str,
  nanny: Nanny,
) -> Bool {
  host_id != guest_id
    and host.ranked_families.has(guest_id)
    and host.ranked_nannies.has(nanny_id)
    and guest.ranked_families.has(host_id)
    and guest.ranked_nannies.has(nanny_id)
    and nanny.ranked_families.has(host_id)
    and nanny.ranked_families.has(guest_id)
}

pub spec fn home_suits_everyone(host: Family, guest: Family, nanny: Nanny) -> Bool {
  host.hosting is not :guest_only and guest.hosting is not :host_only and every pet in host.pets {
    not guest.avoids_pets.has(pet) and not nanny.avoids_pets.has(pet)
  }
}

// If both homes suit, the lower id hosts. The guest pays any odd cent, so a free choice of home
// would let a budget move it.
pub spec fn is_first_in_line(
  host_id: Str,
  host: Family,
  guest_id: Str,
  guest: Family,
  nanny: Nanny,
) -> Bool {
  host_id < guest_id or not home_suits_everyone(guest, host, nanny)
}

pub spec fn ages_suit(family: Family, other: Family, nanny: Nanny) -> Bool {
  every child in family.children {
    nanny.ages.min_months <= child.age_months <= nanny.ages.max_months
      and other.companion_ages.min_months <= child.age_months <= other.companion_ages.max_months
  }
}

pub spec fn is_safe_at(host: Family, guest: Family, nanny: Nanny, slot: Int) -> Bool {
  children = children_at(host, slot) + children_at(guest, slot)
  children <= nanny.max_children
    and infants_at(host, slot) + infants_at(guest, slot) <= nanny.max_infants
    and (children == 0 or is_within(nanny.available, slot))
}

pub spec fn quarters_worked(host: Family, guest: Family, from: Int, to: Int) -> Int {
  range_list(from, to).count(slot => children_at(host, slot) > 0 or children_at(guest, slot) > 0)
}

pub spec fn solo_quarters(family: Family, other: Family) -> Int {
  range_list(0, 672).count(slot => children_at(family, slot) > 0 and children_at(other, slot) == 0)
}

pub spec fn shared_quarters(host: Family, guest: Family) -> Int {
  range_list(0, 672).count(slot => children_at(host, slot) > 0 and children_at(guest, slot) > 0)
}

// Whether the nanny has a child in every one of these slots. The week repeats, so slot 672 is the
// next Monday's first.
pub spec fn is_unbroken(host: Family, guest: Family, from: Int, to: Int) -> Bool {
  every slot in from..to {
    children_at(host, slot % 672) > 0 or children_at(guest, slot % 672) > 0
  }
}

pub spec fn has_stretch_over(host: Family, guest: Family, quarters: Int) -> Bool {
  any from in 0..672 { is_unbroken(host, guest, from, from + quarters + 1) }
}

pub spec fn limits_hold_all_week(host: Family, guest: Family, nanny: Nanny) -> Bool {
  every slot in 0..672 { is_safe_at(host, guest, nanny, slot) }
    and hours_are_within_limits(host, guest, nanny)
}

// workload.stet has these limits too, for any week of work, since a nanny's accepted shares don't
// come from one pair of families. They're written out here so that this file calls none of the
// code's modules, and `limits_agree` in quotes.stet proves that the two say the same.
pub spec fn hours_are_within_limits(host: Family, guest: Family, nanny: Nanny) -> Bool {
  every day in 0..7 {
    quarters_worked(host, guest, 96 * day, 96 * (day + 1)) <= 4 * nanny.max_daily_hours
  }
    and (nanny.max_daily_hours == 24
      or not has_stretch_over(host, guest, 4 * nanny.max_daily_hours))
    and quarters_worked(host, guest, 0, 672) <= 4 * nanny.max_weekly_hours
}

// Every condition but the rankings and the money.
pub spec fn can_share(host: Family, guest: Family, nanny: Nanny) -> Bool {
  home_suits_everyone(host, guest, nanny)
    and ages_suit(host, guest, nanny)
    and ages_suit(guest, host, nanny)
    and limits_hold_all_week(host, guest, nanny)
    and shared_quarters(host, guest) > 0
}

pub spec fn is_affordable(price: Price, host: Family, guest: Family, nanny: Nanny) -> Bool {
  price.host.total <= host.weekly_budget
    and price.guest.total <= guest.weekly_budget
    and price.nanny_pay >= nanny.min_weekly_pay
}
