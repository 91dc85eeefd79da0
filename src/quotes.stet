// Whether two families and a nanny can share, and what it would cost them.
import ./pricing { Price, Usage }
import ./submission { Family, Nanny }
import ./week { slots_per_week }
import ./workable
import ./workload

// A family with its needs worked out for each slot, since it's tried in many trios.
pub type Household { pub readonly family: Family, children: List<Int>, infants: List<Int> }
  claim @children.size == slots_per_week and @infants.size == slots_per_week
  claim every slot in 0..slots_per_week {
    @children[slot] == workable.children_at(@family, slot)
      and @infants[slot] == workable.infants_at(@family, slot)
  }

pub fn Household.new(family: Family) -> Household {
  claim result.family == family

  Household {
    family,
    children: List.filled_by(slots_per_week, slot => family.children_at(slot)),
    infants: List.filled_by(slots_per_week, slot => family.infants_at(slot)),
  }
}

// The same for a nanny.
pub type Carer { pub readonly nanny: Nanny, is_free: List<Bool> }
  claim @is_free.size == slots_per_week
  claim every slot in 0..slots_per_week {
    @is_free[slot] == workable.is_within(@nanny.available, slot)
  }

pub fn Carer.new(nanny: Nanny) -> Carer {
  claim result.nanny == nanny

  Carer {
    nanny,
    is_free: List.filled_by(slots_per_week, slot => week.covers(nanny.available, slot)),
  }
}

pub data Quote { usage: Usage, price: Price }

// Whether the quote has these families' hours, at this nanny's rates.
pub spec fn Quote.is_for(self, host: Family, guest: Family, nanny: Nanny) -> Bool {
  @usage.host_only == workable.solo_quarters(host, guest)
    and @usage.guest_only == workable.solo_quarters(guest, host)
    and @usage.shared == workable.shared_quarters(host, guest)
    and pricing.is_price_for(@price, @usage, nanny.solo_rate, nanny.shared_rate)
}

pub fn quote(host: Household, guest: Household, carer: Carer) -> Quote {
  claim result.is_for(host.family, guest.family, carer.nanny)

  var host_only = 0, guest_only = 0, shared = 0
  for slot in 0..slots_per_week {
    (has_host, has_guest) = (host.children[slot] > 0, guest.children[slot] > 0)
    if has_host and has_guest {
      shared += 1
    } else if has_host {
      host_only += 1
    } else if has_guest {
      guest_only += 1
    }
  }

  usage = Usage { host_only, guest_only, shared }
  Quote { usage, price: pricing.price_of(usage, carer.nanny.solo_rate, carer.nanny.shared_rate) }
}

// Returns the quote if these three meet all of each other's conditions, whatever their rankings.
pub fn assess(host: Household, guest: Household, carer: Carer) -> Quote? {
  claim if result is some(offer) {
    offer.is_for(host.family, guest.family, carer.nanny)
      and workable.can_share(host.family, guest.family, carer.nanny)
      and workable.is_affordable(offer.price, host.family, guest.family, carer.nanny)
  }

  claim if result is none and workable.can_share(host.family, guest.family, carer.nanny) {
    every offer: Quote {
      if offer.is_for(host.family, guest.family, carer.nanny) {
        not workable.is_affordable(offer.price, host.family, guest.family, carer.nanny)
      }
    }
  }

  nanny = carer.nanny
  is_compatible = can_host(host.family, guest.family, nanny)
    and accepts_children(host.family, guest.family, nanny)
    and accepts_children(guest.family, host.family, nanny)
    and can_cover(host, guest, carer)
    and is_within_hours(host, guest, nanny)
  if not is_compatible { return none }

  offer = quote(host, guest, carer)
  is_acceptable = offer.usage.shared > 0
    and offer.price.host.total <= host.family.weekly_budget
    and offer.price.guest.total <= guest.family.weekly_budget
    and offer.price.nanny_pay >= nanny.min_weekly_pay
  if is_acceptable { offer } else { none }
}

pub fn can_host(host: Family, guest: Family, nanny: Nanny) -> Bool {
  claim result == workable.home_suits_everyone(host, guest, nanny)

  host.hosting is :host_only | :either
    and guest.hosting is :guest_only | :either
    and not host.pets.any(pet => guest.avoids_pets.has(pet) or nanny.avoids_pets.has(pet))
}

fn accepts_children(family: Family, other: Family, nanny: Nanny) -> Bool {
  claim result == workable.ages_suit(family, other, nanny)

  family.children.all(child => nanny.ages.includes(child) and other.companion_ages.includes(child))
}

fn can_cover(host: Household, guest: Household, carer: Carer) -> Bool {
  claim result == every slot in 0..slots_per_week {
    workable.is_safe_at(host.family, guest.family, carer.nanny, slot)
  }

  for slot in 0..slots_per_week {
    children = host.children[slot] + guest.children[slot]
    if children > 0 and not carer.is_free[slot] { return false }
    if children > carer.nanny.max_children { return false }
    if host.infants[slot] + guest.infants[slot] > carer.nanny.max_infants { return false }
  }

  true
}

fn is_within_hours(host: Household, guest: Household, nanny: Nanny) -> Bool {
  claim result == workable.hours_are_within_limits(host.family, guest.family, nanny)

  is_working =
    List.filled_by(slots_per_week, slot => host.children[slot] > 0 or guest.children[slot] > 0)
  proof limits_agree(is_working, host.family, guest.family, nanny)
  workload.is_within_limits(is_working, nanny)
}

proof fn limits_agree(is_working: [Bool], host: Family, guest: Family, nanny: Nanny) {
  require every slot in 0..672 {
    workload.works_at(is_working, slot)
      == (workable.children_at(host, slot) > 0 or workable.children_at(guest, slot) > 0)
  }

  claim workload.respects_limits(is_working, nanny)
    == workable.hours_are_within_limits(host, guest, nanny)

  spec limit = 4 * nanny.max_daily_hours
  prove every from in 0..672 {
    workload.is_unbroken(is_working, from, from + limit + 1)
      == workable.is_unbroken(host, guest, from, from + limit + 1)
  }
}
