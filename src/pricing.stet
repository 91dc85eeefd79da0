// What a week of care costs. Budgets are kept out of this on purpose: a price that bent to fit a
// budget would give that budget away.
import ./submission { HourlyRate, Money }
import ./week { quarters_per_hour, slots_per_week }

pub type Quarters = Int where 0 <= it <= slots_per_week

// How many quarter hours a week the nanny has just one family's children, or both families'.
pub data Usage { host_only: Quarters, guest_only: Quarters, shared: Quarters }

pub data Share { solo_cost: Money, shared_cost: Money, total: Money }
pub data Price { host: Share, guest: Share, nanny_pay: Money }

// Whether `amount` is the pay for this many quarter hours, rounded up to a cent.
spec fn is_pay_for(amount: Money, quarters: Int, rate: Money) -> Bool {
  4 * (amount.units - 1) < quarters * rate.units <= 4 * amount.units
}

// Each family pays for its own solo time and half of the shared time, with any odd cent going to
// the guest.
pub spec fn is_price_for(price: Price, usage: Usage, solo_rate: Money, shared_rate: Money) -> Bool {
  Price { host, guest, nanny_pay } = price
  shared_cents = host.shared_cost.units + guest.shared_cost.units
  is_pay_for(host.solo_cost, usage.host_only, solo_rate)
    and is_pay_for(guest.solo_cost, usage.guest_only, solo_rate)
    and 4 * (shared_cents - 1) < usage.shared * shared_rate.units <= 4 * shared_cents
    and 0 <= guest.shared_cost.units - host.shared_cost.units <= 1
    and host.total.units == host.solo_cost.units + host.shared_cost.units
    and guest.total.units == guest.solo_cost.units + guest.shared_cost.units
    and nanny_pay.units == host.total.units + guest.total.units
}

fn pay_for(quarters: Quarters, rate: HourlyRate) -> Money {
  Money.units((quarters * rate.units).ceil_div(quarters_per_hour))
}

pub fn price_of(usage: Usage, solo_rate: HourlyRate, shared_rate: HourlyRate) -> Price {
  claim is_price_for(result, usage, solo_rate, shared_rate)

  // Rounding never shorts the nanny, and nobody is paid to take part.
  claim 4 * result.nanny_pay.units
    >= (usage.host_only + usage.guest_only) * solo_rate.units + usage.shared * shared_rate.units
  claim result.host.total >= 0 and result.guest.total >= 0

  host_solo = pay_for(usage.host_only, solo_rate)
  guest_solo = pay_for(usage.guest_only, solo_rate)
  shared = pay_for(usage.shared, shared_rate)
  host_half = Money.units(shared.units / 2)
  Price {
    host: share_of(host_solo, host_half),
    guest: share_of(guest_solo, shared - host_half),
    nanny_pay: host_solo + guest_solo + shared,
  }
}

fn share_of(solo_cost: Money, shared_cost: Money) -> Share {
  Share { solo_cost, shared_cost, total: solo_cost + shared_cost }
}
