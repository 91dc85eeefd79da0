import random
import ./model
import ./samples { child, every_day, family, nanny, span, weekdays }
import ./submission { AgeRange, Child }
import ./week { Day }

fn works(host: Family, guest: Family, carer: Nanny) -> Bool {
  assess(Household(host), Household(guest), Carer(carer)) is not none
}

fn with_children(children: List<Child>) -> Family { Family { ..family(), children } }

// With `family()`, this makes 9 hours a day, of which 7 are shared.
fn early_family() -> Family { with_children([child(30, "08:00", "16:00")]) }

test "a quote counts solo and shared time" {
  offer = quote(
    Household(with_children([child(30, "08:00", "15:00")])),
    Household(family()),
    Carer(nanny()),
  )
  expect offer.usage == Usage { host_only: 20, guest_only: 40, shared: 120 }
  expect (offer.price.host.total, offer.price.guest.total) == (550, 650)
}

test "the limits on hours apply to the two families combined" {
  expect works(early_family(), family(), Nanny {
    ..nanny(),
    max_daily_hours: 9,
    max_weekly_hours: 45,
  })

  expect not works(early_family(), family(), Nanny { ..nanny(), max_daily_hours: 8 })
  expect not works(early_family(), family(), Nanny { ..nanny(), max_weekly_hours: 44 })
}

test "on any night and with any daily limit, a trio works just when the plain model says so" {
  var rng = random.new(1), workable_trios = 0
  for day in Day.all {
    for _ in 0..20 {
      host = with_children([Child { age_months: 36, hours: model.night_hours(day, edit rng) }])
      guest = with_children([Child { age_months: 36, hours: model.night_hours(day, edit rng) }])
      for max_daily_hours in 1..=24 {
        carer = Nanny { ..nanny(), available: every_day("00:00", "24:00"), max_daily_hours }
        is_workable = model.deal(host, guest, carer) is not none
        expect works(host, guest, carer) == is_workable
        if is_workable { workable_trios += 1 }
      }
    }
  }

  expect workable_trios >= 300  // Otherwise the nights are too long to show much.
}

test "the nanny has to be free for every quarter hour, to the end of the week" {
  last_slot = [span(:sunday, "23:45", "24:00")]
  late = with_children([Child { age_months: 36, hours: weekdays("09:00", "17:00") + last_slot }])
  expect not works(family(), late, nanny())
  expect works(family(), late, Nanny { ..nanny(), available: nanny().available + last_slot })
}

test "the limit on children is about those who are there at once" {
  for_two = Nanny { ..nanny(), max_children: 2 }
  morning = child(36, "09:00", "13:00")
  expect works(with_children([morning, child(72, "13:00", "17:00")]), family(), for_two)
  expect not works(with_children([morning, child(72, "12:45", "17:00")]), family(), for_two)
}

test "a child counts as an infant until 24 months" {
  baby = with_children([child(6, "09:00", "17:00")])
  expect works(baby, with_children([child(24, "09:00", "17:00")]), nanny())
  expect not works(baby, with_children([child(23, "09:00", "17:00")]), nanny())
}

test "the nanny and the other family both have to accept each child's age" {
  (up_to_35, from_30) = (AgeRange { max_months: 35 }, AgeRange { min_months: 30, max_months: 36 })
  expect works(early_family(), family(), Nanny { ..nanny(), ages: from_30 })
  expect not works(early_family(), family(), Nanny { ..nanny(), ages: up_to_35 })
  expect works(early_family(), Family { ..family(), companion_ages: up_to_35 }, nanny())
  expect not works(Family { ..early_family(), companion_ages: up_to_35 }, family(), nanny())
}

test "only the host's pets matter" {
  (has_cat, allergic) =
    (Family { ..family(), pets: [:cat] }, Family { ..family(), avoids_pets: [:cat] })
  expect works(allergic, has_cat, nanny()) and not works(has_cat, allergic, nanny())
  expect not works(has_cat, family(), Nanny { ..nanny(), avoids_pets: [:dog, :cat] })
}

test "the host has to be willing to host, and the guest to travel" {
  (stays, travels) =
    (Family { ..family(), hosting: :host_only }, Family { ..family(), hosting: :guest_only })
  expect works(stays, travels, nanny())
  expect not works(family(), stays, nanny()) and not works(travels, family(), nanny())
}

test "a budget or a minimum pay can be met exactly, but not missed by a cent" {
  (enough, short) =
    (Family { ..family(), weekly_budget: 600 }, Family { ..family(), weekly_budget: 599.99 })
  expect works(enough, enough, Nanny { ..nanny(), min_weekly_pay: 1200 })
  expect not works(short, family(), nanny()) and not works(family(), short, nanny())
  expect not works(family(), family(), Nanny { ..nanny(), min_weekly_pay: 1200.01 })
}

test "families whose hours never overlap aren't a share" {
  morning = with_children([child(36, "09:00", "13:00")])
  expect not works(morning, with_children([child(36, "13:00", "17:00")]), nanny())
  expect works(morning, with_children([child(36, "12:45", "17:00")]), nanny())
}
