import ./model
import ./samples { child, family, nanny, span, usual_family, usual_nanny }
import ./submission { Child, DailyHours, Family, Money }
import ./week { Hours }

fn trios_in(pool: Pool, max_steps: Int = max_search_steps) -> List<Text> {
  match_pool(pool, max_steps).proposals.map(proposal => {
    Trio { nanny: carer, host, guest } = proposal.offer.trio
    "{carer}: {host} {guest}"
  })
}

expect match_pool(Pool {}) == Matching { proposals: [], is_fairest: true }

// With a and b, the regrets are 0, 0 and 2. With a and c, they're all 1. x and y are in the
// round, and have submitted nothing.
fn contested() -> Pool {
  var pool = Pool { roster: Roster { families: Set.of(["x", "y"]) } }
  pool.add("n", :nanny(nanny(["a", "b", "c"])))
  pool.add("a", :family(family(["n"], ["b", "c"])))
  pool.add("b", :family(family(["n"], ["x", "y", "a"])))
  pool.add("c", :family(family(["n"], ["x", "a"])))
  pool
}

test "the least satisfied member decides, and not the total" {
  expect trios_in(contested()) == ["n: a c"]
}

test "a trio that one family can't afford gives way to one that works" {
  var pool = contested()
  pool.add("c", :family(Family { ..family(["n"], ["a"]), weekly_budget: 599.99 }))
  expect trios_in(pool) == ["n: a b"]
}

test "three first choices are split up if that places everyone" {
  var pool = Pool {}
  pool.add("n", :nanny(nanny(["a", "b", "c"])))
  pool.add("o", :nanny(nanny(["b", "d"])))
  pool.add("a", :family(family(["n"], ["b", "c"])))
  pool.add("b", :family(family(["n", "o"], ["a", "d"])))
  pool.add("c", :family(family(["n"], ["a"])))
  pool.add("d", :family(family(["o"], ["b"])))
  expect trios_in(pool).sorted() == ["n: a c", "o: b d"]
}

// Whoever shares with the last family has a regret of at least 18. Nobody has more if the first
// nanny takes the first and last families, the second takes the next two from each end, and so on.
test "when everyone ranks alike and there are nannies to spare, the worst regret is the least" {
  set_time_limit(120s)
  (families, nannies) = (List.filled_by(20, at => "f{at}"), List.filled_by(20, at => "n{at}"))
  var pool = Pool {}
  for id in nannies { pool.add(id, :nanny(nanny(families))) }
  for id in families {
    pool.add(id, :family(family(nannies, families.filter(it => it != id))))
  }

  proposals = match_pool(pool).proposals
  expect proposals.size == 10
  expect proposals.filter_map(it => regrets(pool, it.offer.trio).max()).max() == 18
}

test "a workable trio is proposed even if the search gets nowhere" {
  expect trios_in(contested(), 0).size == 1 and not match_pool(contested(), 0).is_fairest
}

test "a trio's proposal doesn't give away a budget, or the nanny's order" {
  var pool = contested()
  pool.add("c", :family(Family { ..family(["n"], ["x", "a"]), weekly_budget: each(600, 90_000) }))
  pool.add("n", :nanny(nanny(each(["a", "c"], ["c", "a"]))))
  expect match_pool(pool) == match_pool(contested())
}

// 37.5 shared hours at 27.75 come to 1,040.63, so the host pays 520.31 and the guest 520.32.
test "the homes aren't swapped to move an odd cent off a family that can't afford it" {
  budget: Money = each(520.32, 520.31)
  children: List<Child> = [child(36, "09:00", "16:30")]
  var pool = Pool {}
  pool.add("n", :nanny(Nanny { ..nanny(["a", "b"]), shared_rate: 27.75 }))
  pool.add("a", :family(Family { ..family(["n"], ["b"]), children }))
  pool.add("b", :family(Family { ..family(["n"], ["a"]), children, weekly_budget: budget }))
  expect trios_in(pool) == if budget == 520.32 { ["n: a b"] } else { [] }
}

test "random rounds are matched and priced as the plain model says" {
  set_time_limit(120s)
  var contested_rounds = 0
  for seed in 0..300 {
    world = model.random_world(seed)
    var submissions = Map<Text, Submission>()
    var levels = List.filled(world.families.size + world.nannies.size, model.unplaced)
    for at, entry in world.families { submissions["{at}"] = :family(entry) }
    for at, entry in world.nannies { submissions["{world.families.size + at}"] = :nanny(entry) }

    found = match_submissions(submissions, Roster {})
    for proposal in found.proposals {
      Offer { trio, quote } = proposal.offer
      [carer, host, guest] =
        trio.members().filter_map(id => id.to_int()) else panic("ids are numbers")
      expect model.deal(
        world.families[host],
        world.families[guest],
        world.nannies[carer - world.families.size],
      )
        == model.Deal {
          host_cents: quote.price.host.total.units,
          guest_cents: quote.price.guest.total.units,
          shared_minutes: 15 * quote.usage.shared,
        }

      regrets = world.regrets(carer, host, guest) else panic("they didn't list each other")
      for (party, regret) in regrets { levels[party] = regret }
    }

    expect found.is_fairest and levels.sorted().reversed() == world.fairest()
    if found.proposals.size >= 2 { contested_rounds += 1 }
  }

  expect contested_rounds >= 30  // Otherwise the worlds are too sparse to show much.
}

// A round in which these usual families and Nina all list each other, in this order.
fn round_of(needs: [(Text, Hours)], max_daily_hours: DailyHours) -> Pool {
  var pool = Pool {}
  ids = needs.map(((id, _)) => id)
  for (id, hours) in needs {
    pool.add(id, :family(usual_family(["nina"], ids.filter(other => other != id), hours)))
  }

  pool.add("nina", :nanny(Nanny { ..usual_nanny(ids), max_daily_hours, max_weekly_hours: 60 }))
  pool
}

// What the host pays, what the guest pays and what Nina gets, in each proposal.
fn payments_in(pool: Pool) -> List<Text> {
  match_pool(pool).proposals.map(proposal => {
    price = proposal.offer.quote.price
    "{price.host.total} + {price.guest.total} = {price.nanny_pay}"
  })
}

fn payments_if_both_need(hours: Hours, max_daily_hours: DailyHours = 10) -> List<Text> {
  payments_in(round_of([("ann", hours), ("bo", hours)], max_daily_hours))
}

test "the daily limit covers a stretch that runs past midnight" {
  night = [span(:monday, "14:00", "24:00"), span(:tuesday, "00:00", "10:00")]
  expect payments_if_both_need(night, each(10, 19)) == []
  expect payments_if_both_need(night, 20) == ["320.00 + 320.00 = 640.00"]
}

test "a stretch runs from Sunday into Monday, and may equal the limit" {
  sunday = span(:sunday, "19:00", "24:00")
  expect payments_if_both_need([sunday, span(:monday, "00:00", "05:00")])
    == ["160.00 + 160.00 = 320.00"]
  expect payments_if_both_need([sunday, span(:monday, "00:00", "05:15")]) == []
}

test "a stretch counts both families' hours" {
  evening = [span(:monday, "14:00", "22:00")]
  night = [span(:monday, "21:00", "24:00"), span(:tuesday, "00:00", "07:00")]
  pool = round_of([("ann", evening), ("bo", night), ("cy", evening)], 10)
  expect trios_in(pool) == ["nina: ann cy"]
  expect payments_in(pool) == ["128.00 + 128.00 = 256.00"]
}

test "any quarter hour with no child ends a stretch" {
  expect payments_if_both_need([span(:monday, "09:00", "19:00"), span(:tuesday, "08:00", "18:00")])
    == ["320.00 + 320.00 = 640.00"]
  expect payments_if_both_need([span(:monday, "14:00", "24:00"), span(:tuesday, "00:15", "10:00")])
    == ["316.00 + 316.00 = 632.00"]
}

test "a daily limit of 24 doesn't limit a stretch" {
  weekend = [span(:saturday, "00:00", "24:00"), span(:sunday, "00:00", "24:00")]
  expect payments_if_both_need(weekend, 24) == ["768.00 + 768.00 = 1536.00"]
}

test "as trios are declined, random rounds are matched as the plain model says" {
  set_time_limit(120s)
  var declines = 0
  for seed in 0..100 {
    world = model.random_world(seed)
    var submissions = Map<Text, Submission>(), barred = Set<Trio>(), declined = List<List<Int>>()
    for at, entry in world.families { submissions["{at}"] = :family(entry) }
    for at, entry in world.nannies { submissions["{world.families.size + at}"] = :nanny(entry) }
    for _ in 0..4 {
      found = match_submissions(submissions, Roster {}, barred)
      trios = found.proposals.map(it => it.offer.trio.members().filter_map(id => id.to_int()))
      var levels = List.filled(submissions.size, model.unplaced)
      for trio in trios {
        expect not declined.has(trio.sorted())
        regrets = world.regrets(trio[0], trio[1], trio[2]) else panic("they didn't list each other")
        for (party, regret) in regrets { levels[party] = regret }
      }

      expect found.is_fairest and levels.sorted().reversed() == world.fairest(declined)
      if trios.is_empty() { break }
      barred.extend(found.proposals[0].offer.trio.seatings())
      declined.push(trios[0].sorted())
      declines += 1
    }
  }

  expect declines >= 100  // Otherwise the worlds are too sparse to show much.
}
