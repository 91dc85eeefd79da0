// A slow, plain model of a round, written from the spec and NOTES.md. It works in minutes and
// cents, and calls none of the code that it checks.
import random
import ./submission { AgeRange, Child, Family, Hosting, Nanny, Pet, Money }
import ./week { Day, Span, TimeOfDay }

// A party's id is its position, with the families first.
pub data World { families: List<Family>, nannies: List<Nanny> }

pub data Deal { host_cents: Int, guest_cents: Int, shared_minutes: Int }

fn includes(spans: [Span], day: Day, minute: Int) -> Bool {
  spans.any(span => span.day == day and 15 * span.from.quarter <= minute < 15 * span.to.quarter)
}

fn ages_present(family: Family, day: Day, minute: Int) -> List<Int> {
  family.children
    .filter(child => includes(child.hours, day, minute))
    .map(child => Int(child.age_months))
}

fn fit(family: Family, range: AgeRange) -> Bool {
  not family.children.any(
    it => it.age_months < range.min_months or it.age_months > range.max_months
  )
}

fn may_host(host: Family, guest: Family, nanny: Nanny) -> Bool {
  if host.hosting == :guest_only or guest.hosting == :host_only { return false }
  not (guest.avoids_pets + nanny.avoids_pets).any(pet => host.pets.has(pet))
}

// The most minutes for which the nanny has a child without a break. Going through the week twice
// takes Sunday into Monday.
fn longest_stretch(host: Family, guest: Family) -> Int {
  var longest = 0, minutes = 0
  for day in Day.all[..] + Day.all {
    for minute in 0..1440 by 15 {
      is_alone = (ages_present(host, day, minute) + ages_present(guest, day, minute)).is_empty()
      minutes = if is_alone { 0 } else { minutes + 15 }
      longest = max(longest, minutes)
    }
  }

  longest
}

// Returns what each family would pay, or none if the three can't share with this host.
pub fn deal(host: Family, guest: Family, nanny: Nanny) -> Deal? {
  if not may_host(host, guest, nanny) { return none }
  if not (fit(host, nanny.ages) and fit(guest, nanny.ages)) { return none }
  if not (fit(host, guest.companion_ages) and fit(guest, host.companion_ages)) { return none }

  var host_minutes = 0, guest_minutes = 0, shared_minutes = 0
  for day in Day.all {
    var today = 0
    for minute in 0..1440 by 15 {
      (hosts, guests) = (ages_present(host, day, minute), ages_present(guest, day, minute))
      ages = hosts + guests
      if ages.is_empty() { continue }
      if not includes(nanny.available, day, minute) or ages.size > nanny.max_children {
        return none
      }

      if ages.count(age => age < 24) > nanny.max_infants { return none }
      today += 15
      edit minutes = if guests.is_empty() {
        host_minutes
      } else if hosts.is_empty() {
        guest_minutes
      } else {
        shared_minutes
      }

      minutes += 15
    }

    if today > 60 * nanny.max_daily_hours { return none }
  }

  if host_minutes + guest_minutes + shared_minutes > 60 * nanny.max_weekly_hours { return none }
  if nanny.max_daily_hours < 24 and longest_stretch(host, guest) > 60 * nanny.max_daily_hours {
    return none
  }

  shared_cents = (shared_minutes * nanny.shared_rate.units + 59) / 60
  host_cents = (host_minutes * nanny.solo_rate.units + 59) / 60 + shared_cents / 2
  guest_cents = (guest_minutes * nanny.solo_rate.units + 59) / 60 + (shared_cents + 1) / 2
  if host_cents > host.weekly_budget.units or guest_cents > guest.weekly_budget.units {
    return none
  }

  if shared_minutes == 0 or host_cents + guest_cents < nanny.min_weekly_pay.units { return none }
  Deal { host_cents, guest_cents, shared_minutes }
}

// Whether a nanny can have all of these shares. Each has the hours of all of its children, and what
// she submitted in its round.
pub fn can_work(shares: [(List<Span>, Nanny)]) -> Bool {
  var hours = List<Span>()
  for (more, _) in shares {
    if overlap(hours, more) { return false }
    hours.append(more)
  }

  var longest = 0, stretch = 0, by_day = List.filled(14, 0)
  for at, day in Day.all[..] + Day.all {
    for minute in 0..1440 by 15 {
      is_working = includes(hours, day, minute)
      stretch = if is_working { stretch + 15 } else { 0 }
      longest = max(longest, stretch)
      if is_working { by_day[at] += 15 }
    }
  }

  shares.all(((_, nanny)) => {
    by_day.all(minutes => minutes <= 60 * nanny.max_daily_hours)
      and (nanny.max_daily_hours == 24 or longest <= 60 * nanny.max_daily_hours)
      and by_day[..7].sum() <= 60 * nanny.max_weekly_hours
  })
}

pub fn overlap(one: [Span], other: [Span]) -> Bool {
  one.any(a => other.any(b => {
    a.day == b.day and a.from.quarter < b.to.quarter and b.from.quarter < a.to.quarter
  }))
}

const departed = "departed"  // the id of someone who has left the round

fn place(ranking: [Text], party: Int) -> Int? {
  try ranking.filter(id => id != departed).find_where(id => id == "{party}")
}

// Returns each member and their regret, or none unless all three listed both of the others.
pub fn World.regrets(self, nanny: Int, a: Int, b: Int) -> List<(Int, Int)>? {
  (first, second, hers) =
    (@families[a], @families[b], @nannies[nanny - @families.size].ranked_families)
  [
    (nanny, (try place(hers, a)) + (try place(hers, b)) - 1),
    (a, (try place(first.ranked_nannies, nanny)) + (try place(first.ranked_families, b))),
    (b, (try place(second.ranked_nannies, nanny)) + (try place(second.ranked_families, a))),
  ]
}

pub const unplaced = 1000

// Everyone's regret from the worst down, in the fairest of all selections. Each of `declined` is
// three parties, in ascending order, who aren't to be a trio.
pub fn World.fairest(self, declined: [List<Int>] = []) -> List<Int> {
  var trios = List<List<(Int, Int)>>()
  for at, nanny in @nannies {
    for a, first in @families {
      for b, second in @families[..a] {
        if declined.has([b, a, @families.size + at]) { continue }
        regrets = @regrets(@families.size + at, a, b) else continue
        (host, guest) = if may_host(second, first, nanny) {
          (second, first)
        } else {
          (first, second)
        }

        if deal(host, guest, nanny) is not none { trios.push(regrets) }
      }
    }
  }

  fairest_with(trios, List.filled(@families.size + @nannies.size, unplaced))
}

fn fairest_with(trios: [List<(Int, Int)>], levels: [Int]) -> List<Int> {
  var best = levels.sorted().reversed()
  for at, trio in trios {
    if trio.any(((party, _)) => levels[party] != unplaced) { continue }
    var with_trio = copy levels
    for (party, regret) in trio { with_trio[party] = regret }
    other = fairest_with(trios[at + 1..], with_trio)
    if other < best { best = other }
  }

  best
}

// The odds are set so that each condition rules out some trios, and many are still workable.
pub fn random_world(seed: Int) -> World {
  var rng = random.new(seed)
  (families, nannies) = (4 + rng.below(4), 1 + rng.below(3))
  World {
    families: List.filled_by(families, _ => Family {
      ranked_nannies: some_of(families, families + nannies, edit rng),
      ranked_families: some_of(0, families, edit rng),
      children: List.filled_by(1 + rng.below(2), _ => {
        Child { age_months: 18 + rng.below(30), hours: some_hours(edit rng) }
      }),
      weekly_budget: Money.units(20_000 + rng.below(40_000)),
      hosting: Hosting.all[min(rng.below(8), 2)],
      pets: some_pets(edit rng),
      avoids_pets: some_pets(edit rng),
      companion_ages: AgeRange { min_months: rng.below(21), max_months: 44 + rng.below(20) },
    }),
    nannies: List.filled_by(nannies, _ => Nanny {
      ranked_families: some_of(0, families, edit rng),
      available: [Day.monday, Day.sunday].map(day => span(day, 20 + rng.below(14), 96)),
      max_daily_hours: 9 + rng.below(5),
      max_weekly_hours: 17 + rng.below(10),
      max_children: 2 + rng.below(4),
      max_infants: rng.below(4),
      ages: AgeRange { min_months: rng.below(21), max_months: 44 + rng.below(20) },
      solo_rate: Money.units(1500 + rng.below(1000)),
      shared_rate: Money.units(2500 + rng.below(1000)),
      min_weekly_pay: Money.units(rng.below(40_000)),
      avoids_pets: some_pets(edit rng),
    }),
  }
}

fn some_of(first: Int, end: Int, edit rng: random.Rng) -> List<Text> {
  var ids = List<Text>()
  for party in first..end {
    if rng.below(12) > 0 { ids.push("{party}") }
  }

  if rng.below(2) == 0 { ids.push(departed) }
  rng.shuffle(edit ids)
  ids
}

fn some_pets(edit rng: random.Rng) -> List<Pet> { Pet.all.filter(_ => rng.below(6) == 0) }

fn span(day: Day, from: Int, to: Int) -> Span {
  Span { day, from: TimeOfDay { quarter: from }, to: TimeOfDay { quarter: to } }
}

fn some_hours(edit rng: random.Rng) -> List<Span> {
  List.filled_by(1 + rng.below(3), _ => {
    from = 30 + rng.below(20)
    span(if rng.below(2) == 0 { :monday } else { :sunday }, from, from + 8 + rng.below(26))
  })
}

// Care around the midnight that ends this day. It may stop a quarter hour short on either side, and
// the family may need just one of the two sides.
pub fn night_hours(day: Day, edit rng: random.Rng) -> List<Span> {
  evening = span(day, rng.below(95), 96 - rng.below(6) / 5)
  morning = span(Day.all[(Int(day) + 1) % 7], rng.below(6) / 5, 2 + rng.below(95))
  match rng.below(4) {
    0 => [evening]
    1 => [morning]
    else => [morning, evening]
  }
}
