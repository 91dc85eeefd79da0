// Everyone who submitted in a round, and the trios that they could form.
import ./fairness { Roster }
import ./submission { Family, Nanny, Submission }
import ./quotes { Carer, Household, Quote }
import ./workable { family_in, nanny_in }

// The families and nannies are by member id.
pub data Pool {
  families: Map<Text, Household> = Map(),
  nannies: Map<Text, Carer> = Map(),
  roster: Roster = Roster {},  // those above, and the parties who submitted nothing
  barred: Set<Trio> = Set(),   // trios that aren't workable, whatever their members submitted
}

// Whether the pool has all of these submissions as they are, and no others.
pub spec fn Pool.holds(self, submissions: Map<Text, Submission>) -> Bool {
  every id: Text {
    @families.get(id)?.family == family_in(submissions.get(id))
      and @nannies.get(id)?.nanny == nanny_in(submissions.get(id))
  }
}

pub fn Pool.new(submissions: Map<Text, Submission>, roster: Roster, barred: Set<Trio>) -> Pool {
  claim result.holds(submissions) and identical(result.barred, barred)

  var pool = Pool { roster, barred }
  for id, submission in submissions {
    invariant every other: Text {
      added = if _rest.has(other) { none } else { submissions.get(other) }
      pool.families.get(other)?.family == family_in(added)
        and pool.nannies.get(other)?.nanny == nanny_in(added)
    }

    pool.add(id, submission)
  }

  pool
}

pub fn Pool.add(edit self, id: Str, submission: Submission) {
  match submission {
    :family(family) => {
      @families[id] = Household(family)
      @roster.families.add(id)
    }
    :nanny(nanny) => {
      @nannies[id] = Carer(nanny)
      @roster.nannies.add(id)
    }
  }
}

// Three member ids. All of the week's care is at the host's home.
pub data Trio { nanny: Text, host: Text, guest: Text }

pub fn Trio.members(self) -> List<Text> { [@nanny, @host, @guest] }

pub fn Trio.has(self, id: Str) -> Bool { id == @nanny or id == @host or id == @guest }

// The same three people, in every order.
pub fn Trio.seatings(self) -> List<Trio> {
  claim every trio: Trio {
    if trio.nanny != trio.host and trio.nanny != trio.guest and trio.host != trio.guest {
      result.has(trio) == (@has_members_of(trio) and trio.has_members_of(self))
    }
  }

  Trio { nanny, host, guest } = self
  [
    Trio { nanny, host, guest },
    Trio { nanny, host: guest, guest: host },
    Trio { nanny: host, host: nanny, guest },
    Trio { nanny: host, host: guest, guest: nanny },
    Trio { nanny: guest, host: nanny, guest: host },
    Trio { nanny: guest, host, guest: nanny },
  ]
}

// Claims use these three, so that they don't rest on `has` and `overlaps`.
pub spec fn Trio.includes(self, id: Str) -> Bool { @nanny == id or @host == id or @guest == id }

pub spec fn Trio.shares_a_member(self, other: Trio) -> Bool {
  @includes(other.nanny) or @includes(other.host) or @includes(other.guest)
}

pub spec fn Trio.has_members_of(self, other: Trio) -> Bool {
  @includes(other.nanny) and @includes(other.host) and @includes(other.guest)
}

pub fn Trio.overlaps(self, other: Trio) -> Bool {
  claim result == @shares_a_member(other)

  other.has(@nanny) or other.has(@host) or other.has(@guest)
}

pub data Offer { trio: Trio, quote: Quote }

pub spec fn Offer.is_workable_for(self, host: Family, guest: Family, nanny: Nanny) -> Bool {
  Offer { trio, quote } = self
  workable.have_listed_each_other(trio.host, host, trio.guest, guest, trio.nanny, nanny)
    and workable.is_first_in_line(trio.host, host, trio.guest, guest, nanny)
    and workable.can_share(host, guest, nanny)
    and quote.is_for(host, guest, nanny)
    and workable.is_affordable(quote.price, host, guest, nanny)
}

pub spec fn Pool.is_workable(self, offer: Offer) -> Bool {
  host = @families.get(offer.trio.host)?.family else return false
  guest = @families.get(offer.trio.guest)?.family else return false
  nanny = @nannies.get(offer.trio.nanny)?.nanny else return false
  offer.is_workable_for(host, guest, nanny) and not @barred.has(offer.trio)
}

// Returns every workable trio.
pub fn Pool.offers(self) -> List<Offer> {
  claim every offer in result { @is_workable(offer) }
  claim every offer: Offer {
    if @is_workable(offer) {
      any found in result { found.trio == offer.trio }
    }
  }

  var offers = List<Offer>()
  trios = @listed_by_nannies()
  for done, trio in trios {
    invariant every offer: Offer {
      if @is_workable(offer) and trios[..done].has(offer.trio) {
        any found in offers { found.trio == offer.trio }
      }
    }

    if @offer_for(trio) is some(offer) { offers.push(offer) }
  }

  offers
}

spec fn Pool.is_listed_by_nanny(self, trio: Trio) -> Bool {
  @nannies.get(trio.nanny) is some(carer) and carer.nanny.has_listed(trio.host, trio.guest)
}

fn Pool.listed_by_nannies(self) -> List<Trio> {
  claim every trio: Trio {
    if @is_listed_by_nanny(trio) { result.has(trio) }
  }

  var trios = List<Trio>()
  for nanny, carer in @nannies {
    invariant every trio: Trio {
      if @is_listed_by_nanny(trio) and not _rest.has(trio.nanny) { trios.has(trio) }
    }

    trios.append(pairings(nanny, carer.nanny.ranked_families))
  }

  trios
}

fn pairings(nanny: Str, families: [Text]) -> List<Trio> {
  claim every trio: Trio {
    if trio.nanny == nanny and families.has(trio.host) and families.has(trio.guest) {
      result.has(trio)
    }
  }

  families.flat_map(host => families.map(guest => Trio { nanny, host, guest }))
}

fn Pool.offer_for(self, take trio: Trio) -> Offer? {
  claim if result is some(offer) { offer.trio == old trio and @is_workable(offer) }
  claim if result is none {
    every offer: Offer {
      if offer.trio == old trio { not @is_workable(offer) }
    }
  }

  host = try @families.get(trio.host)
  guest = try @families.get(trio.guest)
  carer = try @nannies.get(trio.nanny)
  is_mutual = trio.host != trio.guest
    and host.family.has_listed(trio.nanny, trio.guest)
    and guest.family.has_listed(trio.nanny, trio.host)
    and carer.nanny.has_listed(trio.host, trio.guest)
  if not is_mutual or @barred.has(trio) { return none }
  if trio.guest < trio.host and quotes.can_host(guest.family, host.family, carer.nanny) {
    return none
  }

  Offer { quote: try quotes.assess(host, guest, carer), trio }
}
