// Turns a round's submissions into proposals. The search only suggests which offers to make, so
// that none of the claims here depends on it.
import ./fairness { Candidate }
import ./pool { Offer, Pool, Trio }
import ./schedule { Block }
import ./search

// A few seconds' work.
pub const max_search_steps = 50_000_000

pub data Proposal { offer: Offer, schedule: List<Block> }
pub data Matching { proposals: List<Proposal>, is_fairest: Bool }

spec fn is_sound(proposal: Proposal, pool: Pool) -> Bool {
  host = pool.families.get(proposal.offer.trio.host) else return false
  guest = pool.families.get(proposal.offer.trio.guest) else return false
  pool.is_workable(proposal.offer)
    and schedule.is_schedule_for(proposal.schedule, host.family, guest.family)
}

pub fn match_pool(pool: Pool, max_steps: Int = max_search_steps) -> Matching {
  claim every proposal in result.proposals { is_sound(proposal, pool) }

  // Nobody is in two trios.
  claim every i, proposal in result.proposals {
    every j in 0..i {
      not result.proposals[j].offer.trio.overlaps(proposal.offer.trio)
    }
  }

  // No three who could share are all left out.
  claim every offer: Offer {
    if pool.is_workable(offer) {
      any proposal in result.proposals { proposal.offer.trio.overlaps(offer.trio) }
    }
  }

  // Ties go by id. The order of a nanny's ranking would give it away, through who hosts.
  offers = pool.offers().sorted_by(offer => (offer.trio.nanny, offer.trio.host, offer.trio.guest))
  (positions, is_fairest) = suggest(pool, offers, max_steps)
  chosen = without_overlaps(positions.map(at => offers[at]) + offers)
  Matching { proposals: chosen.map(offer => proposal_for(pool, offer)), is_fairest }
}

// Keeps each offer unless it has someone from an earlier one that was kept.
fn without_overlaps(offers: [Offer]) -> List<Offer> {
  claim every kept in result { offers.has(kept) }
  claim every i, kept in result {
    every j in 0..i { not result[j].trio.overlaps(kept.trio) }
  }

  claim every offer in offers {
    any kept in result { kept.trio.overlaps(offer.trio) }
  }

  var chosen = List<Offer>()
  for offer in offers {
    if not chosen.any(kept => kept.trio.overlaps(offer.trio)) { chosen.push(offer) }
  }

  chosen
}

fn proposal_for(pool: Pool, offer: Offer) -> Proposal {
  claim result.offer == offer
  claim if pool.is_workable(offer) { is_sound(result, pool) }

  host = pool.families[offer.trio.host].family
  guest = pool.families[offer.trio.guest].family
  Proposal { offer, schedule: schedule.schedule_for(host, guest) }
}

// Returns the positions of the offers that the search selects, and whether none could be fairer.
fn suggest(pool: Pool, offers: [Offer], max_steps: Int) -> (List<Size>, Bool) {
  var numbers = Map<Text, u16>(), candidates = List<Candidate>(), positions = Map<[u16; 3], Size>()
  for id in (pool.nannies.keys() + pool.families.keys()).sorted() {
    numbers[id] = u16(numbers.size)
  }

  for at, offer in offers {
    (nanny, host, guest) =
      (numbers[offer.trio.nanny], numbers[offer.trio.host], numbers[offer.trio.guest])

    // Who hosts makes no difference to anyone's regret, so the first of the two is enough.
    if positions.has([nanny, guest, host]) { continue }
    positions[[nanny, host, guest]] = at
    candidates.push(Candidate { parties: [nanny, host, guest], regrets: regrets(pool, offer.trio) })
  }

  selection = search.select(candidates, max_steps)
  (selection.trios.map(candidate => positions[candidate.parties]), selection.is_fairest)
}

fn regrets(pool: Pool, trio: Trio) -> [u8; 3] {
  Trio { nanny, host, guest } = trio
  [
    u8(fairness.nanny_regret(pool.nannies[nanny].nanny, host, guest, pool.roster)),
    u8(fairness.family_regret(pool.families[host].family, nanny, guest, pool.roster)),
    u8(fairness.family_regret(pool.families[guest].family, nanny, host, pool.roster)),
  ]
}
