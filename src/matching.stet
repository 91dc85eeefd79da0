// Turns a round's submissions into proposals. The search only suggests which offers to make, so
// that none of the claims here depends on it.
import ./fairness { Candidate, Roster }
import ./pool { Offer, Pool, Trio }
import ./schedule { Block }
import ./search
import ./submission { Family, Nanny, Submission }
import ./workable { family_in, nanny_in }

// A few seconds' work.
pub const max_search_steps = 70_000_000

pub data Proposal { offer: Offer, schedule: List<Block> }
pub data Matching { proposals: List<Proposal>, is_fairest: Bool }

pub spec fn Proposal.is_sound_for(self, host: Family, guest: Family, nanny: Nanny) -> Bool {
  @offer.is_workable_for(host, guest, nanny) and schedule.is_schedule_for(@schedule, host, guest)
}

// What its members submitted, if they all did so in the role that the trio gives them.
pub spec fn terms_of(trio: Trio, submissions: Map<Text, Submission>) -> (Family, Family, Nanny)? {
  (
    try family_in(submissions.get(trio.host)),
    try family_in(submissions.get(trio.guest)),
    try nanny_in(submissions.get(trio.nanny)),
  )
}

// Every proposal is sound, nobody is in two, and no three who could share are all left out. A trio
// that's barred can't share.
pub spec fn Matching.is_for(self, submissions: Map<Text, Submission>, barred: Set<Trio>) -> Bool {
  every proposal in @proposals {
    terms_of(proposal.offer.trio, submissions) is some((host, guest, nanny))
      and proposal.is_sound_for(host, guest, nanny)
      and not barred.has(proposal.offer.trio)
  }
    and every i, proposal in @proposals {
      every j in 0..i {
        not @proposals[j].offer.trio.shares_a_member(proposal.offer.trio)
      }
    }
    and every offer: Offer {
      if terms_of(offer.trio, submissions) is some((host, guest, nanny))
          and offer.is_workable_for(host, guest, nanny)
          and not barred.has(offer.trio) {
        any proposal in @proposals { proposal.offer.trio.shares_a_member(offer.trio) }
      }
    }
}

pub fn match_submissions(
  submissions: Map<Text, Submission>,
  roster: Roster,
  barred: Set<Trio> = Set(),
) -> Matching {
  claim result.is_for(submissions, barred)

  match_pool(Pool(submissions, roster, barred))
}

spec fn is_sound(proposal: Proposal, pool: Pool) -> Bool {
  host = pool.families.get(proposal.offer.trio.host) else return false
  guest = pool.families.get(proposal.offer.trio.guest) else return false
  carer = pool.nannies.get(proposal.offer.trio.nanny) else return false
  proposal.is_sound_for(host.family, guest.family, carer.nanny)
    and not pool.barred.has(proposal.offer.trio)
}

pub fn match_pool(pool: Pool, max_steps: Int = max_search_steps) -> Matching {
  claim every proposal in result.proposals { is_sound(proposal, pool) }

  // Nobody is in two trios.
  claim every i, proposal in result.proposals {
    every j in 0..i {
      not result.proposals[j].offer.trio.shares_a_member(proposal.offer.trio)
    }
  }

  // No three who could share are all left out.
  claim every offer: Offer {
    if pool.is_workable(offer) {
      any proposal in result.proposals { proposal.offer.trio.shares_a_member(offer.trio) }
    }
  }

  // Ties go by id. The order of a nanny's ranking would give it away, through which is picked.
  offers = pool.offers().sorted_by(offer => (offer.trio.nanny, offer.trio.host, offer.trio.guest))
  (positions, is_fairest) = suggest(pool, offers, max_steps)
  chosen = without_overlaps(positions.map(at => offers[at]) + offers)
  Matching { proposals: chosen.map(offer => proposal_for(pool, offer)), is_fairest }
}

// Keeps each offer unless it has someone from an earlier one that was kept.
fn without_overlaps(offers: [Offer]) -> List<Offer> {
  claim every kept in result { offers.has(kept) }
  claim every i, kept in result {
    every j in 0..i { not result[j].trio.shares_a_member(kept.trio) }
  }

  claim every offer in offers {
    any kept in result { kept.trio.shares_a_member(offer.trio) }
  }

  var chosen = List<Offer>()
  for offer in offers {
    if not chosen.any(kept => kept.trio.overlaps(offer.trio)) { chosen.push(offer) }
  }

  chosen
}

fn proposal_for(pool: Pool, offer: Offer) -> Proposal {
  claim result.offer == offer
  claim if pool.is_workable(offer) { is_sound(result, pool) }

  host = pool.families[offer.trio.host].family
  guest = pool.families[offer.trio.guest].family
  Proposal { offer, schedule: schedule.schedule_for(host, guest) }
}

// Returns the positions of the offers that the search selects, and whether none could be fairer.
fn suggest(pool: Pool, offers: [Offer], max_steps: Int) -> (List<Size>, Bool) {
  var numbers = Map<Text, u16>(), candidates = List<Candidate>(), positions = Map<[u16; 3], Size>()
  for id in (pool.nannies.keys() + pool.families.keys()).sorted() {
    numbers[id] = u16(numbers.size)
  }

  for at, offer in offers {
    (nanny, host, guest) =
      (numbers[offer.trio.nanny], numbers[offer.trio.host], numbers[offer.trio.guest])
    positions[[nanny, host, guest]] = at
    candidates.push(Candidate { parties: [nanny, host, guest], regrets: regrets(pool, offer.trio) })
  }

  selection = search.select(candidates, max_steps)
  (selection.trios.map(candidate => positions[candidate.parties]), selection.is_fairest)
}

fn regrets(pool: Pool, trio: Trio) -> [u8; 3] {
  Trio { nanny, host, guest } = trio
  [
    u8(fairness.nanny_regret(pool.nannies[nanny].nanny, host, guest, pool.roster)),
    u8(fairness.family_regret(pool.families[host].family, nanny, guest, pool.roster)),
    u8(fairness.family_regret(pool.families[guest].family, nanny, host, pool.roster)),
  ]
}
