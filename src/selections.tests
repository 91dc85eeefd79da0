// Small pools of candidates, and a slow, plain way to find their fairest selection.
import random
import ./fairness { Candidate }

// Nannies are numbered from 0, and families after them.
pub fn random_candidates(seed: Int, nannies: Int, families: Int, count: Int) -> List<Candidate> {
  var rng = random.new(seed), candidates = List<Candidate>()
  for _ in 0..count {
    first = rng.below(families)
    second = (first + 1 + rng.below(families - 1)) % families
    candidates.push(Candidate {
      parties: [u16(rng.below(nannies)), u16(nannies + first), u16(nannies + second)],
      regrets: [u8(rng.below(6)), u8(rng.below(6)), u8(rng.below(6))],
    })
  }

  candidates
}

// Everyone's unhappiness from the worst down, where having no trio is worse than any regret.
// Returns none if someone is in two trios.
pub fn unhappiness(selection: [Candidate], party_count: Int) -> List<Int>? {
  unplaced = 1000
  var levels = List.filled(party_count, unplaced)
  for candidate in selection {
    for seat, party in candidate.parties {
      if levels[party] != unplaced { return none }
      levels[party] = candidate.regrets[seat]
    }
  }

  levels.sorted().reversed()
}

// Tries every selection that adds some of the candidates to `chosen`.
pub fn least_unhappiness(
  candidates: [Candidate],
  party_count: Int,
  chosen: [Candidate] = [],
) -> List<Int>? {
  var least = try unhappiness(chosen, party_count)
  for at, candidate in candidates {
    levels =
      least_unhappiness(candidates[at + 1..], party_count, chosen + [candidate]) else continue
    if levels < least { least = levels }
  }

  least
}
