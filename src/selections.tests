// Pools of candidates, and slow, plain ways to judge a selection from them.
import random
import ./fairness { Candidate }

// Nannies are numbered from 0, and families after them.
pub fn random_candidates(seed: Int, nannies: Int, families: Int, count: Int) -> List<Candidate> {
  var rng = random.new(seed), candidates = List<Candidate>()
  for _ in 0..count {
    first = rng.below(families)
    second = (first + 1 + rng.below(families - 1)) % families
    candidates.push(Candidate {
      parties: [u16(rng.below(nannies)), u16(nannies + first), u16(nannies + second)],
      regrets: [u8(rng.below(6)), u8(rng.below(6)), u8(rng.below(6))],
    })
  }

  candidates
}

// The candidates of a round in which everyone ranks their best 20 of each role. They go by how far
// each is from the middle of town, or from their own home, and by a taste of their own.
pub fn ranked_candidates(
  seed: Int,
  nannies: Int,
  families: Int,
  is_local: Bool,
  taste: F64,
) -> List<Candidate> {
  var rng = random.new(seed), candidates = List<Candidate>(), places = Map<(Int, Int), Int>()
  homes = List.filled_by(nannies + families, _ => (rng.float(), rng.float()))
  for party, home in homes {
    (x, y) = if is_local { home } else { (0.5, 0.5) }
    distances = homes.map(it => (it.0 - x).hypot(it.1 - y) + taste * rng.float())
    for (first, end) in [(0, nannies), (nannies, homes.size)] {
      others = List.filled_by(end - first, at => first + at).filter(other => other != party)
      for place, other in others.sorted_by(other => distances[other]).first_items(20) {
        places[(party, other)] = place
      }
    }
  }

  for nanny in 0..nannies {
    for a in nannies..homes.size {
      for b in nannies..a {
        [na, nb, an, ab, bn, ba] = [
          (nanny, a),
          (nanny, b),
          (a, nanny),
          (a, b),
          (b, nanny),
          (b, a),
        ].filter_map(pair => places.get(pair)) else continue
        candidates.push(Candidate {
          parties: [u16(nanny), u16(a), u16(b)],
          regrets: [u8(na + nb - 1), u8(an + ab), u8(bn + ba)],
        })
      }
    }
  }

  candidates
}

// Returns two trios that would be fairer than two of those selected, and take nobody from the rest.
pub fn fairer_pair(candidates: [Candidate], selection: [Candidate]) -> (Candidate, Candidate)? {
  for at, first in selection {
    for second in selection[..at] {
      rest = Set.of(selection.filter(it => it != first and it != second).flat_map(it => it.parties))
      open = candidates.filter(it => not it.parties.any(party => rest.has(party)))
      now = worst_first(first, second)
      for done, one in open {
        for other in open[..done] {
          if one.parties.any(party => other.parties.has(party)) { continue }
          if worst_first(one, other) < now { return (one, other) }
        }
      }
    }
  }

  none
}

fn worst_first(one: Candidate, other: Candidate) -> List<u8> {
  (one.regrets[..] + other.regrets[..]).sorted().reversed()
}

// Everyone's unhappiness from the worst down, where having no trio is worse than any regret.
// Returns none if someone is in two trios.
pub fn unhappiness(selection: [Candidate], party_count: Int) -> List<Int>? {
  unplaced = 1000
  var levels = List.filled(party_count, unplaced)
  for candidate in selection {
    for seat, party in candidate.parties {
      if levels[party] != unplaced { return none }
      levels[party] = candidate.regrets[seat]
    }
  }

  levels.sorted().reversed()
}

// Tries every selection that adds some of the candidates to `chosen`.
pub fn least_unhappiness(
  candidates: [Candidate],
  party_count: Int,
  chosen: [Candidate] = [],
) -> List<Int>? {
  var least = try unhappiness(chosen, party_count)
  for at, candidate in candidates {
    levels =
      least_unhappiness(candidates[at + 1..], party_count, chosen + [candidate]) else continue
    if levels < least { least = levels }
  }

  least
}
