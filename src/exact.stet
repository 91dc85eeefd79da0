// A branch-and-bound search for the fairest selection of trios. The problem is NP-hard, so the
// search is given a number of steps. It counts those and not time, so that its answer repeats.
import ./fairness { Candidate, Score }

pub data Found {
  selection: List<Candidate>,
  is_fairest: Bool,  // false if the steps ran out before every alternative was ruled out
  steps: Int,
}

type Search { best: List<Candidate>, best_score: Score, steps_left: Int }

// Returns the fairest selection that it finds, which is `to_beat` unless another is better. It's
// quickest if the candidates with the least regret come first.
pub fn fairest(candidates: [Candidate], to_beat: [Candidate], max_steps: Int) -> Found {
  var search = Search {
    best: to_beat,
    best_score: fairness.score_of(to_beat),
    steps_left: max_steps,
  }

  var chosen = List<Candidate>()
  is_fairest = search.extend(edit chosen, candidates)
  Found { selection: search.best, is_fairest, steps: max_steps - search.steps_left }
}

// Tries each way to add to `chosen` from `open`, none of which overlaps it. Returns false if the
// steps run out.
fn Search.extend(edit self, edit chosen: List<Candidate>, open: [Candidate]) -> Bool {
  if @steps_left <= 0 { return false }
  @steps_left -= 1 + chosen.size + open.size

  prospects = prospects_in(open)
  bound = best_conceivable(chosen, prospects)
  if not bound.beats(@best_score) { return true }
  hardest = prospects.min_by(prospect => prospect.choices) else {
    // Nothing is left to add, so the bound is this selection's own score.
    @best = chosen
    @best_score = bound
    return true
  }

  // If no more members can be placed than the best has, a higher regret than its worst can't win.
  if bound.regrets.size == @best_score.regrets.size {
    worst = @best_score.regrets[0]
    if open.any(candidate => candidate.worst_regret() > worst) {
      // allow(may-not-terminate): `open` loses a party at least every second call.
      return @extend(edit chosen, open.filter(candidate => candidate.worst_regret() <= worst))
    }
  }

  for candidate in open {
    if not candidate.has(hardest.party) { continue }
    chosen.push(candidate)
    is_finished = @extend(edit chosen, open.filter(other => not other.overlaps(candidate)))
    _ = chosen.pop()
    if not is_finished { return false }
  }

  @extend(edit chosen, open.filter(candidate => not candidate.has(hardest.party)))
}

// What's still open to one party.
data Prospect { party: u16, is_nanny: Bool, choices: Int, least_regret: u8 }

fn prospects_in(open: [Candidate]) -> List<Prospect> {
  var prospects = Map<u16, Prospect>()
  for candidate in open {
    for seat, party in candidate.parties {
      regret = candidate.regrets[seat]
      edit prospect = prospects.get_or_insert(party, Prospect {
        party,
        is_nanny: seat == 0,
        choices: 0,
        least_regret: regret,
      })

      prospect.choices += 1
      prospect.least_regret = min(prospect.least_regret, regret)
    }
  }

  prospects.values()
}

// No way to extend `chosen` beats this score, which supposes that as many trios form as the numbers
// allow, and that each member gets the best that's open to them.
fn best_conceivable(chosen: [Candidate], prospects: [Prospect]) -> Score {
  var nannies = List<u8>(), families = List<u8>()
  for prospect in prospects {
    edit regrets = if prospect.is_nanny { nannies } else { families }
    regrets.push(prospect.least_regret)
  }

  nannies.sort()
  families.sort()
  trios = min(nannies.size, families.size / 2)
  Score(fairness.regrets_in(chosen) + nannies[..trios] + families[..2 * trios])
}
