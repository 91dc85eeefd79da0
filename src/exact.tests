import ./selections { least_unhappiness, random_candidates, unhappiness }

const plenty = 1_000_000

test "the best single trio gives way if it would leave others out" {
  favorite = Candidate { parties: [0, 2, 3], regrets: [0, 0, 0] }
  others = [
    Candidate { parties: [0, 2, 4], regrets: [5, 5, 5] },
    Candidate { parties: [1, 3, 5], regrets: [5, 5, 5] },
  ]
  expect fairest([favorite, others[0], others[1]], [], plenty).selection
      .sorted_by(it => it.parties[0])
    == others
}

test "it agrees with trying every selection" {
  for seed in 0..600 {
    (nannies, families) = (1 + seed % 5, 2 + seed % 9)
    candidates = random_candidates(seed, nannies, families, seed % 23)
    found = fairest(candidates, [], plenty)
    expect found.is_fairest and found.selection.all(chosen => candidates.has(chosen))
    expect unhappiness(found.selection, nannies + families)
      == least_unhappiness(candidates, nannies + families)
  }
}

test "a search that runs out of steps says so, and keeps what it had to beat" {
  candidates = random_candidates(1, 5, 10, 40)
  found = fairest(candidates, candidates[..1], 10)
  expect not found.is_fairest and found.selection == candidates[..1]
}
