import ./selections {
  fairer_pair, least_unhappiness, random_candidates, ranked_candidates, unhappiness,
}

test "a small pool gets the fairest selection, however it falls into parts" {
  for seed in 0..300 {
    candidates = random_candidates(seed, 8, 24, seed % 12)
    selection = select(candidates, 1_000_000)
    expect selection.is_fairest
    expect unhappiness(selection.trios, 32) == least_unhappiness(candidates, 32)
  }
}

test "with any number of steps, the trios are candidates and don't overlap" {
  candidates = random_candidates(each(0..5), 20, 45, 150)
  selection = select(candidates, each(0, 1, 100, 2_000, 50_000))
  expect selection.trios.all(trio => candidates.has(trio))
  expect unhappiness(selection.trios, 65) is not none
}

test "with any number of steps, a selection is only called the fairest if it is" {
  var cut_short = 0
  for seed in 0..200 {
    candidates = random_candidates(seed, 8, 24, seed % 12)
    least = least_unhappiness(candidates, 32)
    for max_steps in [0, 3, 10, 30, 100, 300, 1_000] {
      selection = select(candidates, max_steps)
      if selection.is_fairest { expect unhappiness(selection.trios, 32) == least }
      if unhappiness(selection.trios, 32) != least { cut_short += 1 }
    }
  }

  expect cut_short >= 100  // Otherwise the steps are too many to show much.
}

test "a search that's cut short says so, and still places nearly everyone" {
  var candidates = random_candidates(7, 60, 120, 700)
  for nanny in 0..60 {  // These would place everyone.
    parties = [u16(nanny), u16(60 + 2 * nanny), u16(61 + 2 * nanny)]
    candidates.push(Candidate { parties, regrets: [5, 5, 5] })
  }

  selection = select(candidates, 1_000_000)
  expect not selection.is_fairest and selection.trios.size >= 58
  expect selection == select(candidates, 1_000_000)
}

// This allows fewer steps than a real round has, so that more searches are cut short.
test "even if the search is cut short, no two trios could be regrouped more fairly" {
  set_time_limit(120s)
  (nannies, families, is_local) =
    each((20, 20, false), (8, 40, false), (25, 30, false), (40, 40, true), (30, 60, true))
  candidates = ranked_candidates(each(0..4), nannies, families, is_local, each(0.0, 0.05))
  expect fairer_pair(candidates, select(candidates, 10_000_000).trios) is none
}

test "rearranging never makes a selection worse, and soon makes it better" {
  candidates = random_candidates(3, 30, 70, 300).sorted_by(preference)
  start = exact.fairest(candidates, [], 10_000).selection
  var draft = Draft.new(candidates, start), rng = random.new(1)
  for _ in 0..50 {
    before = fairness.score_of(draft.selection())
    _ = draft.rearrange(edit rng)
    expect not before.beats(fairness.score_of(draft.selection()))
  }

  expect fairness.score_of(draft.selection()).beats(fairness.score_of(start))
}
