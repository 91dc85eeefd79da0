import ./samples { family, nanny }

test "regret counts the places below a member's best possible trio" {
  (ann, nina) = (family(["n", "o", "p"], ["b", "c"]), nanny(["a", "b", "c", "d"]))
  roster = Roster { families: Set.of(nina.ranked_families), nannies: Set.of(ann.ranked_nannies) }
  expect family_regret(ann, "n", "b", roster) == 0 and family_regret(ann, "p", "c", roster) == 3
  expect nanny_regret(nina, "b", "a", roster) == 0 and nanny_regret(nina, "b", "d", roster) == 3
}

test "an id takes no place unless it's still in the round, in the role that it was ranked for" {
  (ann, nina) = (family(["gone", "b", "n"], ["gone", "n", "b"]), nanny(["gone", "a", "n", "b"]))
  roster = Roster { families: Set.of(["a", "b"]), nannies: Set.of(["n"]) }
  expect family_regret(ann, "n", "b", roster) == 0 and nanny_regret(nina, "a", "b", roster) == 0
}

test "the least satisfied member counts for more than all the others" {
  expect Score([2, 2, 2]).beats(Score([0, 3, 0]))
  expect Score([1, 3, 1]).beats(Score([0, 2, 3]))
  expect not Score([1, 2, 3]).beats(Score([3, 2, 1]))
}

test "any trio is better than none" {
  expect Score([38, 38, 38, 38, 38, 38]).beats(Score([0, 0, 0]))
}
