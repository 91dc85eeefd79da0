import ./samples { family, nanny }

test "regret counts the places below a member's best possible trio" {
  (ann, nina) = (family(["n", "o", "p"], ["b", "c"]), nanny(["a", "b", "c", "d"]))
  expect family_regret(ann, "n", "b") == 0 and family_regret(ann, "p", "c") == 3
  expect nanny_regret(nina, "b", "a") == 0 and nanny_regret(nina, "b", "d") == 3
}

test "the least satisfied member counts for more than all the others" {
  expect Score([2, 2, 2]).beats(Score([0, 3, 0]))
  expect Score([1, 3, 1]).beats(Score([0, 2, 3]))
  expect not Score([1, 2, 3]).beats(Score([3, 2, 1]))
}

test "any trio is better than none" {
  expect Score([38, 38, 38, 38, 38, 38]).beats(Score([0, 0, 0]))
}
