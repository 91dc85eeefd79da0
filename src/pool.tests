import ./samples { family, nanny }
import ./submission { Family }

fn trios_in(pool: Pool) -> List<Text> {
  pool.offers().map(offer => "{offer.trio.nanny} with {offer.trio.guest} at {offer.trio.host}")
}

fn three_friends() -> Pool {
  var pool = Pool {}
  pool.add("a", :family(family(["n"], ["b"])))
  pool.add("b", :family(family(["n"], ["a"])))
  pool.add("n", :nanny(nanny(["a", "b"])))
  pool
}

test "a trio is offered at the first home that suits" {
  var pool = three_friends()
  expect trios_in(pool) == ["n with b at a"]
  pool.add("a", :family(Family { ..family(["n"], ["b"]), hosting: :guest_only }))
  expect trios_in(pool) == ["n with a at b"]
}

test "it takes all six listings" {
  var pool = three_friends()
  match each(0..6) {
    0 => pool.add("a", :family(family([], ["b"])))
    1 => pool.add("a", :family(family(["n"], [])))
    2 => pool.add("b", :family(family([], ["a"])))
    3 => pool.add("b", :family(family(["n"], [])))
    4 => pool.add("n", :nanny(nanny(["a"])))
    else => pool.add("n", :nanny(nanny(["b"])))
  }

  expect trios_in(pool).is_empty()
}

test "a family can't share with itself, or with one that submitted nothing" {
  var pool = Pool {}
  pool.add("a", :family(family(["n"], ["a", "b"])))
  pool.add("n", :nanny(nanny(["a", "b"])))
  expect trios_in(pool).is_empty()
}
