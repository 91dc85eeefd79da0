import ./samples { family, nanny }
import ./submission { Family }

fn trios_in(pool: Pool, max_steps: Int = max_search_steps) -> List<Text> {
  match_pool(pool, max_steps).proposals.map(proposal => {
    Trio { nanny: carer, host, guest } = proposal.offer.trio
    "{carer}: {host} {guest}"
  })
}

expect match_pool(Pool {}) == Matching { proposals: [], is_fairest: true }

// With a and b, the regrets are 0, 0 and 2. With a and c, they're all 1.
fn contested() -> Pool {
  var pool = Pool {}
  pool.add("n", :nanny(nanny(["a", "b", "c"])))
  pool.add("a", :family(family(["n"], ["b", "c"])))
  pool.add("b", :family(family(["n"], ["x", "y", "a"])))
  pool.add("c", :family(family(["n"], ["x", "a"])))
  pool
}

test "the least satisfied member decides, and not the total" {
  expect trios_in(contested()) == ["n: a c"]
}

test "a trio that one family can't afford gives way to one that works" {
  var pool = contested()
  pool.add("c", :family(Family { ..family(["n"], ["a"]), weekly_budget: 599.99 }))
  expect trios_in(pool) == ["n: a b"]
}

test "three first choices are split up if that places everyone" {
  var pool = Pool {}
  pool.add("n", :nanny(nanny(["a", "b", "c"])))
  pool.add("o", :nanny(nanny(["b", "d"])))
  pool.add("a", :family(family(["n"], ["b", "c"])))
  pool.add("b", :family(family(["n", "o"], ["a", "d"])))
  pool.add("c", :family(family(["n"], ["a"])))
  pool.add("d", :family(family(["o"], ["b"])))
  expect trios_in(pool).sorted() == ["n: a c", "o: b d"]
}

test "a workable trio is proposed even if the search gets nowhere" {
  expect trios_in(contested(), 0).size == 1 and not match_pool(contested(), 0).is_fairest
}

test "a trio's proposal doesn't give away a budget, or the nanny's order" {
  var pool = contested()
  pool.add("c", :family(Family { ..family(["n"], ["x", "a"]), weekly_budget: each(600, 90_000) }))
  pool.add("n", :nanny(nanny(each(["a", "c"], ["c", "a"]))))
  expect match_pool(pool) == match_pool(contested())
}
