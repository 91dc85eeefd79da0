// Selects trios from a pool of any size, in a bounded number of steps. Parts of the pool that have
// nobody in common are searched separately. Where the exact search can't finish, it's used to
// rearrange a few trios at a time.
import graph
import random
import ./exact { Found }
import ./fairness { Candidate }

// How many trios are taken apart for one rearrangement, and the steps that it may take.
const trios_to_rearrange = 8
const steps_to_rearrange = 20_000

pub data Selection { trios: List<Candidate>, is_fairest: Bool }

pub fn select(candidates: [Candidate], max_steps: Int) -> Selection {
  var selection = Selection { trios: [], is_fairest: true }, steps_left = max_steps

  // The small parts go first, and leave the steps that they don't need to the large ones.
  parts = separate_parts(candidates).sorted_by(part => part.size)
  for done, part in parts {
    found = search_part(part.sorted_by(preference), steps_left / (parts.size - done))
    selection.trios.extend(found.selection)
    if not found.is_fairest { selection.is_fairest = false }
    steps_left -= found.steps
  }

  selection
}

fn preference(candidate: Candidate) -> (u8, Int) {
  (candidate.worst_regret(), candidate.regrets.sum(regret => Int(regret)))
}

fn separate_parts(candidates: [Candidate]) -> List<List<Candidate>> {
  var links = graph.UnionFind(), parts = Map<Size, List<Candidate>>()
  for candidate in candidates {
    for family in candidate.parties[1..] { _ = links.union(candidate.parties[0], family) }
  }

  for candidate in candidates {
    parts.get_or_insert(links.find(candidate.parties[0]), []).push(candidate)
  }

  parts.values()
}

fn search_part(candidates: [Candidate], max_steps: Int) -> Found {
  first = exact.fairest(candidates, [], max_steps / 10)
  if first.is_fairest { return first }

  var draft = Draft.new(candidates, first.selection), steps = first.steps, rng = random.new(1)
  while steps < max_steps / 4 { steps += draft.try_to_place_more(edit rng) }

  // Those swaps ignore regret, so they're only kept if they did some good.
  if not fairness.score_of(draft.selection()).beats(fairness.score_of(first.selection)) {
    draft = Draft.new(candidates, first.selection)
  }

  while steps < max_steps * 3 / 5 { steps += draft.rearrange(edit rng) }
  steps += draft.settle(candidates, max_steps / 10)

  // With a good selection to beat, the exact search can rule out much more.
  last = exact.fairest(candidates, draft.selection(), max_steps * 4 / 5 - steps)
  steps += last.steps
  if last.is_fairest { return Found { ..last, steps } }

  // What it finds before it's cut short may be better for one member, and needlessly bad for many.
  draft = Draft.new(candidates, last.selection)
  steps += draft.settle(candidates, max_steps - steps)
  Found { selection: draft.selection(), is_fairest: false, steps }
}

// A selection that's being improved.
type Draft {
  parties: List<u16>,
  choices: List<List<Candidate>>,  // by party
  placed: List<Candidate?>,        // by party
}

fn Draft.new(candidates: [Candidate], selection: [Candidate]) -> Draft {
  var choices = List<List<Candidate>>(), parties = List<u16>()
  for candidate in candidates {
    for party in candidate.parties {
      choices.grow_to(Int(party) + 1, [])
      if choices[party].is_empty() { parties.push(party) }
      choices[party].push(candidate)
    }
  }

  var draft = Draft { parties, placed: List.filled(choices.size, none), choices }
  for trio in selection { draft.add(trio) }
  draft
}

fn Draft.add(edit self, trio: Candidate) {
  for party in trio.parties { @placed[party] = trio }
}

fn Draft.remove(edit self, trio: Candidate) {
  for party in trio.parties { @placed[party] = none }
}

fn Draft.selection(self) -> List<Candidate> {
  @parties.filter_map(party => {
    trio = try @placed[party]
    if trio.parties[0] == party { trio } else { none }
  })
}

// Tries a random trio for someone who has none, and takes it if it displaces at most one other.
// An even swap changes who is left out, until three who can form a trio are left out together.
// Returns the steps that it took.
fn Draft.try_to_place_more(edit self, edit rng: random.Rng) -> Int {
  party = pick(@parties, edit rng)
  if @placed[party] is not none { return 1 }
  trio = pick(@choices[party], edit rng)
  var displaced: Candidate? = none
  for member in trio.parties {
    other = @placed[member] else continue
    if displaced is some(earlier) and earlier != other { return 1 }
    displaced = other
  }

  if displaced is some(other) { @remove(other) }
  @add(trio)
  1
}

// Takes apart a few trios whose members could be with each other, and regroups them. Returns the
// steps that it took.
fn Draft.rearrange(edit self, edit rng: random.Rng) -> Int {
  var taken = List<Candidate>(), reached: List<u16> = [pick(@parties, edit rng)]
  for _ in 0..4 * trios_to_rearrange {
    if taken.size >= trios_to_rearrange { break }

    // The lower of two draws leans toward a party's better choices.
    choices = @choices[pick(reached, edit rng)]
    alternative = choices[min(rng.below(choices.size), rng.below(choices.size))]
    for party in alternative.parties {
      reached.push_unique(party)
      trio = @placed[party] else continue
      @remove(trio)
      taken.push(trio)
      for member in trio.parties { reached.push_unique(member) }
    }
  }

  @regroup(taken, reached)
}

// Regroups each trio, and each two whose members could be with each other, until that makes none of
// them fairer. Where most rank alike, there are too many ways to try among more trios than that.
// Returns the steps that it took.
fn Draft.settle(edit self, candidates: [Candidate], max_steps: Int) -> Int {
  var steps = 0
  loop {
    before = fairness.score_of(@selection())
    var tried = Set<List<Candidate>>()
    for candidate in candidates {
      if steps >= max_steps { return steps }
      steps += 1
      var taken =
        candidate.parties.filter_map(party => @placed[party]).sorted_by(it => it.parties[0])
      taken.dedup()
      if taken.size > 2 or tried.has(taken) { continue }
      tried.add(taken)

      var reached = List<u16>()
      for trio in taken + [candidate] {
        for party in trio.parties { reached.push_unique(party) }
      }

      for trio in taken { @remove(trio) }
      steps += @regroup(taken, reached)
    }

    if not fairness.score_of(@selection()).beats(before) { return steps }
  }
}

// Makes the fairest trios that it can from the unplaced, each with someone in `reached`. That's
// never worse than `taken`, the trios that were taken apart for it. Returns the steps that it took.
fn Draft.regroup(edit self, taken: [Candidate], reached: [u16]) -> Int {
  var open = List<Candidate>(), steps = 0
  for at, party in reached {
    steps += 1 + @choices[party].size / 8
    for candidate in @choices[party] {
      if candidate.parties.all(member => @placed[member] is none)
          and not reached[..at].any(earlier => candidate.has(earlier)) {
        open.push(candidate)
      }
    }
  }

  found = exact.fairest(open.sorted_by(preference), taken, steps_to_rearrange)
  for trio in found.selection { @add(trio) }
  steps + found.steps
}

fn pick<T: Plain>(items: [T], edit rng: random.Rng) -> T { items[rng.below(items.size)] }
