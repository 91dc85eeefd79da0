// Why a decline or a deleted account brings in all of the trios that it dissolves.
part of state

// Nothing happens to any place or submission, except that members of these trios join the open
// follow-ups of their rounds.
pub spec fn only_brings_in(
  before: State,
  after: State,
  now: Moment,
  trios: [(Text, Trio)],
) -> Bool {
  every next: Text, id: Text {
    stays_as_is(before, after, next, id) or any (round, trio) in trios {
      trio.includes(id)
        and before.is_matched(round)
        and before.is_open_follow_up(next, round, now)
        and has_joined(before, after, round, next, id)
    }
  }
}

pub spec fn has_one_per_round(trios: [(Text, Trio)]) -> Bool {
  every first in 0..trios.size {
    every second in 0..first { trios[first].0 != trios[second].0 }
  }
}

pub spec fn have_been_brought_in(
  before: State,
  after: State,
  now: Moment,
  trios: [(Text, Trio)],
) -> Bool {
  every (round, trio) in trios {
    every next: Text {
      if before.is_matched(round) and before.is_open_follow_up(next, round, now) {
        has_brought_in(before, after, round, next, trio)
      }
    }
  }
}

pub spec fn no_round_shrinks(before: State, after: State) -> Bool {
  every round: Text {
    after.parties.count_in(:under(round)) >= before.parties.count_in(:under(round))
  }
}

// What happened first makes no difference, if it left the remaining members' places alone and
// added nobody to the follow-up.
proof fn brought_in_since(
  before: State,
  middle: State,
  after: State,
  round: Str,
  next: Str,
  trio: Trio,
) {
  require has_brought_in(middle, after, round, next, trio)
  require every id: Text {
    if after.parties.row((round, id)) is not none {
      keeps_place(before, middle, round, id) and keeps_place(before, middle, next, id)
    }
  }

  require every id: Text {
    if before.parties.row((next, id)) is none { middle.parties.row((next, id)) is none }
  }

  claim has_brought_in(before, after, round, next, trio)
}

// Nor does what happens afterward in other rounds.
proof fn stays_brought_in(
  before: State,
  middle: State,
  after: State,
  round: Str,
  next: Str,
  trio: Trio,
) {
  require has_brought_in(before, middle, round, next, trio)
  require every id: Text {
    stays_as_is(middle, after, round, id) and stays_as_is(middle, after, next, id)
  }

  require after.parties.count_in(:under(next)) >= middle.parties.count_in(:under(next))
  claim has_brought_in(before, after, round, next, trio)
}

proof fn one_more_is_brought_in(
  before: State,
  middle: State,
  after: State,
  now: Moment,
  trios: [(Text, Trio)],
  done: Int,
) {
  require 0 <= done < trios.size, has_one_per_round(trios), identical(middle.rounds, before.rounds)
  require only_brings_in(before, middle, now, trios[..done]),
    have_been_brought_in(before, middle, now, trios[..done])
  require only_brings_in(middle, after, now, [trios[done]]),
    have_been_brought_in(middle, after, now, [trios[done]])
  require no_round_shrinks(middle, after)
  claim have_been_brought_in(before, after, now, trios[..done + 1])

  prove every at in 0..done + 1 {
    every next: Text {
      if before.is_matched(trios[at].0) and before.is_open_follow_up(next, trios[at].0, now) {
        has_brought_in(before, after, trios[at].0, next, trios[at].1)
      }
    }
  } by {
    (round, trio) = trios[at]
    if before.is_matched(round) and before.is_open_follow_up(next, round, now) {
      if at < done {
        stays_brought_in(before, middle, after, round, next, trio)
      } else {
        prove every id: Text {
          stays_as_is(before, middle, round, id) and stays_as_is(before, middle, next, id)
        }

        brought_in_since(before, middle, after, round, next, trio)
      }
    }
  }
}

// These trios dissolved between `before` and `middle`, when this member may also have left rounds.
proof fn all_are_brought_in(
  before: State,
  middle: State,
  after: State,
  now: Moment,
  member: Str,
  trios: [(Text, Trio)],
) {
  require before.is_valid(),
    identical(middle.rounds, before.rounds),
    identical(after.proposals, middle.proposals)
  require every round: Text, nanny: Text {
    if before.proposals.row((round, nanny)) is some(proposal)
        and middle.proposals.row((round, nanny)) is none {
      trios.has((round, proposal.offer.trio))
    }
  }

  require only_loses_rows_of(before, middle, member)
  require every round: Text { keeps_place(before, middle, round, member) }
    or every round: Text { middle.parties.row((round, member)) is none }
  require only_brings_in(middle, after, now, trios), have_been_brought_in(middle, after, now, trios)
  claim brings_in_dissolved_trios(before, after, now)

  prove every round: Text, trio: Trio, next: Text {
    if trios.has((round, trio))
        and before.is_matched(round)
        and before.is_open_follow_up(next, round, now) {
      has_brought_in(before, after, round, next, trio)
    }
  } by {
    if trios.has((round, trio))
        and before.is_matched(round)
        and before.is_open_follow_up(next, round, now) {
      brought_in_since(before, middle, after, round, next, trio)
    }
  }

  prove before.proposals_are_sound()
}

proof fn trio_members_are_enrolled(state: State, id: Str) {
  require state.is_valid()
  claim every round: Text {
    if state.has_trio(round, id) { state.parties.row((round, id)) is not none }
  }
}
