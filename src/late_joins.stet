// Rule 11 of NOTES.md: who joins a follow-up as their trio dissolves. None of it runs.
part of state

pub spec fn State.is_open_follow_up(self, next: Str, round: Str, now: Moment) -> Bool {
  follow_up = @rounds.row(next) else return false
  link = follow_up.link else return false
  link.follows == round and follow_up.stage is :open and now < follow_up.closes_at
}

// This member's place and submission in this round are untouched.
pub spec fn stays_as_is(before: State, after: State, round: Str, id: Str) -> Bool {
  after.parties.row((round, id)) == before.parties.row((round, id))
    and identical(after.submissions.row((round, id)), before.submissions.row((round, id)))
}

// They're new to the follow-up, and have the role and the submission that they had in its round.
pub spec fn has_joined(before: State, after: State, round: Str, next: Str, id: Str) -> Bool {
  before.parties.row((next, id)) is none
    and before.parties.row((round, id)) is some(party)
    and after.parties.row((next, id)) is some(joined)
    and joined.role == party.role
    and not joined.has_accepted
    and not joined.has_lost_trio
    and identical(
      after.submissions.row((next, id)),
      before.submissions.row((round, id)) else before.submissions.row((next, id)),
    )
}

// They've joined this follow-up while it's open, as they lost their trio in the round before.
pub spec fn has_joined_late(before: State, after: State, now: Moment, next: Str, id: Str) -> Bool {
  round = before.rounds.row(next)?.link?.follows else return false
  before.is_open_follow_up(next, round, now)
    and has_joined(before, after, round, next, id)
    and any trio: Trio {
      trio.includes(id) and before.proposes(round, trio) and not after.proposes(round, trio)
    }
}

// They're still in the round, and weren't in its follow-up yet.
pub spec fn is_due(before: State, after: State, round: Str, next: Str, id: Str) -> Bool {
  after.parties.row((round, id)) is not none and before.parties.row((next, id)) is none
}

pub spec fn count_due(before: State, after: State, round: Str, next: Str, trio: Trio) -> Int {
  [trio.nanny, trio.host, trio.guest].count(id => is_due(before, after, round, next, id))
}

// All of the trio's members who are due have joined, or there's no room for them and none has. The
// 500 is written out from README.md. If this used `max_parties`, a slip there would change the
// promise along with the code, and still be proved.
pub spec fn has_brought_in(before: State, after: State, round: Str, next: Str, trio: Trio) -> Bool {
  due = count_due(before, after, round, next, trio)
  every id: Text {
    if trio.includes(id) and is_due(before, after, round, next, id) {
      has_joined(before, after, round, next, id)
    }
  }
    or (after.parties.count_in(:under(next)) + due > 500 and every id: Text {
      if before.parties.row((next, id)) is none { after.parties.row((next, id)) is none }
    })
}

// Every change has to prove this.
pub spec fn brings_in_dissolved_trios(before: State, after: State, now: Moment) -> Bool {
  every round: Text, nanny: Text, next: Text {
    if before.proposals.row((round, nanny)) is some(proposal)
        and after.proposals.row((round, nanny)) is none
        and before.is_open_follow_up(next, round, now) {
      has_brought_in(before, after, round, next, proposal.offer.trio)
    }
  }
}
