// What a decline or a deleted account may do to the saved rows. dissolving.stet is proved against
// this, and none of it runs.
part of state

// A decline is recorded, and touches no place or submission but those of the members who join late.
pub spec fn is_after_declining(before: State, after: State, now: Moment, member: Str) -> Bool {
  only_dissolves_trios_of(before, after, member) and every round: Text, id: Text {
    (keeps_place(before, after, round, id) or has_joined_late(before, after, now, round, id))
      and (not after.has_lost_trio(round, id) or before.was_placed(round, id))
      and if before.proposals.row((round, id)) is some(proposal)
          and after.proposals.row((round, id)) is none {
            before.declines.row((round, id)) is none
              and after.declines.row((round, id)) == proposal.offer.trio
          } else {
            after.declines.row((round, id)) == before.declines.row((round, id))
          }
  }
}

// Nothing is left of this member, and no trio or decline has gone but theirs.
pub spec fn has_cleared_out(before: State, after: State, member: Str) -> Bool {
  every round: Text { after.parties.row((round, member)) is none }
    and (not before.is_valid() or every round: Text {
      after.submissions.row((round, member)) is none
        and not after.has_trio(round, member)
        and not after.has_declined_trio(round, member)
    })
    and only_dissolves_trios_of(before, after, member)
    and forgets_declines_of(before, after, member)
    and every round: Text, id: Text {
      if after.has_lost_trio(round, id) { before.was_placed(round, id) }
    }
}

// A deletion touches no place or submission but the member's own, and those of any who join late.
pub spec fn keeps_others_places(before: State, after: State, now: Moment, member: Str) -> Bool {
  every round: Text, id: Text {
    keeps_place(before, after, round, id)
      or (id == member and after.submissions.row((round, id)) is none)
      or has_joined_late(before, after, now, round, id)
  }
}

// This member's role and submission in this round are as they were, or they still have none.
pub spec fn keeps_place(before: State, after: State, round: Str, id: Str) -> Bool {
  after.parties.row((round, id))?.role == before.parties.row((round, id))?.role
    and identical(after.submissions.row((round, id)), before.submissions.row((round, id)))
}

// Nobody else's place or submission is touched, and this member's can only go, and go together.
pub spec fn only_loses_rows_of(before: State, after: State, member: Str) -> Bool {
  every round: Text, id: Text {
    keeps_place(before, after, round, id)
      or (id == member
        and after.parties.row((round, id)) is none
        and after.submissions.row((round, id)) is none)
  }
}

// Nothing is newly accepted or proposed, and no proposal goes unless it has this member.
pub spec fn only_dissolves_trios_of(before: State, after: State, member: Str) -> Bool {
  every round: Text, id: Text {
    (saved, kept) = (before.proposals.row((round, id)), after.proposals.row((round, id)))
    (not after.has_accepted(round, id) or before.has_accepted(round, id))
      and (kept == saved
        or (kept is none and saved is some(proposal) and proposal.offer.trio.includes(member)))
  }
}

// Just the declined trios that have this member are forgotten.
pub spec fn forgets_declines_of(before: State, after: State, id: Str) -> Bool {
  every round: Text, nanny: Text {
    saved = before.declines.row((round, nanny))
    after.declines.row((round, nanny))
      == if saved is some(trio) and trio.includes(id) { none } else { saved }
  }
}
