// Rule 9 of NOTES.md: what members may accept, and why that never overbooks them or their homes.
// None of it runs.
part of state

pub spec fn State.is_booked(self, round: Str, id: Str, slot: Int) -> Bool {
  any nanny: Text {
    @proposals.row((round, nanny)) is some(proposal) and clashes.books(proposal, id, slot)
  }
}

pub spec fn State.has_accepted_as(self, round: Str, id: Str, role: Role) -> Bool {
  @has_accepted(round, id) and @parties.row((round, id))?.role == role
}

// Whether any share that the member has accepted in this role has them in this slot.
pub spec fn State.is_committed(self, id: Str, role: Role, slot: Int) -> Bool {
  any round: Text {
    @has_accepted_as(round, id, role) and @is_booked(round, id, slot)
  }
}

pub spec fn State.uses_home(self, round: Str, id: Str, slot: Int) -> Bool {
  any nanny: Text {
    @proposals.row((round, nanny)) is some(proposal) and clashes.uses_home(proposal, id, slot)
  }
}

// Whether any share that the family has accepted is in its home in this slot.
pub spec fn State.is_home_in_use(self, id: Str, slot: Int) -> Bool {
  any round: Text {
    @has_accepted_as(round, id, :family) and @uses_home(round, id, slot)
  }
}

// A nanny's week, and what it would be if she accepted this round's proposal too.
spec fn State.week_of(self, id: Str) -> [Bool] {
  range_list(0, 672).map(slot => @is_committed(id, :nanny, slot))
}

pub spec fn State.week_with(self, round: Str, id: Str) -> [Bool] {
  range_list(0, 672).map(slot => @is_booked(round, id, slot) or @is_committed(id, :nanny, slot))
}

// Whether the member's proposal in this round fits with those that they've accepted.
pub spec fn State.has_room_for(self, round: Str, id: Str) -> Bool {
  opaque
  role = @parties.row((round, id))?.role else return false
  match role {
    :family => @family_has_room_for(round, id)
    :nanny => @nanny_has_room_for(round, id)
  }
}

pub spec fn State.family_has_room_for(self, round: Str, id: Str) -> Bool {
  @is_free_for(round, id, :family) and @home_is_free_for(round, id)
}

pub spec fn State.nanny_has_room_for(self, round: Str, id: Str) -> Bool {
  @is_free_for(round, id, :nanny) and @limits_allow(round, id)
}

spec fn State.is_free_for(self, round: Str, id: Str, role: Role) -> Bool {
  every slot in 0..672 {
    not (@is_booked(round, id, slot) and @is_committed(id, role, slot))
  }
}

spec fn State.home_is_free_for(self, round: Str, id: Str) -> Bool {
  every slot in 0..672 {
    not (@uses_home(round, id, slot) and @is_home_in_use(id, slot))
  }
}

// Her week would be within the limits that she gave in this round, and in each that she's accepted.
spec fn State.limits_allow(self, round: Str, id: Str) -> Bool {
  every other: Text {
    if (other == round or @has_accepted_as(other, id, :nanny))
        and nanny_in(@submitted(other, id)) is some(nanny) {
      workload.respects_limits(@week_with(round, id), nanny)
    }
  }
}

// Every change has to prove this. The terms of what's accepted stay as they are, and a member only
// accepts one more share at a time, and only if they have room for it.
spec fn only_accepts_what_fits(before: State, after: State) -> Bool {
  every round: Text, id: Text {
    if after.has_accepted(round, id) {
      keeps_terms(before, after, round, id)
        and (before.has_accepted(round, id)
          or (before.has_room_for(round, id) and every other: Text {
            other == round or before.has_accepted(other, id) or not after.has_accepted(other, id)
          }))
    }
  }
}

spec fn keeps_terms(before: State, after: State, round: Str, id: Str) -> Bool {
  after.parties.row((round, id))?.role == before.parties.row((round, id))?.role
    and after.submitted(round, id) == before.submitted(round, id)
    and every nanny: Text {
      after.proposals.row((round, nanny)) is none
        or after.proposals.row((round, nanny)) == before.proposals.row((round, nanny))
    }
}

spec fn State.is_double_booked(self, id: Str) -> Bool {
  any one: Text, other: Text, role: Role {
    one != other
      and @has_accepted_as(one, id, role)
      and @has_accepted_as(other, id, role)
      and any slot in 0..672 { @is_booked(one, id, slot) and @is_booked(other, id, slot) }
  }
}

spec fn State.is_overworked(self, id: Str) -> Bool {
  any round: Text {
    @has_accepted_as(round, id, :nanny)
      and nanny_in(@submitted(round, id)) is some(nanny)
      and not workload.respects_limits(@week_of(id), nanny)
  }
}

// Nobody has accepted anything at first, and the next two lemmas cover each change from then on.
pub proof fn nobody_starts_overbooked(state: State, id: Str) {
  require every round: Text { not state.has_accepted(round, id) }
  claim not state.is_double_booked(id) and not state.is_overworked(id)
}

pub proof fn no_change_double_books(before: State, after: State, id: Str) {
  require only_accepts_what_fits(before, after), not before.is_double_booked(id)
  claim not after.is_double_booked(id)
}

pub proof fn no_change_overworks(before: State, after: State, id: Str) {
  require only_accepts_what_fits(before, after), not before.is_overworked(id)
  claim not after.is_overworked(id)

  prove every round: Text {
    if after.has_accepted_as(round, id, :nanny)
        and nanny_in(after.submitted(round, id)) is some(nanny) {
      workload.respects_limits(after.week_of(id), nanny)
    }
  } by {
    if after.has_accepted_as(round, id, :nanny)
        and nanny_in(after.submitted(round, id)) is some(nanny) {
      prove every added: Text {
        if after.has_accepted_as(added, id, :nanny) and not before.has_accepted(added, id) {
          workload.respects_limits(after.week_of(id), nanny)
        }
      } by {
        if after.has_accepted_as(added, id, :nanny) and not before.has_accepted(added, id) {
          prove every slot in 0..672 {
            not after.is_committed(id, :nanny, slot)
              or before.is_booked(added, id, slot)
              or before.is_committed(id, :nanny, slot)
          }

          workload.less_work_respects_limits(after.week_of(id), before.week_with(added, id), nanny)
        }
      }

      if every other: Text {
        not after.has_accepted_as(other, id, :nanny) or before.has_accepted(other, id)
      } {
        prove every slot in 0..672 {
          not after.is_committed(id, :nanny, slot) or before.is_committed(id, :nanny, slot)
        }

        workload.less_work_respects_limits(after.week_of(id), before.week_of(id), nanny)
      }
    }
  }
}

// Whether this member has accepted to host the round's share, and it has any child in this slot.
spec fn State.has_let_in(self, round: Str, id: Str, slot: Int) -> Bool {
  @has_accepted(round, id) and any nanny: Text {
    @proposals.row((round, nanny)) is some(proposal)
      and proposal.offer.trio.host == id
      and any block in proposal.schedule { workable.is_during(block.span, slot) }
  }
}

// This is about each change, so it holds even where an earlier build has let two shares in.
pub proof fn no_change_puts_two_in_a_home(
  before: State,
  after: State,
  id: Str,
  one: Str,
  other: Str,
  slot: Int,
) {
  require before.is_valid(), only_accepts_what_fits(before, after), one != other, 0 <= slot < 672
  claim if after.has_let_in(one, id, slot) and after.has_let_in(other, id, slot) {
    before.has_let_in(one, id, slot) and before.has_let_in(other, id, slot)
  }
}

// So a refusal gives away nobody else's submission.
pub proof fn room_is_by_own_submissions(one: State, other: State, round: Str, id: Str) {
  require identical(one.parties, other.parties), identical(one.proposals, other.proposals)
  require every own: Text { one.submitted(own, id) == other.submitted(own, id) }
  claim one.has_room_for(round, id) == other.has_room_for(round, id)

  prove one.week_with(round, id) == other.week_with(round, id)
}
