// What's true of the saved rows between any two changes. `State.rules` has every route and job
// prove that it keeps this true. None of it runs.
part of state

// What this member has saved for this round.
pub spec fn State.submitted(self, round: Str, id: Str) -> Submission? {
  stored = try @submissions.row((round, id))
  try stored.read(private_rows.read_as(id))
}

// What the host, the guest and the nanny have saved, if they all have, and in those roles.
pub spec fn State.terms_of(self, round: Str, trio: Trio) -> (Family, Family, Nanny)? {
  (
    try family_in(@submitted(round, trio.host)),
    try family_in(@submitted(round, trio.guest)),
    try nanny_in(@submitted(round, trio.nanny)),
  )
}

pub spec fn State.is_matched(self, round: Str) -> Bool {
  @rounds.row(round)?.stage is some(:matched(_))
}

// Rules 1 to 4 of NOTES.md.
pub spec fn State.proposals_are_sound(self) -> Bool {
  every round: Text, id: Text {
    if @proposals.row((round, id)) is some(proposal) {
      @is_matched(round)
        and proposal.offer.trio.nanny == id
        and @terms_of(round, proposal.offer.trio) is some((host, guest, nanny))
        and proposal.is_sound_for(host, guest, nanny)
    }
  }
}

pub spec fn State.has_trio(self, round: Str, id: Str) -> Bool {
  any nanny: Text {
    @proposals.row((round, nanny)) is some(proposal) and proposal.offer.trio.includes(id)
  }
}

pub spec fn State.proposes(self, round: Str, trio: Trio) -> Bool {
  any nanny: Text { @proposals.row((round, nanny))?.offer.trio == trio }
}

pub spec fn State.has_lost_trio(self, round: Str, id: Str) -> Bool {
  @parties.row((round, id))?.has_lost_trio == true
}

pub spec fn State.has_accepted(self, round: Str, id: Str) -> Bool {
  @parties.row((round, id))?.has_accepted == true
}

pub spec fn State.was_placed(self, round: Str, id: Str) -> Bool {
  @has_trio(round, id) or @has_lost_trio(round, id)
}

// The first half of rule 5.
pub spec fn State.nobody_has_two_trios(self) -> Bool {
  every round: Text, first: Text, second: Text {
    if @proposals.row((round, first)) is some(one)
        and @proposals.row((round, second)) is some(other) {
      first == second or not one.offer.trio.shares_a_member(other.offer.trio)
    }
  }
}

// Whether the two rounds are in one chain, in this order.
pub spec fn State.is_earlier(self, earlier: Str, later: Str) -> Bool {
  link = @rounds.row(later)?.link else return false
  round = @rounds.row(earlier) else return false
  match round.link {
    some(own) => own.first == link.first and own.depth < link.depth
    none => earlier == link.first and 0 < link.depth
  }
}

pub spec fn State.was_declined_in(self, round: Str, trio: Trio) -> Bool {
  any nanny: Text { @declines.row((round, nanny)) == trio }
}

pub spec fn State.was_declined_before(self, round: Str, trio: Trio) -> Bool {
  any earlier: Text {
    @is_earlier(earlier, round) and @was_declined_in(earlier, trio)
  }
}

// Whether these three people, in any roles, have had their trio declined earlier in the chain.
pub spec fn State.is_barred(self, round: Str, trio: Trio) -> Bool {
  any declined: Trio {
    @was_declined_before(round, declined)
      and declined.has_members_of(trio)
      and trio.has_members_of(declined)
  }
}

// Rule 10. It's about each change, since a later decline leaves a saved proposal as it is.
pub spec fn proposes_nothing_barred(before: State, after: State) -> Bool {
  every round: Text, nanny: Text {
    if after.proposals.row((round, nanny)) is some(proposal)
        and before.proposals.row((round, nanny)) != proposal {
      not before.is_barred(round, proposal.offer.trio)
    }
  }
}

pub spec fn State.has_declined_trio(self, round: Str, id: Str) -> Bool {
  any nanny: Text {
    @declines.row((round, nanny)) is some(trio) and trio.includes(id)
  }
}

// The second half of rule 5. A round isn't matched again, so a dissolved trio still counts.
pub spec fn State.no_trio_is_left_out(self) -> Bool {
  every round: Text, offer: Offer {
    trio = offer.trio
    if @is_matched(round)
        and @terms_of(round, trio) is some((host, guest, nanny))
        and offer.is_workable_for(host, guest, nanny)
        and not @is_barred(round, trio) {
      @was_placed(round, trio.host)
        or @was_placed(round, trio.guest)
        or @was_placed(round, trio.nanny)
    }
  }
}

// A member is only marked as having lost their trio after matching, and then has none.
pub spec fn State.lost_trios_are_gone(self) -> Bool {
  every round: Text, id: Text {
    if @has_lost_trio(round, id) { @is_matched(round) and not @has_trio(round, id) }
  }
}

// An acceptance ends with its trio.
pub spec fn State.acceptances_have_trios(self) -> Bool {
  every round: Text, id: Text {
    if @has_accepted(round, id) { @has_trio(round, id) }
  }
}

// Whoever has a submission is in its round, in the role that it's for.
pub spec fn State.submitters_are_enrolled(self) -> Bool {
  every round: Text, id: Text {
    if @submissions.row((round, id)) is not none {
      match (@submitted(round, id), @parties.row((round, id))?.role) {
        (some(:family(_)), some(:family)) | (some(:nanny(_)), some(:nanny)) => true
        else => false
      }
    }
  }
}

pub spec fn State.parties_have_rounds(self) -> Bool {
  every round: Text, id: Text {
    if @parties.row((round, id)) is not none { @rounds.row(round) is not none }
  }
}

pub spec fn State.is_valid(self) -> Bool {
  opaque
  @proposals_are_sound()
    and @nobody_has_two_trios()
    and @no_trio_is_left_out()
    and @lost_trios_are_gone()
    and @acceptances_have_trios()
    and @submitters_are_enrolled()
    and @parties_have_rounds()
}

pub proof fn new_state_is_valid() { claim State {}.is_valid() }
