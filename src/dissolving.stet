// The two changes that end a trio, which are a decline and a deleted account.
part of state

// Dissolves this member's trio, records it for the round's follow-ups, and brings its members into
// the next of those.
pub fn State.decline(edit self, now: Moment, round: Str, id: Str) {
  require @proposal_of(round, id) is not none
  claim if (old self).is_valid() { @is_valid() and @has_lost_trio(round, id) }
  claim is_after_declining(old self, self, now, id)
  claim if (old self).is_valid() { brings_in_dissolved_trios(old self, self, now) }

  (key, proposal) =
    @proposals.find(it => it.party, (round, id)) else panic("only a proposal is declined")
  @declines.insert(key, proposal.offer.trio)
  proof if (old self).is_valid() { recording_keeps_valid(old self, self) }
  @dissolve_trio_of(round, id)

  // Only this trio has gone, and nobody has come or gone yet.
  prove (old self).proposes(round, proposal.offer.trio)
    and not @proposes(round, proposal.offer.trio)
  prove every other: Text, member: Text {
    keeps_place(old self, self, other, member)
      and @proposals.row((other, member))
        == if (other, member) == key { none } else { (old self).proposals.row((other, member)) }
  }

  spec dissolved = self
  @bring_into_follow_up(now, round, proposal.offer.trio)
  proof if (old self).is_valid() {
    all_are_brought_in(old self, dissolved, self, now, id, [(round, proposal.offer.trio)])
  }
}

// Clears out a removed member, and brings the rest of each of their trios into its follow-up.
pub fn State.remove_member(edit self, now: Moment, id: Str) {
  claim if (old self).is_valid() { @is_valid() }
  claim has_cleared_out(old self, self, id)
  claim keeps_others_places(old self, self, now, id)
  claim if (old self).is_valid() { brings_in_dissolved_trios(old self, self, now) }

  trios = @trios_of(id)

  // This comes first, since it frees any place that they had in a follow-up.
  @remove_rows_of(id)
  prove every (round, trio) in trios {
    (old self).proposes(round, trio) and not @proposes(round, trio)
  }

  spec cleared = self
  @bring_all_in(now, trios)
  proof if (old self).is_valid() {
    trio_members_are_enrolled(old self, id)
    all_are_brought_in(old self, cleared, self, now, id, trios)
  }
}

// Deletes a member's rows, and any proposal that has them, since it shows their hours and pay.
fn State.remove_rows_of(edit self, id: Str) {
  claim if (old self).is_valid() { @is_valid() }
  claim has_cleared_out(old self, self, id)
  claim only_loses_rows_of(old self, self, id)
  claim every round: Text {
    if (old self).parties.row((round, id)) is not none { not @has_trio(round, id) }
  }

  // A new table won't compile until it's listed here.
  State { rounds: _, parties: _, submissions: _, proposals: _, declines: _ } = self

  keys = @parties.all_with_key(it => it.member, id).keys()
  for done, (round, _) in keys {
    invariant every other: Text {
      if @parties.row((other, id)) is not none { keys[done..].has((other, id)) }
    }

    invariant every (other, _) in keys[..done] { not @has_trio(other, id) }
    invariant only_loses_rows_of(old self, self, id)
    invariant only_dissolves_trios_of(old self, self, id)
    invariant every other: Text, member: Text {
      (not @has_trio(other, member) or (old self).has_trio(other, member))
        and (not @has_lost_trio(other, member) or (old self).was_placed(other, member))
    }

    @dissolve_trio_of(round, id)
    @remove_party(round, id)
  }

  prove every round: Text { @parties.row((round, id)) is none }
  @forget_declines_of(id)
}

fn State.forget_declines_of(edit self, id: Str) {
  claim is_after_forgetting(old self, self, id)
  claim if (old self).is_valid()
      and every round: Text { (old self).parties.row((round, id)) is none } {
    @is_valid()
  }

  keys = @declines.all_with_key(it => it.member, id).keys()
  for done, key in keys {
    invariant every other: PartyKey {
      @declines.row(other)
        == if keys[..done].has(other) { none } else { (old self).declines.row(other) }
    }

    @declines.remove(key)
  }

  proof if (old self).is_valid()
      and every round: Text { (old self).parties.row((round, id)) is none } {
    forgetting_keeps_valid(old self, self, id)
  }
}

fn State.dissolve_trio_of(edit self, round: Str, id: Str) {
  claim if (old self).is_valid() { @is_valid() }
  claim not @has_trio(round, id)
  claim if (old self).is_valid() and (old self).has_trio(round, id) { @has_lost_trio(round, id) }
  claim only_dissolves_trios_of(old self, self, id)
  claim every other: Text, member: Text {
    (@parties.row((other, member)) is none) == ((old self).parties.row((other, member)) is none)
      and @parties.row((other, member))?.role == (old self).parties.row((other, member))?.role
      and (not @has_trio(other, member) or (old self).has_trio(other, member))
      and (not @has_lost_trio(other, member) or (old self).was_placed(other, member))
  }

  (key, proposal) = @proposals.find(it => it.party, (round, id)) else return
  prove key.0 == round and @proposals.row((round, key.1)) == proposal
  prove proposal.offer.trio.includes(id)
  prove every nanny: Text {
    if @proposals.row((round, nanny)) is some(saved) and saved.offer.trio.includes(id) {
      nanny == key.1
    }
  }

  members = proposal.offer.trio.members()
  for done, member in members {
    invariant has_marked(old self, self, round, members[..done])

    _ = @parties.update((round, member), party => {
      party.has_lost_trio = true
      party.has_accepted = false
    })
  }

  @proposals.remove(key)
  proof if (old self).is_valid() {
    dissolving_keeps_valid(old self, self, round, proposal.offer.trio)
  }
}

fn State.bring_all_in(edit self, now: Moment, trios: [(Text, Trio)]) {
  proved require has_one_per_round(trios)
  claim if (old self).is_valid() { @is_valid() }
  claim only_brings_in(old self, self, now, trios)
  claim have_been_brought_in(old self, self, now, trios)

  for done, (round, trio) in trios {
    invariant if (old self).is_valid() { @is_valid() }
    invariant only_brings_in(old self, self, now, trios[..done])
    invariant have_been_brought_in(old self, self, now, trios[..done])

    spec middle = self
    @bring_into_follow_up(now, round, trio)
    proof one_more_is_brought_in(old self, middle, self, now, trios, done)
  }
}

// Carries over what's left of a trio that has just dissolved, if its round's follow-up is open and
// has room for them all. Anyone who is already there stays as they are.
fn State.bring_into_follow_up(edit self, now: Moment, round: Str, trio: Trio) {
  claim if (old self).is_valid() { @is_valid() }
  claim only_brings_in(old self, self, now, [(round, trio)])
  claim have_been_brought_in(old self, self, now, [(round, trio)])
  claim no_round_shrinks(old self, self)

  (next, follow_up) = @rounds.find(it => it.follows, round) else return
  if not follow_up.is_open(now) { return }
  joiners = trio.members().filter(id => @parties.has((round, id)) and not @parties.has((next, id)))
  if @parties.count_under(next) + joiners.size <= max_parties { @carry_over(round, next, joiners) }
}
