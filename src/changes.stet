// The changes that open, fill and match a round, and accept a proposal. None ends a trio.
part of state

pub fn State.add_round(edit self, id: Str, round: Round) {
  require round.stage is :open
  claim if (old self).is_valid() { @is_valid() }

  @rounds.insert(id, round)
  proof if (old self).is_valid() { opening_keeps_valid(old self, self, id) }
}

// These parties, and nobody else, are enrolled with their roles and copies of their submissions.
// That's done both as a follow-up opens and as a trio joins it late.
pub spec fn has_carried(before: State, after: State, from: Str, to: Str, ids: [Text]) -> Bool {
  every round: Text, id: Text {
    if round == to and ids.has(id) {
      before.parties.row((from, id)) is some(party)
        and before.parties.row((to, id)) is none
        and after.parties.row((to, id))
          == Party { name: party.name, role: party.role, has_accepted: false }
        and identical(
          after.submissions.row((to, id)),
          before.submissions.row((from, id)) else before.submissions.row((to, id)),
        )
    } else {
      after.parties.row((round, id)) == before.parties.row((round, id))
        and identical(after.submissions.row((round, id)), before.submissions.row((round, id)))
    }
  }
}

// Enrolls these parties of one round in another. Their submissions are copied without being opened.
pub fn State.carry_over(edit self, from: Str, to: Str, ids: [Text]) {
  require @rounds.get(from)?.stage is some(:matched(_)) and @rounds.get(to)?.stage == :open
  claim has_carried(old self, self, from, to, ids)
  claim every round: Text {
    @parties.count_in(:under(round))
      == (old self).parties.count_in(:under(round)) + if round == to { ids.size } else { 0 }
  }

  claim if (old self).is_valid() { @is_valid() }

  for done, id in ids {
    invariant has_carried(old self, self, from, to, ids[..done])
    invariant every round: Text {
      @parties.count_in(:under(round))
        == (old self).parties.count_in(:under(round)) + if round == to { done } else { 0 }
    }

    party = @parties.get((from, id)) else panic("only a round's own parties are carried over")
    @parties.insert((to, id), Party { name: party.name, role: party.role, has_accepted: false })
    if @submissions.get((from, id)) is some(sealed) { @submissions.insert((to, id), sealed) }
  }

  proof if (old self).is_valid() { carrying_keeps_valid(old self, self, from, to, ids) }
}

// Their submission goes with them.
pub fn State.remove_party(edit self, round: Str, id: Str) {
  claim if (old self).is_valid() and not (old self).has_trio(round, id) { @is_valid() }

  @parties.remove((round, id))
  @submissions.remove((round, id))
}

// Whether the round is waiting for a matching, and this one is for the submissions and the
// declines that it has.
pub spec fn State.is_ready_for(
  self,
  round: Str,
  found: Matching,
  submissions: Map<Text, Submission>,
  barred: Set<Trio>,
) -> Bool {
  @rounds.row(round)?.stage == :matching
    and found.is_for(submissions, barred)
    and every id: Text { submissions.get(id) == @submitted(round, id) }
    and every trio: Trio {
      if @terms_of(round, trio) is not none and trio.host != trio.guest {
        barred.has(trio) == @is_barred(round, trio)
      }
    }
}

pub fn State.save_matching(
  edit self,
  round_id: Str,
  found: Matching,
  submissions: ProofOnly<Map<Text, Submission>>,
  barred: ProofOnly<Set<Trio>>,
) {
  proved require @is_ready_for(round_id, found, submissions, barred)
  claim if (old self).is_valid() { @is_valid() }
  claim @rounds.row(round_id)?.stage == :matched(found.is_fairest)
  claim proposes_nothing_barred(old self, self)

  var round = @rounds.get(round_id) else panic("a round is never removed")
  round.stage = :matched(found.is_fairest)
  @rounds.put(round_id, round)
  for done, proposal in found.proposals {
    invariant has_added(old self, self, round_id, found.proposals[..done])

    @proposals.insert((round_id, proposal.offer.trio.nanny), proposal)
  }

  proof if (old self).is_valid() {
    matching_keeps_valid(old self, self, round_id, found, submissions, barred)
  }
}

pub fn State.accept(edit self, round: Str, id: Str) {
  claim if (old self).is_valid() and (old self).has_trio(round, id) { @is_valid() }

  _ = @parties.update((round, id), party => { party.has_accepted = true })
  proof if (old self).is_valid() and (old self).has_trio(round, id) {
    accepting_keeps_valid(old self, self, round, id)
  }
}
