// Why the two changes that touch proposals keep the State valid. The others need no help.
part of state

// What saving a round's matching does.
spec fn is_after_matching(before: State, after: State, round: Str, found: Matching) -> Bool {
  identical(after.parties, before.parties)
    and identical(after.submissions, before.submissions)
    and every other: Text {
      after.is_matched(other) == (other == round or before.is_matched(other))
    }
    and has_added(before, after, round, found.proposals)
}

spec fn has_added(before: State, after: State, round: Str, added: [Proposal]) -> Bool {
  every proposal in added {
    after.proposals.row((round, proposal.offer.trio.nanny)) == proposal
  }
    and every other: Text, nanny: Text {
      after.proposals.row((other, nanny)) == before.proposals.row((other, nanny))
        or (other == round and any proposal in added { proposal.offer.trio.nanny == nanny })
    }
}

proof fn matching_keeps_valid(
  before: State,
  after: State,
  round: Str,
  found: Matching,
  submissions: Map<Text, Submission>,
  barred: Set<Trio>,
) {
  require before.is_valid(), before.is_ready_for(round, found, submissions, barred)
  require is_after_matching(before, after, round, found)
  claim after.is_valid()

  prove every other: Text, trio: Trio {
    after.terms_of(other, trio) == before.terms_of(other, trio)
  }

  prove every trio: Trio {
    before.terms_of(round, trio) == matching.terms_of(trio, submissions)
  }

  prove every nanny: Text { before.proposals.row((round, nanny)) is none }
  prove every nanny: Text {
    if after.proposals.row((round, nanny)) is some(saved) {
      saved.offer.trio.nanny == nanny and found.proposals.has(saved)
    }
  }

  prove every other: Text, id: Text {
    if other != round { after.has_trio(other, id) == before.has_trio(other, id) }
  }

  prove every proposal in found.proposals {
    every id: Text {
      if proposal.offer.trio.includes(id) { after.has_trio(round, id) }
    }
  }

  prove after.proposals_are_sound()
  prove after.nobody_has_two_trios()
  prove after.no_trio_is_left_out()
  prove after.lost_trios_are_gone()
  prove after.submitters_are_enrolled()
}

// What dissolving a trio does.
spec fn is_after_dissolving(before: State, after: State, round: Str, trio: Trio) -> Bool {
  identical(after.rounds, before.rounds)
    and identical(after.submissions, before.submissions)
    and every other: Text, nanny: Text {
      after.proposals.row((other, nanny))
        == if other == round and nanny == trio.nanny {
          none
        } else {
          before.proposals.row((other, nanny))
        }
    }
    and has_marked(before, after, round, [trio.nanny, trio.host, trio.guest])
}

spec fn has_marked(before: State, after: State, round: Str, ids: [Text]) -> Bool {
  every other: Text, id: Text {
    after.parties.row((other, id))?.role == before.parties.row((other, id))?.role
      and after.has_lost_trio(other, id)
        == (before.has_lost_trio(other, id)
          or (other == round and ids.has(id) and before.parties.row((other, id)) is not none))
  }
}

proof fn dissolving_keeps_valid(before: State, after: State, round: Str, trio: Trio) {
  require before.is_valid(), before.proposals.row((round, trio.nanny))?.offer.trio == trio
  require is_after_dissolving(before, after, round, trio)
  claim after.is_valid()
  claim every id: Text {
    if trio.includes(id) { not after.has_trio(round, id) }
  }

  prove every other: Text, three: Trio {
    after.terms_of(other, three) == before.terms_of(other, three)
  }

  prove every id: Text {
    if trio.includes(id) { before.submitted(round, id) is not none }
  }

  prove every id: Text {
    if trio.includes(id) {
      after.has_lost_trio(round, id) and not after.has_trio(round, id)
    }
  }

  prove every other: Text, id: Text {
    if after.has_trio(other, id) { before.has_trio(other, id) }
  }

  prove every other: Text, id: Text {
    if before.was_placed(other, id) { after.was_placed(other, id) }
  }

  prove after.proposals_are_sound()
  prove after.nobody_has_two_trios()
  prove after.no_trio_is_left_out()
  prove after.lost_trios_are_gone()
  prove after.submitters_are_enrolled()
}
