// Why these changes keep the State valid: recording or forgetting a decline, accepting, opening a
// round, carrying parties over, saving a matching and dissolving a trio. Nothing is promised here.
part of state

spec fn keeps_links(before: State, after: State) -> Bool {
  every id: Text {
    if before.rounds.row(id) is some(round) {
      after.rounds.row(id) is some(kept) and kept.link == round.link
    }
  }
}

spec fn keeps_declines(before: State, after: State) -> Bool {
  every round: Text, nanny: Text {
    if before.declines.row((round, nanny)) is some(trio) {
      after.declines.row((round, nanny)) == trio
    }
  }
}

proof fn stays_barred(before: State, after: State) {
  require keeps_links(before, after), keeps_declines(before, after)
  claim every round: Text, trio: Trio {
    if before.is_barred(round, trio) { after.is_barred(round, trio) }
  }
}

spec fn only_declines_differ(before: State, after: State) -> Bool {
  identical(after.rounds, before.rounds)
    and identical(after.parties, before.parties)
    and identical(after.submissions, before.submissions)
    and identical(after.proposals, before.proposals)
}

proof fn recording_keeps_valid(before: State, after: State) {
  require before.is_valid(), only_declines_differ(before, after), keeps_declines(before, after)
  claim after.is_valid()

  stays_barred(before, after)
  prove after.no_trio_is_left_out()
}

// What forgetting a member's declined trios does.
spec fn is_after_forgetting(before: State, after: State, id: Str) -> Bool {
  only_declines_differ(before, after) and forgets_declines_of(before, after, id)
}

proof fn forgetting_keeps_valid(before: State, after: State, id: Str) {
  require before.is_valid(), is_after_forgetting(before, after, id)
  require every round: Text { before.parties.row((round, id)) is none }
  claim after.is_valid()

  prove every round: Text, trio: Trio {
    if before.was_declined_before(round, trio) and not trio.includes(id) {
      after.was_declined_before(round, trio)
    }
  }

  prove every round: Text, trio: Trio {
    if before.is_barred(round, trio) and not trio.includes(id) { after.is_barred(round, trio) }
  }

  prove every round: Text { before.submitted(round, id) is none }
  prove after.no_trio_is_left_out()
}

proof fn accepting_keeps_valid(before: State, after: State, round: Str, id: Str) {
  require before.is_valid(), before.has_trio(round, id)
  require identical(after, State { ..before, parties: after.parties })
  require every other: Text, member: Text {
    after.parties.row((other, member))?.role == before.parties.row((other, member))?.role
      and after.has_lost_trio(other, member) == before.has_lost_trio(other, member)
      and (after.has_accepted(other, member) == before.has_accepted(other, member)
        or (other == round and member == id))
  }

  claim after.is_valid()

  stays_barred(before, after)
  prove after.no_trio_is_left_out()
}

proof fn opening_keeps_valid(before: State, after: State, id: Str) {
  require before.is_valid(), before.rounds.row(id) is none, after.rounds.row(id)?.stage == :open
  require every other: Text {
    other == id or after.rounds.row(other) == before.rounds.row(other)
  }

  require identical(after.parties, before.parties), identical(after.submissions, before.submissions)
  require identical(after.proposals, before.proposals), identical(after.declines, before.declines)
  claim after.is_valid()

  prove every round: Text { after.is_matched(round) == before.is_matched(round) }

  stays_barred(before, after)
  prove after.no_trio_is_left_out()
}

proof fn carrying_keeps_valid(before: State, after: State, from: Str, to: Str, ids: [Text]) {
  require before.is_valid(), before.rounds.row(to)?.stage == :open
  require identical(after.rounds, before.rounds),
    identical(after.proposals, before.proposals),
    identical(after.declines, before.declines)
  require has_carried(before, after, from, to, ids)
  claim after.is_valid()

  prove every round: Text, trio: Trio {
    if round != to { after.terms_of(round, trio) == before.terms_of(round, trio) }
  }

  stays_barred(before, after)
  prove after.proposals_are_sound()
  prove after.no_trio_is_left_out()
  prove after.lost_trios_are_gone()
  prove after.acceptances_have_trios()
  prove after.submitters_are_enrolled()
}

// What saving a round's matching does.
spec fn is_after_matching(before: State, after: State, round: Str, found: Matching) -> Bool {
  identical(after.parties, before.parties)
    and identical(after.submissions, before.submissions)
    and identical(after.declines, before.declines)
    and every other: Text {
      after.is_matched(other) == (other == round or before.is_matched(other))
        and (after.rounds.row(other) is none) == (before.rounds.row(other) is none)
        and after.rounds.row(other)?.link == before.rounds.row(other)?.link
    }
    and has_added(before, after, round, found.proposals)
}

spec fn has_added(before: State, after: State, round: Str, added: [Proposal]) -> Bool {
  every proposal in added {
    after.proposals.row((round, proposal.offer.trio.nanny)) == proposal
  }
    and every other: Text, nanny: Text {
      after.proposals.row((other, nanny)) == before.proposals.row((other, nanny))
        or (other == round and any proposal in added { proposal.offer.trio.nanny == nanny })
    }
}

proof fn matching_keeps_valid(
  before: State,
  after: State,
  round: Str,
  found: Matching,
  submissions: Map<Text, Submission>,
  barred: Set<Trio>,
) {
  require before.is_valid(), before.is_ready_for(round, found, submissions, barred)
  require is_after_matching(before, after, round, found)
  claim after.is_valid()

  prove every other: Text, trio: Trio {
    after.terms_of(other, trio) == before.terms_of(other, trio)
  }

  prove every trio: Trio {
    before.terms_of(round, trio) == matching.terms_of(trio, submissions)
  }

  prove every nanny: Text { before.proposals.row((round, nanny)) is none }
  prove every nanny: Text {
    if after.proposals.row((round, nanny)) is some(saved) {
      saved.offer.trio.nanny == nanny and found.proposals.has(saved)
    }
  }

  prove every other: Text, id: Text {
    if other != round { after.has_trio(other, id) == before.has_trio(other, id) }
  }

  prove every proposal in found.proposals {
    every id: Text {
      if proposal.offer.trio.includes(id) { after.has_trio(round, id) }
    }
  }

  stays_barred(before, after)
  prove after.proposals_are_sound()
  prove after.nobody_has_two_trios()
  prove after.no_trio_is_left_out()
  prove after.lost_trios_are_gone()
  prove after.acceptances_have_trios()
  prove after.submitters_are_enrolled()
}

// What dissolving a trio does.
spec fn is_after_dissolving(before: State, after: State, round: Str, trio: Trio) -> Bool {
  identical(after.rounds, before.rounds)
    and identical(after.submissions, before.submissions)
    and identical(after.declines, before.declines)
    and every other: Text, nanny: Text {
      after.proposals.row((other, nanny))
        == if other == round and nanny == trio.nanny {
          none
        } else {
          before.proposals.row((other, nanny))
        }
    }
    and has_marked(before, after, round, [trio.nanny, trio.host, trio.guest])
}

spec fn has_marked(before: State, after: State, round: Str, ids: [Text]) -> Bool {
  every other: Text, id: Text {
    after.parties.row((other, id))?.role == before.parties.row((other, id))?.role
      and after.has_accepted(other, id)
        == (before.has_accepted(other, id) and not (other == round and ids.has(id)))
      and after.has_lost_trio(other, id)
        == (before.has_lost_trio(other, id)
          or (other == round and ids.has(id) and before.parties.row((other, id)) is not none))
  }
}

proof fn dissolving_keeps_valid(before: State, after: State, round: Str, trio: Trio) {
  require before.is_valid(), before.proposals.row((round, trio.nanny))?.offer.trio == trio
  require is_after_dissolving(before, after, round, trio)
  claim after.is_valid()
  claim every id: Text {
    if trio.includes(id) {
      after.has_lost_trio(round, id) and not after.has_trio(round, id)
    }
  }

  prove every other: Text, three: Trio {
    after.terms_of(other, three) == before.terms_of(other, three)
  }

  prove every id: Text {
    if trio.includes(id) { before.submitted(round, id) is not none }
  }

  prove every id: Text {
    if trio.includes(id) {
      after.has_lost_trio(round, id) and not after.has_trio(round, id)
    }
  }

  prove every other: Text, id: Text {
    if after.has_trio(other, id) { before.has_trio(other, id) }
  }

  prove every other: Text, id: Text {
    if before.was_placed(other, id) { after.was_placed(other, id) }
  }

  stays_barred(before, after)
  prove after.proposals_are_sound()
  prove after.nobody_has_two_trios()
  prove after.no_trio_is_left_out()
  prove after.lost_trios_are_gone()
  prove after.acceptances_have_trios()
  prove after.submitters_are_enrolled()
}
