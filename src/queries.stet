// The lookups that take more than a table's key.
part of state

pub fn State.proposal_of(self, round: Str, id: Str) -> Proposal? {
  claim (result is not none) == @has_trio(round, id)
  claim if result is some(proposal) { proposal.offer.trio.includes(id) }
  claim if result is some(proposal) and @is_valid() {
    @proposals.row((round, proposal.offer.trio.nanny)) == proposal
  }

  claim every nanny: Text {
    if @proposals.row((round, nanny)) is some(saved) and saved.offer.trio.includes(id) {
      result == saved
    }
  }

  (_, proposal) = try @proposals.find(it => it.party, (round, id))
  proposal
}

// The trios that have been declined in the earlier rounds of this one's chain.
pub fn State.declined_before(self, round: Str) -> List<Trio> {
  claim every trio: Trio { result.has(trio) == @was_declined_before(round, trio) }

  link = @rounds.get(round)?.link else return []
  earlier = @rounds
    .all_with_key(it => it.chain, link.first)
    .to_list()
    .filter(((_, other)) => other.depth() < link.depth)
    .map(((id, _)) => id)
  prove every id: Text { earlier.has(id) == @is_earlier(id, round) }

  var trios = List<Trio>()
  for done, id in earlier {
    invariant every trio: Trio {
      trios.has(trio) == any other in earlier[..done] { @was_declined_in(other, trio) }
    }

    trios.append(@declined_in(id))
  }

  trios
}

fn State.declined_in(self, round: Str) -> List<Trio> {
  claim every trio: Trio { result.has(trio) == @was_declined_in(round, trio) }

  rows = @declines.all().under(round).to_list()
  prove every (key, trio) in rows { key.0 == round and @declines.row((round, key.1)) == trio }

  rows.map(((_, trio)) => trio)
}

// Each trio that this member has, with the id of its round.
fn State.trios_of(self, id: Str) -> List<(Text, Trio)> {
  claim has_one_per_round(result)
  claim every round: Text, trio: Trio {
    result.has((round, trio))
      == (@parties.row((round, id)) is not none and trio.includes(id) and @proposes(round, trio))
  }

  keys = @parties.all_with_key(it => it.member, id).keys()
  prove every key in keys { key.1 == id and @parties.row((key.0, id)) is not none }
  prove every round: Text {
    if @parties.row((round, id)) is not none { keys.has((round, id)) }
  }

  keys.filter_map(((round, _)) => (round, (try @proposal_of(round, id)).offer.trio))
}
