// The stored tables. This module's parts have the code that reads, changes and checks them, then
// what's promised of them, and then the lemmas that prove it.
part queries, changes, dissolving, rules
part valid, commitments, departures, late_joins
part proofs/valid, proofs/late_joins

import server/members { Member }
import server/private_rows { Private }
import server/saved_state { Tx }
import server/store
import ./clashes
import ./matching { Matching, Proposal }
import ./pool { Offer, Trio }
import ./submission { Family, Nanny, Role, Submission }
import ./workable { family_in, nanny_in }
import ./workload

// The role of the agency's accounts. Families and nannies have role 0.
pub const agency_role = 1

// This keeps the work of matching a round to some seconds.
const max_parties = 500

pub type RoundName = Text where 1 <= it.char_count() <= 200

// A round is `matching` from when it closes until its proposals are saved.
pub type Stage = open | matching | matched(is_fairest: Bool)

// A follow-up's place in its chain.
pub data Link {
  follows: Text,  // the id of the round just before it
  first: Text,    // the id of the ordinary round that began the chain
  depth: Size,    // how many rounds come before it
}

// One pool of families and nannies, who are matched together when it closes.
pub data Round { name: RoundName, closes_at: Moment, stage: Stage = :open, link: Link? = none }

// The step that closes a round may run late, so this goes by the time as well as the stage.
pub fn Round.is_open(self, now: Moment) -> Bool { @stage is :open and now < @closes_at }

// A chain is known by its first round's id. `id` is this round's.
pub fn Round.chain(self, id: Str) -> Text { @link?.first else id }

pub fn Round.depth(self) -> Int { @link?.depth else 0 }

pub data RoundIndexes { closing: store.Due, follows: store.Index<Text>, chain: store.Index<Text> }

pub RoundIndexes is store.Indexes<Text, Round> {
  fn add_keys(edit self, id: Text, round: Round) {
    if round.stage is :open { @closing.add(round.closes_at) }
    if round.link is some(link) { @follows.add_unique(link.follows) }
    @chain.add(round.chain(id))
  }
}

// A member's place in a round. The agency enrolled them, or they were carried over to a follow-up,
// either as it opened or later as their trio dissolved.
pub data Party {
  name: Text,
  role: Role,
  has_lost_trio: Bool = false,  // because one of the three declined it, or deleted their account
  has_accepted: Bool = false,   // the proposal that they have now
}

// The id of a round, and the id of a member.
pub type PartyKey = (Text, Text)

pub data PartyIndexes { member: store.Index<Text> }

pub PartyIndexes is store.Indexes<PartyKey, Party> {
  fn add_keys(edit self, key: PartyKey, _party: Party) { @member.add(key.1) }
}

pub data ProposalIndexes { party: store.Index<PartyKey> }

pub ProposalIndexes is store.Indexes<PartyKey, Proposal> {
  fn add_keys(edit self, key: PartyKey, proposal: Proposal) {
    trio = proposal.offer.trio
    @party.add_unique((key.0, trio.nanny))
    @party.add_unique((key.0, trio.host))
    @party.add_unique((key.0, trio.guest))
  }
}

pub data DeclineIndexes { member: store.Index<Text> }

pub DeclineIndexes is store.Indexes<PartyKey, Trio> {
  fn add_keys(edit self, _key: PartyKey, trio: Trio) {
    @member.add(trio.nanny)
    @member.add(trio.host)
    @member.add(trio.guest)
  }
}

pub type State {
  pub rounds: store.Table<Text, Round, store.InMemory, RoundIndexes> = store.Table(),
  pub parties: store.Table<PartyKey, Party, store.InMemory, PartyIndexes> = store.Table(),
  pub submissions: store.Table<PartyKey, Private<Submission>> = store.Table(),

  // A proposal's key is its nanny's.
  pub proposals: store.Table<PartyKey, Proposal, store.InMemory, ProposalIndexes> = store.Table(),

  // The trios that were declined, under their proposals' keys. Who declined isn't saved.
  pub declines: store.Table<PartyKey, Trio, store.InMemory, DeclineIndexes> = store.Table(),
}

pub State is store.Tables

pub const database = saved_state.Database<State>.new()
