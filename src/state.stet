// The stored data, and the rules that every change to it has to pass.
part valid, proofs/valid

import server/members { Member }
import server/private_rows { Private }
import server/saved_state { Tx }
import server/store
import ./matching { Matching, Proposal }
import ./pool { Offer, Trio }
import ./submission { Family, Nanny, Role, Submission }
import ./workable { family_in, nanny_in }

// The role of the agency's accounts. Families and nannies have role 0.
pub const agency_role = 1

pub type RoundName = Text where 1 <= it.char_count() <= 200

// A round is `matching` from when it closes until its proposals are saved.
pub type Stage = open | matching | matched(is_fairest: Bool)

// One pool of families and nannies, who are matched together when it closes.
pub data Round {
  name: RoundName,
  closes_at: Moment,
  stage: Stage = :open,
  follows: Text? = none,  // the id of the round that it's a follow-up of
}

// The step that closes a round may run late, so this goes by the time as well as the stage.
pub fn Round.is_open(self, now: Moment) -> Bool { @stage is :open and now < @closes_at }

pub data RoundIndexes { closing: store.Due, follows: store.Index<Text> }

pub RoundIndexes is store.Indexes<Text, Round> {
  fn add_keys(edit self, _id: Text, round: Round) {
    if round.stage is :open { @closing.add(round.closes_at) }
    if round.follows is some(earlier) { @follows.add_unique(earlier) }
  }
}

// A member whom the agency has enrolled in a round.
pub data Party {
  name: Text,
  role: Role,
  has_lost_trio: Bool = false,  // because one of the three declined it, or deleted their account
  has_accepted: Bool = false,   // the proposal that they have now
}

// The id of a round, and the id of a member.
pub type PartyKey = (Text, Text)

pub data PartyIndexes { member: store.Index<Text> }

pub PartyIndexes is store.Indexes<PartyKey, Party> {
  fn add_keys(edit self, key: PartyKey, _party: Party) { @member.add(key.1) }
}

pub data ProposalIndexes { party: store.Index<PartyKey> }

pub ProposalIndexes is store.Indexes<PartyKey, Proposal> {
  fn add_keys(edit self, key: PartyKey, proposal: Proposal) {
    trio = proposal.offer.trio
    @party.add_unique((key.0, trio.nanny))
    @party.add_unique((key.0, trio.host))
    @party.add_unique((key.0, trio.guest))
  }
}

pub type State {
  pub rounds: store.Table<Text, Round, store.InMemory, RoundIndexes> = store.Table(),
  pub parties: store.Table<PartyKey, Party, store.InMemory, PartyIndexes> = store.Table(),
  pub submissions: store.Table<PartyKey, Private<Submission>> = store.Table(),

  // A proposal's key is its nanny's.
  pub proposals: store.Table<PartyKey, Proposal, store.InMemory, ProposalIndexes> = store.Table(),
}

pub State is store.Tables

pub const database = saved_state.Database<State>.new()

pub fn State.proposal_of(self, round: Str, id: Str) -> Proposal? {
  claim (result is not none) == @has_trio(round, id)
  claim if result is some(proposal) { proposal.offer.trio.includes(id) }
  claim if result is some(proposal) and @is_valid() {
    @proposals.row((round, proposal.offer.trio.nanny)) == proposal
  }

  (_, proposal) = try @proposals.find(it => it.party, (round, id))
  proposal
}

// Deletes a removed member's rows, and any proposal that has them, since it shows their hours and
// pay. It's called in a change that's made for that member.
pub fn State.remove_member(edit self, edit tx: Tx, _member_id: Str) {
  claim if (old self).is_valid() { @is_valid() }
  claim if (old self).is_valid() {
    every round: Text {
      @parties.row((round, tx.user_id)) is none
        and @submissions.row((round, tx.user_id)) is none
        and not @has_trio(round, tx.user_id)
    }
  }

  // A new table won't compile until it's listed here.
  State { rounds: _, parties: _, submissions: _, proposals: _ } = self

  keys = @parties.all_with_key(it => it.member, tx.user_id).keys()
  for done, (round, _) in keys {
    invariant every other: Text {
      if @parties.row((other, tx.user_id)) is not none { keys[done..].has((other, tx.user_id)) }
    }

    invariant every other: Text, id: Text {
      (not @has_trio(other, id) or (old self).has_trio(other, id))
        and (not @has_lost_trio(other, id) or (old self).was_placed(other, id))
    }

    @dissolve_trio_of(round, tx.user_id)
    @remove_party(round, tx.user_id)
  }
}

pub fn State.dissolve_trio_of(edit self, round: Str, id: Str) {
  claim if (old self).is_valid() { @is_valid() and not @has_trio(round, id) }
  claim every other: Text, member: Text {
    (@parties.row((other, member)) is none) == ((old self).parties.row((other, member)) is none)
      and (not @has_trio(other, member) or (old self).has_trio(other, member))
      and (not @has_lost_trio(other, member) or (old self).was_placed(other, member))
  }

  (key, proposal) = @proposals.find(it => it.party, (round, id)) else return
  members = proposal.offer.trio.members()
  for done, member in members {
    invariant has_marked(old self, self, round, members[..done])

    _ = @parties.update((round, member), party => {
      party.has_lost_trio = true
      party.has_accepted = false
    })
  }

  @proposals.remove(key)
  proof if (old self).is_valid() {
    dissolving_keeps_valid(old self, self, round, proposal.offer.trio)
  }
}

// Their submission goes with them.
pub fn State.remove_party(edit self, round: Str, id: Str) {
  claim if (old self).is_valid() and not (old self).has_trio(round, id) { @is_valid() }

  @parties.remove((round, id))
  @submissions.remove((round, id))
}

// Whether the round is waiting for a matching, and this one is for the submissions that it has.
pub spec fn State.is_ready_for(
  self,
  round: Str,
  found: Matching,
  submissions: Map<Text, Submission>,
) -> Bool {
  @rounds.row(round)?.stage == :matching
    and found.is_for(submissions)
    and every id: Text { submissions.get(id) == @submitted(round, id) }
}

pub fn State.save_matching(
  edit self,
  round_id: Str,
  found: Matching,
  submissions: ProofOnly<Map<Text, Submission>>,
) {
  proved require @is_ready_for(round_id, found, submissions)
  claim if (old self).is_valid() { @is_valid() }
  claim @rounds.row(round_id)?.stage == :matched(found.is_fairest)

  var round = @rounds.get(round_id) else panic("a round is never removed")
  round.stage = :matched(found.is_fairest)
  @rounds.put(round_id, round)
  for done, proposal in found.proposals {
    invariant has_added(old self, self, round_id, found.proposals[..done])

    @proposals.insert((round_id, proposal.offer.trio.nanny), proposal)
  }

  proof if (old self).is_valid() {
    matching_keeps_valid(old self, self, round_id, found, submissions)
  }
}

fn can_run_agency(member: Member) -> Bool { member.role >= agency_role and not member.disabled }

// Whether the round was open as a change began, or the change opened it. This doesn't call
// `is_open`, or a slip there would change the rules along with the routes.
fn was_open(before: State, after: State, id: Str, now: Moment) -> Bool {
  round = before.rounds.get(id) else after.rounds.get(id) else return false
  round.stage is :open and now < round.closes_at
}

pub State is saved_state.Stored {
  keeps_members = true
  keeps_jobs = true

  fn rules(before: State, after: State, edit tx: Tx) {
    // A new table won't compile until it's listed here.
    State { rounds, parties, submissions, proposals } = after
    is_agency = tx.role >= agency_role

    // Only the agency can remove or demote its accounts. The list is only read if the caller's own
    // no longer counts.
    has_agency = not is_agency
      or (tx.members.get(tx.user_id) is some(caller) and can_run_agency(caller))
      or tx.members.list().items.any(can_run_agency)
    tx.guard_rule("the agency keeps an account", has_agency)

    opened_by_agency =
      rounds.all_changes(before.rounds, (id, _, _) => before.rounds.has(id) or is_agency)
    tx.guard_rule("only the agency opens a round", opened_by_agency)

    enrolled_by_agency =
      parties.all_changes(before.parties, (key, _, _) => before.parties.has(key) or is_agency)
    tx.guard_rule("only the agency enrolls a party", enrolled_by_agency)

    // This keeps the work of matching a round to some seconds.
    has_room =
      parties.all_changes(before.parties, ((round, _), _, _) => parties.count_under(round) <= 500)
    tx.guard_rule("a round has at most 500 parties", has_room, message: "The round is full.")

    // The agency can take someone out of a round, and their submission goes with them. As it opens
    // a follow-up, it can also have their submission copied there.
    only_own = submissions.all_changes(before.submissions, (key, _, new) => match new {
      some(stored) => (key.1 == tx.user_id and stored.owner == tx.user_id)
        or (not before.rounds.has(key.0)
          and rounds.get(key.0)?.follows is some(earlier)
          and before.submissions.get((earlier, key.1)) == stored)
      none => key.1 == tx.user_id or (is_agency and not parties.has(key))
    })

    kept_only_own = tx.keeps_rule("a submission is only changed by its owner", only_own)
    proved require kept_only_own

    // Someone who deletes their account takes their submission with them, however late it is.
    in_time = submissions.all_changes(before.submissions, (key, _, new) => {
      if new is none and key.1 == tx.user_id and not parties.has(key) { return true }
      was_open(before, after, key.0, tx.now)
    })

    kept_in_time = tx.keeps_rule("submissions don't change after closing", in_time)
    proved require kept_in_time

    in_order = rounds.all_changes(before.rounds, (_, old_round, new_round) => {
      match (old_round?.stage, new_round?.stage) {
        (none, some(:open))
          | (some(:open), some(:matching))
          | (some(:matching), some(:matched(_))) => true
        (old_stage, new_stage) => old_stage == new_stage
      }
    })

    kept_in_order = tx.keeps_rule("a round closes and is matched just once", in_order)
    proved require kept_in_order

    follows_matched = rounds.all_changes(before.rounds, (_, old_round, new_round) => {
      if old_round is some(round) { return new_round?.follows == round.follows }
      earlier = new_round?.follows else return true
      before.rounds.get(earlier)?.stage is some(:matched(_))
    })

    kept_follows = tx.keeps_rule("a follow-up stays linked to a matched round", follows_matched)
    proved require kept_follows

    // Its stage may still be `open` then, so a later deadline would open the round again.
    stays_closed = rounds.all_changes(before.rounds, (_, old_round, new_round) => {
      deadline = old_round?.closes_at else return true
      tx.now < deadline or new_round?.closes_at == deadline
    })

    kept_closed = tx.keeps_rule("a deadline that has passed isn't moved", stays_closed)
    proved require kept_closed

    // After closing, a party can only leave, by deleting their account.
    roster_is_fixed = parties.all_changes(before.parties, (key, old_party, new_party) => {
      if old_party?.role == new_party?.role or (new_party is none and key.1 == tx.user_id) {
        return true
      }

      was_open(before, after, key.0, tx.now)
    })

    kept_roster = tx.keeps_rule("the roster doesn't change after closing", roster_is_fixed)
    proved require kept_roster

    made_at_matching = proposals.all_changes(
      before.proposals,
      ((round, _), old_proposal, new_proposal) => {
        if old_proposal is some(proposal) and new_proposal is none {
          return proposal.offer.trio.has(tx.user_id)
            and parties.get((round, tx.user_id))?.has_lost_trio != false
        }

        before.rounds.get(round)?.stage == :matching
          and rounds.get(round)?.stage is some(:matched(_))
      },
    )

    kept_proposals = tx.keeps_rule(
      "a proposal is made at matching, and stays until a member declines or leaves",
      made_at_matching,
    )
    proved require kept_proposals

    // A lost trio counts as a placement in `is_valid`, so it mustn't be made up.
    had_trio = parties.all_changes(before.parties, (key, old_party, new_party) => {
      new_party?.has_lost_trio != true
        or old_party?.has_lost_trio == true
        or before.proposal_of(key.0, key.1) is not none
    })

    kept_had_trio = tx.keeps_rule("only someone who had a trio can lose it", had_trio)
    proved require kept_had_trio

    own_answer = parties.all_changes(before.parties, (key, old_party, new_party) => {
      new_party?.has_accepted != true or old_party?.has_accepted == true or key.1 == tx.user_id
    })

    kept_own_answer = tx.keeps_rule("nobody accepts for someone else", own_answer)
    proved require kept_own_answer

    if not tx.skips_proof {
      proved require if before.is_valid() { after.is_valid() }
    }
  }
}
