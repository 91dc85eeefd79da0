// The stored data, and the rules that every change to it has to pass.
part valid, commitments, late_joins, proofs/valid, proofs/late_joins

import server/members { Member }
import server/private_rows { Private }
import server/saved_state { Tx }
import server/store
import ./clashes
import ./matching { Matching, Proposal }
import ./pool { Offer, Trio }
import ./submission { Family, Nanny, Role, Submission }
import ./workable { family_in, nanny_in }
import ./workload

// The role of the agency's accounts. Families and nannies have role 0.
pub const agency_role = 1

// This keeps the work of matching a round to some seconds.
const max_parties = 500

pub type RoundName = Text where 1 <= it.char_count() <= 200

// A round is `matching` from when it closes until its proposals are saved.
pub type Stage = open | matching | matched(is_fairest: Bool)

// A follow-up's place in its chain.
pub data Link {
  follows: Text,  // the id of the round just before it
  first: Text,    // the id of the ordinary round that began the chain
  depth: Size,    // how many rounds come before it
}

// One pool of families and nannies, who are matched together when it closes.
pub data Round { name: RoundName, closes_at: Moment, stage: Stage = :open, link: Link? = none }

// The step that closes a round may run late, so this goes by the time as well as the stage.
pub fn Round.is_open(self, now: Moment) -> Bool { @stage is :open and now < @closes_at }

// A chain is known by its first round's id. `id` is this round's.
pub fn Round.chain(self, id: Str) -> Text { @link?.first else id }

pub fn Round.depth(self) -> Int { @link?.depth else 0 }

pub data RoundIndexes { closing: store.Due, follows: store.Index<Text>, chain: store.Index<Text> }

pub RoundIndexes is store.Indexes<Text, Round> {
  fn add_keys(edit self, id: Text, round: Round) {
    if round.stage is :open { @closing.add(round.closes_at) }
    if round.link is some(link) { @follows.add_unique(link.follows) }
    @chain.add(round.chain(id))
  }
}

// A member whom the agency has enrolled in a round.
pub data Party {
  name: Text,
  role: Role,
  has_lost_trio: Bool = false,  // because one of the three declined it, or deleted their account
  has_accepted: Bool = false,   // the proposal that they have now
}

// The id of a round, and the id of a member.
pub type PartyKey = (Text, Text)

pub data PartyIndexes { member: store.Index<Text> }

pub PartyIndexes is store.Indexes<PartyKey, Party> {
  fn add_keys(edit self, key: PartyKey, _party: Party) { @member.add(key.1) }
}

pub data ProposalIndexes { party: store.Index<PartyKey> }

pub ProposalIndexes is store.Indexes<PartyKey, Proposal> {
  fn add_keys(edit self, key: PartyKey, proposal: Proposal) {
    trio = proposal.offer.trio
    @party.add_unique((key.0, trio.nanny))
    @party.add_unique((key.0, trio.host))
    @party.add_unique((key.0, trio.guest))
  }
}

pub data DeclineIndexes { member: store.Index<Text> }

pub DeclineIndexes is store.Indexes<PartyKey, Trio> {
  fn add_keys(edit self, _key: PartyKey, trio: Trio) {
    @member.add(trio.nanny)
    @member.add(trio.host)
    @member.add(trio.guest)
  }
}

pub type State {
  pub rounds: store.Table<Text, Round, store.InMemory, RoundIndexes> = store.Table(),
  pub parties: store.Table<PartyKey, Party, store.InMemory, PartyIndexes> = store.Table(),
  pub submissions: store.Table<PartyKey, Private<Submission>> = store.Table(),

  // A proposal's key is its nanny's.
  pub proposals: store.Table<PartyKey, Proposal, store.InMemory, ProposalIndexes> = store.Table(),

  // The trios that were declined, under their proposals' keys. Who declined isn't saved.
  pub declines: store.Table<PartyKey, Trio, store.InMemory, DeclineIndexes> = store.Table(),
}

pub State is store.Tables

pub const database = saved_state.Database<State>.new()

pub fn State.proposal_of(self, round: Str, id: Str) -> Proposal? {
  claim (result is not none) == @has_trio(round, id)
  claim if result is some(proposal) { proposal.offer.trio.includes(id) }
  claim if result is some(proposal) and @is_valid() {
    @proposals.row((round, proposal.offer.trio.nanny)) == proposal
  }

  claim every nanny: Text {
    if @proposals.row((round, nanny)) is some(saved) and saved.offer.trio.includes(id) {
      result == saved
    }
  }

  (_, proposal) = try @proposals.find(it => it.party, (round, id))
  proposal
}

// The trios that have been declined in the earlier rounds of this one's chain.
pub fn State.declined_before(self, round: Str) -> List<Trio> {
  claim every trio: Trio { result.has(trio) == @was_declined_before(round, trio) }

  link = @rounds.get(round)?.link else return []
  earlier = @rounds
    .all_with_key(it => it.chain, link.first)
    .to_list()
    .filter(((_, other)) => other.depth() < link.depth)
    .map(((id, _)) => id)
  prove every id: Text { earlier.has(id) == @is_earlier(id, round) }

  var trios = List<Trio>()
  for done, id in earlier {
    invariant every trio: Trio {
      trios.has(trio) == any other in earlier[..done] { @was_declined_in(other, trio) }
    }

    trios.append(@declined_in(id))
  }

  trios
}

fn State.declined_in(self, round: Str) -> List<Trio> {
  claim every trio: Trio { result.has(trio) == @was_declined_in(round, trio) }

  rows = @declines.all().under(round).to_list()
  prove every (key, trio) in rows { key.0 == round and @declines.row((round, key.1)) == trio }

  rows.map(((_, trio)) => trio)
}

// Clears out a removed member, and brings the rest of each of their trios into its follow-up. It's
// called in a change that's made for that member.
pub fn State.remove_member(edit self, edit tx: Tx, _member_id: Str) {
  claim if (old self).is_valid() { @is_valid() }
  claim if (old self).is_valid() {
    every round: Text {
      @submissions.row((round, tx.user_id)) is none
        and not @has_trio(round, tx.user_id)
        and not @has_declined_trio(round, tx.user_id)
    }
  }

  claim every round: Text { @parties.row((round, tx.user_id)) is none }
  claim only_dissolves_trios_of(old self, self, tx.user_id)
  claim forgets_declines_of(old self, self, tx.user_id)
  claim every round: Text, member: Text {
    if @has_lost_trio(round, member) { (old self).was_placed(round, member) }
  }

  claim every round: Text, id: Text {
    keeps_place(old self, self, round, id)
      or (id == tx.user_id and @submissions.row((round, id)) is none)
      or has_joined_late(old self, self, tx.now, round, id)
  }

  claim if (old self).is_valid() { brings_in_dissolved_trios(old self, self, tx.now) }

  trios = @trios_of(tx.user_id)

  // This comes first, since it frees any place that they had in a follow-up.
  @remove_rows_of(tx.user_id)
  prove every (round, trio) in trios {
    (old self).proposes(round, trio) and not @proposes(round, trio)
  }

  spec cleared = self
  @bring_all_in(tx.now, trios)
  proof if (old self).is_valid() {
    trio_members_are_enrolled(old self, tx.user_id)
    all_are_brought_in(old self, cleared, self, tx.now, tx.user_id, trios)
  }
}

fn State.bring_all_in(edit self, now: Moment, trios: [(Text, Trio)]) {
  proved require has_one_per_round(trios)
  claim if (old self).is_valid() { @is_valid() }
  claim only_brings_in(old self, self, now, trios)
  claim have_been_brought_in(old self, self, now, trios)

  for done, (round, trio) in trios {
    invariant if (old self).is_valid() { @is_valid() }
    invariant only_brings_in(old self, self, now, trios[..done])
    invariant have_been_brought_in(old self, self, now, trios[..done])

    spec middle = self
    @bring_into_follow_up(now, round, trio)
    proof one_more_is_brought_in(old self, middle, self, now, trios, done)
  }
}

// Each trio that this member has, with the id of its round.
fn State.trios_of(self, id: Str) -> List<(Text, Trio)> {
  claim has_one_per_round(result)
  claim every round: Text, trio: Trio {
    result.has((round, trio))
      == (@parties.row((round, id)) is not none and trio.includes(id) and @proposes(round, trio))
  }

  keys = @parties.all_with_key(it => it.member, id).keys()
  prove every key in keys { key.1 == id and @parties.row((key.0, id)) is not none }
  prove every round: Text {
    if @parties.row((round, id)) is not none { keys.has((round, id)) }
  }

  keys.filter_map(((round, _)) => (round, (try @proposal_of(round, id)).offer.trio))
}

// Deletes a member's rows, and any proposal that has them, since it shows their hours and pay.
fn State.remove_rows_of(edit self, id: Str) {
  claim if (old self).is_valid() { @is_valid() }
  claim if (old self).is_valid() {
    every round: Text {
      @submissions.row((round, id)) is none
        and not @has_trio(round, id)
        and not @has_declined_trio(round, id)
    }
  }

  claim every round: Text { @parties.row((round, id)) is none }
  claim only_loses_rows_of(old self, self, id)
  claim only_dissolves_trios_of(old self, self, id)
  claim every round: Text {
    if (old self).parties.row((round, id)) is not none { not @has_trio(round, id) }
  }

  claim forgets_declines_of(old self, self, id)
  claim every round: Text, member: Text {
    if @has_lost_trio(round, member) { (old self).was_placed(round, member) }
  }

  // A new table won't compile until it's listed here.
  State { rounds: _, parties: _, submissions: _, proposals: _, declines: _ } = self

  keys = @parties.all_with_key(it => it.member, id).keys()
  for done, (round, _) in keys {
    invariant every other: Text {
      if @parties.row((other, id)) is not none { keys[done..].has((other, id)) }
    }

    invariant every (other, _) in keys[..done] { not @has_trio(other, id) }
    invariant only_loses_rows_of(old self, self, id)
    invariant only_dissolves_trios_of(old self, self, id)
    invariant every other: Text, member: Text {
      (not @has_trio(other, member) or (old self).has_trio(other, member))
        and (not @has_lost_trio(other, member) or (old self).was_placed(other, member))
    }

    @dissolve_trio_of(round, id)
    @remove_party(round, id)
  }

  prove every round: Text { @parties.row((round, id)) is none }
  @forget_declines_of(id)
}

fn State.forget_declines_of(edit self, id: Str) {
  claim is_after_forgetting(old self, self, id)
  claim if (old self).is_valid()
      and every round: Text { (old self).parties.row((round, id)) is none } {
    @is_valid()
  }

  keys = @declines.all_with_key(it => it.member, id).keys()
  for done, key in keys {
    invariant every other: PartyKey {
      @declines.row(other)
        == if keys[..done].has(other) { none } else { (old self).declines.row(other) }
    }

    @declines.remove(key)
  }

  proof if (old self).is_valid()
      and every round: Text { (old self).parties.row((round, id)) is none } {
    forgetting_keeps_valid(old self, self, id)
  }
}

pub fn State.accept(edit self, round: Str, id: Str) {
  claim if (old self).is_valid() and (old self).has_trio(round, id) { @is_valid() }

  _ = @parties.update((round, id), party => { party.has_accepted = true })
  proof if (old self).is_valid() and (old self).has_trio(round, id) {
    accepting_keeps_valid(old self, self, round, id)
  }
}

// Dissolves this member's trio, records it for the round's follow-ups, and brings its members into
// the next of those.
pub fn State.decline(edit self, now: Moment, round: Str, id: Str) {
  require @proposal_of(round, id) is not none
  claim if (old self).is_valid() { @is_valid() and @has_lost_trio(round, id) }
  claim is_after_declining(old self, self, now, id)
  claim if (old self).is_valid() { brings_in_dissolved_trios(old self, self, now) }

  (key, proposal) =
    @proposals.find(it => it.party, (round, id)) else panic("only a proposal is declined")
  @declines.insert(key, proposal.offer.trio)
  proof if (old self).is_valid() { recording_keeps_valid(old self, self) }
  @dissolve_trio_of(round, id)

  // Only this trio has gone, and nobody has come or gone yet.
  prove (old self).proposes(round, proposal.offer.trio)
    and not @proposes(round, proposal.offer.trio)
  prove every other: Text, member: Text {
    keeps_place(old self, self, other, member)
      and @proposals.row((other, member))
        == if (other, member) == key { none } else { (old self).proposals.row((other, member)) }
  }

  spec dissolved = self
  @bring_into_follow_up(now, round, proposal.offer.trio)
  proof if (old self).is_valid() {
    all_are_brought_in(old self, dissolved, self, now, id, [(round, proposal.offer.trio)])
  }
}

// Carries over what's left of a trio that has just dissolved, if its round's follow-up is open and
// has room for them all. Anyone who is already there stays as they are.
fn State.bring_into_follow_up(edit self, now: Moment, round: Str, trio: Trio) {
  claim if (old self).is_valid() { @is_valid() }
  claim only_brings_in(old self, self, now, [(round, trio)])
  claim have_been_brought_in(old self, self, now, [(round, trio)])
  claim no_round_shrinks(old self, self)

  (next, follow_up) = @rounds.find(it => it.follows, round) else return
  if not follow_up.is_open(now) { return }
  joiners = trio.members().filter(id => @parties.has((round, id)) and not @parties.has((next, id)))
  if @parties.count_under(next) + joiners.size <= max_parties { @carry_over(round, next, joiners) }
}

fn State.dissolve_trio_of(edit self, round: Str, id: Str) {
  claim if (old self).is_valid() { @is_valid() }
  claim not @has_trio(round, id)
  claim if (old self).is_valid() and (old self).has_trio(round, id) { @has_lost_trio(round, id) }
  claim only_dissolves_trios_of(old self, self, id)
  claim every other: Text, member: Text {
    (@parties.row((other, member)) is none) == ((old self).parties.row((other, member)) is none)
      and @parties.row((other, member))?.role == (old self).parties.row((other, member))?.role
      and (not @has_trio(other, member) or (old self).has_trio(other, member))
      and (not @has_lost_trio(other, member) or (old self).was_placed(other, member))
  }

  (key, proposal) = @proposals.find(it => it.party, (round, id)) else return
  prove key.0 == round and @proposals.row((round, key.1)) == proposal
  prove proposal.offer.trio.includes(id)
  prove every nanny: Text {
    if @proposals.row((round, nanny)) is some(saved) and saved.offer.trio.includes(id) {
      nanny == key.1
    }
  }

  members = proposal.offer.trio.members()
  for done, member in members {
    invariant has_marked(old self, self, round, members[..done])

    _ = @parties.update((round, member), party => {
      party.has_lost_trio = true
      party.has_accepted = false
    })
  }

  @proposals.remove(key)
  proof if (old self).is_valid() {
    dissolving_keeps_valid(old self, self, round, proposal.offer.trio)
  }
}

// Their submission goes with them.
pub fn State.remove_party(edit self, round: Str, id: Str) {
  claim if (old self).is_valid() and not (old self).has_trio(round, id) { @is_valid() }

  @parties.remove((round, id))
  @submissions.remove((round, id))
}

pub fn State.add_round(edit self, id: Str, round: Round) {
  require round.stage is :open
  claim if (old self).is_valid() { @is_valid() }

  @rounds.insert(id, round)
  proof if (old self).is_valid() { opening_keeps_valid(old self, self, id) }
}

// Enrolls these parties of one round in another. Their submissions are copied without being opened.
pub fn State.carry_over(edit self, from: Str, to: Str, ids: [Text]) {
  require @rounds.get(from)?.stage is some(:matched(_)) and @rounds.get(to)?.stage == :open
  claim has_carried(old self, self, from, to, ids)
  claim every round: Text {
    @parties.count_in(:under(round))
      == (old self).parties.count_in(:under(round)) + if round == to { ids.size } else { 0 }
  }

  claim if (old self).is_valid() { @is_valid() }

  for done, id in ids {
    invariant has_carried(old self, self, from, to, ids[..done])
    invariant every round: Text {
      @parties.count_in(:under(round))
        == (old self).parties.count_in(:under(round)) + if round == to { done } else { 0 }
    }

    party = @parties.get((from, id)) else panic("only a round's own parties are carried over")
    @parties.insert((to, id), Party { name: party.name, role: party.role, has_accepted: false })
    if @submissions.get((from, id)) is some(sealed) { @submissions.insert((to, id), sealed) }
  }

  proof if (old self).is_valid() { carrying_keeps_valid(old self, self, from, to, ids) }
}

// Whether the round is waiting for a matching, and this one is for the submissions and the
// declines that it has.
pub spec fn State.is_ready_for(
  self,
  round: Str,
  found: Matching,
  submissions: Map<Text, Submission>,
  barred: Set<Trio>,
) -> Bool {
  @rounds.row(round)?.stage == :matching
    and found.is_for(submissions, barred)
    and every id: Text { submissions.get(id) == @submitted(round, id) }
    and every trio: Trio {
      if @terms_of(round, trio) is not none and trio.host != trio.guest {
        barred.has(trio) == @is_barred(round, trio)
      }
    }
}

pub fn State.save_matching(
  edit self,
  round_id: Str,
  found: Matching,
  submissions: ProofOnly<Map<Text, Submission>>,
  barred: ProofOnly<Set<Trio>>,
) {
  proved require @is_ready_for(round_id, found, submissions, barred)
  claim if (old self).is_valid() { @is_valid() }
  claim @rounds.row(round_id)?.stage == :matched(found.is_fairest)
  claim proposes_nothing_barred(old self, self)

  var round = @rounds.get(round_id) else panic("a round is never removed")
  round.stage = :matched(found.is_fairest)
  @rounds.put(round_id, round)
  for done, proposal in found.proposals {
    invariant has_added(old self, self, round_id, found.proposals[..done])

    @proposals.insert((round_id, proposal.offer.trio.nanny), proposal)
  }

  proof if (old self).is_valid() {
    matching_keeps_valid(old self, self, round_id, found, submissions, barred)
  }
}

fn can_run_agency(member: Member) -> Bool { member.role >= agency_role and not member.disabled }

// Whether the round was open as a change began, or the change opened it. This doesn't call
// `is_open`, or a slip there would change the rules along with the routes.
fn was_open(before: State, after: State, id: Str, now: Moment) -> Bool {
  round = before.rounds.get(id) else after.rounds.get(id) else return false
  round.stage is :open and now < round.closes_at
}

// Whether a change puts this member in a follow-up, in the same role, as it dissolves their trio in
// the round before.
fn joins_late(before: State, after: State, key: PartyKey) -> Bool {
  earlier = before.rounds.get(key.0)?.link?.follows else return false
  not before.parties.has(key)
    and after.parties.get(key)?.role == before.parties.get((earlier, key.1))?.role
    and before.proposal_of(earlier, key.1) is not none
    and after.proposal_of(earlier, key.1) is none
}

pub State is saved_state.Stored {
  keeps_members = true
  keeps_jobs = true

  fn rules(before: State, after: State, edit tx: Tx) {
    // A new table won't compile until it's listed here.
    State { rounds, parties, submissions, proposals, declines } = after
    is_agency = tx.role >= agency_role

    // Only the agency can remove or demote its accounts. The list is only read if the caller's own
    // no longer counts.
    has_agency = not is_agency
      or (tx.members.get(tx.user_id) is some(caller) and can_run_agency(caller))
      or tx.members.list().items.any(can_run_agency)
    tx.guard_rule("the agency keeps an account", has_agency)

    opened_by_agency =
      rounds.all_changes(before.rounds, (id, _, _) => before.rounds.has(id) or is_agency)
    tx.guard_rule("only the agency opens a round", opened_by_agency)

    may_enroll = parties.all_changes(before.parties, (key, _, _) => {
      before.parties.has(key) or is_agency or joins_late(before, after, key)
    })

    tx.guard_rule("only the agency or a dissolving trio enrolls a party", may_enroll)

    has_room = parties.all_changes(before.parties, ((round, _), _, _) => {
      parties.count_under(round) <= max_parties
    })

    tx.guard_rule("a round has at most 500 parties", has_room, message: "The round is full.")

    // The agency can take someone out of a round, and their submission goes with them. It's copied
    // to a follow-up as that opens, or as they join it because their trio has dissolved.
    only_own = submissions.all_changes(before.submissions, (key, _, new) => match new {
      some(stored) => (key.1 == tx.user_id and stored.owner == tx.user_id)
        or ((not before.rounds.has(key.0) or joins_late(before, after, key))
          and rounds.get(key.0)?.link is some(link)
          and before.submissions.get((link.follows, key.1)) == stored)
      none => key.1 == tx.user_id or (is_agency and not parties.has(key))
    })

    kept_only_own = tx.keeps_rule("a submission is only changed by its owner", only_own)
    proved require kept_only_own

    // Someone who deletes their account takes their submission with them, however late it is.
    in_time = submissions.all_changes(before.submissions, (key, _, new) => {
      if new is none and key.1 == tx.user_id and not parties.has(key) { return true }
      was_open(before, after, key.0, tx.now)
    })

    kept_in_time = tx.keeps_rule("submissions don't change after closing", in_time)
    proved require kept_in_time

    in_order = rounds.all_changes(before.rounds, (_, old_round, new_round) => {
      match (old_round?.stage, new_round?.stage) {
        (none, some(:open))
          | (some(:open), some(:matching))
          | (some(:matching), some(:matched(_))) => true
        (old_stage, new_stage) => old_stage == new_stage
      }
    })

    kept_in_order = tx.keeps_rule("a round closes and is matched just once", in_order)
    proved require kept_in_order

    follows_matched = rounds.all_changes(before.rounds, (_, old_round, new_round) => {
      if old_round is some(round) { return new_round?.link == round.link }
      earlier = new_round?.link?.follows else return true
      before.rounds.get(earlier)?.stage is some(:matched(_))
    })

    kept_follows = tx.keeps_rule("a follow-up stays linked to a matched round", follows_matched)
    proved require kept_follows

    // Its stage may still be `open` then, so a later deadline would open the round again.
    stays_closed = rounds.all_changes(before.rounds, (_, old_round, new_round) => {
      deadline = old_round?.closes_at else return true
      tx.now < deadline or new_round?.closes_at == deadline
    })

    kept_closed = tx.keeps_rule("a deadline that has passed isn't moved", stays_closed)
    proved require kept_closed

    // After closing, a party can only leave, by deleting their account.
    roster_is_fixed = parties.all_changes(before.parties, (key, old_party, new_party) => {
      if old_party?.role == new_party?.role or (new_party is none and key.1 == tx.user_id) {
        return true
      }

      was_open(before, after, key.0, tx.now)
    })

    kept_roster = tx.keeps_rule("the roster doesn't change after closing", roster_is_fixed)
    proved require kept_roster

    made_at_matching = proposals.all_changes(
      before.proposals,
      ((round, nanny), old_proposal, new_proposal) => {
        if old_proposal is some(proposal) and new_proposal is none {
          trio = proposal.offer.trio
          return trio.has(tx.user_id)
            and (declines.get((round, nanny)) == trio or not parties.has((round, tx.user_id)))
        }

        before.rounds.get(round)?.stage == :matching
          and rounds.get(round)?.stage is some(:matched(_))
      },
    )

    kept_proposals = tx.keeps_rule(
      "a proposal is made at matching, and stays until a member declines or leaves",
      made_at_matching,
    )
    proved require kept_proposals

    // A decline keeps three people apart, so it mustn't be made up or forgotten.
    was_declined = declines.all_changes(before.declines, (key, old_trio, new_trio) => {
      match (old_trio, new_trio) {
        (none, some(trio)) =>
          before.proposals.get(key)?.offer.trio == trio and not proposals.has(key)
        (some(trio), none) => trio.has(tx.user_id) and not parties.has((key.0, tx.user_id))
        else => old_trio == new_trio
      }
    })

    kept_declines =
      tx.keeps_rule("a decline ends a proposal, and stays until a member leaves", was_declined)
    proved require kept_declines

    // A lost trio counts as a placement in `is_valid`, so it mustn't be made up.
    had_trio = parties.all_changes(before.parties, (key, old_party, new_party) => {
      new_party?.has_lost_trio != true
        or old_party?.has_lost_trio == true
        or before.proposal_of(key.0, key.1) is not none
    })

    kept_had_trio = tx.keeps_rule("only someone who had a trio can lose it", had_trio)
    proved require kept_had_trio

    own_answer = parties.all_changes(before.parties, (key, old_party, new_party) => {
      new_party?.has_accepted != true or old_party?.has_accepted == true or key.1 == tx.user_id
    })

    kept_own_answer = tx.keeps_rule("nobody accepts for someone else", own_answer)
    proved require kept_own_answer

    if not tx.skips_proof {
      proved require if before.is_valid() { after.is_valid() }
      proved require if before.is_valid() { only_accepts_what_fits(before, after) }
      proved require if before.is_valid() { proposes_nothing_barred(before, after) }
      proved require if before.is_valid() { brings_in_dissolved_trios(before, after, tx.now) }
    }
  }
}
