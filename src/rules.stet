// The rules that every change to the State has to pass. `rules` lists them, and each one's test is
// below it, in the same order.
part of state

pub State is saved_state.Stored {
  keeps_members = true
  keeps_jobs = true

  fn rules(before: State, after: State, edit tx: Tx) {
    // A new table won't compile until it's listed here.
    State { rounds: _, parties: _, submissions: _, proposals: _, declines: _ } = after

    // These four are only checked as the server runs. The rest are proved too.
    tx.guard_rule("the agency keeps an account", agency_has_account(tx))
    tx.guard_rule("only the agency opens a round", only_agency_opens(before, after, tx))
    tx.guard_rule(
      "only the agency or a dissolving trio enrolls a party",
      enrolling_is_allowed(before, after, tx),
    )
    tx.guard_rule(
      "a round has at most 500 parties",
      no_round_overfills(before, after),
      message: "The round is full.",
    )

    kept_only_own = tx.keeps_rule(
      "a submission is only changed by its owner",
      only_owners_submit(before, after, tx),
    )
    proved require kept_only_own

    kept_in_time = tx.keeps_rule(
      "submissions don't change after closing",
      submissions_are_in_time(before, after, tx),
    )
    proved require kept_in_time

    kept_in_order =
      tx.keeps_rule("a round closes and is matched just once", stages_are_in_order(before, after))
    proved require kept_in_order

    kept_follows =
      tx.keeps_rule("a follow-up stays linked to a matched round", links_are_kept(before, after))
    proved require kept_follows

    kept_closed = tx.keeps_rule(
      "a deadline that has passed isn't moved",
      past_deadlines_stay(before, after, tx),
    )
    proved require kept_closed

    kept_roster = tx.keeps_rule(
      "the roster doesn't change after closing",
      closed_rosters_stay(before, after, tx),
    )
    proved require kept_roster

    kept_proposals = tx.keeps_rule(
      "a proposal is made at matching, and stays until a member declines or leaves",
      proposals_are_kept(before, after, tx),
    )
    proved require kept_proposals

    kept_declines = tx.keeps_rule(
      "a decline ends a proposal, and stays until a member leaves",
      declines_are_kept(before, after, tx),
    )
    proved require kept_declines

    kept_had_trio =
      tx.keeps_rule("only someone who had a trio can lose it", lost_trios_were_real(before, after))
    proved require kept_had_trio

    kept_own_answer =
      tx.keeps_rule("nobody accepts for someone else", acceptances_are_own(before, after, tx))
    proved require kept_own_answer

    // These are only proved, and never run.
    if not tx.skips_proof {
      proved require if before.is_valid() { after.is_valid() }
      proved require if before.is_valid() { only_accepts_what_fits(before, after) }
      proved require if before.is_valid() { proposes_nothing_barred(before, after) }
      proved require if before.is_valid() { brings_in_dissolved_trios(before, after, tx.now) }
    }
  }
}

// Only the agency can remove or demote its accounts. The list is only read if the caller's own no
// longer counts.
fn agency_has_account(tx: Tx) -> Bool {
  not is_by_agency(tx)
    or (tx.members.get(tx.user_id) is some(caller) and can_run_agency(caller))
    or tx.members.list().items.any(can_run_agency)
}

fn only_agency_opens(before: State, after: State, tx: Tx) -> Bool {
  after.rounds.all_changes(before.rounds, (id, _, _) => before.rounds.has(id) or is_by_agency(tx))
}

fn enrolling_is_allowed(before: State, after: State, tx: Tx) -> Bool {
  after.parties.all_changes(before.parties, (key, _, _) => {
    before.parties.has(key) or is_by_agency(tx) or joins_late(before, after, key)
  })
}

fn no_round_overfills(before: State, after: State) -> Bool {
  after.parties.all_changes(before.parties, ((round, _), _, _) => {
    after.parties.count_under(round) <= max_parties
  })
}

// The agency can take someone out of a round, and their submission goes with them. It's copied to a
// follow-up as that opens, or as they join it because their trio has dissolved.
fn only_owners_submit(before: State, after: State, tx: Tx) -> Bool {
  after.submissions.all_changes(before.submissions, (key, _, new) => match new {
    some(stored) => (key.1 == tx.user_id and stored.owner == tx.user_id)
      or ((not before.rounds.has(key.0) or joins_late(before, after, key))
        and after.rounds.get(key.0)?.link is some(link)
        and before.submissions.get((link.follows, key.1)) == stored)
    none => key.1 == tx.user_id or (is_by_agency(tx) and not after.parties.has(key))
  })
}

// Someone who deletes their account takes their submission with them, however late it is.
fn submissions_are_in_time(before: State, after: State, tx: Tx) -> Bool {
  after.submissions.all_changes(before.submissions, (key, _, new) => {
    if new is none and key.1 == tx.user_id and not after.parties.has(key) { return true }
    was_open(before, after, key.0, tx.now)
  })
}

fn stages_are_in_order(before: State, after: State) -> Bool {
  after.rounds.all_changes(before.rounds, (_, old_round, new_round) => {
    match (old_round?.stage, new_round?.stage) {
      (none, some(:open)) | (some(:open), some(:matching)) | (some(:matching), some(:matched(_))) =>
        true
      (old_stage, new_stage) => old_stage == new_stage
    }
  })
}

fn links_are_kept(before: State, after: State) -> Bool {
  after.rounds.all_changes(before.rounds, (_, old_round, new_round) => {
    if old_round is some(round) { return new_round?.link == round.link }
    earlier = new_round?.link?.follows else return true
    before.rounds.get(earlier)?.stage is some(:matched(_))
  })
}

// A round's stage may still be `open` after its deadline, so a later one would open it again.
fn past_deadlines_stay(before: State, after: State, tx: Tx) -> Bool {
  after.rounds.all_changes(before.rounds, (_, old_round, new_round) => {
    deadline = old_round?.closes_at else return true
    tx.now < deadline or new_round?.closes_at == deadline
  })
}

// After closing, a party can only leave, by deleting their account.
fn closed_rosters_stay(before: State, after: State, tx: Tx) -> Bool {
  after.parties.all_changes(before.parties, (key, old_party, new_party) => {
    if old_party?.role == new_party?.role or (new_party is none and key.1 == tx.user_id) {
      return true
    }

    was_open(before, after, key.0, tx.now)
  })
}

fn proposals_are_kept(before: State, after: State, tx: Tx) -> Bool {
  after.proposals.all_changes(before.proposals, ((round, nanny), old_proposal, new_proposal) => {
    if old_proposal is some(proposal) and new_proposal is none {
      trio = proposal.offer.trio
      return trio.has(tx.user_id)
        and (after.declines.get((round, nanny)) == trio
          or not after.parties.has((round, tx.user_id)))
    }

    before.rounds.get(round)?.stage == :matching
      and after.rounds.get(round)?.stage is some(:matched(_))
  })
}

// A decline keeps three people apart, so it mustn't be made up or forgotten.
fn declines_are_kept(before: State, after: State, tx: Tx) -> Bool {
  after.declines.all_changes(before.declines, (key, old_trio, new_trio) => {
    match (old_trio, new_trio) {
      (none, some(trio)) =>
        before.proposals.get(key)?.offer.trio == trio and not after.proposals.has(key)
      (some(trio), none) => trio.has(tx.user_id) and not after.parties.has((key.0, tx.user_id))
      else => old_trio == new_trio
    }
  })
}

// A lost trio counts as a placement in `is_valid`, so it mustn't be made up.
fn lost_trios_were_real(before: State, after: State) -> Bool {
  after.parties.all_changes(before.parties, (key, old_party, new_party) => {
    new_party?.has_lost_trio != true
      or old_party?.has_lost_trio == true
      or before.proposal_of(key.0, key.1) is not none
  })
}

fn acceptances_are_own(before: State, after: State, tx: Tx) -> Bool {
  after.parties.all_changes(before.parties, (key, old_party, new_party) => {
    new_party?.has_accepted != true or old_party?.has_accepted == true or key.1 == tx.user_id
  })
}

fn is_by_agency(tx: Tx) -> Bool { tx.role >= agency_role }

fn can_run_agency(member: Member) -> Bool { member.role >= agency_role and not member.disabled }

// Whether the round was open as a change began, or the change opened it. This doesn't call
// `is_open`, or a slip there would change the rules along with the routes.
fn was_open(before: State, after: State, id: Str, now: Moment) -> Bool {
  round = before.rounds.get(id) else after.rounds.get(id) else return false
  round.stage is :open and now < round.closes_at
}

// Whether a change puts this member in a follow-up, in the same role, as it dissolves their trio in
// the round before.
fn joins_late(before: State, after: State, key: PartyKey) -> Bool {
  earlier = before.rounds.get(key.0)?.link?.follows else return false
  not before.parties.has(key)
    and after.parties.get(key)?.role == before.parties.get((earlier, key.1))?.role
    and before.proposal_of(earlier, key.1) is not none
    and after.proposal_of(earlier, key.1) is none
}
