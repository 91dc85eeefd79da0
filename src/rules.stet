// The rules that every change to the State has to pass.
part of state

fn can_run_agency(member: Member) -> Bool { member.role >= agency_role and not member.disabled }

// Whether the round was open as a change began, or the change opened it. This doesn't call
// `is_open`, or a slip there would change the rules along with the routes.
fn was_open(before: State, after: State, id: Str, now: Moment) -> Bool {
  round = before.rounds.get(id) else after.rounds.get(id) else return false
  round.stage is :open and now < round.closes_at
}

// Whether a change puts this member in a follow-up, in the same role, as it dissolves their trio in
// the round before.
fn joins_late(before: State, after: State, key: PartyKey) -> Bool {
  earlier = before.rounds.get(key.0)?.link?.follows else return false
  not before.parties.has(key)
    and after.parties.get(key)?.role == before.parties.get((earlier, key.1))?.role
    and before.proposal_of(earlier, key.1) is not none
    and after.proposal_of(earlier, key.1) is none
}

pub State is saved_state.Stored {
  keeps_members = true
  keeps_jobs = true

  fn rules(before: State, after: State, edit tx: Tx) {
    // A new table won't compile until it's listed here.
    State { rounds, parties, submissions, proposals, declines } = after
    is_agency = tx.role >= agency_role

    // Only the agency can remove or demote its accounts. The list is only read if the caller's own
    // no longer counts.
    has_agency = not is_agency
      or (tx.members.get(tx.user_id) is some(caller) and can_run_agency(caller))
      or tx.members.list().items.any(can_run_agency)
    tx.guard_rule("the agency keeps an account", has_agency)

    opened_by_agency =
      rounds.all_changes(before.rounds, (id, _, _) => before.rounds.has(id) or is_agency)
    tx.guard_rule("only the agency opens a round", opened_by_agency)

    may_enroll = parties.all_changes(before.parties, (key, _, _) => {
      before.parties.has(key) or is_agency or joins_late(before, after, key)
    })

    tx.guard_rule("only the agency or a dissolving trio enrolls a party", may_enroll)

    has_room = parties.all_changes(before.parties, ((round, _), _, _) => {
      parties.count_under(round) <= max_parties
    })

    tx.guard_rule("a round has at most 500 parties", has_room, message: "The round is full.")

    // The agency can take someone out of a round, and their submission goes with them. It's copied
    // to a follow-up as that opens, or as they join it because their trio has dissolved.
    only_own = submissions.all_changes(before.submissions, (key, _, new) => match new {
      some(stored) => (key.1 == tx.user_id and stored.owner == tx.user_id)
        or ((not before.rounds.has(key.0) or joins_late(before, after, key))
          and rounds.get(key.0)?.link is some(link)
          and before.submissions.get((link.follows, key.1)) == stored)
      none => key.1 == tx.user_id or (is_agency and not parties.has(key))
    })

    kept_only_own = tx.keeps_rule("a submission is only changed by its owner", only_own)
    proved require kept_only_own

    // Someone who deletes their account takes their submission with them, however late it is.
    in_time = submissions.all_changes(before.submissions, (key, _, new) => {
      if new is none and key.1 == tx.user_id and not parties.has(key) { return true }
      was_open(before, after, key.0, tx.now)
    })

    kept_in_time = tx.keeps_rule("submissions don't change after closing", in_time)
    proved require kept_in_time

    in_order = rounds.all_changes(before.rounds, (_, old_round, new_round) => {
      match (old_round?.stage, new_round?.stage) {
        (none, some(:open))
          | (some(:open), some(:matching))
          | (some(:matching), some(:matched(_))) => true
        (old_stage, new_stage) => old_stage == new_stage
      }
    })

    kept_in_order = tx.keeps_rule("a round closes and is matched just once", in_order)
    proved require kept_in_order

    follows_matched = rounds.all_changes(before.rounds, (_, old_round, new_round) => {
      if old_round is some(round) { return new_round?.link == round.link }
      earlier = new_round?.link?.follows else return true
      before.rounds.get(earlier)?.stage is some(:matched(_))
    })

    kept_follows = tx.keeps_rule("a follow-up stays linked to a matched round", follows_matched)
    proved require kept_follows

    // Its stage may still be `open` then, so a later deadline would open the round again.
    stays_closed = rounds.all_changes(before.rounds, (_, old_round, new_round) => {
      deadline = old_round?.closes_at else return true
      tx.now < deadline or new_round?.closes_at == deadline
    })

    kept_closed = tx.keeps_rule("a deadline that has passed isn't moved", stays_closed)
    proved require kept_closed

    // After closing, a party can only leave, by deleting their account.
    roster_is_fixed = parties.all_changes(before.parties, (key, old_party, new_party) => {
      if old_party?.role == new_party?.role or (new_party is none and key.1 == tx.user_id) {
        return true
      }

      was_open(before, after, key.0, tx.now)
    })

    kept_roster = tx.keeps_rule("the roster doesn't change after closing", roster_is_fixed)
    proved require kept_roster

    made_at_matching = proposals.all_changes(
      before.proposals,
      ((round, nanny), old_proposal, new_proposal) => {
        if old_proposal is some(proposal) and new_proposal is none {
          trio = proposal.offer.trio
          return trio.has(tx.user_id)
            and (declines.get((round, nanny)) == trio or not parties.has((round, tx.user_id)))
        }

        before.rounds.get(round)?.stage == :matching
          and rounds.get(round)?.stage is some(:matched(_))
      },
    )

    kept_proposals = tx.keeps_rule(
      "a proposal is made at matching, and stays until a member declines or leaves",
      made_at_matching,
    )
    proved require kept_proposals

    // A decline keeps three people apart, so it mustn't be made up or forgotten.
    was_declined = declines.all_changes(before.declines, (key, old_trio, new_trio) => {
      match (old_trio, new_trio) {
        (none, some(trio)) =>
          before.proposals.get(key)?.offer.trio == trio and not proposals.has(key)
        (some(trio), none) => trio.has(tx.user_id) and not parties.has((key.0, tx.user_id))
        else => old_trio == new_trio
      }
    })

    kept_declines =
      tx.keeps_rule("a decline ends a proposal, and stays until a member leaves", was_declined)
    proved require kept_declines

    // A lost trio counts as a placement in `is_valid`, so it mustn't be made up.
    had_trio = parties.all_changes(before.parties, (key, old_party, new_party) => {
      new_party?.has_lost_trio != true
        or old_party?.has_lost_trio == true
        or before.proposal_of(key.0, key.1) is not none
    })

    kept_had_trio = tx.keeps_rule("only someone who had a trio can lose it", had_trio)
    proved require kept_had_trio

    own_answer = parties.all_changes(before.parties, (key, old_party, new_party) => {
      new_party?.has_accepted != true or old_party?.has_accepted == true or key.1 == tx.user_id
    })

    kept_own_answer = tx.keeps_rule("nobody accepts for someone else", own_answer)
    proved require kept_own_answer

    if not tx.skips_proof {
      proved require if before.is_valid() { after.is_valid() }
      proved require if before.is_valid() { only_accepts_what_fits(before, after) }
      proved require if before.is_valid() { proposes_nothing_barred(before, after) }
      proved require if before.is_valid() { brings_in_dissolved_trios(before, after, tx.now) }
    }
  }
}
