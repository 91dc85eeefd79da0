// Proves that no reply depends on what someone else has submitted, or on whether they have. Only
// the job that matches a round may. Nothing calls this code.
import error
import server/private_rows { Private }
import ./access { Viewer }
import ./answers
import ./follow_ups
import ./parties { RosterView }
import ./proposals { Outcome, Report }
import ./rounds { NewRound, RoundsView, RoundView, Wanted }
import ./state { room_is_by_own_submissions, State }
import ./submission { Submission }
import ./submissions

// Every route that reads the State, and every write that reads or touches a submission. Add a case
// for each new one.
pub type Call =
  | list_rounds(Wanted)
  | show_round
  | list_parties
  | show_submission
  | show_proposal
  | list_proposals
  | submit(Submission)
  | withdraw
  | take_out(party: Text)
  | accept
  | decline
  | follow_up(id: Text, new: NewRound)

type Reply =
  | rounds(RoundsView)
  | round(RoundView)
  | roster(RosterView)
  | submission(Submission?)
  | outcome(Outcome)
  | report(Report)
  | saved
  | refused(error.Error)

fn reply_to(call: Call, edit state: State, viewer: Viewer, round: Str, now: Moment) -> Reply {
  match call {
    :list_rounds(wanted) => return :rounds(rounds.page_for(state, viewer, wanted))
    :show_round => return :round(rounds.view_for(state, viewer, round))
    :list_parties => return :roster(parties.roster_for(state, viewer, round))
    :show_submission => return :submission(access.own_submission(state, viewer, round))
    :show_proposal => return :outcome(proposals.outcome_for(state, viewer, round))
    :list_proposals => return :report(proposals.report_on(state, round))
    :accept => return :outcome(answers.accept_own(edit state, viewer, round))
    :decline => return :outcome(answers.decline_own(edit state, viewer, now, round))
    :follow_up(id, new) => return :round(follow_ups.follow_up(edit state, now, round, id, new))
    :submit(sent) => submissions.save(edit state, viewer, now, round, sent)
    :withdraw => submissions.remove(edit state, viewer, now, round)
    :take_out(party) => parties.take_out(edit state, now, round, party)
  }

  :saved
}

// `fails nothing` makes sure that refusals are caught and compared too.
pub fn sealed_submission_changes_no_reply(
  edit state: State,
  call: Call,
  viewer: Viewer,
  round: Str,
  now: Moment,
  sealed_round: Str,
  owner: Str,
  other: Submission?,
) -> ProofOnly<Bool> fails nothing {
  claim result

  if owner == viewer.id() { return proof_only(true) }
  var first = copy state
  spec original = state

  // allow(lost-edit): only the reply matters here.
  before = reply_to(call, edit first, viewer, round, now) catch refusal { :refused(refusal) }
  match other {
    some(submission) => state.submissions.put((sealed_round, owner), Private(owner, submission))
    none => state.submissions.remove((sealed_round, owner))
  }

  proof room_is_by_own_submissions(original, state, round, viewer.id())
  after = reply_to(call, edit state, viewer, round, now) catch refusal { :refused(refusal) }
  prove if call is not :accept { identical(before, after) }
  prove if call is :accept { (before is :refused(_)) == (after is :refused(_)) }
  prove if call is :accept and before is :refused(_) { identical(before, after) }
  prove if call is :accept and before is :outcome(_) { identical(first.parties, state.parties) }
  proof_only(identical(before, after))
}
