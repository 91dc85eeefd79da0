// Closing a round, and matching it. Matching can take seconds, so it's a job and not part of a
// change. That also means that it's done again if the server stops partway.
import cores
import error
import tasks
import server/http
import server/jobs
import server/saved_state { Tx }
import ./access
import ./fairness { Roster }
import ./matching { Matching }
import ./pool { Trio }
import ./state { database, State }
import ./submission { Submission }

// Each job is the id of a round.
data Matchings {}
Matchings is jobs.Queue { name = "matchings" }

const options = jobs.Options {
  max_concurrent: 2,
  try_timeout: 10m,
  limits: tasks.Limits { cpu: :total(2m) },
}

pub fn add_work(edit router: http.Router<Text>) {
  router.background(
    () => jobs.when_due(database, state => state.rounds.times(it => it.closing), close)
  )
  router.background(() => Matchings {}.run(database, :one_peer, match_round, save, options))
}

pub fn close(edit state: State, edit tx: Tx, id: Str) {
  require state.rounds.get(id)?.stage == :open

  var round = state.rounds.get(id) else panic("only a round that exists is closed")
  round.stage = :matching
  round.closes_at = min(round.closes_at, tx.now)
  state.rounds.put(id, round)
  Matchings {}.add(edit tx, id, id)
}

// All that a round's matching depends on. The roster decides who counts toward regret.
data Entries { submissions: Map<Text, Submission>, roster: Roster, barred: Set<Trio> }

// A matching, with the entries that it was made from.
type Attempt { entries: Entries, found: Matching }
  claim @found.is_for(@entries.submissions, @entries.barred)

fn Attempt.new(take entries: Entries) -> Attempt {
  found = matching.match_submissions(entries.submissions, entries.roster, entries.barred)
  Attempt { found, entries }
}

fn match_round(job: jobs.Job<Text>) -> Attempt {
  entries = entries_of(database.state(), job.value)
  cores.compute(() => Attempt(entries)) else fail error.other("matching was interrupted")
}

fn entries_of(state: State, round_id: Str) -> Entries {
  // A round has one job, from when it closes until its matching is saved.
  require state.rounds.get(round_id)?.stage == :matching

  var roster = Roster {}
  for ((_, id), party) in state.parties.all().under(round_id).to_list() {
    match party.role {
      :family => roster.families.add(id)
      :nanny => roster.nannies.add(id)
    }
  }

  submissions = access.unseal(state, round_id)
  Entries { barred: barred_trios(state, round_id, submissions), submissions, roster }
}

// A trio that couldn't be formed anyway is left out, so that declining it doesn't restart the job.
fn barred_trios(state: State, round_id: Str, submissions: Map<Text, Submission>) -> Set<Trio> {
  claim every trio: Trio {
    if matching.terms_of(trio, submissions) is not none and trio.host != trio.guest {
      result.has(trio) == state.is_barred(round_id, trio)
    }
  }

  var barred = Set<Trio>()
  all_declined = state.declined_before(round_id)
  for done, declined in all_declined {
    invariant every trio: Trio {
      if matching.terms_of(trio, submissions) is not none and trio.host != trio.guest {
        barred.has(trio) == any other in all_declined[..done] {
          other.has_members_of(trio) and trio.has_members_of(other)
        }
      }
    }

    if declined.members().all(id => submissions.has(id)) { barred.extend(declined.seatings()) }
  }

  barred
}

fn save(edit state: State, edit tx: Tx, id: Text, attempt: Attempt) {
  // The queue waits longer after each failure, so nothing that members do may count as one.
  claim succeeds
  claim state.rounds.row(id)?.stage == :matched(attempt.found.is_fairest)
    or (identical(state, old state) and jobs.Queue.add called)

  // After closing, entries only change with a deleted account, or with a decline in an earlier
  // round. A new job then starts at once.
  Attempt { entries, found } = attempt
  if entries_of(state, id) != entries {
    Matchings {}.add(edit tx, id, id)
    return
  }

  prove every trio: Trio {
    state.terms_of(id, trio) == matching.terms_of(trio, entries.submissions)
  }

  state.save_matching(id, found, proof_only(entries.submissions), proof_only(entries.barred))
}
