// Closing a round, and matching it. Matching can take seconds, so it's a job and not part of a
// change. That also means that it's done again if the server stops partway.
import cores
import error
import tasks
import server/http
import server/jobs
import server/saved_state { Tx }
import ./access
import ./fairness { Roster }
import ./matching { Matching }
import ./state { database, State }
import ./submission { Submission }

// Each job is the id of a round.
data Matchings {}
Matchings is jobs.Queue { name = "matchings" }

const options = jobs.Options {
  max_concurrent: 2,
  try_timeout: 10m,
  limits: tasks.Limits { cpu: :total(2m) },
}

pub fn add_work(edit router: http.Router<Text>) {
  router.background(
    () => jobs.when_due(database, state => state.rounds.times(it => it.closing), close)
  )
  router.background(() => Matchings {}.run(database, :one_peer, match_round, save, options))
}

pub fn close(edit state: State, edit tx: Tx, id: Str) {
  require state.rounds.get(id)?.stage == :open

  var round = state.rounds.get(id) else panic("only a round that exists is closed")
  round.stage = :matching
  round.closes_at = min(round.closes_at, tx.now)
  state.rounds.put(id, round)
  Matchings {}.add(edit tx, id, id)
}

// All that a round's matching depends on. The roster decides who counts toward regret.
data Entries { submissions: Map<Text, Submission>, roster: Roster }

// A matching, with the entries that it was made from.
type Attempt { entries: Entries, found: Matching }
  claim @found.is_for(@entries.submissions)

fn Attempt.new(take entries: Entries) -> Attempt {
  Attempt { found: matching.match_submissions(entries.submissions, entries.roster), entries }
}

fn match_round(job: jobs.Job<Text>) -> Attempt {
  entries = entries_of(database.state(), job.value)
  cores.compute(() => Attempt(entries)) else fail error.other("matching was interrupted")
}

fn entries_of(state: State, round_id: Str) -> Entries {
  // A round's job is added as it closes, and removed as its matching is saved.
  require state.rounds.get(round_id)?.stage == :matching

  var roster = Roster {}
  for ((_, id), party) in state.parties.all().under(round_id).to_list() {
    match party.role {
      :family => roster.families.add(id)
      :nanny => roster.nannies.add(id)
    }
  }

  Entries { submissions: access.unseal(state, round_id), roster }
}

fn save(edit state: State, edit _tx: Tx, id: Text, attempt: Attempt) {
  claim if succeeds {
    state.rounds.row(id)?.stage == :matched(attempt.found.is_fairest)
  }

  // After closing, entries can only be lost, with a deleted account. Failing starts the job again.
  Attempt { entries, found } = attempt
  if entries_of(state, id) != entries {
    fail error.other("someone left while the round was being matched")
  }

  state.save_matching(id, found, proof_only(entries.submissions))
}
