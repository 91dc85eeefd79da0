import server/private_rows { Private }
import server/saved_state
import ./fairness { Roster }
import ./samples { every_day, family, nanny, span }
import ./state { Party, Round }
import ./submission { Child }

test "a saved proposal is shown as it is, even with a stretch that's over the nanny's limit" {
  hours = [span(:monday, "14:00", "24:00"), span(:tuesday, "00:00", "10:00")]
  children: List<Child> = [Child { age_months: 30, hours }]
  nina = Nanny { ..nanny(["ann", "bo"]), available: every_day("00:00", "24:00") }
  var submissions = Map<Text, Submission>(), state = State {}
  submissions["ann"] = :family(Family { ..family(["nina"], ["bo"]), children })
  submissions["bo"] = :family(Family { ..family(["nina"], ["ann"]), children })
  submissions["nina"] = :nanny(nina)
  state.rounds.put("old", Round { name: "Old", closes_at: Moment.epoch(), stage: :matched(true) })
  for id, submission in submissions {
    state.parties.put(("old", id), Party { name: id, role: submission.role() })
    state.submissions.put(("old", id), Private(id, submission))
  }

  // Her limit is 10 hours, so only an earlier build would have saved this.
  submissions["nina"] = :nanny(Nanny { ..nina, max_daily_hours: 20 })
  state.proposals.put(
    ("old", "nina"),
    matching.match_submissions(submissions, Roster {}).proposals[0],
  )

  viewer = access.writer_for(saved_state.fake_tx("nina", Moment.epoch()))
  shown = outcome_for(state, viewer, "old").proposal else panic("she has a trio")
  expect shown.nanny.weekly_hours == 20 and shown.schedule.size == 2
  expect report_on(state, "old").proposals == [shown]
}
