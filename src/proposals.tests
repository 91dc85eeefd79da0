import ./sample_states { put_share, viewer }
import ./samples { span, usual_terms }

test "a saved proposal is shown as it is, even with a stretch that's over the nanny's limit" {
  // Her limit is 10 hours, so only an earlier build would have saved this.
  night = [span(:monday, "14:00", "24:00"), span(:tuesday, "00:00", "10:00")]
  var state = State {}
  put_share(edit state, "old", usual_terms(night))

  shown = outcome_for(state, viewer("nina"), "old").proposal else panic("she has a trio")
  expect shown.nanny.weekly_hours == 20 and shown.schedule.size == 2
  expect report_on(state, "old").proposals == [shown]
}
