import server/saved_state
import ./state { agency_role }

test "a saved round that closes after the year 9999 can still be shown and closed" {
  (far, now) = (start_of_year_10000 + 23h, Moment.epoch())
  var state = State {}, tx = saved_state.fake_tx("agency", now, agency_role)
  state.rounds.put("far", Round { name: "Far", closes_at: far })
  expect view_for(state, access.writer_for(tx), "far").closes_at == far
  closing.close(edit state, edit tx, "far")
  expect view_for(state, access.writer_for(tx), "far").closes_at == now
}
