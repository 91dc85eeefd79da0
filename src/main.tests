// These tests run the real server on a simulated network, disk and clock.
import json
import server/scenarios { TestClient, anonymous, as_user, day, kill, start, wait }

fn with_server(scene: fn()) {
  scenarios.run(main, settings: ["AGENCY_NAME=agency", "AGENCY_PASSWORD=agency password"], scene)
}

fn sign_up(name: Str) -> TestClient {
  as_user(name).with_login(anonymous().post("/join", "name={name}&password={name}+password", :form))
}

fn log_in(name: Str) -> TestClient {
  as_user(name)
    .with_login(anonymous().post("/login", "name={name}&password={name}+password", :form))
}

fn round_body(name: Str, closes_at: Moment) -> Text {
  json.object().put("name", name).put("closes_at", "{closes_at}").finish()
}

test "only the agency opens a round, and it has to close in the future" with scenarios {
  with_server(() => {
    (agency, spring) = (log_in("agency"), round_body("Spring", Clock.now() + day))
    expect anonymous().post("/rounds", spring).status() == 401
    expect sign_up("ann").post("/rounds", spring).status() == 403
    expect agency.post("/rounds", round_body("Past", Clock.now() - 1s)).status() == 400
    expect agency.post("/rounds", spring).text_at("name") == "Spring"
  })
}

test "an old session needs the password to delete the account" with scenarios {
  with_server(() => {
    ann = sign_up("ann")
    wait(day)
    expect ann.delete("/me").status() == 403
    expect ann.call("DELETE", "/me", `{"password":"ann password"}`).status() == 204
  })
}
