// Opening and listing rounds, and changing their rosters.
import json
import time
import server/scenarios { anonymous, day, wait }
import ./helpers { is_conflict, log_in, open_round, round_body, sign_up, tomorrow, with_server }

test "only the agency opens a round, and it has to close in the future" with scenarios {
  with_server(() => {
    (agency, spring) = (log_in("agency").client, round_body("Spring", tomorrow()))
    expect anonymous().post("/rounds", spring).status() == 401
    expect sign_up("ann").client.post("/rounds", spring).status() == 403
    expect agency.post("/rounds", round_body("Past", "{Clock.now() - 1s}")).status() == 400
    expect agency.post("/rounds", spring).text_at("name") == "Spring"
  })
}

test "a deadline can't be after the year 9999 in UTC" with scenarios {
  with_server(() => {
    agency = log_in("agency").client
    refusal = agency.post("/rounds", round_body("Far", "9999-12-31T23:59:59-23:59"))
    expect refusal.status() == 400 and refusal.text_at("field") == "closes_at"
    expect agency.get("/rounds").int_at("rounds.size") == 0
    expect agency.post("/rounds", round_body("Far", "9999-12-31T23:59:59Z")).status() == 201
  })
}

// `time.parse` is as strict as an ordinary client, and JSON's own reader isn't.
test "a deadline is accepted just when it can be shown in RFC 3339" with scenarios {
  with_server(() => {
    agency = log_in("agency").client
    var opened = 0
    for date in ["2999-01-01", "9999-12-30", "9999-12-31", "+010000-01-01", "+019999-06-01"] {
      for clock in ["00:00:00", "23:59:00", "23:59:59.999999", "23:59:60"] {
        for offset in ["Z", "+00:01", "-00:01", "+23:59", "-23:59"] {
          sent = "{date}T{clock}{offset}"
          reply = agency.post("/rounds", round_body("Far", sent))
          if json.try_decode<Moment>(json.quote(sent)) is some(moment)
              and time.parse("{moment}") == moment {
            expect reply.status() == 201 and time.parse(reply.text_at("closes_at")) == moment
            opened += 1
          } else {
            expect reply.status() == 400 and reply.text_at("field") == "closes_at"
          }
        }
      }
    }

    expect opened > 40 and agency.get("/rounds?limit=200").int_at("rounds.size") == opened
  })
}

test "a round and its roster are only shown to the agency and its parties" with scenarios {
  with_server(() => {
    (spring, fall) = (open_round("Spring"), open_round("Fall"))
    (ann, bo) = (spring.add("ann", "family"), fall.add("bo", "nanny"))
    expect ann.client.get(spring.path).text_at("name") == "Spring"
    expect ann.client.get("/rounds").int_at("rounds.size") == 1
    expect ann.client.get("{spring.path}/parties").json_at("parties.0")
      == json.object().put("id", ann.id).put("name", "ann").put("role", "family").finish()
    expect bo.client.get(spring.path).status() == 404
    expect bo.client.get("{spring.path}/parties").status() == 404

    next = spring.agency.get("/rounds?limit=1").text_at("next")
    expect spring.agency.get("/rounds?from={next}").int_at("rounds.size") == 1
  })
}

test "rounds are listed 50 at a time, unless a limit from 1 to 200 is given" with scenarios {
  with_server(() => {
    agency = log_in("agency").client
    for _ in 0..51 {
      expect agency.post("/rounds", round_body("Far", "2999-01-01T00:00:00Z")).status() == 201
    }

    first = agency.get("/rounds")
    last = agency.get("/rounds?from={first.text_at("next")}")
    expect first.int_at("rounds.size") == 50 and not first.contains(last.text_at("rounds.0.id"))
    expect last.int_at("rounds.size") == 1 and not last.contains(`"next"`)
    expect [0, 201, 200].map(limit => agency.get("/rounds?limit={limit}").status())
      == [400, 400, 200]
  })
}

test "the agency enrolls a member once, and can change the roster until closing" with scenarios {
  with_server(() => {
    round = open_round()
    (ann, bo) = (round.add("ann", "family"), round.add("bo", "family"))
    expect is_conflict(round.enroll("ANN", "nanny"), "enrolled")
    expect round.enroll("nobody", "nanny").status() == 400
    expect bo.client.delete("{round.path}/parties/{ann.id}").status() == 403
    round.take_out(ann)
    expect ann.client.get(round.path).status() == 404

    wait(day)
    expect is_conflict(round.enroll("ann", "family"), "closed")
    expect is_conflict(round.agency.delete("{round.path}/parties/{bo.id}"), "closed")
  })
}
