// Deleting an account: who may, and what becomes of their rounds and trios.
import json
import tasks
import server/scenarios { BodyType, Reply, TestClient, anonymous, start, wait }
import ../samples { family, nanny, uneven_terms, usual_family }
import ./helpers {
  Person, is_conflict, is_dissolved, log_in, open_round, restart, round_body,
  round_with_one_left_over, share_of, shows, sign_up, tomorrow, with_server,
}

fn leave_with(client: TestClient, password: Str) -> Reply {
  client.call("DELETE", "/me", json.object().put("password", password).finish())
}

fn is_bad_password(reply: Reply) -> Bool {
  reply.status() == 403 and reply.text_at("error") == "bad_password"
}

// Restarts the server with this name in its settings, which adds another agency account.
fn add_agency(name: Str) -> TestClient {
  start(["AGENCY_NAME={name}", "AGENCY_PASSWORD={name} password"])
  log_in(name).client
}

test "an account is deleted just with its password, or with none soon after logging in"
    with scenarios {
  wrong = [`""`, `" "`, `"ANN PASSWORD"`, `"agency password"`, "12345678", "false", `["x"]`, `{}`]
  bodies: List<(Text, BodyType, Str)> = wrong.map(it => ("\{\"password\":{it}}", :json, "wrong"))
    + [
      (`{"password":12345678}`, :form, "wrong"),
      ("password=ann", :form, "wrong"),
      ("password=", :form, "wrong"),
      (`{"password":"ann password"}`, :json, "right"),
      ("password=ann+password", :form, "right"),
      ("", :json, "none"),
      (`{}`, :json, "none"),
      (`{"password":null}`, :json, "none"),
    ]
  ((body, body_type, sent), age) = (bodies[each(0..16)], each(0s, 599s, 601s, 24h))
  with_server(() => {
    ann = sign_up("ann").client
    wait(age)
    reply = ann.call("DELETE", "/me", body, body_type)
    if sent == "right" or (sent == "none" and age < 10m) {
      expect reply.status() == 204 and ann.get("/rounds").status() == 401
    } else {
      expect is_bad_password(reply) and ann.get("/rounds").status() == 200
    }
  })
}

test "a cut-off body deletes nothing, and a misspelled field counts as no password" with scenarios {
  with_server(() => {
    bo = sign_up("bo").client
    expect bo.call("DELETE", "/me", `{"password": "wrong wrong"`).status() == 400
    expect bo.get("/rounds").status() == 200
    expect bo.call("DELETE", "/me", `{"Password": "wrong wrong"}`).status() == 204
  })
}

test "a wrong password deletes nothing, even just after logging in" with scenarios {
  with_server(() => {
    round = open_round()
    (ann, bo, nina) = round.add_trio()
    round.close()
    for person in [ann, bo, nina] { expect round.accept(person).status() == 200 }
    for password in ["wrong wrong", ""] {
      expect is_bad_password(leave_with(bo.client, password))
      expect shows(round.outcome(bo), "confirmed", [nina, ann, bo])
    }

    expect leave_with(bo.client, "bo password").status() == 204
    expect is_dissolved(round.outcome(ann))
    expect ann.client.delete("/me").status() == 204
  })
}

test "a wrong password is refused ahead of last_agency, even just after logging in" with scenarios {
  with_server(() => {
    agency = log_in("agency").client
    expect is_bad_password(leave_with(agency, "wrong wrong"))
    expect is_conflict(leave_with(agency, "agency password"), "last_agency")
  })
}

test "the agency's only account can't be deleted, and nothing changes if it tries" with scenarios {
  with_server(() => {
    round = open_round()
    (agency, ann) = (round.agency, sign_up("ann").client)
    expect round.enroll("agency", "family").status() == 201
    expect is_conflict(agency.delete("/me"), "last_agency")
    expect agency.post("/rounds", round_body("Fall", tomorrow())).status() == 201
    expect round.size() == 1
    expect anonymous().post("/join", "name=agency&password=a+stranger's+own", :form).status() == 409
    expect ann.delete("/me").status() == 204

    // The password is checked first.
    wait(1h)
    expect is_bad_password(agency.delete("/me"))
    expect is_bad_password(leave_with(agency, "not the password"))
    expect is_conflict(leave_with(agency, "agency password"), "last_agency")
  })
}

test "one of two agency accounts may leave, and then the other may not" with scenarios {
  with_server(() => {
    (agency, office) = (log_in("agency").client, add_agency("office"))
    expect agency.delete("/me").status() == 204
    expect is_conflict(office.delete("/me"), "last_agency")

    // Whoever takes the name that was freed is an ordinary member.
    _ = sign_up("agency")
    expect is_conflict(office.delete("/me"), "last_agency")
  })
}

test "if all of the agency's accounts ask to leave at once, just one is refused" with scenarios {
  set_time_limit(120s)
  other_names = each(["office"], ["office", "desk"])
  with_server(() => {
    agencies = [log_in("agency").client] + other_names.map(add_agency)
    leavers = agencies + [sign_up("ann").client]
    statuses = simulate(
      only: [],
      () => tasks.map_index(leavers.size, at => leavers[at].delete("/me").status()),
    )
    expect statuses.count(status => status == 204) == leavers.size - 1
    refused = statuses.find(409) else panic("nobody was refused")
    expect leavers[refused].post("/rounds", round_body("Fall", tomorrow())).status() == 201
  })
}

test "a deleted account leaves its rounds, and the rest of its trio is told" with scenarios {
  with_server(() => {
    round = open_round()
    (ann, bo, nina) = round.add_trio()
    (cy, _, _) = round.add_trio(names: ["cy", "di", "olga"])
    round.close()
    expect ann.client.delete("/me").status() == 204
    for person in [bo, nina] { expect is_dissolved(round.outcome(person)) }
    expect round.outcome(cy).text_at("status") == "proposed"
    expect not round.agency.get("{round.path}/parties").contains(ann.id)
    expect round.report().int_at("unplaced.size") == 2
  })
}

test "from the moment that an account is deleted, none of its rounds has it" with scenarios {
  set_time_limit(120s)
  with_server(() => {
    (spring, fall) = (open_round("Spring"), open_round("Fall"))
    (ann, bo, nina) = spring.add_trio()
    cy = spring.add("cy", "family")
    (name, leaver) = [("bo", bo), ("nina", nina), ("cy", cy)][each(0..3)]
    expect fall.enroll(name, "family").status() == 201
    if each(false, true) { spring.close() }
    views = ["{spring.path}/parties", "{spring.path}/proposals", "{fall.path}/parties"]
    replies = simulate(only: [], () => {
      expect leaver.client.delete("/me").status() == 204
      tasks.map_index(4, at => if at < 3 {
        spring.agency.get(views[at])
      } else {
        spring.outcome(ann)
      })
    })

    expect not replies.any(reply => reply.contains(leaver.id))
    expect replies[0].int_at("parties.size") == 3 and replies[2].int_at("parties.size") == 0
  })
}

test "someone who deletes their account just before closing doesn't cost the others their trio"
    with scenarios {
  with_server(() => {
    round = open_round()
    (ann, bo, nina) = round.add_trio(uneven_terms())
    cy = round.add("cy", "family")
    expect round.submit(ann, :family(family([nina.id], [bo.id, cy.id]))).status() == 204
    expect round.submit(cy, :family(family([nina.id], [ann.id]))).status() == 204
    expect round.submit(nina, :nanny(nanny([ann.id, bo.id, cy.id]))).status() == 204
    simulate(only: [], () => {
      expect bo.client.delete("/me").status() == 204
      round.close()
    })

    for person in [ann, cy, nina] { expect round.outcome(person).text_at("status") == "proposed" }
  })
}

test "someone who leaves as their round is matched ends up in no proposal" with scenarios {
  with_server(() => {
    round = open_round()
    (ann, bo, _) = round.add_trio()
    simulate(only: [], () => {
      statuses = tasks.map_index(2, i => {
        if i == 0 { return ann.client.delete("/me").status() }
        round.ask_to_close().status()
      })

      expect statuses == [204, 202]
      round.wait_for_matching()
    })

    expect round.outcome(bo).text_at("status") is "unplaced" | "dissolved"
    expect round.report().int_at("proposals.size") == 0
  })
}

test "a deleted account dissolves a confirmed trio, and a repeated accept doesn't show it"
    with scenarios {
  with_server(() => {
    round = open_round()
    (ann, bo, nina) = round.add_trio()
    round.close()
    retrying = Person { ..ann, client: ann.client.with_header("idempotency-key", "the same key") }
    for person in [bo, nina, retrying] { expect round.accept(person).status() == 200 }
    expect bo.client.delete("/me").status() == 204
    for person in [ann, nina] { expect is_dissolved(round.outcome(person)) }

    expect is_conflict(round.accept(retrying), "no_proposal")
  })
}

test "a newcomer who takes a deleted account's name gets nothing else of it" with scenarios {
  with_server(() => {
    first = open_round()
    (ann, bo, nina) = first.add_trio()
    first.close()
    expect bo.client.delete("/me").status() == 204
    newcomer = sign_up("bo")
    expect newcomer.id != bo.id and newcomer.client.get("/rounds").int_at("rounds.size") == 0
    expect newcomer.client.get(first.path).status() == 404

    second = first.follow_up()
    expect second.roster() == "ann family, nina nanny"
    second.admit(newcomer, "family")
    expect second.submission(newcomer).status() == 404
    expect second.submit(newcomer, :family(usual_family([nina.id], [ann.id]))).status() == 204
    second.close()
    expect second.trios() == ""
  })
}

test "those whom a deleted account leaves behind are followed up" with scenarios {
  with_server(() => {
    first = open_round()
    (ann, bo, nina) = first.add_trio()
    first.close()
    for person in [ann, bo, nina] { expect first.accept(person).status() == 200 }
    expect bo.client.delete("/me").status() == 204
    second = first.follow_up()
    expect second.roster() == "ann family, nina nanny"
    for person in [ann, nina] {
      expect second.submission(person).body == first.submission(person).body
    }

    expect ann.client.delete("/me").status() == 204
    expect second.roster() == "nina nanny"
  })
}

test "those whom a deleted account leaves behind join the open follow-up" with scenarios {
  is_confirmed = each(false, true)
  with_server(() => {
    (first, people) = round_with_one_left_over()
    (ann, bo, nina, second) = (people[0], people[1], people[3], first.follow_up())
    if is_confirmed {
      for person in [ann, bo, nina] { expect first.accept(person).status() == 200 }
    }

    expect bo.client.delete("/me").status() == 204
    if each(false, true) { restart() }
    expect second.roster() == "ann family, cy family, nina nanny"
    for person in [ann, nina] {
      expect is_dissolved(first.outcome(person))
      expect second.submission(person).body == first.submission(person).body
    }

    second.close()
    expect second.trios() == "nina ann cy"
  })
}

test "a deleted account's trios each join their own round's follow-up" with scenarios {
  with_server(() => {
    first = open_round()
    (_, _, nina) = first.add_trio()
    first.close()
    second = share_of(sign_up("cy"), sign_up("di"), nina)
    follow_ups = [first, second].map(round => round.follow_up())
    expect nina.client.delete("/me").status() == 204
    expect follow_ups.map(round => round.roster())
      == ["ann family, bo family", "cy family, di family"]
  })
}

test "room is only needed for those who join, and a deleted account's own place is free"
    with scenarios {
  rows: List<(List<Text>, Int, Int)> = [
    ([], 497, 500),
    ([], 498, 499),
    (["ann"], 497, 500),
    (["ann"], 498, 500),
    (["bo"], 497, 500),
    (["bo"], 498, 499),
  ]
  (enrolled, newcomers, size) = rows[each(0..6)]
  with_server(() => {
    (first, people) = round_with_one_left_over()
    second = first.follow_up()
    for name in enrolled { expect second.enroll(name, "family").status() == 201 }
    second.add_newcomers(newcomers)
    expect people[1].client.delete("/me").status() == 204
    expect second.size() == size
    expect people[3].client.get(second.path).status() == if newcomers == 497 { 200 } else { 404 }
  })
}

test "if one declines as another deletes their account, the two who remain join" with scenarios {
  with_server(() => {
    (first, people) = round_with_one_left_over()
    second = first.follow_up()
    statuses = simulate(only: [], () => tasks.map_index(2, at => {
      if at == 0 { return people[1].client.delete("/me").status() }
      first.decline(people[0]).status()
    }))

    expect statuses is [204, 200] | [204, 409]
    expect second.roster() == "ann family, cy family, nina nanny"
  })
}
