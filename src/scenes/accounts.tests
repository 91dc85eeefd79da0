// Signing up, logging in and out, and the names that members are enrolled by.
import server/scenarios { anonymous, as_user }
import ./helpers {
  Person, enter, is_conflict, log_in, open_round, restart, round_with, sign_up, with_server,
}

test "a name and a password can be sent as a form too" with scenarios {
  with_server(() => {
    for path in ["/join", "/login"] {
      reply = anonymous().post(path, "name=ann&password=ann+password", :form)
      expect as_user("ann").with_login(reply).get("/rounds").status() == 200
    }

    expect enter("/login", "ann", "ann password").status() == 200
  })
}

test "logging out ends just that session, and leaves the member's submission" with scenarios {
  with_server(() => {
    round = open_round()
    (ann, _, _) = round.add_trio()
    (sent, again) = (round.submission(ann).body, log_in("ann"))
    expect ann.client.post("/logout", "").status() == 204
    expect ann.client.get("/rounds").status() == 401 and round.submission(again).body == sent
    round.close()
    expect round.trios() == "nina ann bo"
  })
}

test "a member who is named by an email address is enrolled by it" with scenarios {
  with_server(() => {
    round = open_round()
    id = sign_up("ann@example.com").id
    reply = round.enroll("ANN@example.com", "family")
    expect reply.status() == 201 and reply.text_at("id") == id
    expect reply.text_at("name") == "ann@example.com" and round.roster() == "ann@example.com family"
    expect is_conflict(round.enroll("ann@example.com", "family"), "enrolled")
    for name in ["ann", "nobody@example.com"] {
      refusal = round.enroll(name, "family")
      expect refusal.status() == 400 and refusal.text_at("field") == "name"
    }
  })
}

test "members who already have an @ in their names are matched without logging in again"
    with scenarios {
  with_server(() => {
    people = ["ann@home", "Bo @ Home", "nina@example.com"].map(sign_up)
    restart()
    round = round_with(people[..2], people[2..])
    round.submit_all(people[..2], people[2..])
    round.close()
    expect round.trios() == "nina@example.com ann@home Bo @ Home"
    for seat in ["host", "guest"] {
      expect round.outcome(people[0]).json_at("proposal.{seat}.weekly_cost") == "128.00"
    }
  })
}

test "a name enrolls just the member whom it logs in, however it's written" with scenarios {
  with_server(() => {
    round = open_round()
    var names = List<Text>(), enrolled = 0
    for first in ["ann", "ANN", " Ann", "Zoé", "ZOÉ", "straße", "STRASSE", ""] {
      for rest in ["", "@", "@home", "@HOME", " @ Home", "@example.com", "+b@example.com"] {
        names.push(first + rest)
      }
    }

    // Some of these are refused, as taken or as no name at all, and some are left to nobody.
    for at, name in names {
      if at % 3 != 0 { _ = enter("/join", name, "one password") }
    }

    for name in names {
      (login, reply) = (enter("/login", name, "one password"), round.enroll(name, "family"))
      if login.status() != 200 {
        expect reply.status() == 400 and reply.text_at("field") == "name"
        continue
      }

      expect reply.status() == 201 and reply.text_at("id") == login.text_at("id")
      round.take_out(Person { name, client: as_user(name), id: reply.text_at("id") })
      enrolled += 1
    }

    expect 30 < enrolled < names.size - 5  // Otherwise it shows little.
  })
}
