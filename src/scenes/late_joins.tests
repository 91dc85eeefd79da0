// Trios that join a follow-up as they dissolve. deleting.tests has those that a deletion dissolves.
import json
import tasks
import server/scenarios
import ../samples { family, nanny }
import ../submission { Submission }
import ./helpers {
  TestRound, is_dissolved, open_round, restart, round_with_one_left_over, shows, with_server,
}

const all_four = "ann family, bo family, cy family, nina nanny"

test "a trio that's declined late joins the follow-up, and is matched without sending anything"
    with scenarios {
  with_server(() => {
    (first, people) = round_with_one_left_over()
    sent = people.map(person => first.submission(person).body)
    second = first.follow_up()
    expect second.roster() == "cy family"
    expect is_dissolved(first.decline(people[each(0, 1, 3)]))
    if each(false, true) { restart() }
    expect second.roster() == all_four and first.report().int_at("unplaced.size") == 4
    for at, person in people {
      expect second.outcome(person).body == `{"status":"pending"}`
      expect second.submission(person).body == sent[at]
      expect first.submission(person).body == sent[at]
      expect first.outcome(person).text_at("status")
        == if at == 2 { "unplaced" } else { "dissolved" }
    }

    second.close()
    expect second.trios() == "nina ann cy"
    for seat in ["host", "guest"] {
      expect second.outcome(people[2]).json_at("proposal.{seat}.weekly_cost") == "128.00"
    }
  })
}

test "a confirmed trio joins too, with copies that are their own and nothing accepted"
    with scenarios {
  with_server(() => {
    (first, people) = round_with_one_left_over()
    (ann, bo, nina, second) = (people[0], people[1], people[3], first.follow_up())
    for person in [ann, bo, nina] { expect first.accept(person).status() == 200 }
    expect is_dissolved(first.decline(nina))
    expect second.roster() == all_four
    if each(true, false) {
      second.set_budget(ann, 127.99)
    } else {
      expect second.withdraw(ann).status() == 204
    }

    expect first.submission(ann).json_at("weekly_budget") == "2000.00"
    second.close()
    expect second.trios() == "nina bo cy" and shows(second.outcome(nina), "proposed", [])
  })
}

test "nobody joins a follow-up that has closed, or a later round of its chain" with scenarios {
  with_server(() => {
    (first, people) = round_with_one_left_over()
    second = first.follow_up()
    second.close()
    expect second.trios() == ""
    third = second.follow_up()
    expect is_dissolved(first.decline(people[0]))
    for round in [second, third] {
      expect round.roster() == "cy family" and people[0].client.get(round.path).status() == 404
    }
  })
}

test "a trio only joins if the follow-up has room for all three" with scenarios {
  (newcomers, size) = each((496, 500), (497, 498))
  with_server(() => {
    (first, people) = round_with_one_left_over()
    second = first.follow_up()
    second.add_newcomers(newcomers)
    expect is_dissolved(first.decline(people[0]))
    expect second.size() == size and first.trios() == ""
  })
}

test "each trio joins as it dissolves, and its ids count again in the others' rankings"
    with scenarios {
  with_server(() => {
    first = open_round()
    families = ["ann", "bo", "cy", "di"].map(it => first.add(it, "family"))
    nannies = ["nina", "olga"].map(it => first.add(it, "nanny"))
    first.submit_all(families, nannies)
    first.close()
    expect first.trios() == "nina ann di, olga bo cy"
    second = first.follow_up()
    expect second.roster() == ""
    expect is_dissolved(first.decline(families[3]))
    expect second.roster() == "ann family, di family, nina nanny"
    expect nannies[1].client.get(second.path).status() == 404
    expect is_dissolved(first.decline(families[1]))
    expect second.roster() == "ann family, bo family, cy family, di family, nina nanny, olga nanny"
    second.close()
    expect second.trios() is "nina bo cy, olga ann di" | "nina bo di, olga ann cy"
  })
}

test "a follow-up's own trio joins the next with what it submitted there, and both declines count"
    with scenarios {
  with_server(() => {
    (first, people) = round_with_one_left_over()
    expect is_dissolved(first.decline(people[1]))
    second = first.follow_up()
    second.set_budget(people[0], 500)
    second.close()
    expect second.trios() == "nina ann cy"
    third = second.follow_up()
    expect third.roster() == "bo family"
    expect is_dissolved(second.decline(people[2]))
    expect third.roster() == all_four
    expect third.submission(people[0]).json_at("weekly_budget") == "500.00"
    third.close()
    expect third.trios() == "nina bo cy"
  })
}

test "someone who is already in the follow-up stays as they are, and the rest of their trio joins"
    with scenarios {
  (role, has_submitted) = (each("family", "nanny"), each(false, true))
  with_server(() => {
    (first, people) = round_with_one_left_over()
    (ann, second) = (people[0], first.follow_up())
    expect second.enroll("ann", role).status() == 201
    own: Submission = if role == "family" { :family(family()) } else { :nanny(nanny()) }
    if has_submitted { expect second.submit(ann, own).status() == 204 }
    expect is_dissolved(first.decline(people[each(0, 1)]))
    expect second.roster() == "ann {role}, bo family, cy family, nina nanny"
    expect second.submission(people[1]).body == first.submission(people[1]).body
    saved = second.submission(ann)
    expect if has_submitted { saved.body == json.encode(own) } else { saved.status() == 404 }
  })
}

test "someone who was taken out of the follow-up joins it again as their trio dissolves"
    with scenarios {
  with_server(() => {
    (first, people) = round_with_one_left_over()
    second = first.follow_up()
    expect second.enroll("ann", "nanny").status() == 201
    second.take_out(people[0])
    expect is_dissolved(first.decline(people[1]))
    expect second.roster() == all_four
  })
}

// This runs many times, with a crash, a power loss, a full disk or a failed sync at each write.
test "whatever fails, a trio is in the follow-up just when it has dissolved" with scenarios {
  is_deleted = each(false, true)
  with_server(() => {
    (first, people) = round_with_one_left_over()
    (bo, second) = (people[1], first.follow_up())
    reply = simulate(() => if is_deleted { bo.client.delete("/me") } else { first.decline(bo) })
    if first.trios() != "" {
      expect reply.end is not (:status(200) | :status(204)) and second.roster() == "cy family"
      return
    }

    expect second.roster()
      == if is_deleted { "ann family, cy family, nina nanny" } else { all_four }
    for person in [people[0], people[3]] {
      expect second.submission(person).body == first.submission(person).body
    }
  })
}

test "a trio that's declined as the follow-up opens is in it" with scenarios {
  with_server(() => {
    (first, people) = round_with_one_left_over()
    replies = simulate(only: [], () => tasks.map_index(2, at => {
      if at == 0 { first.ask_for_follow_up(first.agency) } else { first.decline(people[0]) }
    }))

    second = TestRound { agency: first.agency, path: "/rounds/{replies[0].text_at("id")}" }
    expect is_dissolved(replies[1]) and second.roster() == all_four
  })
}

test "a trio that's declined as the follow-up closes is matched there, or doesn't join"
    with scenarios {
  with_server(() => {
    (first, people) = round_with_one_left_over()
    second = first.follow_up()
    statuses = simulate(only: [], () => tasks.map_index(2, at => {
      if at == 0 { return second.ask_to_close().status() }

      first.decline(people[0]).status()
    }))

    second.wait_for_matching()
    expect statuses == [202, 200]
    expect (second.roster(), second.trios()) == (all_four, "nina ann cy")
      or (second.roster(), second.trios()) == ("cy family", "")
  })
}

test "if two trios dissolve at once with room for one, just one joins" with scenarios {
  set_time_limit(120s)
  with_server(() => {
    first = open_round()
    hosts = [first.add_trio().0, first.add_trio(names: ["cy", "di", "olga"]).0]
    first.close()
    second = first.follow_up()
    second.add_newcomers(495)
    replies = simulate(only: [], () => tasks.map_index(2, at => first.decline(hosts[at])))
    expect replies.all(is_dissolved) and second.size() == 498
    expect hosts.map(host => second.submission(host).status()).sorted() == [200, 404]
  })
}
