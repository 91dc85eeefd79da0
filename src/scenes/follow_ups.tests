// Opening a follow-up, and keeping declined trios out of it.
import json
import tasks
import server/scenarios { becomes_true, set_disk_fault }
import ../rounds { RoundsView }
import ../samples { usual_family, usual_nanny }
import ../submission { Family, Submission }
import ./helpers {
  Person, TestRound, is_conflict, is_dissolved, open_round, restart, round_body, round_with,
  round_with_one_left_over, with_server,
}

// Matches a round of this many trios, and enrolls them all in its follow-up too, where they submit
// the same. Returns both rounds, and each trio's host.
fn standing_trios_in_follow_up(count: Int) -> (TestRound, TestRound, List<Person>) {
  first = open_round()
  trios = List.filled_by(count, at => first.add_trio(names: ["host{at}", "guest{at}", "nanny{at}"]))
  first.close()
  second = first.follow_up()
  for (host, guest, carer) in trios {
    for (person, role) in [(host, "family"), (guest, "family"), (carer, "nanny")] {
      second.admit(person, role)
    }

    for person in [host, guest, carer] {
      expect second.submit(person, json.decode<Submission>(first.submission(person).body)).status()
        == 204
    }
  }

  (first, second, trios.map(trio => trio.0))
}

// Closes the round as these calls begin, half a second apart. Matching takes no simulated time. But
// each change takes a second to save here, and the job misses it as a matching that long would.
fn TestRound.close_amid(self, count: Int, call: concurrent fn(Int)) {
  set_disk_fault(:slow(1s))
  _ = tasks.map_index(count + 1, at => {
    _ = tasks.sleep(500ms * at)
    if at == 0 { expect @ask_to_close().status() == 202 } else { call(at - 1) }
  })
}

const two_matchings = 2.5s

test "only the agency follows up, once the round is matched, and just once" with scenarios {
  with_server(() => {
    round = open_round()
    (agency, cy) = (round.agency, round.add("cy", "family"))
    expect is_conflict(round.ask_for_follow_up(agency), "pending")
    round.close()
    expect round.ask_for_follow_up(cy.client).status() == 403
    expect TestRound { agency, path: "/rounds/none" }.ask_for_follow_up(agency).status() == 404
    for closes_at in [Clock.now() - 1s, Moment.from_seconds(253_402_300_800)] {
      expect agency.post("{round.path}/follow-up", round_body("Bad", "{closes_at}")).status() == 400
    }

    replies = simulate(only: [], () => tasks.map_index(2, _ => round.ask_for_follow_up(agency)))
    expect replies.count(reply => reply.status() == 201) == 1
    expect replies.any(reply => is_conflict(reply, "followed_up"))
    restart()
    expect is_conflict(round.ask_for_follow_up(agency), "followed_up")
    expect cy.client.get("/rounds").int_at("rounds.size") == 2
  })
}

test "a follow-up's 404 and 409s come before the 400 for a deadline that has passed"
    with scenarios {
  with_server(() => {
    round = open_round()
    (path, past) = ("{round.path}/follow-up", round_body("Late", "2001-01-01T00:00:00Z"))
    expect round.agency.post("/rounds/none/follow-up", past).status() == 404
    expect is_conflict(round.agency.post(path, past), "pending")
    round.close()
    expect round.agency.post(path, past).status() == 400
    _ = round.follow_up()
    expect is_conflict(round.agency.post(path, past), "followed_up")
  })
}

test "a follow-up has those who are unplaced, with copies that are their own" with scenarios {
  with_server(() => {
    first = open_round()
    [ann, bo, cy, di] =
      ["ann", "bo", "cy", "di"].map(it => first.add(it, "family")) else panic("there are four")
    (nina, olga) = (first.add("nina", "nanny"), first.add("olga", "nanny"))
    first.submit_all([ann, bo, cy, di], [nina, olga])
    expect first.withdraw(olga).status() == 204
    first.close()
    expect first.trios() == "nina ann bo"
    (report, sent) = (first.report().body, first.submission(cy).body)

    second = first.follow_up()
    if each(false, true) { restart() }
    expect second.roster() == "cy family, di family, olga nanny"
    expect "/rounds/{cy.client.get(second.path).text_at("follows")}" == first.path
    expect cy.client.get("/rounds").contains(cy.client.get(second.path).body)
    expect not cy.client.get(first.path).contains("follows")
    expect ann.client.get(second.path).status() == 404
    expect second.submission(olga).status() == 404 and second.submission(cy).body == sent

    poorer = usual_family([nina.id, olga.id], [ann.id, bo.id, di.id])
    expect second.submit(cy, :family(Family { ..poorer, weekly_budget: 128 })).status() == 204
    expect first.submission(cy).body == sent and first.report().body == report
    expect second.submit(olga, :nanny(usual_nanny([cy.id, di.id]))).status() == 204
    second.close()
    expect second.trios() == "olga cy di"
    for seat in ["host", "guest"] {
      expect second.outcome(cy).json_at("proposal.{seat}.weekly_cost") == "128.00"
    }

    expect second.follow_up().roster() == ""
  })
}

test "a copy can be withdrawn, and isn't made again for someone who is enrolled later"
    with scenarios {
  with_server(() => {
    first = open_round()
    (ann, bo, nina) = first.add_trio()
    first.close()
    expect is_dissolved(first.decline(bo))
    second = first.follow_up()
    expect second.outcome(ann).body == `{"status":"pending"}`
    expect second.withdraw(ann).status() == 204
    second.take_out(nina)
    expect second.enroll("nina", "nanny").status() == 201
    for person in [ann, nina] {
      expect second.submission(person).status() == 404 and first.submission(person).status() == 200
    }
  })
}

// This runs many times, with a crash, a power loss, a full disk or a failed sync at each write.
test "whatever fails, a follow-up is opened in full or not at all" with scenarios {
  with_server(() => {
    first = open_round()
    (ann, bo, nina) = first.add_trio()
    first.close()
    expect is_dissolved(first.decline(bo))
    reply = simulate(() => first.ask_for_follow_up(first.agency))
    listed = json.decode<RoundsView>(first.agency.get("/rounds").body).rounds
    opened = listed.first_where(round => round.follows is not none)
    expect opened is not none or reply.end is not :status(201)
    second = if opened is some(round) {
      TestRound { agency: first.agency, path: "/rounds/{round.id}" }
    } else {
      first.follow_up()
    }

    for person in [ann, bo, nina] {
      expect second.submission(person).body == first.submission(person).body
    }
  })
}

test "no follow-up proposes a trio that was declined in its chain, but other rounds do"
    with scenarios {
  with_server(() => {
    (first, people) = round_with_one_left_over()
    var round = copy first
    for (decliner, expected) in [(1, "nina ann cy"), (2, "nina bo cy"), (3, "")] {
      expect is_dissolved(round.decline(people[decliner]))
      round = round.follow_up()
      restart()
      expect round.roster() == "ann family, bo family, cy family, nina nanny"
      for person in people {
        expect round.submission(person).body == first.submission(person).body
      }

      round.close()
      expect round.trios() == expected and round.report().json_at("is_fairest") == "true"
    }

    ordinary = round_with(people[..3], people[3..])
    ordinary.submit_all(people[..3], people[3..])
    ordinary.close()
    expect ordinary.trios() == "nina ann bo"
  })
}

test "a decline counts if it comes after the follow-up opens, but not after it's matched"
    with scenarios {
  is_in_time = each(true, false)
  with_server(() => {
    (first, people) = round_with_one_left_over()
    second = first.follow_up()
    expect second.roster() == "cy family"
    for (name, role) in [("ann", "family"), ("bo", "family"), ("nina", "nanny")] {
      expect second.enroll(name, role).status() == 201
    }

    if is_in_time { expect is_dissolved(first.decline(people[0])) }
    second.submit_all([people[0], people[1], people[2]], people[3..])
    second.close()
    if not is_in_time { expect is_dissolved(first.decline(people[0])) }
    expect second.trios() == if is_in_time { "nina ann cy" } else { "nina ann bo" }
  })
}

test "a decline that's answered before the follow-up is matched always counts" with scenarios {
  with_server(() => {
    first = open_round()
    (ann, bo, nina) = first.add_trio()
    first.close()
    second = first.follow_up()
    for (name, role) in [("ann", "family"), ("bo", "family"), ("nina", "nanny")] {
      expect second.enroll(name, role).status() == 201
    }

    second.submit_all([ann, bo], [nina])
    seen = simulate(only: [], () => tasks.map_index(2, at => {
      if at == 0 { return "{second.ask_to_close().status()}" }

      expect is_dissolved(first.decline(bo))
      second.status()
    }))

    second.wait_for_matching()
    expect seen[0] == "202" and (seen[1] == "matched" or second.trios() == "")
  })
}

test "a follow-up is matched soon after the last of a run of declines" with scenarios {
  with_server(() => {
    (first, second, hosts) = standing_trios_in_follow_up(41)
    second.close_amid(40, at => { expect is_dissolved(first.decline(hosts[at])) })
    expect second.status() == "matching"
    expect becomes_true(two_matchings, () => second.status() == "matched")
    expect second.trios() == "nanny40 host40 guest40"
  })
}

test "however many decline or leave, all count and the round is matched soon after the last"
    with scenarios {
  set_time_limit(120s)
  (count, one_leaver_in) = (each(1, 2, 3, 8, 21, 55), each(1, 3, 100))
  with_server(() => {
    (first, second, hosts) = standing_trios_in_follow_up(count + 1)
    second.close_amid(count, at => {
      if (at + 1) % one_leaver_in == 0 {
        expect hosts[at].client.delete("/me").status() == 204
      } else {
        expect is_dissolved(first.decline(hosts[at]))
      }
    })

    expect becomes_true(two_matchings, () => second.status() == "matched")
    expect second.trios() == "nanny{count} host{count} guest{count}"
  })
}

test "three who declined are kept apart if the other would host, or their roles change"
    with scenarios {
  swaps_roles = each(false, true)
  with_server(() => {
    first = open_round()
    (ann, bo, nina) = first.add_trio()
    first.close()
    expect is_dissolved(first.decline(nina))
    second = first.follow_up()
    if swaps_roles {
      for (person, role) in [(ann, "nanny"), (nina, "family")] {
        second.take_out(person)
        second.admit(person, role)
      }

      second.submit_all([bo, nina], [ann])
    } else {
      visiting = Family { ..usual_family([nina.id], [bo.id]), hosting: :guest_only }
      expect second.submit(ann, :family(visiting)).status() == 204
    }

    second.close()
    expect second.trios() == ""
  })
}
