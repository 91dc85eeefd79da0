// These tests run the real server on a simulated network, disk and clock.
import json
import tasks
import server/access_test { Customer }
import server/request_search
import server/scenarios { anonymous, becomes_true, set_disk_fault }
import server/two_worlds
import ./rounds { RoundsView }
import ./samples {
  family, nanny, span, uneven_terms, unusual_family, unusual_nanny, usual_family, usual_nanny,
  weekdays,
}
import ./submission { AgeRange, Child, Family, Nanny, Pet, Submission }
import ./week { Day }
import ./scenes/helpers {
  Person, TestRound, is_conflict, is_dissolved, open_round, restart, round_body, round_with,
  round_with_one_left_over, shows, with_server,
}

test "only the agency follows up, once the round is matched, and just once" with scenarios {
  with_server(() => {
    round = open_round()
    (agency, cy) = (round.agency, round.add("cy", "family"))
    expect is_conflict(round.ask_for_follow_up(agency), "pending")
    round.close()
    expect round.ask_for_follow_up(cy.client).status() == 403
    expect TestRound { agency, path: "/rounds/none" }.ask_for_follow_up(agency).status() == 404
    for closes_at in [Clock.now() - 1s, Moment.from_seconds(253_402_300_800)] {
      expect agency.post("{round.path}/follow-up", round_body("Bad", "{closes_at}")).status() == 400
    }

    replies = simulate(only: [], () => tasks.map_index(2, _ => round.ask_for_follow_up(agency)))
    expect replies.count(reply => reply.status() == 201) == 1
    expect replies.any(reply => is_conflict(reply, "followed_up"))
    restart()
    expect is_conflict(round.ask_for_follow_up(agency), "followed_up")
    expect cy.client.get("/rounds").int_at("rounds.size") == 2
  })
}

test "a follow-up's 404 and 409s come before the 400 for a deadline that has passed"
    with scenarios {
  with_server(() => {
    round = open_round()
    (path, past) = ("{round.path}/follow-up", round_body("Late", "2001-01-01T00:00:00Z"))
    expect round.agency.post("/rounds/none/follow-up", past).status() == 404
    expect is_conflict(round.agency.post(path, past), "pending")
    round.close()
    expect round.agency.post(path, past).status() == 400
    _ = round.follow_up()
    expect is_conflict(round.agency.post(path, past), "followed_up")
  })
}

test "a follow-up has those who are unplaced, with copies that are their own" with scenarios {
  with_server(() => {
    first = open_round()
    [ann, bo, cy, di] =
      ["ann", "bo", "cy", "di"].map(it => first.add(it, "family")) else panic("there are four")
    (nina, olga) = (first.add("nina", "nanny"), first.add("olga", "nanny"))
    first.submit_all([ann, bo, cy, di], [nina, olga])
    expect first.withdraw(olga).status() == 204
    first.close()
    expect first.trios() == "nina ann bo"
    (report, sent) = (first.report().body, first.submission(cy).body)

    second = first.follow_up()
    if each(false, true) { restart() }
    expect second.roster() == "cy family, di family, olga nanny"
    expect "/rounds/{cy.client.get(second.path).text_at("follows")}" == first.path
    expect cy.client.get("/rounds").contains(cy.client.get(second.path).body)
    expect not cy.client.get(first.path).contains("follows")
    expect ann.client.get(second.path).status() == 404
    expect second.submission(olga).status() == 404 and second.submission(cy).body == sent

    poorer = usual_family([nina.id, olga.id], [ann.id, bo.id, di.id])
    expect second.submit(cy, :family(Family { ..poorer, weekly_budget: 128 })).status() == 204
    expect first.submission(cy).body == sent and first.report().body == report
    expect second.submit(olga, :nanny(usual_nanny([cy.id, di.id]))).status() == 204
    second.close()
    expect second.trios() == "olga cy di"
    for seat in ["host", "guest"] {
      expect second.outcome(cy).json_at("proposal.{seat}.weekly_cost") == "128.00"
    }

    expect second.follow_up().roster() == ""
  })
}

test "a copy can be withdrawn, and isn't made again for someone who is enrolled later"
    with scenarios {
  with_server(() => {
    first = open_round()
    (ann, bo, nina) = first.add_trio()
    first.close()
    expect is_dissolved(first.decline(bo))
    second = first.follow_up()
    expect second.outcome(ann).body == `{"status":"pending"}`
    expect second.withdraw(ann).status() == 204
    second.take_out(nina)
    expect second.enroll("nina", "nanny").status() == 201
    for person in [ann, nina] {
      expect second.submission(person).status() == 404 and first.submission(person).status() == 200
    }
  })
}

// This runs many times, with a crash, a power loss, a full disk or a failed sync at each write.
test "whatever fails, a follow-up is opened in full or not at all" with scenarios {
  with_server(() => {
    first = open_round()
    (ann, bo, nina) = first.add_trio()
    first.close()
    expect is_dissolved(first.decline(bo))
    reply = simulate(() => first.ask_for_follow_up(first.agency))
    listed = json.decode<RoundsView>(first.agency.get("/rounds").body).rounds
    opened = listed.first_where(round => round.follows is not none)
    expect opened is not none or reply.end is not :status(201)
    second = if opened is some(round) {
      TestRound { agency: first.agency, path: "/rounds/{round.id}" }
    } else {
      first.follow_up()
    }

    for person in [ann, bo, nina] {
      expect second.submission(person).body == first.submission(person).body
    }
  })
}

test "no follow-up proposes a trio that was declined in its chain, but other rounds do"
    with scenarios {
  with_server(() => {
    (first, people) = round_with_one_left_over()
    var round = copy first
    for (decliner, expected) in [(1, "nina ann cy"), (2, "nina bo cy"), (3, "")] {
      expect is_dissolved(round.decline(people[decliner]))
      round = round.follow_up()
      restart()
      expect round.roster() == "ann family, bo family, cy family, nina nanny"
      for person in people {
        expect round.submission(person).body == first.submission(person).body
      }

      round.close()
      expect round.trios() == expected and round.report().json_at("is_fairest") == "true"
    }

    ordinary = round_with(people[..3], people[3..])
    ordinary.submit_all(people[..3], people[3..])
    ordinary.close()
    expect ordinary.trios() == "nina ann bo"
  })
}

test "a decline counts if it comes after the follow-up opens, but not after it's matched"
    with scenarios {
  is_in_time = each(true, false)
  with_server(() => {
    (first, people) = round_with_one_left_over()
    second = first.follow_up()
    expect second.roster() == "cy family"
    for (name, role) in [("ann", "family"), ("bo", "family"), ("nina", "nanny")] {
      expect second.enroll(name, role).status() == 201
    }

    if is_in_time { expect is_dissolved(first.decline(people[0])) }
    second.submit_all([people[0], people[1], people[2]], people[3..])
    second.close()
    if not is_in_time { expect is_dissolved(first.decline(people[0])) }
    expect second.trios() == if is_in_time { "nina ann cy" } else { "nina ann bo" }
  })
}

test "a decline that's answered before the follow-up is matched always counts" with scenarios {
  with_server(() => {
    first = open_round()
    (ann, bo, nina) = first.add_trio()
    first.close()
    second = first.follow_up()
    for (name, role) in [("ann", "family"), ("bo", "family"), ("nina", "nanny")] {
      expect second.enroll(name, role).status() == 201
    }

    second.submit_all([ann, bo], [nina])
    seen = simulate(only: [], () => tasks.map_index(2, at => {
      if at == 0 { return "{second.ask_to_close().status()}" }

      expect is_dissolved(first.decline(bo))
      second.status()
    }))

    second.wait_for_matching()
    expect seen[0] == "202" and (seen[1] == "matched" or second.trios() == "")
  })
}

// Matches a round of this many trios, and enrolls them all in its follow-up too, where they submit
// the same. Returns both rounds, and each trio's host.
fn standing_trios_in_follow_up(count: Int) -> (TestRound, TestRound, List<Person>) {
  first = open_round()
  trios = List.filled_by(count, at => first.add_trio(names: ["host{at}", "guest{at}", "nanny{at}"]))
  first.close()
  second = first.follow_up()
  for (host, guest, carer) in trios {
    for (person, role) in [(host, "family"), (guest, "family"), (carer, "nanny")] {
      second.admit(person, role)
    }

    for person in [host, guest, carer] {
      expect second.submit(person, json.decode<Submission>(first.submission(person).body)).status()
        == 204
    }
  }

  (first, second, trios.map(trio => trio.0))
}

// Closes the round as these calls begin, half a second apart. Matching takes no simulated time. But
// each change takes a second to save here, and the job misses it as a matching that long would.
fn TestRound.close_amid(self, count: Int, call: concurrent fn(Int)) {
  set_disk_fault(:slow(1s))
  _ = tasks.map_index(count + 1, at => {
    _ = tasks.sleep(500ms * at)
    if at == 0 { expect @ask_to_close().status() == 202 } else { call(at - 1) }
  })
}

const two_matchings = 2.5s

test "a follow-up is matched soon after the last of a run of declines" with scenarios {
  with_server(() => {
    (first, second, hosts) = standing_trios_in_follow_up(41)
    second.close_amid(40, at => { expect is_dissolved(first.decline(hosts[at])) })
    expect second.status() == "matching"
    expect becomes_true(two_matchings, () => second.status() == "matched")
    expect second.trios() == "nanny40 host40 guest40"
  })
}

test "however many decline or leave, all count and the round is matched soon after the last"
    with scenarios {
  set_time_limit(120s)
  (count, one_leaver_in) = (each(1, 2, 3, 8, 21, 55), each(1, 3, 100))
  with_server(() => {
    (first, second, hosts) = standing_trios_in_follow_up(count + 1)
    second.close_amid(count, at => {
      if (at + 1) % one_leaver_in == 0 {
        expect hosts[at].client.delete("/me").status() == 204
      } else {
        expect is_dissolved(first.decline(hosts[at]))
      }
    })

    expect becomes_true(two_matchings, () => second.status() == "matched")
    expect second.trios() == "nanny{count} host{count} guest{count}"
  })
}

test "three who declined are kept apart if the other would host, or their roles change"
    with scenarios {
  swaps_roles = each(false, true)
  with_server(() => {
    first = open_round()
    (ann, bo, nina) = first.add_trio()
    first.close()
    expect is_dissolved(first.decline(nina))
    second = first.follow_up()
    if swaps_roles {
      for (person, role) in [(ann, "nanny"), (nina, "family")] {
        second.take_out(person)
        second.admit(person, role)
      }

      second.submit_all([bo, nina], [ann])
    } else {
      visiting = Family { ..usual_family([nina.id], [bo.id]), hosting: :guest_only }
      expect second.submit(ann, :family(visiting)).status() == 204
    }

    second.close()
    expect second.trios() == ""
  })
}

const all_four = "ann family, bo family, cy family, nina nanny"

test "a trio that's declined late joins the follow-up, and is matched without sending anything"
    with scenarios {
  with_server(() => {
    (first, people) = round_with_one_left_over()
    sent = people.map(person => first.submission(person).body)
    second = first.follow_up()
    expect second.roster() == "cy family"
    expect is_dissolved(first.decline(people[each(0, 1, 3)]))
    if each(false, true) { restart() }
    expect second.roster() == all_four and first.report().int_at("unplaced.size") == 4
    for at, person in people {
      expect second.outcome(person).body == `{"status":"pending"}`
      expect second.submission(person).body == sent[at]
      expect first.submission(person).body == sent[at]
      expect first.outcome(person).text_at("status")
        == if at == 2 { "unplaced" } else { "dissolved" }
    }

    second.close()
    expect second.trios() == "nina ann cy"
    for seat in ["host", "guest"] {
      expect second.outcome(people[2]).json_at("proposal.{seat}.weekly_cost") == "128.00"
    }
  })
}

test "a confirmed trio joins too, with copies that are their own and nothing accepted"
    with scenarios {
  with_server(() => {
    (first, people) = round_with_one_left_over()
    (ann, bo, nina, second) = (people[0], people[1], people[3], first.follow_up())
    for person in [ann, bo, nina] { expect first.accept(person).status() == 200 }
    expect is_dissolved(first.decline(nina))
    expect second.roster() == all_four
    if each(true, false) {
      second.set_budget(ann, 127.99)
    } else {
      expect second.withdraw(ann).status() == 204
    }

    expect first.submission(ann).json_at("weekly_budget") == "2000.00"
    second.close()
    expect second.trios() == "nina bo cy" and shows(second.outcome(nina), "proposed", [])
  })
}

test "nobody joins a follow-up that has closed, or a later round of its chain" with scenarios {
  with_server(() => {
    (first, people) = round_with_one_left_over()
    second = first.follow_up()
    second.close()
    expect second.trios() == ""
    third = second.follow_up()
    expect is_dissolved(first.decline(people[0]))
    for round in [second, third] {
      expect round.roster() == "cy family" and people[0].client.get(round.path).status() == 404
    }
  })
}

test "a trio only joins if the follow-up has room for all three" with scenarios {
  (newcomers, size) = each((496, 500), (497, 498))
  with_server(() => {
    (first, people) = round_with_one_left_over()
    second = first.follow_up()
    second.add_newcomers(newcomers)
    expect is_dissolved(first.decline(people[0]))
    expect second.size() == size and first.trios() == ""
  })
}

test "each trio joins as it dissolves, and its ids count again in the others' rankings"
    with scenarios {
  with_server(() => {
    first = open_round()
    families = ["ann", "bo", "cy", "di"].map(it => first.add(it, "family"))
    nannies = ["nina", "olga"].map(it => first.add(it, "nanny"))
    first.submit_all(families, nannies)
    first.close()
    expect first.trios() == "nina ann di, olga bo cy"
    second = first.follow_up()
    expect second.roster() == ""
    expect is_dissolved(first.decline(families[3]))
    expect second.roster() == "ann family, di family, nina nanny"
    expect nannies[1].client.get(second.path).status() == 404
    expect is_dissolved(first.decline(families[1]))
    expect second.roster() == "ann family, bo family, cy family, di family, nina nanny, olga nanny"
    second.close()
    expect second.trios() is "nina bo cy, olga ann di" | "nina bo di, olga ann cy"
  })
}

test "a follow-up's own trio joins the next with what it submitted there, and both declines count"
    with scenarios {
  with_server(() => {
    (first, people) = round_with_one_left_over()
    expect is_dissolved(first.decline(people[1]))
    second = first.follow_up()
    second.set_budget(people[0], 500)
    second.close()
    expect second.trios() == "nina ann cy"
    third = second.follow_up()
    expect third.roster() == "bo family"
    expect is_dissolved(second.decline(people[2]))
    expect third.roster() == all_four
    expect third.submission(people[0]).json_at("weekly_budget") == "500.00"
    third.close()
    expect third.trios() == "nina bo cy"
  })
}

test "someone who is already in the follow-up stays as they are, and the rest of their trio joins"
    with scenarios {
  (role, has_submitted) = (each("family", "nanny"), each(false, true))
  with_server(() => {
    (first, people) = round_with_one_left_over()
    (ann, second) = (people[0], first.follow_up())
    expect second.enroll("ann", role).status() == 201
    own: Submission = if role == "family" { :family(family()) } else { :nanny(nanny()) }
    if has_submitted { expect second.submit(ann, own).status() == 204 }
    expect is_dissolved(first.decline(people[each(0, 1)]))
    expect second.roster() == "ann {role}, bo family, cy family, nina nanny"
    expect second.submission(people[1]).body == first.submission(people[1]).body
    saved = second.submission(ann)
    expect if has_submitted { saved.body == json.encode(own) } else { saved.status() == 404 }
  })
}

test "someone who was taken out of the follow-up joins it again as their trio dissolves"
    with scenarios {
  with_server(() => {
    (first, people) = round_with_one_left_over()
    second = first.follow_up()
    expect second.enroll("ann", "nanny").status() == 201
    second.take_out(people[0])
    expect is_dissolved(first.decline(people[1]))
    expect second.roster() == all_four
  })
}

// This runs many times, with a crash, a power loss, a full disk or a failed sync at each write.
test "whatever fails, a trio is in the follow-up just when it has dissolved" with scenarios {
  is_deleted = each(false, true)
  with_server(() => {
    (first, people) = round_with_one_left_over()
    (bo, second) = (people[1], first.follow_up())
    reply = simulate(() => if is_deleted { bo.client.delete("/me") } else { first.decline(bo) })
    if first.trios() != "" {
      expect reply.end is not (:status(200) | :status(204)) and second.roster() == "cy family"
      return
    }

    expect second.roster()
      == if is_deleted { "ann family, cy family, nina nanny" } else { all_four }
    for person in [people[0], people[3]] {
      expect second.submission(person).body == first.submission(person).body
    }
  })
}

test "a trio that's declined as the follow-up opens is in it" with scenarios {
  with_server(() => {
    (first, people) = round_with_one_left_over()
    replies = simulate(only: [], () => tasks.map_index(2, at => {
      if at == 0 { first.ask_for_follow_up(first.agency) } else { first.decline(people[0]) }
    }))

    second = TestRound { agency: first.agency, path: "/rounds/{replies[0].text_at("id")}" }
    expect is_dissolved(replies[1]) and second.roster() == all_four
  })
}

test "a trio that's declined as the follow-up closes is matched there, or doesn't join"
    with scenarios {
  with_server(() => {
    (first, people) = round_with_one_left_over()
    second = first.follow_up()
    statuses = simulate(only: [], () => tasks.map_index(2, at => {
      if at == 0 { return second.ask_to_close().status() }

      first.decline(people[0]).status()
    }))

    second.wait_for_matching()
    expect statuses == [202, 200]
    expect (second.roster(), second.trios()) == (all_four, "nina ann cy")
      or (second.roster(), second.trios()) == ("cy family", "")
  })
}

test "if two trios dissolve at once with room for one, just one joins" with scenarios {
  set_time_limit(120s)
  with_server(() => {
    first = open_round()
    hosts = [first.add_trio().0, first.add_trio(names: ["cy", "di", "olga"]).0]
    first.close()
    second = first.follow_up()
    second.add_newcomers(495)
    replies = simulate(only: [], () => tasks.map_index(2, at => first.decline(hosts[at])))
    expect replies.all(is_dissolved) and second.size() == 498
    expect hosts.map(host => second.submission(host).status()).sorted() == [200, 404]
  })
}

// A customer here is a trio with rounds of its own, of which one has been matched and one is open.
fn set_up_customer(name: Str) -> Customer {
  past = open_round("{name} past")
  (host, guest, carer) = past.add_trio(uneven_terms(), ["{name}host", "{name}guest", "{name}nanny"])
  past.close()

  next = open_round("{name} next")
  expect next.enroll("{name}host", "family").status() == 201
  expect next.enroll("{name}guest", "family").status() == 201
  expect next.enroll("{name}nanny", "nanny").status() == 201
  spare = next.add("{name}spare", "nanny")
  expect next.submit(host, :family(family([carer.id], [guest.id]))).status() == 204
  expect next.submit(guest, :family(unusual_family([carer.id, spare.id], [host.id]))).status()
    == 204
  expect next.submit(carer, :nanny(unusual_nanny([host.id, guest.id]))).status() == 204
  Customer {
    people: [host.client, guest.client, carer.client],
    staff: [next.agency],
    staff_only: [
      "POST /rounds",
      "POST /rounds/:round/close",
      "POST /rounds/:round/follow-up",
      "POST /rounds/:round/parties",
      "DELETE /rounds/:round/parties/:party",
      "GET /rounds/:round/proposals",
    ],
    leavers: [
      (spare.client, next.agency.new_request("DELETE", "{next.path}/parties/{spare.id}", "")),
    ],
  }
}

// The access test only tries the kinds of submission that it has seen accepted.
fn set_up_varied_customer(name: Str) -> Customer {
  customer = set_up_customer(name)
  (as_family, as_nanny) = (open_round("{name} as a family"), open_round("{name} as a nanny"))
  id = as_family.enroll("{name}host", "family").text_at("id")
  expect as_nanny.enroll("{name}host", "nanny").status() == 201
  sender = Person { name: "{name}host", client: customer.people[0], id }
  for at, weekday in Day.all {
    (hours, pets) = ([span(weekday, "09:00", "17:00")], [Pet.all[at % Pet.all.size]])
    parent = Family {
      ..family(),
      children: [Child { age_months: 36, hours }],
      pets,
      avoids_pets: pets,
    }

    expect as_family.submit(sender, :family(parent)).status() == 204
    expect as_nanny.submit(sender, :nanny(Nanny { ..nanny(), available: hours, avoids_pets: pets }))
        .status()
      == 204
  }

  customer
}

test "each route keeps rounds apart, and the agency's routes refuse everyone else" with scenarios {
  set_time_limit(5m)
  access_test.run(with_server, set_up_varied_customer)
}

test "no sequence of requests breaks a rule" (seed: request_search.Seed) with scenarios {
  set_time_limit(5m)
  request_search.run(with_server, seed, set_up_customer)
}

// Has an outsider send, replace and withdraw a submission, and try to take the owner out.
// two_worlds can't make up these writes by itself.
fn TestRound.try_writes(self, outsider: Person, submissions: [Submission], owner: Person) {
  expect @withdraw(outsider).status() == 404
  for submission in submissions { expect @submit(outsider, submission).status() == 204 }
  expect @withdraw(outsider).status() == 204
  expect outsider.client.delete("{@path}/parties/{owner.id}").status() == 403
}

// Has these outsiders try to answer, though they have no trio. two_worlds needs to see an answer
// work once, so that's done in another round.
fn TestRound.try_answers(self, outsiders: [Person]) {
  other = open_round("Other")
  (eve, _, _) = other.add_trio(uneven_terms(), ["eve", "flo", "pia"])
  other.close()
  expect other.accept(eve).status() == 200 and is_dissolved(other.decline(eve))
  for outsider in outsiders {
    expect is_conflict(@accept(outsider), "no_proposal")
    expect is_conflict(@decline(outsider), "no_proposal")
  }
}

// This deletes the secret, so its owner reads it first.
fn TestRound.take_out_owner(self, owner: Person) {
  _ = @submission(owner)
  expect @agency.delete("{@path}/submission").status() == 404
  @take_out(owner)
}

test "before closing, not even the agency can tell that Ann has submitted" with scenarios {
  set_time_limit(5m)
  is_taken_out = each(false, true)
  two_worlds.run(with_server, worlds => {
    round = open_round()
    (ann, bo, nina) =
      (round.add("ann", "family"), round.add("bo", "family"), round.add("nina", "nanny"))
    _ = worlds.secretly(
      owner: ann.client,
      outsiders: [bo.client, nina.client, round.agency, anonymous()],
      () => round.submit(ann, :family(family([nina.id], [bo.id]))),
    )
    round.try_writes(
      bo,
      [:family(family([nina.id], [ann.id])), :family(unusual_family([nina.id], [ann.id]))],
      ann,
    )
    round.try_writes(nina, [:nanny(nanny([ann.id, bo.id])), :nanny(unusual_nanny([ann.id]))], ann)
    round.try_answers([bo, nina])
    if is_taken_out { round.take_out_owner(ann) } else { round.take_out(bo) }
  })
}

test "before closing, not even the agency can tell that Nina has submitted" with scenarios {
  set_time_limit(5m)
  is_taken_out = each(false, true)
  two_worlds.run(with_server, worlds => {
    round = open_round()
    (ann, bo, nina) =
      (round.add("ann", "family"), round.add("bo", "family"), round.add("nina", "nanny"))
    olga = round.add("olga", "nanny")
    _ = worlds.secretly(
      owner: nina.client,
      outsiders: [ann.client, bo.client, olga.client, round.agency, anonymous()],
      () => round.submit(nina, :nanny(unusual_nanny([ann.id, bo.id]))),
    )
    round.try_writes(
      ann,
      [:family(family([nina.id], [bo.id])), :family(unusual_family([nina.id, olga.id], []))],
      nina,
    )
    round.try_writes(olga, [:nanny(unusual_nanny([ann.id, bo.id]))], nina)
    round.try_answers([ann, bo, olga])
    if is_taken_out { round.take_out_owner(nina) } else { round.take_out(bo) }
  })
}

test "a follow-up doesn't show what was carried over for Ann, or whether anything was"
    with scenarios {
  set_time_limit(5m)
  two_worlds.run(with_server, worlds => {
    first = open_round()
    (ann, bo) = (first.add("ann", "family"), first.add("bo", "family"))
    _ = worlds.secretly(
      owner: ann.client,
      outsiders: [bo.client, first.agency],
      () => first.submit(ann, :family(family([], [bo.id]))),
    )
    first.close()
    second = first.follow_up()
    second.try_writes(bo, [:family(family([], [ann.id]))], ann)
    second.try_answers([bo])
    second.take_out(bo)
  })
}

test "a trio's late joining doesn't show Ann's budget" with scenarios {
  set_time_limit(5m)
  two_worlds.run(with_server, worlds => {
    first = open_round()
    (ann, bo, nina) = first.add_trio()
    usual = usual_family([nina.id], [bo.id])
    _ = worlds.secretly_either(
      owner: ann.client,
      outsiders: [bo.client, nina.client, first.agency],
      () => first.submit(ann, :family(usual)),
      () => first.submit(ann, :family(Family { ..usual, weekly_budget: 128 })),
    )
    first.close()
    second = first.follow_up()
    expect is_dissolved(first.decline(bo)) and second.submission(ann).status() == 200
    expect second.withdraw(bo).status() == 204
    second.try_writes(bo, [:family(family([], [ann.id]))], ann)
    second.try_answers([bo, nina])
    second.take_out(bo)
  })
}

// Closes the round, with both DELETE routes called before and after. two_worlds needs to see each
// of them work once.
fn TestRound.close_amid_deletes(self, outsiders: [Person], owner: Person) {
  spare = @add("spare", "family")
  @try_writes(spare, [:family(family())], owner)
  @take_out(spare)
  @close()
  for outsider in outsiders { expect @withdraw(outsider).status() == 409 }

  expect @agency.delete("{@path}/parties/{owner.id}").status() == 409
}

test "after matching, Bo's trio and the agency can't tell his budget or his other choices"
    with scenarios {
  set_time_limit(5m)
  two_worlds.run(with_server, worlds => {
    round = open_round()
    (ann, bo, nina) = round.add_trio(uneven_terms())
    cy = round.add("cy", "family")
    _ = worlds.secretly_either(
      owner: bo.client,
      outsiders: [ann.client, nina.client, cy.client, round.agency],
      () => round.submit(bo, :family(Family {
        ..family([nina.id], [ann.id]),
        weekly_budget: 637.50,
      })),
      () => round.submit(bo, :family(family([nina.id], [cy.id, ann.id]))),
    )
    round.close_amid_deletes([ann, nina], bo)
    expect round.outcome(ann).text_at("status") == "proposed"
  })
}

// The trio just meets each of Nina's limits in one world, and is far inside it in the other.
test "after matching, Nina's trio and the agency can't tell her minimum pay, limits or ranking"
    with scenarios {
  set_time_limit(5m)
  two_worlds.run(with_server, worlds => {
    round = open_round()
    (ann, bo, nina) = round.add_trio(uneven_terms())
    cy = round.add("cy", "family")
    expect round.submit(cy, :family(family([nina.id], [ann.id]))).status() == 204
    strict = Nanny {
      ..nanny([ann.id, bo.id]),
      available: weekdays("08:00", "17:00"),
      max_daily_hours: 9,
      max_weekly_hours: 45,
      max_children: 2,
      ages: AgeRange { min_months: 10, max_months: 36 },
      min_weekly_pay: 1225,
    }

    easy = Nanny {
      ..unusual_nanny([cy.id, bo.id, ann.id]),
      max_daily_hours: 24,
      max_weekly_hours: 168,
      max_children: 12,
      max_infants: 12,
      min_weekly_pay: 0,
    }

    _ = worlds.secretly_either(
      owner: nina.client,
      outsiders: [ann.client, bo.client, cy.client, round.agency],
      () => round.submit(nina, :nanny(strict)),
      () => round.submit(nina, :nanny(easy)),
    )
    round.close_amid_deletes([ann, bo, cy], nina)
    expect round.outcome(ann).text_at("status") == "proposed"
  })
}

test "a trio that isn't formed can't tell whether Nina turned them down, or why" with scenarios {
  set_time_limit(5m)
  reason = each("pay", "hours", "children", "no submission")
  two_worlds.run(with_server, worlds => {
    round = open_round()
    (ann, bo, nina) = round.add_trio(uneven_terms())
    willing = nanny([ann.id, bo.id])
    _ = worlds.secretly_either(
      owner: nina.client,
      outsiders: [ann.client, bo.client, round.agency],
      () => round.submit(nina, :nanny(nanny([ann.id]))),
      () => match reason {
        "pay" => round.submit(nina, :nanny(Nanny { ..willing, min_weekly_pay: 1225.01 }))
        "hours" => round.submit(nina, :nanny(Nanny { ..willing, max_weekly_hours: 44 }))
        "children" => round.submit(nina, :nanny(Nanny { ..willing, max_children: 1 }))
        else => round.withdraw(nina)
      },
    )
    round.close_amid_deletes([ann, bo], nina)
    round.try_answers([ann, bo])
    expect round.outcome(ann).text_at("status") == "unplaced"
  })
}
