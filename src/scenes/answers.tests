// Accepting and declining a proposal.
import tasks
import server/scenarios
import ./helpers { is_conflict, is_dissolved, open_round, restart, shows, sign_up, with_server }

test "only a member of a trio can answer" with scenarios {
  answer = each("accept", "decline")
  with_server(() => {
    round = open_round()
    (ann, _, _) = round.add_trio()
    (cy, di) = (sign_up("cy").client, round.add("di", "family"))
    path = "{round.path}/proposal/{answer}"
    expect is_conflict(ann.client.post(path, ""), "no_proposal")
    round.close()
    expect cy.post(path, "").status() == 404 and round.agency.post(path, "").status() == 404
    expect is_conflict(di.client.post(path, ""), "no_proposal")
    expect shows(round.outcome(ann), "proposed", [])
  })
}

test "a share is confirmed once all three have accepted it" with scenarios {
  with_server(() => {
    round = open_round()
    (ann, bo, nina) = round.add_trio()
    round.close()
    for _ in 0..2 { expect shows(round.accept(bo), "proposed", [bo]) }
    expect shows(round.accept(ann), "proposed", [ann, bo])
    last = round.accept(nina)
    expect shows(last, "confirmed", [nina, ann, bo])
    expect last.json_at("proposal.nanny.weekly_pay") == "256.00"

    if each(false, true) { restart() }
    for person in [ann, bo, nina] { expect round.outcome(person).body == last.body }
    expect round.report().json_at("proposals") == "[{last.json_at("proposal")}]"
  })
}

test "if all three accept at once, just the last is told that it's confirmed" with scenarios {
  with_server(() => {
    round = open_round()
    (ann, bo, nina) = round.add_trio()
    round.close()
    trio = [nina, ann, bo]
    statuses =
      simulate(only: [], () => tasks.map_index(3, at => round.accept(trio[at]).text_at("status")))
    expect statuses.sorted() == ["confirmed", "proposed", "proposed"]
    expect shows(round.outcome(ann), "confirmed", trio)
  })
}

test "any of the three can decline, even after confirmation, and that's final" with scenarios {
  (decliner, acceptances) = (each(0..3), each(0, 3))
  with_server(() => {
    round = open_round()
    (ann, bo, nina) = round.add_trio()
    round.close()
    trio = [nina, ann, bo]
    for person in trio[..acceptances] { expect round.accept(person).status() == 200 }
    expect is_dissolved(round.decline(trio[decliner]))

    restart()
    expect round.report().int_at("proposals.size") == 0
    expect round.report().int_at("unplaced.size") == 3
    for person in trio {
      expect is_dissolved(round.outcome(person))
      expect is_conflict(round.accept(person), "no_proposal")
      expect is_conflict(round.decline(person), "no_proposal")
    }
  })
}

test "a decline that races with the last accept and another decline still dissolves the trio"
    with scenarios {
  with_server(() => {
    round = open_round()
    (ann, bo, nina) = round.add_trio()
    round.close()
    for person in [ann, bo] { expect round.accept(person).status() == 200 }
    statuses = simulate(only: [], () => tasks.map_index(3, at => match at {
      0 => round.decline(ann).status()
      1 => round.decline(bo).status()
      else => round.accept(nina).status()
    }))

    expect statuses[..2].sorted() == [200, 409]
    for person in [ann, bo, nina] { expect is_dissolved(round.outcome(person)) }
  })
}
