// Closing a round, and the proposals that come of it.
import tasks
import server/scenarios { day, kill, start, wait }
import ../samples { family, uneven_terms }
import ./helpers { is_conflict, open_round, with_server }

test "a round is matched at its deadline, even if the server was down then" with scenarios {
  with_server(() => {
    round = open_round()
    wait(day - 1m)
    expect round.status() == "open"
    if each(true, false) {
      kill()
      wait(1h)
      start([])
    } else {
      wait(1m)
    }

    round.wait_for_matching()
  })
}

test "the agency can close a round early, and just once" with scenarios {
  with_server(() => {
    round = open_round()
    ann = round.add("ann", "family")
    expect ann.client.post("{round.path}/close", "").status() == 403
    statuses = simulate(only: [], () => tasks.map_index(2, _ => round.ask_to_close().status()))
    expect statuses.sorted() == [202, 409]
    expect is_conflict(round.submit(ann, :family(family())), "closed")
    round.wait_for_matching()
  })
}

test "a trio is sent its schedule and costs, and nobody else is" with scenarios {
  with_server(() => {
    round = open_round()
    (ann, bo, nina) = round.add_trio(uneven_terms())
    cy = round.add("cy", "family")
    expect round.submit(cy, :family(family([nina.id], [ann.id]))).status() == 204
    expect round.outcome(ann).body == `{"status":"pending"}`
    expect round.report().status() == 409
    round.close()

    sent = round.outcome(ann)
    expect sent.text_at("status") == "proposed"
    expect sent.json_at("proposal.nanny").replace(nina.id, "ID")
      == `{"id":"ID","name":"nina","weekly_hours":45.00,"weekly_pay":1225.00}`
    expect sent.json_at("proposal.host").replace(ann.id, "ID")
      == `{"id":"ID","name":"ann",`
        + `"solo_hours":5.00,"solo_cost":100.00,"shared_cost":487.50,"weekly_cost":587.50}`
    expect sent.json_at("proposal.guest").replace(bo.id, "ID")
      == `{"id":"ID","name":"bo",`
        + `"solo_hours":7.50,"solo_cost":150.00,"shared_cost":487.50,"weekly_cost":637.50}`
    expect sent.json_at("proposal.shared_hours") == "32.50"
    expect sent.int_at("proposal.schedule.size") == 15
    expect sent.json_at("proposal.schedule.14")
      == `{"day":"friday","from":"15:30","to":"17:00","host_children":0,"guest_children":1}`
    expect round.outcome(bo).body == sent.body and round.outcome(nina).body == sent.body
    expect round.outcome(cy).body == `{"status":"unplaced"}`

    report = round.report()
    expect report.json_at("proposals") == "[{sent.json_at("proposal")}]"
    expect report.json_at("is_fairest") == "true"
    expect report.int_at("unplaced.size") == 1 and report.text_at("unplaced.0.name") == "cy"
    expect cy.client.get("{round.path}/proposals").status() == 403
  })
}

test "a submission that races with closing counts only if it was accepted" with scenarios {
  with_server(() => {
    round = open_round()
    (ann, bo, _) = round.add_trio()
    statuses = simulate(only: [], () => tasks.map_index(2, i => {
      if i == 0 { return round.submit(ann, :family(family())).status() }
      round.ask_to_close().status()
    }))

    round.wait_for_matching()
    outcome = (statuses[0], statuses[1], round.outcome(bo).text_at("status"))
    expect outcome is (204, 202, "unplaced") | (409, 202, "proposed")
  })
}

// This runs many times, with a crash, a power loss, a full disk or a failed sync at each write.
test "whatever fails during closing, the round is matched in full" with scenarios {
  with_server(() => {
    round = open_round()
    (ann, bo, nina) = round.add_trio(uneven_terms())
    reply = simulate(() => {
      sent = round.ask_to_close()
      wait(5s)
      sent
    })

    if reply.end is not :status(202) { wait(day) }
    round.wait_for_matching()
    for person in [ann, bo, nina] {
      expect round.outcome(person).json_at("proposal.nanny.weekly_pay") == "1225.00"
    }
  })
}
