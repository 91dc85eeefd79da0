// Accepting a share beside those that are accepted in other rounds.
import tasks
import server/scenarios
import ../samples { Terms, monday, span, usual_family, usual_nanny, usual_terms, weekdays }
import ../submission { Family, Hosting, Nanny }
import ../week { Day, Hours }
import ./helpers {
  Person, TestRound, is_conflict, is_dissolved, open_round, restart, share_of, shows, sign_up,
  with_server,
}

// Ann hosts this share from 08:00 to 16:00, and her own child is only there until 12:00.
fn morning_at_anns() -> (TestRound, Person, Person) {
  (ann, bo) = (sign_up("ann"), sign_up("bo"))
  terms = Terms { ..usual_terms(), first: usual_family(hours: monday("08:00", "12:00")) }
  (share_of(ann, bo, sign_up("nina"), terms), ann, bo)
}

test "a nanny can't accept two shares for the same time, until the first is declined"
    with scenarios {
  with_server(() => {
    first = open_round()
    (ann, _, nina) = first.add_trio()
    first.close()
    expect first.accept(nina).status() == 200
    cy = sign_up("cy")
    second = share_of(cy, sign_up("di"), nina, usual_terms(monday("15:45", "17:00")))
    if each(false, true) { restart() }
    expect second.accept(cy).status() == 200
    expect is_conflict(second.accept(nina), "clash")
    expect shows(second.outcome(nina), "proposed", [cy])

    expect is_dissolved(first.decline(ann))
    expect shows(second.accept(nina), "proposed", [nina, cy])
  })
}

test "if a nanny accepts two shares that clash at once, just one is accepted" with scenarios {
  with_server(() => {
    first = open_round()
    (_, _, nina) = first.add_trio()
    first.close()
    terms = usual_terms(monday("15:45", "17:00"))
    both = [first, share_of(sign_up("cy"), sign_up("di"), nina, terms)]
    statuses = simulate(only: [], () => tasks.map_index(2, at => both[at].accept(nina).status()))
    expect statuses.sorted() == [200, 409]
    for at, round in both {
      expect shows(round.outcome(nina), "proposed", if statuses[at] == 200 { [nina] } else { [] })
    }
  })
}

test "a nanny's limits in each round cover all the shares that she accepts" with scenarios {
  sunday: Hours = [span(:sunday, "18:00", "24:00")]
  saturday: Hours = [span(:saturday, "08:00", "13:00")]
  rows: List<(Hours, Hours, Int, Int, Bool)> = [
    (monday(), monday("16:00", "18:00"), 12, 50, true),
    (monday(), monday("16:00", "18:15"), 12, 50, false),
    (sunday, monday("00:00", "04:00"), 10, 50, true),
    (sunday, monday("00:00", "04:15"), 10, 50, false),
    (weekdays("08:00", "17:00"), saturday, 10, 50, true),
    (weekdays("08:00", "17:00"), saturday, 10, 49, false),
  ]
  (accepted, other, max_daily_hours, max_weekly_hours, does_fit) = rows[each(0..6)]
  with_server(() => {
    first = open_round()
    (_, _, nina) = first.add_trio(usual_terms(accepted))
    first.close()
    expect first.accept(nina).status() == 200
    limits = Nanny { ..usual_nanny(), max_daily_hours, max_weekly_hours }
    second =
      share_of(sign_up("cy"), sign_up("di"), nina, Terms { ..usual_terms(other), nanny: limits })
    reply = second.accept(nina)
    expect if does_fit { shows(reply, "proposed", [nina]) } else { is_conflict(reply, "clash") }
  })
}

test "a family's shares in two homes clash only where both have its own children" with scenarios {
  (from, does_fit) = each(("12:00", true), ("11:45", false))
  with_server(() => {
    (first, ann, _) = morning_at_anns()
    expect first.accept(ann).status() == 200
    var terms = usual_terms(monday(from, "16:00"))
    terms.first.hosting = :guest_only
    reply = share_of(ann, sign_up("cy"), sign_up("olga"), terms).accept(ann)
    expect if does_fit { shows(reply, "proposed", [ann]) } else { is_conflict(reply, "clash") }
  })
}

test "a host can't accept two shares in her home at once, until the first is declined"
    with scenarios {
  with_server(() => {
    (first, ann, bo) = morning_at_anns()
    (cy, olga) = (sign_up("cy"), sign_up("olga"))
    second = share_of(ann, cy, olga, usual_terms(monday("12:00", "16:00")))
    expect first.accept(ann).status() == 200
    if each(false, true) { restart() }
    expect is_conflict(second.accept(ann), "clash")
    for person in [olga, cy] { expect second.accept(person).status() == 200 }
    expect shows(second.outcome(ann), "proposed", [olga, cy])

    expect is_dissolved(first.decline(bo))
    expect shows(second.accept(ann), "confirmed", [olga, ann, cy])
  })
}

test "whichever share in her home a host accepts first, even at once, the other is refused"
    with scenarios {
  is_at_once = each(false, true)
  with_server(() => {
    (first, ann, _) = morning_at_anns()
    terms = usual_terms(monday("12:00", "16:00"))
    both = [share_of(ann, sign_up("cy"), sign_up("olga"), terms), first]
    statuses = if is_at_once {
      simulate(only: [], () => tasks.map_index(2, at => both[at].accept(ann).status()))
    } else {
      both.map(round => round.accept(ann).status())
    }

    expect statuses == [200, 409] or (is_at_once and statuses == [409, 200])
    for at, round in both {
      expect shows(round.outcome(ann), "proposed", if statuses[at] == 200 { [ann] } else { [] })
    }
  })
}

test "one share in a home may begin as another ends, and its host may be a guest meanwhile"
    with scenarios {
  (anns_hours, cys_hours, hosting, does_fit) = each(
    (monday("16:00", "18:00"), monday("16:00", "18:00"), Hosting.either, true),
    (monday("16:00", "18:00"), monday("15:45", "18:00"), Hosting.either, false),
    (monday("12:00", "16:00"), monday("12:00", "16:00"), Hosting.guest_only, true),
  )
  with_server(() => {
    (first, ann, _) = morning_at_anns()
    expect first.accept(ann).status() == 200
    anns = Family { ..usual_family(hours: anns_hours), hosting }
    terms = Terms { ..usual_terms(cys_hours), first: anns }
    reply = share_of(ann, sign_up("cy"), sign_up("olga"), terms).accept(ann)
    expect if does_fit { shows(reply, "proposed", [ann]) } else { is_conflict(reply, "clash") }
  })
}

test "a share as a family doesn't clash with one as a nanny" with scenarios {
  with_server(() => {
    first = open_round()
    (ann, _, _) = first.add_trio()
    first.close()
    second = share_of(sign_up("cy"), sign_up("di"), ann)
    for round in if each(false, true) { [first, second] } else { [second, first] } {
      expect shows(round.accept(ann), "proposed", [ann])
    }
  })
}

test "a budget applies to each share alone" with scenarios {
  with_server(() => {
    ann = sign_up("ann")
    for (weekday, guest, carer) in [(Day.monday, "bo", "nina"), (Day.tuesday, "cy", "olga")] {
      var terms = usual_terms([span(weekday, "08:00", "16:00")])
      terms.first.weekly_budget = 128
      reply = share_of(ann, sign_up(guest), sign_up(carer), terms).accept(ann)
      expect shows(reply, "proposed", [ann])
      expect reply.json_at("proposal.host.weekly_cost") == "128.00"
    }
  })
}

test "a clash dissolves nothing, and declining that share leaves the other accepted"
    with scenarios {
  with_server(() => {
    first = open_round()
    (_, _, nina) = first.add_trio()
    first.close()
    expect first.accept(nina).status() == 200
    cy = sign_up("cy")
    second = share_of(cy, sign_up("di"), nina)
    third = second.follow_up()
    expect is_conflict(second.accept(nina), "clash")
    expect shows(second.outcome(cy), "proposed", []) and third.roster() == ""

    expect is_dissolved(second.decline(nina))
    expect third.roster() == "nina nanny, cy family, di family"
    expect shows(first.outcome(nina), "proposed", [nina])
    third.close()
    expect third.trios() == ""
  })
}
