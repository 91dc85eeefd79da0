// These run a round twice, with one secret changed, and compare all that the others can see.
import server/scenarios { anonymous }
import server/two_worlds
import ../samples {
  family, nanny, uneven_terms, unusual_family, unusual_nanny, usual_family, weekdays,
}
import ../submission { AgeRange, Family, Nanny, Submission }
import ./helpers { Person, TestRound, is_conflict, is_dissolved, open_round, with_server }

// Has an outsider send, replace and withdraw a submission, and try to take the owner out.
// two_worlds can't make up these writes by itself.
fn TestRound.try_writes(self, outsider: Person, submissions: [Submission], owner: Person) {
  expect @withdraw(outsider).status() == 404
  for submission in submissions { expect @submit(outsider, submission).status() == 204 }
  expect @withdraw(outsider).status() == 204
  expect outsider.client.delete("{@path}/parties/{owner.id}").status() == 403
}

// Has these outsiders try to answer, though they have no trio. two_worlds needs to see an answer
// work once, so that's done in another round.
fn TestRound.try_answers(self, outsiders: [Person]) {
  other = open_round("Other")
  (eve, _, _) = other.add_trio(uneven_terms(), ["eve", "flo", "pia"])
  other.close()
  expect other.accept(eve).status() == 200 and is_dissolved(other.decline(eve))
  for outsider in outsiders {
    expect is_conflict(@accept(outsider), "no_proposal")
    expect is_conflict(@decline(outsider), "no_proposal")
  }
}

// This deletes the secret, so its owner reads it first.
fn TestRound.take_out_owner(self, owner: Person) {
  _ = @submission(owner)
  expect @agency.delete("{@path}/submission").status() == 404
  @take_out(owner)
}

// Closes the round, with both DELETE routes called before and after. two_worlds needs to see each
// of them work once.
fn TestRound.close_amid_deletes(self, outsiders: [Person], owner: Person) {
  spare = @add("spare", "family")
  @try_writes(spare, [:family(family())], owner)
  @take_out(spare)
  @close()
  for outsider in outsiders { expect @withdraw(outsider).status() == 409 }

  expect @agency.delete("{@path}/parties/{owner.id}").status() == 409
}

test "before closing, not even the agency can tell that Ann has submitted" with scenarios {
  set_time_limit(5m)
  is_taken_out = each(false, true)
  two_worlds.run(with_server, worlds => {
    round = open_round()
    (ann, bo, nina) =
      (round.add("ann", "family"), round.add("bo", "family"), round.add("nina", "nanny"))
    _ = worlds.secretly(
      owner: ann.client,
      outsiders: [bo.client, nina.client, round.agency, anonymous()],
      () => round.submit(ann, :family(family([nina.id], [bo.id]))),
    )
    round.try_writes(
      bo,
      [:family(family([nina.id], [ann.id])), :family(unusual_family([nina.id], [ann.id]))],
      ann,
    )
    round.try_writes(nina, [:nanny(nanny([ann.id, bo.id])), :nanny(unusual_nanny([ann.id]))], ann)
    round.try_answers([bo, nina])
    if is_taken_out { round.take_out_owner(ann) } else { round.take_out(bo) }
  })
}

test "before closing, not even the agency can tell that Nina has submitted" with scenarios {
  set_time_limit(5m)
  is_taken_out = each(false, true)
  two_worlds.run(with_server, worlds => {
    round = open_round()
    (ann, bo, nina) =
      (round.add("ann", "family"), round.add("bo", "family"), round.add("nina", "nanny"))
    olga = round.add("olga", "nanny")
    _ = worlds.secretly(
      owner: nina.client,
      outsiders: [ann.client, bo.client, olga.client, round.agency, anonymous()],
      () => round.submit(nina, :nanny(unusual_nanny([ann.id, bo.id]))),
    )
    round.try_writes(
      ann,
      [:family(family([nina.id], [bo.id])), :family(unusual_family([nina.id, olga.id], []))],
      nina,
    )
    round.try_writes(olga, [:nanny(unusual_nanny([ann.id, bo.id]))], nina)
    round.try_answers([ann, bo, olga])
    if is_taken_out { round.take_out_owner(nina) } else { round.take_out(bo) }
  })
}

test "a follow-up doesn't show what was carried over for Ann, or whether anything was"
    with scenarios {
  set_time_limit(5m)
  two_worlds.run(with_server, worlds => {
    first = open_round()
    (ann, bo) = (first.add("ann", "family"), first.add("bo", "family"))
    _ = worlds.secretly(
      owner: ann.client,
      outsiders: [bo.client, first.agency],
      () => first.submit(ann, :family(family([], [bo.id]))),
    )
    first.close()
    second = first.follow_up()
    second.try_writes(bo, [:family(family([], [ann.id]))], ann)
    second.try_answers([bo])
    second.take_out(bo)
  })
}

test "a trio's late joining doesn't show Ann's budget" with scenarios {
  set_time_limit(5m)
  two_worlds.run(with_server, worlds => {
    first = open_round()
    (ann, bo, nina) = first.add_trio()
    usual = usual_family([nina.id], [bo.id])
    _ = worlds.secretly_either(
      owner: ann.client,
      outsiders: [bo.client, nina.client, first.agency],
      () => first.submit(ann, :family(usual)),
      () => first.submit(ann, :family(Family { ..usual, weekly_budget: 128 })),
    )
    first.close()
    second = first.follow_up()
    expect is_dissolved(first.decline(bo)) and second.submission(ann).status() == 200
    expect second.withdraw(bo).status() == 204
    second.try_writes(bo, [:family(family([], [ann.id]))], ann)
    second.try_answers([bo, nina])
    second.take_out(bo)
  })
}

test "after matching, Bo's trio and the agency can't tell his budget or his other choices"
    with scenarios {
  set_time_limit(5m)
  two_worlds.run(with_server, worlds => {
    round = open_round()
    (ann, bo, nina) = round.add_trio(uneven_terms())
    cy = round.add("cy", "family")
    _ = worlds.secretly_either(
      owner: bo.client,
      outsiders: [ann.client, nina.client, cy.client, round.agency],
      () => round.submit(bo, :family(Family {
        ..family([nina.id], [ann.id]),
        weekly_budget: 637.50,
      })),
      () => round.submit(bo, :family(family([nina.id], [cy.id, ann.id]))),
    )
    round.close_amid_deletes([ann, nina], bo)
    expect round.outcome(ann).text_at("status") == "proposed"
  })
}

// The trio just meets each of Nina's limits in one world, and is far inside it in the other.
test "after matching, Nina's trio and the agency can't tell her minimum pay, limits or ranking"
    with scenarios {
  set_time_limit(5m)
  two_worlds.run(with_server, worlds => {
    round = open_round()
    (ann, bo, nina) = round.add_trio(uneven_terms())
    cy = round.add("cy", "family")
    expect round.submit(cy, :family(family([nina.id], [ann.id]))).status() == 204
    strict = Nanny {
      ..nanny([ann.id, bo.id]),
      available: weekdays("08:00", "17:00"),
      max_daily_hours: 9,
      max_weekly_hours: 45,
      max_children: 2,
      ages: AgeRange { min_months: 10, max_months: 36 },
      min_weekly_pay: 1225,
    }

    easy = Nanny {
      ..unusual_nanny([cy.id, bo.id, ann.id]),
      max_daily_hours: 24,
      max_weekly_hours: 168,
      max_children: 12,
      max_infants: 12,
      min_weekly_pay: 0,
    }

    _ = worlds.secretly_either(
      owner: nina.client,
      outsiders: [ann.client, bo.client, cy.client, round.agency],
      () => round.submit(nina, :nanny(strict)),
      () => round.submit(nina, :nanny(easy)),
    )
    round.close_amid_deletes([ann, bo, cy], nina)
    expect round.outcome(ann).text_at("status") == "proposed"
  })
}

test "a trio that isn't formed can't tell whether Nina turned them down, or why" with scenarios {
  set_time_limit(5m)
  reason = each("pay", "hours", "children", "no submission")
  two_worlds.run(with_server, worlds => {
    round = open_round()
    (ann, bo, nina) = round.add_trio(uneven_terms())
    willing = nanny([ann.id, bo.id])
    _ = worlds.secretly_either(
      owner: nina.client,
      outsiders: [ann.client, bo.client, round.agency],
      () => round.submit(nina, :nanny(nanny([ann.id]))),
      () => match reason {
        "pay" => round.submit(nina, :nanny(Nanny { ..willing, min_weekly_pay: 1225.01 }))
        "hours" => round.submit(nina, :nanny(Nanny { ..willing, max_weekly_hours: 44 }))
        "children" => round.submit(nina, :nanny(Nanny { ..willing, max_children: 1 }))
        else => round.withdraw(nina)
      },
    )
    round.close_amid_deletes([ann, bo], nina)
    round.try_answers([ann, bo])
    expect round.outcome(ann).text_at("status") == "unplaced"
  })
}
