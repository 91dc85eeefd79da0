// Sending submissions, and what becomes of them when a party leaves the round.
import json
import server/scenarios { day, wait }
import ../samples { family, nanny }
import ../submission { Submission }
import ./helpers { is_conflict, open_round, with_server }

test "a party can read, replace and withdraw their own submission until closing" with scenarios {
  with_server(() => {
    round = open_round()
    (ann, nina) = (round.add("ann", "family"), round.add("nina", "nanny"))
    expect round.submit(ann, :family(family())).status() == 204
    expect round.withdraw(ann).status() == 204 and round.submission(ann).status() == 404
    expect round.submit(ann, :family(family())).status() == 204
    expect round.submit(ann, :family(family([nina.id]))).status() == 204
    expect round.submission(nina).status() == 404
    expect round.agency.get("{round.path}/submission").status() == 404

    wait(day)
    expect is_conflict(round.submit(ann, :family(family())), "closed")
    expect is_conflict(round.withdraw(ann), "closed")
    expect json.decode<Submission>(round.submission(ann).body) == :family(family([nina.id]))
  })
}

test "a submission has to fit the roster" with scenarios {
  with_server(() => {
    round = open_round()
    (ann, bo, nina) =
      (round.add("ann", "family"), round.add("bo", "family"), round.add("nina", "nanny"))
    outsider = open_round("Fall").add("cy", "family")
    expect round.submit(outsider, :family(family())).status() == 404
    expect round.submit(ann, :nanny(nanny())).text_at("field") == "role"
    expect round.submit(ann, :family(family([bo.id], []))).text_at("field") == "ranked_nannies"
    for id in [ann.id, nina.id, outsider.id] {
      expect round.submit(ann, :family(family([], [id]))).text_at("field") == "ranked_families"
    }

    expect round.submit(nina, :nanny(nanny([outsider.id]))).text_at("field") == "ranked_families"
  })
}

test "a party who is taken out of a round starts afresh if they come back" with scenarios {
  with_server(() => {
    round = open_round()
    ann = round.add("ann", "family")
    expect round.submit(ann, :family(family())).status() == 204
    round.take_out(ann)
    expect round.enroll("ann", "nanny").status() == 201
    expect round.submission(ann).status() == 404
  })
}

test "a submission can be sent back as it was saved, though it names someone who has left"
    with scenarios {
  with_server(() => {
    round = open_round()
    (ann, bo, nina) = round.add_trio()
    (sender, leaver) = [(ann, bo), (ann, nina), (nina, bo)][each(0..3)]
    saved = round.submission(sender).body
    round.take_out(leaver)
    expect round.submission(sender).body == saved
    expect sender.client.put("{round.path}/submission", saved).status() == 204
    expect round.submission(sender).body == saved
  })
}

test "someone who has left can stay in a ranking, but can't be added to one" with scenarios {
  with_server(() => {
    round = open_round()
    (ann, bo, _) = round.add_trio()
    cy = round.add("cy", "family")
    round.take_out(bo)
    expect round.submit(cy, :family(family([], [bo.id]))).text_at("field") == "ranked_families"
    expect round.submit(ann, :family(family([bo.id], []))).text_at("field") == "ranked_nannies"
    expect round.submit(ann, :family(family([], [cy.id, bo.id]))).status() == 204
    expect round.submit(ann, :family(family([], [cy.id]))).status() == 204
    expect round.submit(ann, :family(family([], [bo.id]))).text_at("field") == "ranked_families"
  })
}

// Nina can take Ann with either Bo or Cy. If Bo's ranking counts both Xia and Yan, the trio with
// him has regrets of 0, 0 and 2, and loses to the one with Cy, which has 1, 1 and 0.
test "someone who has left a round no longer counts toward anyone's regret" with scenarios {
  (departure, expected) = each(
    ("stays", "cy"),
    ("taken out", "bo"),
    ("deletes the account", "bo"),
    ("comes back as a family", "cy"),
    ("comes back as a nanny", "bo"),
  )
  with_server(() => {
    round = open_round()
    [ann, bo, cy, xia, yan] = ["ann", "bo", "cy", "xia", "yan"].map(it => round.add(it, "family"))
      else panic("there are five")
    nina = round.add("nina", "nanny")
    expect round.submit(ann, :family(family([nina.id], [bo.id, cy.id]))).status() == 204
    expect round.submit(bo, :family(family([nina.id], [xia.id, yan.id, ann.id]))).status() == 204
    expect round.submit(cy, :family(family([nina.id], [ann.id]))).status() == 204
    expect round.submit(nina, :nanny(nanny([ann.id, bo.id, cy.id]))).status() == 204

    if departure == "deletes the account" {
      expect xia.client.delete("/me").status() == 204
    } else if departure != "stays" {
      round.take_out(xia)
    }

    if departure.strip_prefix("comes back as a ") is some(role) {
      expect round.enroll("xia", role).status() == 201
    }

    round.close()
    expect round.outcome(ann).contains(`"name":"` + expected + `"`)
  })
}

test "a party who is taken out is in no trio, though the others still list them" with scenarios {
  with_server(() => {
    round = open_round()
    (ann, bo, nina) = round.add_trio()
    round.take_out(bo)
    round.close()
    for person in [ann, nina] { expect round.outcome(person).body == `{"status":"unplaced"}` }
  })
}
