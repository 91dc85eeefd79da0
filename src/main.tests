// These two tests find each route by themselves. src/scenes/ has the rest of those that run the
// real server.
import server/access_test { Customer }
import server/request_search
import server/scenarios
import ./samples { family, nanny, span, uneven_terms, unusual_family, unusual_nanny }
import ./submission { Child, Family, Nanny, Pet }
import ./week { Day }
import ./scenes/helpers { Person, open_round, with_server }

// A customer here is a trio with rounds of its own, of which one has been matched and one is open.
fn set_up_customer(name: Str) -> Customer {
  past = open_round("{name} past")
  (host, guest, carer) = past.add_trio(uneven_terms(), ["{name}host", "{name}guest", "{name}nanny"])
  past.close()

  next = open_round("{name} next")
  expect next.enroll("{name}host", "family").status() == 201
  expect next.enroll("{name}guest", "family").status() == 201
  expect next.enroll("{name}nanny", "nanny").status() == 201
  spare = next.add("{name}spare", "nanny")
  expect next.submit(host, :family(family([carer.id], [guest.id]))).status() == 204
  expect next.submit(guest, :family(unusual_family([carer.id, spare.id], [host.id]))).status()
    == 204
  expect next.submit(carer, :nanny(unusual_nanny([host.id, guest.id]))).status() == 204
  Customer {
    people: [host.client, guest.client, carer.client],
    staff: [next.agency],
    staff_only: [
      "POST /rounds",
      "POST /rounds/:round/close",
      "POST /rounds/:round/follow-up",
      "POST /rounds/:round/parties",
      "DELETE /rounds/:round/parties/:party",
      "GET /rounds/:round/proposals",
    ],
    leavers: [
      (spare.client, next.agency.new_request("DELETE", "{next.path}/parties/{spare.id}", "")),
    ],
  }
}

// The access test only tries the kinds of submission that it has seen accepted.
fn set_up_varied_customer(name: Str) -> Customer {
  customer = set_up_customer(name)
  (as_family, as_nanny) = (open_round("{name} as a family"), open_round("{name} as a nanny"))
  id = as_family.enroll("{name}host", "family").text_at("id")
  expect as_nanny.enroll("{name}host", "nanny").status() == 201
  sender = Person { name: "{name}host", client: customer.people[0], id }
  for at, weekday in Day.all {
    (hours, pets) = ([span(weekday, "09:00", "17:00")], [Pet.all[at % Pet.all.size]])
    parent = Family {
      ..family(),
      children: [Child { age_months: 36, hours }],
      pets,
      avoids_pets: pets,
    }

    expect as_family.submit(sender, :family(parent)).status() == 204
    expect as_nanny.submit(sender, :nanny(Nanny { ..nanny(), available: hours, avoids_pets: pets }))
        .status()
      == 204
  }

  customer
}

test "each route keeps rounds apart, and the agency's routes refuse everyone else" with scenarios {
  set_time_limit(5m)
  access_test.run(with_server, set_up_varied_customer)
}

test "no sequence of requests breaks a rule" (seed: request_search.Seed) with scenarios {
  set_time_limit(5m)
  request_search.run(with_server, seed, set_up_customer)
}
