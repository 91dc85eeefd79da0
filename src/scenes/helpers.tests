// The steps that scenes share. A scene runs the real server on a simulated network, disk and clock.
import json
import server/scenarios { Reply, TestClient, anonymous, as_user, becomes_true, day, kill, start }
import ../main
import ../parties { RosterView }
import ../proposals { Report }
import ../samples { Terms, monday, usual_family, usual_nanny, usual_terms }
import ../submission { Family, Money, Submission }
import ../week { Hours }

pub fn with_server(scene: fn()) {
  scenarios.run(
    main.main,
    settings: ["AGENCY_NAME=agency", "AGENCY_PASSWORD=agency password"],
    scene,
  )
}

pub fn restart() {
  kill()
  start([])
}

pub data Person { name: Text, client: TestClient, id: Text }

// Sends a name and a password to /join or /login.
pub fn enter(path: Str, name: Str, password: Str) -> Reply {
  anonymous().post(path, json.object().put("name", name).put("password", password).finish())
}

fn person_from(path: Str, name: Str) -> Person {
  reply = enter(path, name, "{name} password")
  Person { name, client: as_user(name).with_login(reply), id: reply.text_at("id") }
}

pub fn sign_up(name: Str) -> Person { person_from("/join", name) }

pub fn log_in(name: Str) -> Person { person_from("/login", name) }

pub fn ids_of(people: [Person]) -> List<Text> { people.map(person => person.id) }

pub fn is_conflict(reply: Reply, code: Str) -> Bool {
  reply.status() == 409 and reply.text_at("error") == code
}

pub fn is_dissolved(reply: Reply) -> Bool {
  reply.status() == 200 and reply.body == `{"status":"dissolved"}`
}

pub fn shows(reply: Reply, status: Str, accepted: [Person]) -> Bool {
  reply.status() == 200
    and reply.text_at("status") == status
    and reply.json_at("proposal.accepted") == json.encode(ids_of(accepted))
}

pub fn tomorrow() -> Text { "{Clock.now() + day}" }

pub fn round_body(name: Str, closes_at: Str) -> Text {
  json.object().put("name", name).put("closes_at", closes_at).finish()
}

// A round that closes in a day.
pub data TestRound { agency: TestClient, path: Text }

pub fn open_round(name: Str = "Spring") -> TestRound {
  agency = log_in("agency").client
  id = agency.post("/rounds", round_body(name, tomorrow())).text_at("id")
  TestRound { agency, path: "/rounds/{id}" }
}

// Opens another round, with these members in it.
pub fn round_with(families: [Person], nannies: [Person]) -> TestRound {
  round = open_round("Another")
  for person in families { round.admit(person, "family") }
  for person in nannies { round.admit(person, "nanny") }
  round
}

pub fn TestRound.enroll(self, name: Str, role: Str) -> Reply {
  @agency.post("{@path}/parties", json.object().put("name", name).put("role", role).finish())
}

pub fn TestRound.admit(self, person: Person, role: Str) {
  reply = @enroll(person.name, role)
  expect reply.status() == 201 and reply.text_at("id") == person.id
}

// Signs up a new member, and enrolls them.
pub fn TestRound.add(self, name: Str, role: Str) -> Person {
  person = sign_up(name)
  @admit(person, role)
  person
}

pub fn TestRound.add_newcomers(self, count: Int) {
  for number in 0..count { _ = @add("newcomer{number}", "family") }
}

pub fn TestRound.take_out(self, person: Person) {
  expect @agency.delete("{@path}/parties/{person.id}").status() == 204
}

// Each party's name and role.
pub fn TestRound.roster(self) -> Text {
  roster = json.decode<RosterView>(@agency.get("{@path}/parties").body)
  roster.parties.map(party => "{party.name} {party.role}").join(", ")
}

pub fn TestRound.size(self) -> Int { @agency.get("{@path}/parties").int_at("parties.size") }

pub fn TestRound.submit(self, person: Person, submission: Submission) -> Reply {
  person.client.put("{@path}/submission", json.encode(submission))
}

// Has each of them list all the others, in this order.
pub fn TestRound.submit_all(self, families: [Person], nannies: [Person], hours: Hours = monday()) {
  for person in families {
    others = ids_of(families).filter(id => id != person.id)
    expect @submit(person, :family(usual_family(ids_of(nannies), others, hours))).status() == 204
  }

  for person in nannies {
    expect @submit(person, :nanny(usual_nanny(ids_of(families)))).status() == 204
  }
}

// Sends back the family's saved submission, with another budget.
pub fn TestRound.set_budget(self, person: Person, weekly_budget: Money) {
  :family(saved) = json.decode<Submission>(@submission(person).body) else panic("not a family")
  expect @submit(person, :family(Family { ..saved, weekly_budget })).status() == 204
}

pub fn TestRound.submission(self, person: Person) -> Reply {
  person.client.get("{@path}/submission")
}

pub fn TestRound.withdraw(self, person: Person) -> Reply {
  person.client.delete("{@path}/submission")
}

// Enrolls two families and a nanny, and has them submit these terms.
fn TestRound.admit_trio(self, first: Person, second: Person, carer: Person, terms: Terms) {
  sent = terms.submissions(first.id, second.id, carer.id)
  for person in [first, second, carer] { @admit(person, sent[person.id].role().name) }
  for person in [first, second, carer] { expect @submit(person, sent[person.id]).status() == 204 }
}

// The same for three new members.
pub fn TestRound.add_trio(
  self,
  terms: Terms = usual_terms(),
  names: [Text] = ["ann", "bo", "nina"],
) -> (Person, Person, Person) {
  // All three sign up first, so that the access test can have each of them try to enroll someone.
  (first, second, carer) = (sign_up(names[0]), sign_up(names[1]), sign_up(names[2]))
  @admit_trio(first, second, carer, terms)
  (first, second, carer)
}

pub fn TestRound.status(self) -> Text { @agency.get(@path).text_at("status") }

pub fn TestRound.wait_for_matching(self) { expect becomes_true(1m, () => @status() == "matched") }

pub fn TestRound.ask_to_close(self) -> Reply { @agency.post("{@path}/close", "") }

pub fn TestRound.close(self) {
  expect @ask_to_close().status() == 202
  @wait_for_matching()
}

pub fn TestRound.outcome(self, person: Person) -> Reply { person.client.get("{@path}/proposal") }

pub fn TestRound.report(self) -> Reply { @agency.get("{@path}/proposals") }

// The names in each proposal, in the order nanny, host, guest.
pub fn TestRound.trios(self) -> Text {
  report = json.decode<Report>(@report().body)
  report.proposals.map(it => "{it.nanny.name} {it.host.name} {it.guest.name}").join(", ")
}

pub fn TestRound.accept(self, person: Person) -> Reply {
  person.client.post("{@path}/proposal/accept", "")
}

pub fn TestRound.decline(self, person: Person) -> Reply {
  person.client.post("{@path}/proposal/decline", "")
}

pub fn TestRound.ask_for_follow_up(self, sender: TestClient) -> Reply {
  sender.post("{@path}/follow-up", round_body("Again", tomorrow()))
}

pub fn TestRound.follow_up(self) -> TestRound {
  reply = @ask_for_follow_up(@agency)
  expect reply.status() == 201 and reply.text_at("status") == "open"
  expect "/rounds/{reply.text_at("follows")}" == @path
  TestRound { agency: @agency, path: "/rounds/{reply.text_at("id")}" }
}

// Matches a round of just these three. The first has to have signed up before the second, and hosts
// unless it won't.
pub fn share_of(
  first: Person,
  second: Person,
  carer: Person,
  terms: Terms = usual_terms(),
) -> TestRound {
  round = open_round("Another")
  round.admit_trio(first, second, carer, terms)
  round.close()
  (host, guest) = if terms.first.hosting is :guest_only { (second, first) } else { (first, second) }
  expect round.trios() == "{carer.name} {host.name} {guest.name}"
  round
}

// Matches a round of Ann, Bo, Cy and Nina, who are returned in that order.
pub fn round_with_one_left_over() -> (TestRound, List<Person>) {
  round = open_round()
  people = ["ann", "bo", "cy"].map(it => round.add(it, "family")) + [round.add("nina", "nanny")]
  round.submit_all(people[..3], people[3..])
  round.close()
  expect round.trios() == "nina ann bo"
  (round, people)
}
