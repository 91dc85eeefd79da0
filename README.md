# Two Families, One Nanny

An HTTP service for an agency that forms nanny shares. The agency opens a round and enrolls the
families and nannies whom it has introduced. Each sends sealed rankings, hours, pay limits and
conditions. At closing the service selects trios, and gives each its weekly schedule and costs. Its
members accept or decline, and the agency can follow up with those who are left.

## Running it

    stet build
    AGENCY_NAME=agency AGENCY_PASSWORD='a long password' tmp/main

It listens on `HOST` and `PORT` (127.0.0.1:8080), and saves its data in `DATA` (data/). The two
`AGENCY_` settings create the agency's account, the first time that the name is given. To add
another, restart with a new name.

This takes one trio through a round, in bash:

```bash
api() { curl -s -X "$2" "127.0.0.1:8080$3" ${1:+-H "Authorization: Bearer $1"} ${4:+--json "$4"}; }
field() { sed -E "s/.*\"$1\":\"([^\"]*)\".*/\1/"; }
enter() { api "" POST "$1" '{"name": "'$2'", "password": "a long password"}' | field token; }
enroll() { api $agency POST $round/parties '{"name": "'$1'", "role": "'$2'"}' | field id; }

agency=$(enter /login agency) ann=$(enter /join ann) bo=$(enter /join bo) nina=$(enter /join nina)
round=/rounds/$(api $agency POST /rounds '{"name": "Spring", "closes_at": "2099-03-01T17:00:00Z"}' | field id)
ann_id=$(enroll ann family) bo_id=$(enroll bo family) nina_id=$(enroll nina nanny)

api $ann PUT $round/submission '{"role": "family",
  "ranked_nannies": ["'$nina_id'"], "ranked_families": ["'$bo_id'"],
  "children": [{"age_months": 10, "hours": [{"day": "monday", "from": "08:00", "to": "16:00"}]}],
  "weekly_budget": 150, "hosting": "either", "pets": [], "avoids_pets": ["cat"]}'
api $bo PUT $round/submission '{"role": "family",
  "ranked_nannies": ["'$nina_id'"], "ranked_families": ["'$ann_id'"],
  "children": [{"age_months": 30, "hours": [{"day": "monday", "from": "09:00", "to": "17:30"}]}],
  "weekly_budget": 140, "hosting": "either", "pets": ["cat"]}'
api $nina PUT $round/submission '{"role": "nanny", "ranked_families": ["'$ann_id'", "'$bo_id'"],
  "available": [{"day": "monday", "from": "07:00", "to": "19:00"}],
  "max_daily_hours": 10, "max_weekly_hours": 40, "max_children": 3, "max_infants": 1,
  "solo_rate": 20, "shared_rate": 30}'

api $agency POST $round/close; sleep 1
api $bo GET $round/proposal
for member in $ann $bo $nina; do api $member POST $round/proposal/accept; done
```

Ann hosts, because of Bo's cat. With 7 hours shared, she pays 125.00, Bo pays 135.00 and Nina gets
260.00. The last reply says that the share is `confirmed`.

## Routes

| Route | Who | What it does |
|-|-|-|
| `POST /join`, `POST /login` | anyone | Take `name` and `password`, and return a bearer `token` |
| `POST /logout`, `DELETE /me` | a member | End the session, or delete the account. The agency's last account gets 409 `last_agency` |
| `POST /rounds` | agency | Opens a round, with a `name` and a `closes_at` that's in the future, and not after the year 9999 in UTC |
| `GET /rounds`, `GET /rounds/:round` | agency, its parties | Show rounds, as `open`, `matching` or `matched`. For more of the list, pass its `next` as `?from=` |
| `POST /rounds/:round/parties` | agency | Enrolls a member by `name`, with the `role` `family` or `nanny` |
| `DELETE /rounds/:round/parties/:party` | agency | Takes them out again |
| `GET /rounds/:round/parties` | agency, its parties | Shows the roster, with the ids to rank |
| `PUT`, `GET`, `DELETE /rounds/:round/submission` | a party | Send or replace, read, and withdraw their own submission |
| `POST /rounds/:round/close` | agency | Closes it now. Otherwise it closes itself at `closes_at` |
| `GET /rounds/:round/proposal` | a party | Says `pending`, `proposed` or `confirmed` (both with the proposal), `unplaced` or `dissolved` |
| `POST /rounds/:round/proposal/accept`, `POST /rounds/:round/proposal/decline` | a party | Answer their proposal, and reply as that `GET` now would. With no trio, they get 409 `no_proposal` |
| `GET /rounds/:round/proposals` | agency | Shows every proposal, who is unplaced, and `is_fairest` |
| `POST /rounds/:round/follow-up` | agency | Opens a round for those who are unplaced, with a `name` and a `closes_at`. It gets 409 `pending` before matching, and `followed_up` the second time |
| `GET /healthz` | anyone | Says that the server is up |

The agency enrolls a member by the name that they log in with, in any letter case. A round's parties
see each other's names. **No name is verified, even an email address,** so the agency should ask each
person which name they chose.

`DELETE /me` takes `{"password": "…"}`, and can't be undone. A password that's sent is always checked,
even an empty one, and a wrong one gets 403 `bad_password`. **For ten minutes after logging in,
sending none works too.**

A submission needs the fields in the example, apart from `avoids_pets`, which a nanny may send too.
A nanny may add `min_weekly_pay` and `ages`, and a family may add `companion_ages` for the other
family's children. Those ranges look like `{"min_months": 6, "max_months": 48}`.

- Rankings have the first choice first. Times are on the quarter hour, up to `24:00`.
- `hosting` is `host_only`, `guest_only` or `either`. A pet is a `dog`, `cat`, `bird`, `rodent`,
  `reptile` or `other`.
- `max_daily_hours` limits each day from midnight, and each unbroken stretch of work, for both
  families combined. A stretch runs across any midnight, including Sunday's into Monday, and may
  equal the limit. Any quarter hour with no child ends it, and no longer rest is promised. A limit
  of 24 doesn't limit a stretch, so it allows round-the-clock care.
- **Nannies: `max_daily_hours` and `max_weekly_hours` describe your whole week,** and not just one
  share. All the shares that you accept have to fit together within the limits that you gave in each
  of their rounds.
- `max_children` and `max_infants` (under 24 months) are limits at any one time.
- Each family pays `solo_rate` an hour while only its own children are there, and half of
  `shared_rate` while both families' are.

## Answering a proposal

A proposal's `accepted` has the ids of those who have accepted it, in the order nanny, host, guest.
It's `confirmed` once all three have. Any of them may decline at any time, even then, and the trio
dissolves. No reply says who declined.

Accepting gets 409 `clash`, and changes nothing, if the proposal doesn't fit with those that the
member has accepted in the same role in other rounds, confirmed or not.
- A family's don't fit if two have children of its own in the same quarter hour. A budget applies to
  each proposal alone.
- Two that a family would host don't fit if their schedules share a quarter hour, whoever's children
  are there. Only the host is refused. One may begin as the other ends, and the family can be a guest
  elsewhere while its home is in use.
- A nanny's don't fit if two share a quarter hour, or if together they break a daily or weekly limit
  that she gave in any of their rounds. A stretch may run from one share into another.

**Nannies: no time is allowed for travel between shares.** One may begin in another home just as the
last ends, so check that you can get there before you accept.

## Follow-ups

A follow-up enrolls those whom the earlier round's report lists as unplaced at that moment, in the
same roles, and its `follows` is that round's id. Each starts with a copy of their submission, if
they had one, which they can read, replace or withdraw. Ids in it of people who aren't in the
follow-up count as those of people who have left.

If a trio dissolves while its round's follow-up is open, by a decline or a deleted account, its
remaining members join that follow-up at once, whether or not the trio was confirmed. They too keep
their roles and start with a copy of their submission from the trio's round, so they're matched if
they do nothing, and their ids count again in others' rankings.
- Only the round that directly follows the trio's own is joined. If that has closed, nobody joins.
- Anyone whom the agency has already enrolled there keeps their role, and their submission or lack
  of one.
- If there isn't room for all the others within its 500 parties, none of them joins, even if room is
  made later. The decline or deletion still succeeds.

A follow-up can be followed in turn, which makes a chain. Three people whose trio was declined in an
earlier round of the chain, before the follow-up is matched, aren't proposed together in it. Any two
of them may share with someone else. In all else it's an ordinary round.

## How trios are selected

A member's *regret* is how many places their two partners are below the best two on their lists,
not counting anyone who has left the round. The fairest selection places the most people. Among
those it has the lowest worst regret, then the lowest next worst, and so on.

The service can't know whether a ranking is sincere, and padding one can win a nanny. A family that
puts nannies who submit nothing above the one that it wants looks less satisfied than it is. So it may
get her, while others lose their first choices.

Finding the fairest selection is NP-hard, so the search stops after a fixed amount of work, which
takes some seconds. If it doesn't finish, the best selection that it found is proposed, and the
agency's report has `"is_fairest": false`. In trials on made-up rounds, it sometimes didn't finish
with 60 interlinked parties, and seldom did with several hundred. With about 500, who could all have
been placed, it left out up to about 5% of them. The worst regret was as high as 14 where 10 was
possible.

A decline or a deleted account counts until the proposals are saved, so one that affects a round
during its matching makes it start again. The round is matched in about the time of two matchings
after the last of them, however many came before.

## What's proved

**Every saved proposal agrees with its members' saved submissions,** whatever the routes and jobs do:
- All three members listed both of the others.
- In every quarter hour of the week, the nanny is within her limits on children and infants, and
  works only if she's available. She's within her daily and weekly hours, and no unbroken stretch is
  over her daily limit, unless that's 24. Everyone's conditions on ages, pets and hosting are met.
- Each family pays for its own solo hours and half of the shared ones, to the cent. The two payments
  add up to the nanny's pay exactly, neither is over its budget, and she gets at least her rates and
  her minimum.
- The schedule has exactly the times at which a child needs care, with the right number of each
  family's children. Times are read and written as HH:MM without a change.
- Nobody is in two trios in a round. Matching never leaves out all three of a trio that could share,
  unless that trio was declined earlier in the chain.
- If both homes suit, the family with the lower id hosts.

**What's shown is what's saved:**
- A member is shown their own proposal and no other, with its names, hours, costs and schedule as
  they're saved, and just those who have accepted it. They're told `confirmed` exactly when all
  three have, `unplaced` only if the round is matched and they have no trio, and `dissolved` only if
  they had one.
- The agency's report has all of the round's proposals, and lists just those who have no trio. Its
  `is_fairest` is the saved one, and matching saves the one that it found. That this is false
  whenever the search was cut short is only tested.
- In what's shown, no family is billed for an hour that it doesn't need, the nanny isn't underpaid
  or overworked, and no child is left without care. Her schedule has no more than her daily limit in
  one day or, unless that's 24, in one stretch.
- Whatever the families' budgets are, the same three members are shown the same host and costs.

**What's accepted fits,** whatever the routes and jobs do:
- Nobody accepts for someone else, and an acceptance ends with its trio. That it lasts until then,
  so that a confirmed share stays confirmed, is only tested.
- No two shares that a family has accepted have its own children in the same quarter hour. No two of
  a nanny's overlap, and together they're within the daily and weekly limits that she gave in each
  of their rounds, including on stretches. A share that someone accepts as a family isn't compared
  with one that they accept as a nanny.
- No change leaves a host with two accepted shares in her home in the same quarter hour, unless she
  had already accepted both.
- Accepting succeeds exactly when the member has a trio, and it fits or they've accepted it already.
  A refusal or a repeat changes nothing. Declining succeeds exactly when they have a trio, and
  dissolves it. Which status and code a refusal has is only tested.

**A follow-up has those who are left:**
- It's opened exactly when the earlier round is matched and has none yet, and its deadline is in the
  future. It opens with just the parties who had no trio, in the same roles and with exactly what
  they had submitted, and no other round changes.
- Any change that dissolves a trio while its round's follow-up is open also brings in all of its
  remaining members who aren't there yet, in the same roles and with exactly what they had
  submitted. They're only left out if they would take it past 500 parties, and then all of them are.
  The limit of 500 itself is checked at every change, and isn't proved. That the decline or deletion
  still succeeds when there's no room is only tested.
- A decline or a deletion enrolls nobody else, and nobody in any other round or in one that has
  closed. It changes no role or submission that was there, apart from the deleted account's.
- Each decline is recorded until one of the three deletes their account. No proposal is made for
  three people, in any roles, whose decline is recorded in an earlier round of the chain. That
  another chain's declines don't count is only tested.

**Submissions are sealed:**
- A well-formed one is accepted exactly when its sender is in an open round in that role, and it
  adds only other parties in the right role to its rankings. It's saved and read back as it was sent.
- It's only written by its owner, or as an exact copy of theirs when a follow-up opens or they join
  it as their trio dissolves, and never after closing. It's only removed by them, or by the agency's
  taking them out of an open round. After closing it only goes with their place in the round.
- It's only opened for its signed-in owner, or by the code that matches its round.
- Apart from the result of matching, nobody else can tell from a reply what you submitted, or whether
  you did. That covers every GET under `/rounds`, accepting, declining, following up, sending,
  withdrawing and taking someone out. Sending or withdrawing changes nothing else that's saved.
- The result of matching does show some of it. A proposal tells its trio and the agency the families'
  hours, how many children are there and what the nanny charges. That it doesn't give away your
  rankings or limits is only tested.

**Closing is final:** a round is closed and matched at most once, a deadline that has passed isn't
moved, and nobody then joins or changes role. Proposals are only made at matching, and each stays
as it is until one of its members declines or leaves. Clearing out a deleted account removes all of
its places, submissions and trios, including copies and declined trios.

**A password that's sent is checked** before an account is deleted, and only `DELETE /me` deletes
one. Finding the password in the request, refusing one that isn't a string, and the ten minutes are
only tested.

### Where the proofs stop
- They take the store and the server library as given, including who has signed in and the time.
  They start from an empty store, and rows that an earlier build saved aren't checked again. So a
  proposal from such a build may have a longer stretch. That it can still be read, and that its
  nanny can't accept it, are only tested. So is that two shares which such a build let into one home
  stay accepted, and don't block a third.
- They cover calls that return. They don't show that a round ever gets matched.
- A request that's proved to succeed still has to pass the checks that are made at every change
  (below). That those never refuse a good request is only tested.
- Those on replies are about the function that each handler calls. That the handler passes it the
  real caller and what they sent, and sends its answer as JSON, is only tested.
- The one on secrets covers the routes that src/privacy.stet lists, and says nothing of timing, the
  log or the data folder.
- The job compares the submissions, the roster and the declines that it matched with the saved ones
  as it saves, and starts again if they differ. The proof relies on that check. It's proved that it
  then adds a new job and doesn't fail. How soon that one finishes is only tested.

## What's only tested, or checked as it runs

- **Tested:** that the selection is the fairest whenever it says so, against trying every selection
  in small rounds; that in rounds of up to 90 parties, no two trios could be regrouped more fairly
  even if the search is cut short; regret, including that those who have left don't count; that an
  account leaves its rounds as it's deleted; who may use each route; that a name enrolls just the
  member whom it logs in; that a new deadline is shown in RFC 3339; races with closing, and crashes
  during it; answers and follow-ups that arrive at once, or are followed by a restart; trios that
  join a follow-up amid races, crashes and restarts; that the three are told the same whoever
  declines; that `follows` is shown; how soon a round is matched after a run of declines and
  deletions; and the largest round and its follow-ups, on the built server.
- **Tested by running a round twice, with one secret changed:** that the result of matching doesn't
  give away a family's budget or other choices, a nanny's minimum pay, limits or ranking, or why a
  trio wasn't formed. A secret can of course change which trios are formed.
- **Checked at every change:** only the agency opens rounds, only it or a dissolving trio enrolls
  parties, a round has at most 500 of them, and the agency isn't left without an account. That its
  last one gets 409, even if all ask to leave at once, is tested.
