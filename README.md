# Two Families, One Nanny

An HTTP service for an agency that forms nanny shares. The agency opens a round and enrolls the
families and nannies whom it has introduced. Each sends sealed rankings, hours, pay limits and
conditions. At closing the service selects trios, and gives each its weekly schedule and costs.

## Running it

    stet build
    AGENCY_NAME=agency AGENCY_PASSWORD='a long password' tmp/main

It listens on `HOST` and `PORT` (127.0.0.1:8080), and saves its data in `DATA` (data/). The two
`AGENCY_` settings create the agency's account, the first time that the name is given.

This takes one trio through a round, in bash:

```bash
api() { curl -s -X "$2" "127.0.0.1:8080$3" ${1:+-H "Authorization: Bearer $1"} ${4:+--json "$4"}; }
field() { sed -E "s/.*\"$1\":\"([^\"]*)\".*/\1/"; }
enter() { api "" POST "$1" '{"name": "'$2'", "password": "a long password"}' | field token; }
enroll() { api $agency POST $round/parties '{"name": "'$1'", "role": "'$2'"}' | field id; }

agency=$(enter /login agency) ann=$(enter /join ann) bo=$(enter /join bo) nina=$(enter /join nina)
round=/rounds/$(api $agency POST /rounds '{"name": "Spring", "closes_at": "2099-03-01T17:00:00Z"}' | field id)
ann_id=$(enroll ann family) bo_id=$(enroll bo family) nina_id=$(enroll nina nanny)

api $ann PUT $round/submission '{"role": "family",
  "ranked_nannies": ["'$nina_id'"], "ranked_families": ["'$bo_id'"],
  "children": [{"age_months": 10, "hours": [{"day": "monday", "from": "08:00", "to": "16:00"}]}],
  "weekly_budget": 150, "hosting": "either", "pets": [], "avoids_pets": ["cat"]}'
api $bo PUT $round/submission '{"role": "family",
  "ranked_nannies": ["'$nina_id'"], "ranked_families": ["'$ann_id'"],
  "children": [{"age_months": 30, "hours": [{"day": "monday", "from": "09:00", "to": "17:30"}]}],
  "weekly_budget": 140, "hosting": "either", "pets": ["cat"]}'
api $nina PUT $round/submission '{"role": "nanny", "ranked_families": ["'$ann_id'", "'$bo_id'"],
  "available": [{"day": "monday", "from": "07:00", "to": "19:00"}],
  "max_daily_hours": 10, "max_weekly_hours": 40, "max_children": 3, "max_infants": 1,
  "solo_rate": 20, "shared_rate": 30}'

api $agency POST $round/close; sleep 1
api $bo GET $round/proposal
```

Ann hosts, because of Bo's cat. With 7 hours shared, she pays 125.00, Bo pays 135.00 and Nina gets
260.00.

## Routes

| Route | Who | What it does |
|-|-|-|
| `POST /join`, `POST /login` | anyone | Take `name` and `password`, and return a bearer `token` |
| `POST /logout`, `DELETE /me` | a member | End the session, or delete the account |
| `POST /rounds` | agency | Opens a round, with a `name` and `closes_at` |
| `GET /rounds`, `GET /rounds/:round` | agency, its parties | Show rounds, as `open`, `matching` or `matched`. For more of the list, pass its `next` as `?from=` |
| `POST /rounds/:round/parties` | agency | Enrolls a member by `name`, with the `role` `family` or `nanny` |
| `DELETE /rounds/:round/parties/:party` | agency | Takes them out again |
| `GET /rounds/:round/parties` | agency, its parties | Shows the roster, with the ids to rank |
| `PUT`, `GET`, `DELETE /rounds/:round/submission` | a party | Send or replace, read, and withdraw their own submission |
| `POST /rounds/:round/close` | agency | Closes it now. Otherwise it closes itself at `closes_at` |
| `GET /rounds/:round/proposal` | a party | Says `pending`, `proposed` (with the proposal), `unplaced` or `dissolved` |
| `GET /rounds/:round/proposals` | agency | Shows every proposal, who is unplaced, and `is_fairest` |
| `GET /healthz` | anyone | Says that the server is up |

A submission needs the fields in the example, apart from `avoids_pets`, which a nanny may send too.
A nanny may add `min_weekly_pay` and `ages`, and a family may add `companion_ages` for the other
family's children. Those ranges look like `{"min_months": 6, "max_months": 48}`.

- Rankings have the first choice first. Times are on the quarter hour, up to `24:00`.
- `hosting` is `host_only`, `guest_only` or `either`. A pet is a `dog`, `cat`, `bird`, `rodent`,
  `reptile` or `other`.
- `max_children` and `max_infants` (under 24 months) are limits at any one time.
- Each family pays `solo_rate` an hour while only its own children are there, and half of
  `shared_rate` while both families' are.

## How trios are selected

A member's *regret* is how many places their two partners are below the best two on their lists,
not counting anyone who has left the round. The fairest selection places the most people. Among
those it has the lowest worst regret, then the lowest next worst, and so on.

Finding it is NP-hard, so the search stops after a fixed amount of work, which takes some seconds.
If it doesn't finish, the best selection that it found is proposed, and the agency's report has
`"is_fairest": false`. In trials on made-up rounds, it finished for up to 90 interlinked parties.
With about 500, who could all have been placed, it left out up to about 3% of them.

## What's proved

For any submissions that are given to the matcher:
- All three members of a proposed trio listed both of the others.
- In every quarter hour of the week, the nanny is within her limits on children and infants, and
  works only if she's available. She's within her daily and weekly hours. Everyone's conditions on
  ages, pets and hosting are met.
- Each family pays for its own solo hours and half of the shared ones, to the cent. The two payments
  add up to the nanny's pay exactly, neither is over its budget, and she gets at least her rates and
  her minimum.
- The schedule has exactly the times at which a child needs care, with the right number of each
  family's children.
- Nobody is in two trios, and no three who could share are all left out.

For every route and job:
- A submission is only written by its owner, and never after closing. It's only removed by them, or
  by the agency's taking them out of an open round. After closing it only goes with their place in
  the round.
- A saved submission is only opened for its signed-in owner, or by the code that matches its round.
- The proposal that's looked up for a member is one that they're in.

## What's only tested, or checked as it runs

- **Tested:** that the selection is the fairest whenever it says so, against trying every selection
  in small rounds; reading times, counting the children who are present at one, and telling whether
  a round is open, which the proofs take as given; handing the saved submissions to the matcher, and
  saving and showing its answer; who may use each route; that replies don't give away a submission;
  races with closing, and crashes during it; and the largest round, on the built server.
- **Checked at every change:** only the agency opens rounds and enrolls parties, a round is matched
  just once, and a proposal stays as it is until one of its members leaves.
