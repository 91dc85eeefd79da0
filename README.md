# Two Families, One Nanny

In a nanny share, two families employ one nanny to care for their children together. This is an HTTP
service for an agency that forms such shares.

The agency opens a *round* and enrolls the families and nannies whom it has introduced, who are the
round's *parties*. Each sends a sealed *submission* with their rankings, hours, pay limits and
conditions. When the round closes, the service selects *trios* and proposes a weekly schedule and
costs to each. Its members accept or decline, and the agency can follow up with those who are left.
NOTES.md has the rules that must always hold, and the finer points that this page leaves out.

## Warnings

**For families**
- A proposal shows your trio and the agency your hours, and how many of your children are there.
- Your budget applies to each share alone, so two shares can cost more than it together.
- The service can't know whether a ranking is sincere. A family that pads its list, with nannies who
  submit nothing, looks less satisfied than it is. It may then win a nanny at others' expense.

**For nannies**
- No time is allowed for travel between shares. One may begin in another home just as the last ends,
  so check that you can get there before you accept.
- `max_daily_hours` and `max_weekly_hours` describe your whole week, and not just one share.
- Any quarter hour with no child counts as a break, and no longer rest is promised. A daily limit of
  24 allows round-the-clock care.
- A proposal shows your trio and the agency what you charge.

**For the agency**
- No name is verified, even an email address, and names that only look alike are different names.
  Ask each person which name they chose. A round's parties see each other's names.
- A large round may leave out people who could have been placed (see "How trios are selected").

**For everyone**
- Any member of a trio can dissolve it at any time, even after it's confirmed.
- Deleting your account can't be undone, and for ten minutes after logging in it needs no password.
  A `password` that's `null`, or a misspelled field such as `Password`, counts as sending none.

## Running a round

Build and start the server:

    stet build
    AGENCY_NAME=agency AGENCY_PASSWORD='a long password' tmp/main

It listens on `HOST` and `PORT` (127.0.0.1:8080), and saves its data in `DATA` (data/). The two
`AGENCY_` settings create the agency's account, the first time that the name is given. To add
another, restart with a new name.

Then run this in bash, in another terminal, to take one trio through a round:

```bash
api() { curl -s -X "$2" "127.0.0.1:8080$3" ${1:+-H "Authorization: Bearer $1"} ${4:+--json "$4"}; }
field() { sed -E "s/.*\"$1\":\"([^\"]*)\".*/\1/"; }
enter() { api "" POST "$1" '{"name": "'$2'", "password": "a long password"}' | field token; }
enroll() { api $agency POST $round/parties '{"name": "'$1'", "role": "'$2'"}' | field id; }

agency=$(enter /login agency) ann=$(enter /join ann) bo=$(enter /join bo) nina=$(enter /join nina)
round=/rounds/$(api $agency POST /rounds '{"name": "Spring", "closes_at": "2099-03-01T17:00:00Z"}' | field id)
ann_id=$(enroll ann family) bo_id=$(enroll bo family) nina_id=$(enroll nina nanny)

api $ann PUT $round/submission '{"role": "family",
  "ranked_nannies": ["'$nina_id'"], "ranked_families": ["'$bo_id'"],
  "children": [{"age_months": 10, "hours": [{"day": "monday", "from": "08:00", "to": "16:00"}]}],
  "weekly_budget": 150, "hosting": "either", "pets": [], "avoids_pets": ["cat"]}'
api $bo PUT $round/submission '{"role": "family",
  "ranked_nannies": ["'$nina_id'"], "ranked_families": ["'$ann_id'"],
  "children": [{"age_months": 30, "hours": [{"day": "monday", "from": "09:00", "to": "17:30"}]}],
  "weekly_budget": 140, "hosting": "either", "pets": ["cat"]}'
api $nina PUT $round/submission '{"role": "nanny", "ranked_families": ["'$ann_id'", "'$bo_id'"],
  "available": [{"day": "monday", "from": "07:00", "to": "19:00"}],
  "max_daily_hours": 10, "max_weekly_hours": 40, "max_children": 3, "max_infants": 1,
  "solo_rate": 20, "shared_rate": 30}'

api $agency POST $round/close; sleep 1
api $bo GET $round/proposal
for member in $ann $bo $nina; do api $member POST $round/proposal/accept; done
```

Ann hosts, because of Bo's cat. With 7 hours shared, she pays 125.00, Bo pays 135.00 and Nina gets
260.00. The last reply says that the share is `confirmed`.

## Routes

| Route | Who | What it does |
|-|-|-|
| `POST /join`, `POST /login` | anyone | Take `name` and `password`, and return a bearer `token` |
| `POST /logout`, `DELETE /me` | a member | End the session, or delete the account. The agency's last account gets 409 `last_agency` |
| `POST /rounds` | agency | Opens a round, with a `name` and a `closes_at` that's in the future, and not after the year 9999 in UTC |
| `GET /rounds`, `GET /rounds/:round` | agency, its parties | Show rounds, as `open`, `matching` or `matched`. For more of the list, pass its `next` as `?from=` |
| `POST /rounds/:round/parties` | agency | Enrolls a member by `name`, with the `role` `family` or `nanny` |
| `DELETE /rounds/:round/parties/:party` | agency | Takes them out again |
| `GET /rounds/:round/parties` | agency, its parties | Shows the roster, with the ids to rank |
| `PUT`, `GET`, `DELETE /rounds/:round/submission` | a party | Send or replace, read, and withdraw their own submission |
| `POST /rounds/:round/close` | agency | Closes it now. Otherwise it closes itself at `closes_at` |
| `GET /rounds/:round/proposal` | a party | Says `pending`, `proposed` or `confirmed` (both with the proposal), `unplaced` or `dissolved` |
| `POST /rounds/:round/proposal/accept`, `POST /rounds/:round/proposal/decline` | a party | Answer their proposal, and reply as that `GET` now would. With no trio, they get 409 `no_proposal` |
| `GET /rounds/:round/proposals` | agency | Shows every proposal, who is unplaced, and `is_fairest` |
| `POST /rounds/:round/follow-up` | agency | Opens a round for those who are unplaced, with a `name` and a `closes_at`. It gets 409 `pending` before matching, and `followed_up` the second time |
| `GET /healthz` | anyone | Says that the server is up |

The agency enrolls a member by the name that they log in with, in any letter case.

`DELETE /me` takes `{"password": "…"}`. A password that's sent is always checked. A wrong or empty
one gets 403 `bad_password`, as does one that isn't a string, such as `12345678`.

## Submissions

A submission needs the fields in the example, apart from `avoids_pets`, which a nanny may send too.
A nanny may add `min_weekly_pay` and `ages`, and a family may add `companion_ages` for the other
family's children. Those ranges look like `{"min_months": 6, "max_months": 48}`.

- Rankings have the first choice first. Times are on the quarter hour, up to `24:00`.
- `hosting` is `host_only`, `guest_only` or `either`. A pet is a `dog`, `cat`, `bird`, `rodent`,
  `reptile` or `other`.
- `max_daily_hours` limits each day from midnight, for both families combined. Unless it's 24, it
  also limits each unbroken stretch of work, even one that runs past midnight or from Sunday into
  Monday. A stretch may equal the limit.
- `max_children` and `max_infants` (under 24 months) are limits at any one time.
- Each family pays `solo_rate` an hour while only its own children are there, and half of
  `shared_rate` while both families' are.

## How trios are selected

A member's *regret* is how many places their two partners are below the best two on their lists.
Anyone who is still in the round counts, even if they submit nothing. The fairest selection places
the most people. Among those it has the lowest worst regret, then the lowest next worst, and so on.

The search for it stops after some seconds' work. If it hasn't finished, the best selection so far is
proposed, and the agency's report has `"is_fairest": false`. In trials, that sometimes happened with
60 parties, and usually did with several hundred. With about 500, who could all have been placed, up
to about 5% were left out, and the worst regret was as high as 14 where 10 was possible.

A decline or a deleted account that affects a round during its matching makes it start again. The
round is matched in about the time of two matchings after the last of them.

## Answering a proposal

A proposal's `accepted` has the ids of those who have accepted it, in the order nanny, host, guest.
It's `confirmed` once all three have. If anyone declines, the trio dissolves, and no reply says who
it was.

Accepting gets 409 `clash`, and changes nothing, if the proposal doesn't fit with those that the
member has accepted in other rounds, confirmed or not.
- A family's own children can't be in two shares at once.
- A family can't host two shares at once, whoever's children are there. Only the host is refused,
  and it can still be a guest elsewhere.
- A nanny can't be in two shares at once. Together they have to be within the daily and weekly limits
  that she gave in each of their rounds, and a stretch may run from one share into the next.

One share may begin as another ends. Only shares in the same role are compared, so a member may work
as a nanny while her own children are in another share.

## Follow-ups

A follow-up is a round that opens with those who have no trio in an earlier one, and its `follows` is
that round's id. They keep their roles and start with copies of their submissions, which they can
read, replace or withdraw. Ids of people who aren't in the follow-up don't count in their rankings.

If a trio dissolves while its round's follow-up is open, its remaining members join that follow-up
at once, in the same way. So they're matched again even if they do nothing.
- Only the round that directly follows the trio's own is joined. If that has closed, nobody joins.
- Anyone whom the agency has already enrolled there keeps their role, and their submission or lack
  of one.
- If there isn't room for all the others within its 500 parties, none of them joins, even if room is
  made later. The decline or deletion still succeeds.

A follow-up can be followed in turn, which makes a chain. Three people whose trio was declined aren't
proposed together again when a later round of its chain is matched, though any two of them may share
with someone else.

## Data from earlier builds

What an earlier build saved stays as it is, and the proofs don't cover it.
- A proposal may have a stretch that's over its nanny's daily limit. It can still be read, but she
  gets 409 `clash` if she accepts it, even if she has accepted nothing else.
- A host may have accepted two shares that are in her home at once. Both stay accepted, and a new one
  only has to fit with each of them.
- A round may have a deadline after the year 9999. It stays open until the agency closes it.
- A trio may have dissolved without joining its round's open follow-up. It isn't brought in now.

The first three of these are tested.

## What's proved

These hold for every input, and `stet prove` checks them.

- **A proposal suits its members.** All three listed both of the others, and everyone's conditions on
  ages, pets and hosting are met. The schedule has exactly the hours that the children need. The nanny
  is available for all of them, and is within her limits on hours and children.
- **The money adds up.** Each family pays for its own solo hours and half of the shared ones, within
  its budget. The two payments equal the nanny's pay to the cent, and she gets at least her rates and
  her minimum. A budget never changes who hosts a trio, or what it costs.
- **No possible trio is overlooked.** Matching never leaves out all three of a trio that could share,
  unless it was declined earlier in the chain. Nobody is in two trios in a round.
- **What's shown is what's saved.** Members see their own proposal and no other, and it's `confirmed`
  exactly when all three have accepted. The agency's report has every proposal, and lists just those
  who have no trio.
- **What's accepted fits.** Nobody accepts for someone else. An accept succeeds exactly when the member
  has a trio that doesn't clash, or has accepted it already. So nobody is double-booked in one role,
  and no nanny is taken past her hours. Any member of a trio can decline it.
- **A follow-up has the right people.** It opens with just those who had no trio, and a trio that
  dissolves joins it as described above, with exact copies of their submissions. It never proposes
  three people whose decline is on record earlier in its chain. That record lasts until one of them
  deletes their account.
- **Submissions are sealed.** Only you can change yours, though the agency deletes it if it takes you
  out of an open round. It's only opened for you, or to match its round. Apart from the result of
  matching, no reply on the routes that src/privacy.stet lists tells anyone else what you submitted,
  or whether you did.
- **Closing is final.** A round is closed and matched at most once. Nobody then joins it, and a
  submission only goes with its owner's account. A proposal stays as it is until one of its members
  declines it or deletes their account.
- **Deleting is guarded and complete.** Only `DELETE /me` deletes an account, and a password that it
  finds is checked first. Clearing out an account removes all of its places, submissions and trios.

The proofs trust the server library for storage, the time and who has signed in. They don't show
that a round ever gets matched, and say nothing of what timing, the log or the data folder gives away.

## What's only tested

- The selection is the fairest whenever the report says so. In small rounds, that's compared with
  trying every selection. Counting regret is only tested too.
- The result of matching doesn't give away a budget, a ranking, a nanny's limits or why a trio wasn't
  formed, though those can change which trios are formed.
- Each route admits the right callers, passes on what they sent and replies with the right status.
  No good request is refused by the checks that run at every change.
- A name enrolls just the member whom it logs in.
- The password is found in a request, one that isn't a string is refused, and the ten minutes are kept.
  A deleted account leaves its rounds at once.
- A confirmed share stays confirmed until it dissolves, and no reply says who declined.
- A decline or a deletion succeeds even if the follow-up is full, and another chain's declines don't
  count.
- All of this survives races, crashes and restarts in the cases that were tried. A round is matched
  soon after a run of declines, and the built server handles a round of 500 and its follow-ups.

Four rules aren't proved, but are checked at every change as the server runs. Only the agency opens
rounds, only it or a dissolving trio enrolls parties, a round has at most 500 of them, and the agency
keeps an account. Before a matching is saved, the server also checks that its round hasn't changed.
