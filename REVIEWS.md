# Reviews

## 2027-01-09, of commit 659e88d

### Bug: someone who signs up with an email address can never be enrolled
**Input:**
1. `POST /join` with `{"name": "ann@example.com", "password": "a long password"}`. It gets 200 and a
   token, and she can log in with that name.
2. The agency opens a round, and sends `POST /rounds/:round/parties` with
   `{"name": "ann@example.com", "role": "family"}`.

**The right answer** is 201, with her on the roster. README.md says that this route "enrolls a member
by `name`", and she's a member with just that name. Neither it nor NOTES.md rules out such a name,
and many people would choose one. If the owner doesn't want them, `/join` has to refuse them.

**The program** answers 400 `name: must be a member's name`, as if she had never signed up. It does so
after a restart too, and for her id in place of her name. No route enrolls her or renames her, so
that account can never be in a round. The same goes for `ann@home` and `Ann @ Home`, but `@nina`,
`Ann & Bo` and `ann.lee` are enrolled.

### For the owner to decide
The program does each of these as README.md or NOTES.md says, but each could hurt someone.
1. **Enrolling someone early can cost them their match.** In the ticket's case 1, the agency enrolls
   Nina in the follow-up before Ann declines. Nina then gets no copy of her submission, and the
   follow-up proposes nothing, where it would have proposed Nina, Ann and Cy. This is the open
   question in NOTES.md.
2. **Someone whom the agency took out comes back.** The agency enrolls Bo in the follow-up and takes
   him out again. Bo declines his own trio, and is back on its roster.
3. **A trio that misses the follow-up is missed by all later ones.** If it dissolves after the
   follow-up has closed (case 4), a round that's opened later in the chain doesn't have its members
   either. One that finds 498 parties there (case 5) doesn't join, and its reply is the same as if
   it had. The agency has to notice, enroll them, and ask them to submit again.
4. **One person can be booked twice, in two roles.** Ann accepts a share as a family and another as a
   nanny, both for Monday 08:00 to 16:00, and gets 200 for each.
5. **A declined trio can still be on offer.** The agency enrolls a standing trio in the follow-up,
   which proposes it too. Ann then declines it in the first round, and the second proposal stays.
6. **A large round can leave out people who could be placed.** In three rounds that were built so
   that 166 trios were possible, it proposed 161, 164 and 165, each with `"is_fairest": false`.

### What was tried, on the built server, and found no other bug
- 16,000 random steps of enrolling, submitting, closing, answering, following up, deleting accounts
  and killing the server, against a model written for this review. They made 767 matchings and 589
  late joins. Rosters, copies, hosts, costs, scheduled hours, clashes and the fairest selection agreed.
- A stranger at a round's routes, repeated idempotency keys, and paging. Odd amounts, times,
  deadlines and names, and misspelled or repeated fields. A deadline that passes while the server is
  down, and an `AGENCY_NAME` that a member already has.
- Two declines and an accept at once, racing with a follow-up's opening, its closing or a deletion,
  and then a kill. A follow-up with just enough room, and with one place too few.
- 23 rounds of 500 parties: dense, in clusters, ranking alike, and built from a known answer. Each
  was matched within 2.5 s. With seven accounts deleted during its matching, one took 25 s.
- Data from the build before the limit on stretches. Its 20-hour proposal reads the same, and its
  nanny can't accept it.

## 2027-01-09, a second review, of commit 57e895c

**No new bug was found.** This review looked where the one above didn't. The code hasn't changed
since then, so that one's bug and its six gaps still stand.

### For the owner to decide
The program did each of these. None is counted as a bug, but each could hurt someone.
1. **Padding a ranking can win a nanny.** Ann and Bo list only each other as families, and so do Cy
   and Di. Nina ranks Ann, Bo, Cy, Di, and Olga ranks Cy, Di, Ann, Bo. Di prefers Olga, and the other
   three prefer Nina. The round proposes Nina, Ann and Bo, and Olga, Cy and Di, so only Cy misses a
   first choice. Now Cy puts four enrolled nannies who submit nothing above Nina. That makes Cy the
   least satisfied, so the nannies are swapped: Cy gets Nina, and the other five all lose their first
   choices. NOTES.md has settled that such parties count, but doesn't mention this effect.
2. **Two shares can be in one home at once, against a family's condition on ages.** Ann hosts Nina
   and Bo on Monday. Her child is there from 08:00 to 12:00, and Bo's until 16:00. Bo's
   `companion_ages` end at 36 months. In another round, Ann hosts Olga and Cy's 15-year-old from
   12:00 to 16:00. Both shares are confirmed, and nothing tells Bo or either nanny.
3. **A nanny can be due in two homes with no time to travel.** Nina's share at Ann's ends on Monday
   at 16:00, and her share at Cy's begins at 16:00. Both are confirmed.
4. **For ten minutes after logging in, a wrong password deletes the account.** `DELETE /me` with
   `{"password": "wrong wrong"}` gets 204, and the agency's last account gets 409 `last_agency`. With
   an older session it gets 403. So a client that asks for the password to confirm can't rely on
   it. NOTES.md says that the password is checked, and neither it nor README.md gives the ten minutes.
5. **Declines can keep a follow-up `matching` for minutes.** The agency enrolls the standing trios of
   a round of 500 in its follow-up too, and they submit. After that closes, one of them declines in
   the first round every 2 s, for 150 s. A matching that takes 3 s was saved after 284 s, which was
   134 s after the last decline.

### What was tried, on the built server
- 1,566 rounds of up to 40 parties, against an exact solver written for this review. They ranked
  alike, nearly alike, at random or sparsely, or had tight budgets. Every selection was the fairest,
  even the four that said `"is_fairest": false`, of which the smallest had 30 parties.
- 29 rounds that were built so that everyone could be placed, including sparse ones, a long chain,
  and an easy part tied to a hard one. The worst proposed 158 of 166 trios, within README.md's 5%.
- Long schedules: 166 proposals of 504 blocks each. Their 7 MB report was read by 16 callers at once
  and after a kill, and the round was followed up.
- Long histories: a trio that accepts 672 shares, one for each quarter hour, and paging through
  10,000 rounds. A chain of 137 follow-ups with 1,370 declined trios, of which none came back.
  Deleting an account with 5,000 trios, whose other members all joined their follow-ups, and one with
  12,000, which took 1.5 s.
- 508 rounds with one deadline, eight of them with 500 parties, which were all matched in 11 s.
  Fourteen kills during one matching, and a round of 500 with `STET_MEMORY=128M`.
- The data folder through a link, and a second server on it, which is refused. A journal that's
  damaged, removed or replaced while in use, and writes that fail as on a full disk, all give errors.
  A journal's torn end is dropped with a line in the log, and left no decline half saved.
- 44 odd names at signing up, logging in and enrolling. Odd round names and paths, and nulls and
  misspelled fields inside a submission. Logging out, a deleted member's name taken by a newcomer,
  and the agency as a party.
