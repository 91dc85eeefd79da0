# Reviews

## 2027-01-09, of commit 659e88d

### Bug: someone who signs up with an email address can never be enrolled
**Input:**
1. `POST /join` with `{"name": "ann@example.com", "password": "a long password"}`. It gets 200 and a
   token, and she can log in with that name.
2. The agency opens a round, and sends `POST /rounds/:round/parties` with
   `{"name": "ann@example.com", "role": "family"}`.

**The right answer** is 201, with her on the roster. README.md says that this route "enrolls a member
by `name`", and she's a member with just that name. Neither it nor NOTES.md rules out such a name,
and many people would choose one. If the owner doesn't want them, `/join` has to refuse them.

**The program** answers 400 `name: must be a member's name`, as if she had never signed up. It does so
after a restart too, and for her id in place of her name. No route enrolls her or renames her, so
that account can never be in a round. The same goes for `ann@home` and `Ann @ Home`, but `@nina`,
`Ann & Bo` and `ann.lee` are enrolled.

### For the owner to decide
The program does each of these as README.md or NOTES.md says, but each could hurt someone.
1. **Enrolling someone early can cost them their match.** In the ticket's case 1, the agency enrolls
   Nina in the follow-up before Ann declines. Nina then gets no copy of her submission, and the
   follow-up proposes nothing, where it would have proposed Nina, Ann and Cy. This is the open
   question in NOTES.md.
2. **Someone whom the agency took out comes back.** The agency enrolls Bo in the follow-up and takes
   him out again. Bo declines his own trio, and is back on its roster.
3. **A trio that misses the follow-up is missed by all later ones.** If it dissolves after the
   follow-up has closed (case 4), a round that's opened later in the chain doesn't have its members
   either. One that finds 498 parties there (case 5) doesn't join, and its reply is the same as if
   it had. The agency has to notice, enroll them, and ask them to submit again.
4. **One person can be booked twice, in two roles.** Ann accepts a share as a family and another as a
   nanny, both for Monday 08:00 to 16:00, and gets 200 for each.
5. **A declined trio can still be on offer.** The agency enrolls a standing trio in the follow-up,
   which proposes it too. Ann then declines it in the first round, and the second proposal stays.
6. **A large round can leave out people who could be placed.** In three rounds that were built so
   that 166 trios were possible, it proposed 161, 164 and 165, each with `"is_fairest": false`.

### What was tried, on the built server, and found no other bug
- 16,000 random steps of enrolling, submitting, closing, answering, following up, deleting accounts
  and killing the server, against a model written for this review. They made 767 matchings and 589
  late joins. Rosters, copies, hosts, costs, scheduled hours, clashes and the fairest selection agreed.
- A stranger at a round's routes, repeated idempotency keys, and paging. Odd amounts, times,
  deadlines and names, and misspelled or repeated fields. A deadline that passes while the server is
  down, and an `AGENCY_NAME` that a member already has.
- Two declines and an accept at once, racing with a follow-up's opening, its closing or a deletion,
  and then a kill. A follow-up with just enough room, and with one place too few.
- 23 rounds of 500 parties: dense, in clusters, ranking alike, and built from a known answer. Each
  was matched within 2.5 s. With seven accounts deleted during its matching, one took 25 s.
- Data from the build before the limit on stretches. Its 20-hour proposal reads the same, and its
  nanny can't accept it.
