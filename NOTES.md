# Notes

## Open questions about the spec
None.

## Rules that must always hold
1. I'm only proposed with two others whom I listed, and who both listed me.
2. The nanny never works outside her hours, or beyond her limits on hours and children, at any time
   of the week. She's never newly proposed more than her daily limit in one day or, unless it's 24,
   in one unbroken stretch. Everyone's conditions on ages, pets and hosting are met.
3. Our two payments add up to the nanny's pay to the cent, she gets at least what she asked for, and
   neither of us pays more than our budget.
4. The schedule covers all the hours that my children need, and I pay for no others.
5. I'm in at most one trio in a round, and I'm never left out while two others whom I could share
   with are left out too. In a follow-up, that doesn't count a trio that rule 10 rules out.
6. Nobody else can read or change what I submitted, not even the agency, and nothing can be
   submitted or changed after closing.
7. No request, nor two at once, leaves the agency without an account.
8. The agency's report never calls a selection the fairest when the search was cut short.
9. My share is confirmed only while all three of us have accepted it, and what I've accepted in one
   role never double-books me or takes a nanny past her hours, even if requests arrive at once.
10. A follow-up never proposes a trio that was already declined earlier in its chain.
11. What's carried over to a follow-up is exactly what I submitted, and it stays as sealed as any
    submission.
12. If my trio dissolves while its round's follow-up is open and has room, I'm in that follow-up,
    also after a restart.
13. If I can log in with my name, the agency can enroll me by it, and gets me and nobody else.
14. A request with a wrong password never deletes my account.
15. I can never accept a share that would put two in my home at once, even if my requests arrive
    together.

## Other rules
The owner has settled these:
- Placing more people comes first. Someone who gets no trio counts as the least satisfied of all.
- A trio needs some shared time.
- The shared rate is halved, however many children each family has. No split bends to a budget,
  which only says yes or no. No overtime, tax or fee is added.
- One family hosts for the whole week, and only its pets matter. If either could, the one with the
  lower id does, which is the one that signed up first. That's decided before budgets are looked at.
- Someone who has left a round counts toward nobody's regret, unless they're enrolled again in the
  same role. Their id may stay in a saved ranking, so you can send back what you saved. A party who
  is still in the round counts even if they submit nothing, though that lets a ranking be padded.
- Each round is matched without regard to what anyone has accepted elsewhere. Someone may have a
  proposal in each of two rounds for the same hours, though they can't accept both. Rules 2 and 3
  are about one proposal.
- A nanny can't accept a proposal from an earlier build that has a stretch over her daily limit. She
  gets 409 `clash`, even if she has accepted nothing else.
- Two shares that a host accepted under an earlier build stay accepted, even if they're in her home
  at once. A new one only has to fit with each of them.
- A share has no end date. Once accepted, it counts toward clashes until it dissolves, along with
  the limits that the nanny gave in its round.
- No reply says who declined a trio.
- Whoever runs the server is trusted with its data and its log, so rule 6 is about its callers. The
  data folder isn't encrypted, deleted rows stay in it for up to a day, and the log says who sent or
  withdrew a submission, and when. It says who accepted or declined too.
- Names that only look alike are different names.
- Someone who is already in a follow-up gets no copy when their trio dissolves. They keep their role,
  and their submission or lack of one.
- A member may work as a nanny while her own children are in another share.
- No time is allowed for travel between shares.

The rest:
- `DELETE /me` checks the password before it says `last_agency`. A password of `null` counts as none,
  and any other that isn't a string is wrong. After five wrong ones, tries wait or get 429.
- The name of a deleted agency account is free for anyone to take, as an ordinary member.
- A proposal that an earlier build saved stays as it is, even if it has a longer stretch than rule 2
  allows. So does a round with a deadline after the year 9999, until the agency closes it.
- Two rounds are matched at a time. One that has to start again takes its turn with any that are
  waiting, which adds to the two matchings' time in README.md.
- Rule 5 is about closing. A round isn't matched again if a trio dissolves later.
- Rule 10 is about the same three people, even if they're enrolled in other roles. A decline counts
  until the follow-up's proposals are saved. A later one leaves them as they are.
- Rule 12 is about the moment that the trio dissolves. It needs room for those of its remaining
  members who aren't in the follow-up yet, and a place that the deleted account had there counts as
  free. A trio that didn't fit isn't brought in if room is made later, and nor is one that dissolved
  under an earlier build.
- Someone whom the agency took out of a follow-up still joins it if their trio then dissolves.
- A repeated accept is answered afresh, even if it has the same `idempotency-key`.
- A follow-up's 404 and 409s come before the 400 for a `closes_at` that has passed. An ordinary
  round has no `follows` field.
- Rule 6 has two limits. A proposal shows its trio and the agency the families' hours, how many
  children are there and what the nanny charges. And the agency can take someone out of an open
  round, which deletes their submission unread.
- Deleting an account, even after closing, deletes its submissions and their copies, and dissolves
  its trios at once, confirmed or not. A round that's being matched is matched without it.
- Each family's solo cost and the shared cost are rounded up to a cent. The guest pays an odd cent
  of the shared cost.
- The nanny is paid, and her hours are counted, only while she has a child.
- Ages are as they were submitted, and all times and amounts are in the agency's zone and currency.
- Only other parties of that round, in the right role, can be added to a ranking.
- An empty ranking accepts nobody. A party who submits nothing is unplaced.
- Nobody is told why a trio wasn't workable.
- The roster and the submissions can't be changed from the moment of closing (409 `closed`). A
  round that you aren't in gets 404.
- The quotas are 500 parties in a round, 20 ids in a ranking, 6 children in a family, and 28 spans
  in a child's or a nanny's hours. A child is at most 216 months old, an hourly rate at most 100,000
  and a weekly amount at most 100,000,000.
