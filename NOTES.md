# Notes

## Open questions about the spec
None.

## Rules that must always hold
1. I'm only proposed with two others whom I listed, and who both listed me.
2. The nanny never works outside her hours, or beyond her limits on hours and children, at any time
   of the week. She's never newly proposed more than her daily limit in one day or, unless it's 24,
   in one unbroken stretch. Everyone's conditions on ages, pets and hosting are met.
3. Our two payments add up to the nanny's pay to the cent, she gets at least what she asked for, and
   neither of us pays more than our budget.
4. The schedule covers all the hours that my children need, and I pay for no others.
5. I'm in at most one trio in a round, and matching never leaves me out along with two others whom I
   could share with, unless rule 10 keeps us apart.
6. Nobody else can read or change what I submitted, or a copy of it, not even the agency, and nothing
   can be submitted or changed after closing. The two exceptions are what a proposal shows, and that
   the agency deletes it unread by taking me out of an open round.
7. No request, nor two at once, leaves the agency without an account.
8. The agency's report never calls a selection the fairest when the search was cut short.
9. My share is confirmed only while all three of us have accepted it. What I've accepted in one role
   never double-books me or takes a nanny past her hours, and I can never accept a share that would
   put two in my home at once. That holds even if requests arrive together.
10. A follow-up never proposes three people, in any roles, whose trio was declined earlier in its
    chain before the follow-up's proposals were saved.
11. If my trio dissolves while its round's follow-up is open and has room, I'm in that follow-up,
    also after a restart. Whenever I'm carried over, the copy is exactly what I submitted.
12. If I can log in with my name, the agency can enroll me by it, and gets me and nobody else.
13. A request with a wrong password never deletes my account.

## Other rules
The owner has settled these:
- A trio needs some shared time.
- The split of the shared rate doesn't depend on how many children each family has, and never bends
  to a budget, which only says yes or no. No overtime, tax or fee is added.
- One family hosts for the whole week, and only its pets matter. If either could, the one with the
  lower id does, which is the one that signed up first. That's decided before budgets are looked at.
- The id of someone who has left a round may stay in a saved ranking, so you can send back what you
  saved. It counts toward nobody's regret, unless they're enrolled again in the same role.
- Each round is matched without regard to what anyone has accepted elsewhere, so someone may have
  two proposals that they can't both accept. Rules 2 and 3 are about one proposal.
- A share has no end date. Once accepted, it counts toward clashes until it dissolves, along with
  the limits that the nanny gave in its round.
- Whoever runs the server is trusted with its data and its log, so rule 6 is about its callers. The
  data folder isn't encrypted, and deleted rows stay in it for up to a day. The log says who sent or
  withdrew a submission, who accepted or declined, and when.

The rest:
- `DELETE /me` checks the password before it says `last_agency`. After five wrong passwords, tries
  wait or get 429.
- Deleting an account, even after closing, deletes its submissions and their copies, and dissolves
  its trios at once, confirmed or not. A round that's being matched is matched without it.
- Anyone may take the name of a deleted account, even the agency's, as a new and ordinary member.
- A round that you aren't in gets 404. From the moment that a round closes, a change to its roster or
  a submission gets 409 `closed`.
- Only other parties of that round, in the right role, can be added to a ranking. An empty ranking
  accepts nobody, and a party who submits nothing is unplaced.
- Ages are as they were submitted, and all times and amounts are in the agency's zone and currency.
- The nanny is paid, and her hours are counted, only while she has a child. Each family's solo cost
  and the shared cost are rounded up to a cent, and the guest pays an odd cent of the shared cost.
- Two rounds are matched at a time, and one that has to start again takes its turn with any that are
  waiting. Once its proposals are saved, a round isn't matched again, even if a trio dissolves in it
  or earlier in its chain.
- A repeated accept is answered afresh, even if it has the same `idempotency-key`.
- A follow-up's 404 and 409s come before the 400 for a `closes_at` that has passed. An ordinary
  round has no `follows` field.
- When a trio dissolves, a place that a deleted account had in the follow-up counts as free. A member
  whom the agency had taken out of the follow-up still joins it.
- The quotas are 500 parties in a round, 20 ids in a ranking, 6 children in a family, and 28 spans
  in a child's or a nanny's hours. A child is at most 216 months old, an hourly rate at most 100,000
  and a weekly amount at most 100,000,000.
