# Notes

## Open questions about the spec
- **What does "favor the least satisfied member" weigh against placing more people?** Someone who
  gets no trio counts as the least satisfied of all. So more trios always win, and only then is the
  worst-ranked placement improved, and then the next worst.
- **May one family pay more so that the other stays within its budget?** No. A split that bent to a
  budget would give that budget away. Each share follows from the hours and the nanny's rates, and
  a budget only says yes or no.
- **Is the shared rate split evenly, or by the number of children?** Evenly.
- **Is it a share if the two families' hours never overlap?** No. The spec has the children cared
  for together, so a trio needs some shared time.
- **What if someone leaves a round after others have ranked them?** Those rankings are sealed, so
  they stay as they were sent. The id counts toward nobody's regret, unless its owner is enrolled
  again in the same role. A party who is still in the round counts even if they submit nothing, or
  the selection would show who had.
- **Does a nanny's daily limit cover a night?** No, a day ends at midnight. So with a limit of 10
  hours she can be proposed 20 without a break, from 14:00 on Monday to 10:00 on Tuesday. The limit
  could cover any 24 hours instead.
- **May someone have a trio in each of two rounds?** Yes. Rounds have no dates of care, so each is
  matched alone, and a nanny in two can be proposed the same hours twice. Rules 2 and 3 are about
  one proposal. The agency could be stopped from enrolling anyone in two open rounds instead.
- **Are submissions sealed from whoever runs the server?** No, only from its callers. The data
  folder isn't encrypted, deleted rows stay in it for up to a day, and the log says who sent
  or withdrew a submission, and when. Rule 6 needs an operator who doesn't tell the agency.
- **May the agency delete its own account?** Yes, even its last. Anyone can then sign up under that
  name, as an ordinary member, and the agency needs a restart with a new `AGENCY_NAME`.
- **Is there overtime, tax or an agency fee?** The spec names none, so none is added.

## Rules that must always hold
1. I'm only proposed with two others whom I listed, and who both listed me.
2. The nanny never works outside her hours, or beyond her limits on hours and children, at any time
   of the week. Everyone's conditions on ages, pets and hosting are met.
3. Our two payments add up to the nanny's pay to the cent, she gets at least what she asked for, and
   neither of us pays more than our budget.
4. The schedule covers all the hours that my children need, and I pay for no others.
5. I'm in at most one trio in a round, and I'm never left out while two others whom I could share
   with are left out too.
6. Nobody else can read or change what I submitted, not even the agency, and nothing can be
   submitted or changed after closing.

## Other rules
- Rule 5 is about closing. A round isn't matched again if a trio dissolves later.
- Rule 6 has two limits. A proposal shows its trio and the agency the families' hours, how many
  children are there and what the nanny charges. And the agency can take someone out of an open
  round, which deletes their submission unread.
- Deleting an account, even after closing, deletes its submissions and dissolves its trios at once.
  A round that's being matched is matched without it.
- One family hosts for the whole week, and only its pets matter. If either could, the one with the
  lower id does, which is the one that signed up first. Budgets have no say in that.
- Each family's solo cost and the shared cost are rounded up to a cent. The guest pays an odd cent
  of the shared cost.
- The nanny is paid, and her hours are counted, only while she has a child.
- Ages are as they were submitted, and all times and amounts are in the agency's zone and currency.
- Only other parties of that round, in the right role, can be added to a ranking. An id that's in
  your saved ranking may stay there after its owner has left, so you can send back what you saved.
- An empty ranking accepts nobody. A party who submits nothing is unplaced.
- Nobody is told why a trio wasn't workable.
- The roster and the submissions can't be changed from the moment of closing (409 `closed`). A
  round that you aren't in gets 404.
- The quotas are 500 parties in a round, 20 ids in a ranking, 6 children in a family, and 28 spans
  in a child's or a nanny's hours. A child is at most 216 months old, an hourly rate at most 100,000
  and a weekly amount at most 100,000,000.
