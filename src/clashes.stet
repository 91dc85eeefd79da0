// Whether a member can take on one more share, beside those that they've accepted.
import ./matching { Proposal }
import ./pool { Trio }
import ./schedule { Block }
import ./submission { Nanny }
import ./week { slots_per_week }
import ./workload

// `limits` has what a nanny submitted for each of these proposals. A family has none.
pub fn fits(id: Str, wanted: Proposal, accepted: [Proposal], limits: [Nanny]) -> Bool {
  var is_booked = List.filled(slots_per_week, false), is_wanted = List.filled(slots_per_week, false)
  for proposal in accepted { book(edit is_booked, id, proposal) }
  book(edit is_wanted, id, wanted)
  for slot in 0..slots_per_week {
    if is_booked[slot] and is_wanted[slot] { return false }
  }

  book(edit is_booked, id, wanted)
  limits.all(nanny => workload.is_within_limits(is_booked, nanny))
}

// Marks the slots of the week in which this proposal has the member.
fn book(edit is_booked: List<Bool>, id: Str, proposal: Proposal) {
  for block in proposal.schedule {
    if not involves(block, proposal.offer.trio, id) { continue }
    for slot in block.span.start()..block.span.end() { is_booked[slot] = true }
  }
}

// The nanny is there for every block, and a family only for those that have its own children.
fn involves(block: Block, trio: Trio, id: Str) -> Bool {
  id == trio.nanny
    or (id == trio.host and block.host_children > 0)
    or (id == trio.guest and block.guest_children > 0)
}
