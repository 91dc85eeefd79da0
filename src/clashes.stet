// Whether a member can take on one more share, beside those that they've accepted.
import ./matching { Proposal }
import ./pool { Trio }
import ./schedule { Block }
import ./submission { Nanny }
import ./week { slots_per_week }
import ./workable
import ./workload

// Whether the proposal has this nanny working in the slot, or has this family's own children in it.
pub spec fn books(proposal: Proposal, id: Str, slot: Int) -> Bool {
  any block in proposal.schedule { books_in(block, proposal.offer.trio, id, slot) }
}

spec fn books_in(block: Block, trio: Trio, id: Str, slot: Int) -> Bool {
  workable.is_during(block.span, slot)
    and (trio.nanny == id
      or (trio.host == id and block.host_children > 0)
      or (trio.guest == id and block.guest_children > 0))
}

pub spec fn any_books(proposals: [Proposal], id: Str, slot: Int) -> Bool {
  any proposal in proposals { books(proposal, id, slot) }
}

pub spec fn week_with(id: Str, wanted: Proposal, accepted: [Proposal]) -> [Bool] {
  range_list(0, 672).map(slot => books(wanted, id, slot) or any_books(accepted, id, slot))
}

// `limits` has what a nanny submitted for each of these proposals. A family has none.
pub fn fits(id: Str, wanted: Proposal, accepted: [Proposal], limits: [Nanny]) -> Bool {
  claim result
    == (every slot in 0..672 {
      not (books(wanted, id, slot) and any_books(accepted, id, slot))
    }
      and every nanny in limits {
        workload.respects_limits(week_with(id, wanted, accepted), nanny)
      })

  var is_booked = List.filled(slots_per_week, false), is_wanted = List.filled(slots_per_week, false)
  for done, proposal in accepted {
    invariant every slot in 0..672 { is_booked[slot] == any_books(accepted[..done], id, slot) }

    book(edit is_booked, id, proposal)
  }

  book(edit is_wanted, id, wanted)
  for slot in 0..slots_per_week {
    if is_booked[slot] and is_wanted[slot] { return false }
  }

  book(edit is_booked, id, wanted)
  prove is_booked == week_with(id, wanted, accepted)
  limits.all(nanny => workload.is_within_limits(is_booked, nanny))
}

// Whether the proposal has anyone's children in this family's home in the slot.
pub spec fn uses_home(proposal: Proposal, id: Str, slot: Int) -> Bool {
  proposal.offer.trio.host == id
    and any block in proposal.schedule { workable.is_during(block.span, slot) }
}

pub spec fn any_uses_home(proposals: [Proposal], id: Str, slot: Int) -> Bool {
  any proposal in proposals { uses_home(proposal, id, slot) }
}

// Those that are accepted aren't compared with each other, since an earlier build let them overlap.
pub fn fits_in_home(id: Str, wanted: Proposal, accepted: [Proposal]) -> Bool {
  claim result == every slot in 0..672 {
    not (uses_home(wanted, id, slot) and any_uses_home(accepted, id, slot))
  }

  (is_wanted, is_in_use) = (week_at_home(id, [wanted]), week_at_home(id, accepted))
  for slot in 0..slots_per_week {
    if is_wanted[slot] and is_in_use[slot] { return false }
  }

  true
}

fn week_at_home(id: Str, proposals: [Proposal]) -> List<Bool> {
  claim result.size == slots_per_week
  claim every slot in 0..672 { result[slot] == any_uses_home(proposals, id, slot) }

  var is_in_use = List.filled(slots_per_week, false)
  for proposal in proposals {
    // The home is in use for just as long as the share's nanny is there.
    trio = proposal.offer.trio
    if trio.host == id { book(edit is_in_use, trio.nanny, proposal) }
  }

  is_in_use
}

// Marks the slots of the week in which this proposal has the member.
fn book(edit is_booked: List<Bool>, id: Str, proposal: Proposal) {
  require is_booked.size == slots_per_week
  claim is_booked.size == slots_per_week
  claim every slot in 0..672 {
    is_booked[slot] == ((old is_booked)[slot] or books(proposal, id, slot))
  }

  for block in proposal.schedule {
    if not involves(block, proposal.offer.trio, id) { continue }
    for slot in block.span.start()..block.span.end() { is_booked[slot] = true }
  }
}

// The nanny is there for every block, and a family only for those that have its own children.
fn involves(block: Block, trio: Trio, id: Str) -> Bool {
  id == trio.nanny
    or (id == trio.host and block.host_children > 0)
    or (id == trio.guest and block.guest_children > 0)
}
