// Whether a member can take on one more share, beside those that they've accepted.
import ./matching { Proposal }
import ./pool { Trio }
import ./schedule { Block }
import ./submission { Nanny }
import ./week { slots_per_week }
import ./workable
import ./workload

// Whether the proposal has this nanny working in the slot, or has this family's own children in it.
pub spec fn books(proposal: Proposal, id: Str, slot: Int) -> Bool {
  any block in proposal.schedule { books_in(block, proposal.offer.trio, id, slot) }
}

spec fn books_in(block: Block, trio: Trio, id: Str, slot: Int) -> Bool {
  workable.is_during(block.span, slot)
    and (trio.nanny == id
      or (trio.host == id and block.host_children > 0)
      or (trio.guest == id and block.guest_children > 0))
}

pub spec fn any_books(proposals: [Proposal], id: Str, slot: Int) -> Bool {
  any proposal in proposals { books(proposal, id, slot) }
}

pub spec fn week_with(id: Str, wanted: Proposal, accepted: [Proposal]) -> [Bool] {
  range_list(0, 672).map(slot => books(wanted, id, slot) or any_books(accepted, id, slot))
}

// Whether the proposal has anyone's children in this family's home in the slot.
pub spec fn uses_home(proposal: Proposal, id: Str, slot: Int) -> Bool {
  proposal.offer.trio.host == id
    and any block in proposal.schedule { workable.is_during(block.span, slot) }
}

pub spec fn any_uses_home(proposals: [Proposal], id: Str, slot: Int) -> Bool {
  any proposal in proposals { uses_home(proposal, id, slot) }
}

spec fn double_books(id: Str, wanted: Proposal, accepted: [Proposal]) -> Bool {
  any slot in 0..672 { books(wanted, id, slot) and any_books(accepted, id, slot) }
}

spec fn crowds_home(id: Str, wanted: Proposal, accepted: [Proposal]) -> Bool {
  any slot in 0..672 {
    uses_home(wanted, id, slot) and any_uses_home(accepted, id, slot)
  }
}

// A family's children can't be in two shares at once, and nor can two shares be in its home. Those
// that are accepted aren't compared with each other, since an earlier build let two into one home.
pub fn fits_family(id: Str, wanted: Proposal, accepted: [Proposal]) -> Bool {
  claim result == (not double_books(id, wanted, accepted) and not crowds_home(id, wanted, accepted))

  not overlap(booked_week(id, [wanted]), booked_week(id, accepted))
    and not overlap(week_at_home(id, [wanted]), week_at_home(id, accepted))
}

// A nanny can't be in two shares at once, and together they have to be within all of her limits.
// `limits` has what she submitted for each of them.
pub fn fits_nanny(id: Str, wanted: Proposal, accepted: [Proposal], limits: [Nanny]) -> Bool {
  claim result
    == (not double_books(id, wanted, accepted) and every nanny in limits {
      workload.respects_limits(week_with(id, wanted, accepted), nanny)
    })

  var is_working = booked_week(id, accepted)
  if overlap(booked_week(id, [wanted]), is_working) { return false }

  book(edit is_working, id, wanted)
  limits.all(nanny => workload.is_within_limits(is_working, nanny))
}

// Whether any slot is marked in both weeks.
fn overlap(one: [Bool], other: [Bool]) -> Bool {
  require one.size == slots_per_week and other.size == slots_per_week
  claim result == any slot in 0..672 { one[slot] and other[slot] }

  for slot in 0..slots_per_week {
    if one[slot] and other[slot] { return true }
  }

  false
}

fn booked_week(id: Str, proposals: [Proposal]) -> List<Bool> {
  claim result.size == slots_per_week
  claim every slot in 0..672 { result[slot] == any_books(proposals, id, slot) }

  var is_booked = List.filled(slots_per_week, false)
  for proposal in proposals { book(edit is_booked, id, proposal) }

  is_booked
}

fn week_at_home(id: Str, proposals: [Proposal]) -> List<Bool> {
  claim result.size == slots_per_week
  claim every slot in 0..672 { result[slot] == any_uses_home(proposals, id, slot) }

  var is_in_use = List.filled(slots_per_week, false)
  for proposal in proposals {
    // The home is in use for just as long as the share's nanny is there.
    trio = proposal.offer.trio
    if trio.host == id { book(edit is_in_use, trio.nanny, proposal) }
  }

  is_in_use
}

// Marks the slots of the week in which this proposal has the member.
fn book(edit is_booked: List<Bool>, id: Str, proposal: Proposal) {
  require is_booked.size == slots_per_week
  claim is_booked.size == slots_per_week
  claim every slot in 0..672 {
    is_booked[slot] == ((old is_booked)[slot] or books(proposal, id, slot))
  }

  for block in proposal.schedule {
    if not involves(block, proposal.offer.trio, id) { continue }
    for slot in block.span.start()..block.span.end() { is_booked[slot] = true }
  }
}

// The nanny is there for every block, and a family only for those that have its own children.
fn involves(block: Block, trio: Trio, id: Str) -> Bool {
  id == trio.nanny
    or (id == trio.host and block.host_children > 0)
    or (id == trio.guest and block.guest_children > 0)
}
