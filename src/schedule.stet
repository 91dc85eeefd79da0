// The weekly schedule that a trio is sent.
import ./submission { Family }
import ./week { Span, slots_per_week }
import ./workable { children_at, is_during }

// A stretch of one day in which the nanny has the same number of each family's children.
pub data Block { span: Span, host_children: Int, guest_children: Int }

pub spec fn Block.is_true_to(self, host: Family, guest: Family) -> Bool {
  @host_children + @guest_children > 0 and every slot in 0..672 {
    if is_during(@span, slot) {
      children_at(host, slot) == @host_children and children_at(guest, slot) == @guest_children
    }
  }
}

spec fn comes_before(first: Span, second: Span) -> Bool {
  Int(first.day) < Int(second.day)
    or (first.day == second.day and first.to.quarter <= second.from.quarter)
}

// The blocks are in order, don't overlap, and cover exactly the times at which a child needs care.
pub spec fn is_schedule_for(blocks: [Block], host: Family, guest: Family) -> Bool {
  every block in blocks { block.is_true_to(host, guest) }
    and every i in 1..blocks.size { comes_before(blocks[i - 1].span, blocks[i].span) }
    and covers_needs(blocks, host, guest, 672)
}

spec fn covers_needs(blocks: [Block], host: Family, guest: Family, until: Int) -> Bool {
  every slot in 0..until {
    if children_at(host, slot) + children_at(guest, slot) > 0 {
      any block in blocks { is_during(block.span, slot) }
    }
  }
}

pub fn schedule_for(host: Family, guest: Family) -> List<Block> {
  claim is_schedule_for(result, host, guest)

  var blocks = List<Block>(), start = 0
  while start < slots_per_week {
    invariant every block in blocks { block.is_true_to(host, guest) and block.span.end() <= start }

    block = block_from(start, host, guest)
    if block.host_children + block.guest_children > 0 { blocks.push(block) }
    start = block.span.end()
  }

  blocks
}

// Returns the longest block that begins at this slot, even if it has no children.
fn block_from(start: Int, host: Family, guest: Family) -> Block {
  require 0 <= start < slots_per_week
  claim result.span.start() == start
  claim every slot in start..result.span.end() {
    children_at(host, slot) == result.host_children
      and children_at(guest, slot) == result.guest_children
  }

  (host_children, guest_children) = (host.children_at(start), guest.children_at(start))
  var end = start + 1
  while end < week.end_of_day(start)
      and host.children_at(end) == host_children
      and guest.children_at(end) == guest_children {
    end += 1
  }

  Block { span: Span.of_slots(start, end), host_children, guest_children }
}
