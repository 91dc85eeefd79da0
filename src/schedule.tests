import ./samples { family, span }
import ./submission { Child }

fn needing(hours_by_child: [List<Span>]) -> Family {
  Family { ..family(), children: hours_by_child.map(hours => Child { age_months: 36, hours }) }
}

fn describe(blocks: [Block]) -> List<Text> {
  blocks.map(block => {
    Block { span: Span { day, from, to }, host_children, guest_children } = block
    "{day.name} {from}-{to} {host_children}+{guest_children}"
  })
}

test "a block ends when a child comes or goes" {
  host = needing([[span(:monday, "08:00", "16:00")], [span(:monday, "15:00", "16:00")]])
  guest = needing([[span(:monday, "12:00", "17:15"), span(:monday, "09:00", "13:00")]])
  expect describe(schedule_for(host, guest)) == [
    "monday 08:00-09:00 1+0",
    "monday 09:00-15:00 1+1",
    "monday 15:00-16:00 2+1",
    "monday 16:00-17:15 0+1",
  ]
}

test "a night is split at midnight" {
  nights = needing([[span(:saturday, "22:00", "24:00"), span(:sunday, "00:00", "24:00")]])
  expect describe(schedule_for(nights, nights))
    == ["saturday 22:00-24:00 1+1", "sunday 00:00-24:00 1+1"]
}
