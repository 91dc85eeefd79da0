// A repeating week of local time, divided into quarter hours.
import json { Json }
import ./workable

pub const quarters_per_hour = 4
pub const quarters_per_day = 96
pub const slots_per_week = 672

pub type Day = monday | tuesday | wednesday | thursday | friday | saturday | sunday

type Quarter = Int where 0 <= it <= quarters_per_day

// A time from "00:00" to "24:00", counted in quarter hours.
pub data TimeOfDay { quarter: Quarter }

// Whether the text is this time, written as HH:MM.
spec fn spells(text: [u8], time: TimeOfDay) -> Bool {
  (hour, minute) = (time.quarter / 4, time.quarter % 4 * 15)
  text.size == 5
    and text[0] == '0' + hour / 10
    and text[1] == '0' + hour % 10
    and text[2] == ':'
    and text[3] == '0' + minute / 10
    and text[4] == '0' + minute % 10
}

pub TimeOfDay is Shown {
  fn text(self) -> Text {
    claim spells(result, self)

    "{(@quarter / quarters_per_hour).zero_pad(2)}:{(@quarter % quarters_per_hour * 15).zero_pad(2)}"
  }
}

pub TimeOfDay is FromText {
  misfit = "must be a time on the quarter hour, from 00:00 to 24:00"

  fn read(text: Str) -> TimeOfDay? {
    claim every time: TimeOfDay { (result == time) == spells(text, time) }

    (hour_text, rest) = text.cut(':')
    minute_text = try rest
    if hour_text.size != 2 or minute_text.size != 2 { return none }
    (hour, minute) = (try hour_text.to_u64(), try minute_text.to_u64())
    if hour > 24 or minute >= 60 or minute % 15 != 0 { return none }
    TimeOfDay { quarter: try Quarter.of(Int(hour) * quarters_per_hour + Int(minute) / 15) }
  }
}

// Part of one day, including `from` and excluding `to`.
pub data Span { day: Day, from: TimeOfDay, to: TimeOfDay }
  where from.quarter < to.quarter, "must end after it starts"

pub Span is Json

// A slot is one quarter hour of the week. Slot 0 begins at 00:00 on Monday.
pub fn Day.first_slot(self) -> Int { Int(self) * quarters_per_day }

pub fn Span.start(self) -> Int { @day.first_slot() + @from.quarter }
pub fn Span.end(self) -> Int { @day.first_slot() + @to.quarter }

pub fn Span.covers(self, slot: Int) -> Bool {
  claim result == workable.is_during(self, slot)

  @start() <= slot < @end()
}

// The spans may overlap, and be in any order.
pub type Hours = List<Span> where 1 <= it.size <= 28, "must have 1 to 28 spans"

pub fn covers(hours: [Span], slot: Int) -> Bool {
  claim result == workable.is_within(hours, slot)

  hours.any(span => span.covers(slot))
}

// The first slot after the day that this one is in.
pub fn end_of_day(slot: Int) -> Int { (slot / quarters_per_day + 1) * quarters_per_day }

pub fn Span.of_slots(start: Int, end: Int) -> Span {
  require 0 <= start < slots_per_week and start < end <= end_of_day(start)
  claim result.start() == start and result.end() == end

  day = Day.all[start / quarters_per_day]
  Span {
    day,
    from: TimeOfDay { quarter: start - day.first_slot() },
    to: TimeOfDay { quarter: end - day.first_slot() },
  }
}
