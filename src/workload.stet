// Whether a week of work is within a nanny's limits on hours. A week has a Bool for each slot.
import ./pricing { Quarters }
import ./submission { Nanny }
import ./week { quarters_per_day, quarters_per_hour, slots_per_week }

pub spec fn works_at(is_working: [Bool], slot: Int) -> Bool { is_working.get(slot) == true }

pub spec fn quarters_worked(is_working: [Bool], from: Int, to: Int) -> Int {
  range_list(from, to).count(slot => works_at(is_working, slot))
}

// The week repeats, so slot 672 is the next Monday's first.
pub spec fn is_unbroken(is_working: [Bool], from: Int, to: Int) -> Bool {
  every slot in from..to { works_at(is_working, slot % 672) }
}

pub spec fn works_longer_than(is_working: [Bool], quarters: Int) -> Bool {
  any from in 0..672 { is_unbroken(is_working, from, from + quarters + 1) }
}

// workable.stet has the same limits for one trio, in terms of what its families submitted. These
// are for any week, such as one made of several shares. Keep the two apart, so that each checks the
// other, as `limits_agree` in quotes.stet does.
pub spec fn respects_limits(is_working: [Bool], nanny: Nanny) -> Bool {
  opaque
  every day in 0..7 {
    quarters_worked(is_working, 96 * day, 96 * (day + 1)) <= 4 * nanny.max_daily_hours
  }
    and (nanny.max_daily_hours == 24
      or not works_longer_than(is_working, 4 * nanny.max_daily_hours))
    and quarters_worked(is_working, 0, 672) <= 4 * nanny.max_weekly_hours
}

pub fn is_within_limits(is_working: [Bool], nanny: Nanny) -> Bool {
  require is_working.size == slots_per_week
  claim result == respects_limits(is_working, nanny)

  daily_limit = nanny.max_daily_hours * quarters_per_hour
  for day in 0..7 {
    worked = count_worked(is_working, day * quarters_per_day, (day + 1) * quarters_per_day)
    if worked > daily_limit { return false }
  }

  // A limit of 24 hours allows round-the-clock care.
  if daily_limit < quarters_per_day and has_stretch_over(is_working, daily_limit) { return false }
  count_worked(is_working, 0, slots_per_week) <= nanny.max_weekly_hours * quarters_per_hour
}

fn has_stretch_over(is_working: [Bool], limit: Quarters) -> Bool {
  require is_working.size == slots_per_week
  claim result == works_longer_than(is_working, limit)

  // This goes on into the next week, since a stretch can run from Sunday into Monday.
  var start = 0
  for at in 0..slots_per_week + limit {
    invariant 0 <= start <= at <= start + limit
    invariant is_unbroken(is_working, start, at)
    invariant every from in 0..start { not is_unbroken(is_working, from, from + limit + 1) }

    if not is_working[at % slots_per_week] {
      start = at + 1
    } else if at - start >= limit {
      return true
    }
  }

  false
}

fn count_worked(is_working: [Bool], from: Int, to: Int) -> Int {
  require 0 <= from <= to <= is_working.size
  claim result == quarters_worked(is_working, from, to)

  var worked = 0
  for slot in from..to {
    if is_working[slot] { worked += 1 }
  }

  worked
}

pub proof fn less_work_respects_limits(less: [Bool], more: [Bool], nanny: Nanny) {
  require respects_limits(more, nanny)
  require every slot in 0..672 { not works_at(less, slot) or works_at(more, slot) }
  claim respects_limits(less, nanny)

  spec limit = 4 * nanny.max_daily_hours
  prove every from in 0..672 {
    not is_unbroken(less, from, from + limit + 1) or is_unbroken(more, from, from + limit + 1)
  }
}
