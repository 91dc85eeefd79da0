// Submissions for tests to start from.
import ./submission { Child, Family, Months, Nanny, Ranking }
import ./week { Day, Span, TimeOfDay }

pub fn span(day: Day, from: Str, to: Str) -> Span {
  Span {
    day,
    from: TimeOfDay.read(from) else panic("not a time"),
    to: TimeOfDay.read(to) else panic("not a time"),
  }
}

pub fn weekdays(from: Str, to: Str) -> List<Span> { Day.all[..5].map(day => span(day, from, to)) }

pub fn child(age_months: Months, from: Str, to: Str) -> Child {
  Child { age_months, hours: weekdays(from, to) }
}

// A family with a three-year-old who needs care from 9 to 5 on weekdays.
pub fn family(ranked_nannies: Ranking = [], ranked_families: Ranking = []) -> Family {
  Family {
    ranked_nannies,
    ranked_families,
    children: [child(36, "09:00", "17:00")],
    weekly_budget: 1000,
    hosting: :either,
    pets: [],
  }
}

// A nanny who can take any two such families.
pub fn nanny(ranked_families: Ranking = []) -> Nanny {
  Nanny {
    ranked_families,
    available: weekdays("07:00", "19:00"),
    max_daily_hours: 10,
    max_weekly_hours: 50,
    max_children: 3,
    max_infants: 1,
    solo_rate: 20,
    shared_rate: 30,
  }
}
