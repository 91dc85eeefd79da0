// Submissions for tests to start from.
import ./submission { AgeRange, Child, Family, Months, Nanny, Pet, Ranking, Submission }
import ./week { Day, Hours, Span, TimeOfDay }

pub fn span(day: Day, from: Str, to: Str) -> Span {
  Span {
    day,
    from: TimeOfDay.read(from) else panic("not a time"),
    to: TimeOfDay.read(to) else panic("not a time"),
  }
}

pub fn weekdays(from: Str, to: Str) -> List<Span> { Day.all[..5].map(day => span(day, from, to)) }

pub fn every_day(from: Str, to: Str) -> List<Span> { Day.all.map(day => span(day, from, to)) }

pub fn monday(from: Str = "08:00", to: Str = "16:00") -> Hours { [span(:monday, from, to)] }

pub fn child(age_months: Months, from: Str, to: Str) -> Child {
  Child { age_months, hours: weekdays(from, to) }
}

// A family with a three-year-old who needs care from 9 to 5 on weekdays.
pub fn family(ranked_nannies: Ranking = [], ranked_families: Ranking = []) -> Family {
  Family {
    ranked_nannies,
    ranked_families,
    children: [child(36, "09:00", "17:00")],
    weekly_budget: 1000,
    hosting: :either,
    pets: [],
  }
}

// A nanny who can take any two such families.
pub fn nanny(ranked_families: Ranking = []) -> Nanny {
  Nanny {
    ranked_families,
    available: weekdays("07:00", "19:00"),
    max_daily_hours: 10,
    max_weekly_hours: 50,
    max_children: 3,
    max_infants: 1,
    solo_rate: 20,
    shared_rate: 30,
  }
}

// A family with one child of 30 months, who needs these hours.
pub fn usual_family(
  nannies: [Text] = [],
  families: [Text] = [],
  hours: Hours = monday(),
) -> Family {
  Family {
    ..family(nannies, families),
    children: [Child { age_months: 30, hours }],
    weekly_budget: 2000,
  }
}

// A nanny who is free at any time of the week.
pub fn usual_nanny(families: [Text] = []) -> Nanny {
  Nanny {
    ..nanny(families),
    available: every_day("00:00", "24:00"),
    max_children: 4,
    max_infants: 2,
    solo_rate: 22,
    shared_rate: 32,
  }
}

// What two families and a nanny submit, apart from their rankings.
pub data Terms { first: Family, second: Family, nanny: Nanny }

pub fn usual_terms(hours: Hours = monday()) -> Terms {
  Terms {
    first: usual_family(hours: hours),
    second: usual_family(hours: hours),
    nanny: usual_nanny(),
  }
}

// The first family's infant comes and goes earlier than the other child, so both pay for solo
// hours.
pub fn uneven_terms() -> Terms {
  early = Family { ..family(), children: [child(10, "08:00", "15:30")], hosting: :host_only }
  Terms { first: early, second: family(), nanny: nanny() }
}

// The submissions of the members with these ids, who each list the other two.
pub fn Terms.submissions(self, first: Str, second: Str, carer: Str) -> Map<Text, Submission> {
  var sent = Map<Text, Submission>()
  sent[first] = :family(Family { ..@first, ranked_nannies: [carer], ranked_families: [second] })
  sent[second] = :family(Family { ..@second, ranked_nannies: [carer], ranked_families: [first] })
  sent[carer] = :nanny(Nanny { ..@nanny, ranked_families: [first, second] })
  sent
}

// These two use every day, every pet and every optional field.
pub fn unusual_family(ranked_nannies: Ranking, ranked_families: Ranking) -> Family {
  Family {
    ranked_nannies,
    ranked_families,
    children: [
      child(3, "00:00", "24:00"),
      Child { age_months: 216, hours: every_day("06:15", "07:45") },
    ],
    weekly_budget: 4321.09,
    hosting: :guest_only,
    pets: Pet.all,
    avoids_pets: Pet.all,
    companion_ages: AgeRange { min_months: 2, max_months: 99 },
  }
}

pub fn unusual_nanny(ranked_families: Ranking) -> Nanny {
  Nanny {
    ..nanny(ranked_families),
    available: every_day("00:00", "24:00"),
    ages: AgeRange { min_months: 2, max_months: 99 },
    min_weekly_pay: 1234.56,
    avoids_pets: Pet.all,
  }
}
