// What families and nannies submit. The sizes are quotas, far above what anyone should need.
import json { Json }
import ./week { Hours }
import ./workable

pub type Money = Decimal(2)
pub type HourlyRate = Money where 0 < it <= 100_000
pub type WeeklyAmount = Money where 0 <= it <= 100_000_000

pub const max_ranking_size = 20

// The ids of other parties, from the first choice to the last.
pub type Ranking = List<Text>
  where it.size <= max_ranking_size and Set.of(it).size == it.size,
    "must have at most 20 ids, with none twice"

pub type Months = Int where 0 <= it <= 216

// A child younger than this counts toward a nanny's limit on infants.
pub const infant_months = 24

pub data AgeRange { min_months: Months = 0, max_months: Months = 216 }
  where min_months <= max_months, "min_months can't be over max_months"

pub type Pet = dog | cat | bird | rodent | reptile | other
pub type Pets = List<Pet> where it.size <= 20

// Where a family's children may be cared for.
pub type Hosting = host_only | guest_only | either

pub data Child { age_months: Months, hours: Hours }
pub type Children = List<Child> where 1 <= it.size <= 6, "must have 1 to 6 children"

// The pets have no default, since leaving one out by mistake could hurt someone with an allergy.
pub data Family {
  ranked_nannies: Ranking,
  ranked_families: Ranking,
  children: Children,
  weekly_budget: WeeklyAmount,
  hosting: Hosting,
  pets: Pets,
  avoids_pets: Pets = [],
  companion_ages: AgeRange = AgeRange {},  // for the other family's children
}

pub type ChildLimit = Int where 0 <= it <= 12
pub type DailyHours = Int where 1 <= it <= 24
pub type WeeklyHours = Int where 1 <= it <= 168

pub data Nanny {
  ranked_families: Ranking,
  available: Hours,
  max_daily_hours: DailyHours,
  max_weekly_hours: WeeklyHours,
  max_children: ChildLimit,  // at any one time
  max_infants: ChildLimit,   // likewise
  ages: AgeRange = AgeRange {},
  solo_rate: HourlyRate,    // while she has one family's children
  shared_rate: HourlyRate,  // in total, while she has both families' children
  min_weekly_pay: WeeklyAmount = 0,
  avoids_pets: Pets = [],
}

pub type Role = family | nanny

pub type Submission = family(Family) | nanny(Nanny)
pub Submission is Json { tag = :member("role") }
pub Family is Json
pub Nanny is Json

pub fn Submission.role(self) -> Role {
  match self {
    :family(_) => :family
    :nanny(_) => :nanny
  }
}

pub fn AgeRange.includes(self, child: Child) -> Bool {
  @min_months <= child.age_months <= @max_months
}

pub fn Family.children_at(self, slot: Int) -> Int {
  claim result == workable.children_at(self, slot)

  @children.count(child => week.covers(child.hours, slot))
}

pub fn Family.infants_at(self, slot: Int) -> Int {
  claim result == workable.infants_at(self, slot)

  @children.count(child => child.age_months < infant_months and week.covers(child.hours, slot))
}

pub fn Submission.ranking_of(self, role: Role) -> [Text] {
  match (self, role) {
    (:family(family), :family) => family.ranked_families
    (:family(family), :nanny) => family.ranked_nannies
    (:nanny(nanny), :family) => nanny.ranked_families
    (:nanny(_), :nanny) => []
  }
}

pub fn Family.has_listed(self, nanny_id: Str, family_id: Str) -> Bool {
  @ranked_nannies.has(nanny_id) and @ranked_families.has(family_id)
}

pub fn Nanny.has_listed(self, first_id: Str, second_id: Str) -> Bool {
  @ranked_families.has(first_id) and @ranked_families.has(second_id)
}
