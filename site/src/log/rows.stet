// The rows of an analyst's own activity log.
import time { DayNumber }
import ../rules/people { Plan }

pub const most_plans = 6

pub type Event = joined(Plan) | wrote | imported | invited | shared | other

pub data Row { user: Text, day: DayNumber, event: Event }

// Each has every row of the other, in any order and any number of times.
pub spec fn are_same_rows(one: [Row], other: [Row]) -> Bool {
  (every row in one { other.has(row) }) and every row in other { one.has(row) }
}

pub data Joining { day: DayNumber, plan: Plan }

pub type BadJoining = no_plan | too_many_plans | another_date | another_plan

pub type ActivityLog {
  pub readonly rows: List<Row> = [],
  pub readonly joinings: Map<Text, Joining> = Map(),
  plans: Set<Plan> = Set(),
}
  // The joinings are just those in the rows, so each user's all have one date and one plan.
  claim every row in @rows {
    if row.event is :joined(plan) { @joinings.get(row.user) == Joining { day: row.day, plan } }
  }
  claim every user, joining in @joinings {
    @rows.has(Row { user, day: joining.day, event: :joined(joining.plan) })
  }

pub fn ActivityLog.new() -> ActivityLog { ActivityLog {} }

pub fn ActivityLog.add(edit self, take row: Row) {
  claim if fails { identical(self, old self) } else { @rows == old @rows + [old row] }

  if row.event is :joined(plan) {
    if plan.is_empty() { fail BadJoining.no_plan }
    if @plans.size == most_plans and not @plans.has(plan) { fail BadJoining.too_many_plans }
    if @joinings.get(row.user) is some(earlier) {
      if earlier.day != row.day { fail BadJoining.another_date }
      if earlier.plan != plan { fail BadJoining.another_plan }
    }

    @plans.add(plan)
    @joinings[row.user] = Joining { day: row.day, plan }
  }

  @rows.push(row)
}

// Day 0 is Thursday, January 1, 1970, and week 0 begins on the Monday before it.
pub fn week_of(day: DayNumber) -> Int {
  claim 7 * result - 3 <= day < 7 * result + 4

  (day + 3).floor_div(7)
}

// Monday is 0.
pub fn weekday_of(day: DayNumber) -> Int {
  claim day == 7 * week_of(day) - 3 + result

  (day + 3).floor_mod(7)
}

pub fn monday_of(week: Int) -> Int { 7 * week - 3 }
