// The rows of an analyst's own activity log.
import time { DayNumber }
import ../rules/people { Plan }

pub const most_plans = 6

pub type Event = joined(Plan) | wrote | imported | invited | shared | other

pub data Row { user: Text, day: DayNumber, event: Event }

pub data Joining { day: DayNumber, plan: Plan }

pub type BadJoining = no_plan | too_many_plans | another_date | another_plan

pub type ActivityLog {
  pub readonly rows: List<Row> = [],
  pub readonly joinings: Map<Text, Joining> = Map(),
  plans: Set<Plan> = Set(),
}

pub fn ActivityLog.new() -> ActivityLog { ActivityLog {} }

pub fn ActivityLog.add(edit self, take row: Row) {
  if row.event is :joined(plan) {
    if plan.is_empty() { fail BadJoining.no_plan }
    if @plans.size == most_plans and not @plans.has(plan) { fail BadJoining.too_many_plans }
    if @joinings.get(row.user) is some(earlier) {
      if earlier.day != row.day { fail BadJoining.another_date }
      if earlier.plan != plan { fail BadJoining.another_plan }
    }

    @plans.add(plan)
    @joinings[row.user] = Joining { day: row.day, plan }
  }

  @rows.push(row)
}

// Day 0 is Thursday, January 1, 1970, and week 0 begins on the Monday before it.
pub fn week_of(day: DayNumber) -> Int { (day + 3).floor_div(7) }

// Monday is 0.
pub fn weekday_of(day: DayNumber) -> Int { (day + 3).floor_mod(7) }

pub fn monday_of(week: Int) -> Int { 7 * week - 3 }
