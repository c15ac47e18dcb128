// Turns a log's rows into a history, or says why they don't make one.
import time { DayNumber }
import ../rules/history { History }
import ../rules/people { Cohort, Plan }
import ./person { person_from }
import ./rows { ActivityLog, Row, monday_of, week_of }

pub const most_cohorts = 53

pub type BadDates = nobody_joined | empty_week(monday: DayNumber) | too_many_cohorts(Int)

// How many rows were left out for each reason.
pub data LeftOut { on_latest_date: Int, never_joined: Int, before_joining: Int }

pub data Digest { history: History, left_out: LeftOut }

type Fate = counted | on_latest_date | never_joined | before_joining

pub fn digest(log: ActivityLog) -> Digest {
  latest = log.rows.map(row => row.day).max() else fail BadDates.nobody_joined
  earliest = log.joinings.map((_, joining) => joining.day).min() else fail BadDates.nobody_joined
  if earliest == latest { fail BadDates.nobody_joined }

  first_week = week_of(earliest)
  weeks_with_rows = Set.of(log.rows.map(row => week_of(row.day)))
  for week in first_week..week_of(latest) {
    if not weeks_with_rows.has(week) { fail BadDates.empty_week(monday_of(week)) }
  }

  // The latest date isn't one of these, since an export usually stops partway through it.
  first_monday = monday_of(first_week)
  days = latest - first_monday
  weeks = days.ceil_div(7)
  if weeks > most_cohorts { fail BadDates.too_many_cohorts(weeks) }

  cohorts = cohorts_of(log, latest, first_week, weeks)
  Digest {
    history: History { first_monday, days, plans: plans_in(cohorts), cohorts },
    left_out: count_left_out(log, latest),
  }
}

fn fate_of(row: Row, log: ActivityLog, latest: DayNumber) -> Fate {
  if row.day == latest { return :on_latest_date }
  joining = log.joinings.get(row.user) else return :never_joined
  if row.day < joining.day { :before_joining } else { :counted }
}

fn count_left_out(log: ActivityLog, latest: DayNumber) -> LeftOut {
  fates = log.rows.map(row => fate_of(row, log, latest))
  LeftOut {
    on_latest_date: fates.count(fate => fate == :on_latest_date),
    never_joined: fates.count(fate => fate == :never_joined),
    before_joining: fates.count(fate => fate == :before_joining),
  }
}

// People and plans are sorted, so that a history keeps no trace of the order of the rows.
fn cohorts_of(log: ActivityLog, latest: DayNumber, first_week: Int, weeks: Int) -> List<Cohort> {
  by_user = log.rows.filter(row => fate_of(row, log, latest) == :counted).group_by(row => row.user)
  var cohorts = List.filled(weeks, Cohort())
  for user in by_user.keys().sorted() {
    joining = log.joinings[user]
    cohorts[week_of(joining.day) - first_week].push(person_from(joining, by_user[user]))
  }

  cohorts
}

fn plans_in(cohorts: [Cohort]) -> List<Plan> {
  Set.of(cohorts.flat_map(cohort => cohort.map(person => person.plan))).into_list().sorted()
}
