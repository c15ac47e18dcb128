// Makes a person from one user's rows.
import ../rules/people { Activity, FirstWeek, Person }
import ./rows { Joining, Row, week_of, weekday_of }

// None of the rows is from before the joining.
pub fn person_from(joining: Joining, rows: [Row]) -> Person {
  Person {
    plan: joining.plan,
    first_week: first_week_from(rows, week_of(joining.day)),
    weekday_joined: weekday_of(joining.day),
    later_weeks: later_weeks_from(rows, week_of(joining.day)),
  }
}

fn first_week_from(rows: [Row], week: Int) -> FirstWeek {
  if rows.any(row => row.event == :invited and week_of(row.day) == week) { return :invited }
  if rows.any(row => row.event == :imported and week_of(row.day) == week) { return :imported }
  if rows.any(row => row.event == :wrote and week_of(row.day) == week) { return :wrote }
  :browsed
}

fn later_weeks_from(rows: [Row], week_joined: Int) -> List<Activity> {
  var weeks = List<Activity>()
  for row in rows {
    age = week_of(row.day) - week_joined
    if age < 1 { continue }
    if age > weeks.size { weeks.grow_by(age - weeks.size, Activity {}) }
    edit week = weeks[age - 1]
    day = u8(1 << weekday_of(row.day))
    week.opened |= day
    if row.event == :wrote { week.wrote |= day }
    if row.event == :shared { week.shared |= day }
  }

  weeks
}
