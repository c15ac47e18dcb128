// Makes a person from one user's rows.
import ../rules/people { Activity, Days, FirstWeek, Person }
import ./rows { Event, Joining, Row, are_same_rows, week_of, weekday_of }

// None of the rows is from before the joining.
pub fn person_from(joining: Joining, rows: [Row]) -> Person {
  claim is_person_of(result, joining, rows)

  Person {
    plan: joining.plan,
    first_week: first_week_from(rows, week_of(joining.day)),
    weekday_joined: weekday_of(joining.day),
    later_weeks: later_weeks_from(rows, week_of(joining.day)),
  }
}

fn first_week_from(rows: [Row], week: Int) -> FirstWeek {
  claim result == furthest_step(rows, week)

  if rows.any(row => row.event == :invited and week_of(row.day) == week) { return :invited }
  if rows.any(row => row.event == :imported and week_of(row.day) == week) { return :imported }
  if rows.any(row => row.event == :wrote and week_of(row.day) == week) { return :wrote }
  :browsed
}

fn later_weeks_from(rows: [Row], week_joined: Int) -> List<Activity> {
  claim are_later_weeks_of(result, rows, week_joined)

  var weeks = List<Activity>()
  for at, row in rows {
    invariant are_later_weeks_of(weeks, rows[..at], week_joined)

    age = week_of(row.day) - week_joined
    if age < 1 { continue }
    if age > weeks.size { weeks.grow_by(age - weeks.size, Activity {}) }
    edit week = weeks[age - 1]
    weekday = weekday_of(row.day)
    week.opened = with_day(week.opened, weekday)
    if row.event == :wrote { week.wrote = with_day(week.wrote, weekday) }
    if row.event == :shared { week.shared = with_day(week.shared, weekday) }
  }

  weeks
}

fn with_day(days: Days, weekday: Int) -> Days {
  require 0 <= weekday < 7
  claim every other in 0..8 {
    is_marked(result, other) == (other == weekday or is_marked(days, other))
  }

  days | u8(1 << weekday)
}

spec fn is_marked(days: Days, weekday: Int) -> Bool {
  0 <= weekday < 8 and ((days >> weekday) & 1) == 1
}

pub spec fn is_person_of(person: Person, joining: Joining, rows: [Row]) -> Bool {
  opaque
  person.plan == joining.plan
    and person.weekday_joined == weekday_of(joining.day)
    and person.first_week == furthest_step(rows, week_of(joining.day))
    and are_later_weeks_of(person.later_weeks, rows, week_of(joining.day))
}

pub spec fn furthest_step(rows: [Row], week: Int) -> FirstWeek {
  if has_in_week(rows, :invited, week) { return :invited }
  if has_in_week(rows, :imported, week) { return :imported }
  if has_in_week(rows, :wrote, week) { :wrote } else { :browsed }
}

spec fn has_in_week(rows: [Row], event: Event, week: Int) -> Bool {
  any row in rows { row.event == event and week_of(row.day) == week }
}

// The weeks run to that of the last row, and a day is marked exactly when a row says so.
pub spec fn are_later_weeks_of(weeks: [Activity], rows: [Row], week_joined: Int) -> Bool {
  (every row in rows { week_of(row.day) <= week_joined + weeks.size })
    and (weeks.size == 0 or any row in rows { week_of(row.day) == week_joined + weeks.size })
    and every index, activity in weeks {
      every weekday in 0..8 {
        week = week_joined + 1 + index
        is_marked(activity.opened, weekday) == has_on_day(rows, none, week, weekday)
          and is_marked(activity.wrote, weekday) == has_on_day(rows, :wrote, week, weekday)
          and is_marked(activity.shared, weekday) == has_on_day(rows, :shared, week, weekday)
      }
    }
}

// With no event named, any row will do.
spec fn has_on_day(rows: [Row], event: Event?, week: Int, weekday: Int) -> Bool {
  any row in rows {
    (event is none or event == row.event)
      and week_of(row.day) == week
      and weekday_of(row.day) == weekday
  }
}

pub proof fn same_rows_make_the_same_person(
  one: Person,
  other: Person,
  joining: Joining,
  rows: [Row],
  other_rows: [Row],
) {
  require is_person_of(one, joining, rows) and is_person_of(other, joining, other_rows)
  require are_same_rows(rows, other_rows)
  claim identical(one, other)

  prove one.later_weeks.size == other.later_weeks.size
  prove every index, week in one.later_weeks { week == other.later_weeks[index] } by {
    same_marks_make_the_same_days(week.opened, other.later_weeks[index].opened)
    same_marks_make_the_same_days(week.wrote, other.later_weeks[index].wrote)
    same_marks_make_the_same_days(week.shared, other.later_weeks[index].shared)
  }
}

proof fn same_marks_make_the_same_days(one: Days, other: Days) {
  require every weekday in 0..8 { is_marked(one, weekday) == is_marked(other, weekday) }
  claim one == other
}
