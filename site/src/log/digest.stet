// Turns a log's rows into a history, or says why they don't make one.
import time { DayNumber }
import ../rules/audience { Audience }
import ../rules/first_month { FirstMonths }
import ../rules/grid { Spot }
import ../rules/history { History }
import ../rules/people { Cohort, Person, Plan, Returning }
import ../rules/triangle { Triangle }
import ./person { is_person_of, person_from, same_rows_make_the_same_person }
import ./rows { ActivityLog, Joining, Row, are_same_rows, monday_of, week_of, weekday_of }

pub const most_cohorts = 53

pub type BadDates = nobody_joined | empty_week(monday: DayNumber) | too_many_cohorts(Int)

// How many rows were left out for each reason.
pub data LeftOut { on_latest_date: Int, never_joined: Int, before_joining: Int }

pub data Digest { history: History, left_out: LeftOut }

data Member { user: Text, week_joined: Int, person: Person }

type Fate = counted | on_latest_date | never_joined | before_joining

pub fn digest(log: ActivityLog) -> Digest {
  claim succeeds == have_good_dates(log.rows)

  // The history begins on a Monday, and ends the day before the latest date.
  claim if succeeds {
    end = result.history.first_monday + result.history.days
    (result.history.first_monday + 3) % 7 == 0
      and (any row in log.rows { row.day == end })
      and every row in log.rows { row.day <= end }
  }

  // It has from 1 to 53 cohorts, and no week without rows, which would pass for everyone leaving.
  claim if succeeds {
    1 <= result.history.cohorts.size <= 53
      and result.history.cohorts.size == (result.history.days + 6) / 7
      and every week in 0..result.history.cohorts.size {
        any row in log.rows {
          week_of(row.day) == week_of(result.history.first_monday) + week
        }
      }
  }

  // The first cohort is the week of the earliest joining, and each has just those who joined in it.
  claim if succeeds { begins_at_first_joining(result.history, log) }
  claim if succeeds {
    end = result.history.first_monday + result.history.days
    members_of(log, end) returns _
      and are_cohorts_of(
        result.history.cohorts,
        members_of(log, end),
        week_of(result.history.first_monday),
      )
      and result.history.plans == plans_in(result.history.cohorts)
  }

  latest = log.rows.map(row => row.day).max() else fail BadDates.nobody_joined
  earliest = earliest_joining(log) else fail BadDates.nobody_joined
  if earliest == latest { fail BadDates.nobody_joined }

  first_week = week_of(earliest)
  refuse_empty_weeks(log.rows, first_week, week_of(latest))

  // The latest date isn't one of these, since an export usually stops partway through it.
  first_monday = monday_of(first_week)
  days = latest - first_monday
  weeks = days.ceil_div(7)
  if weeks > most_cohorts { fail BadDates.too_many_cohorts(weeks) }

  cohorts = cohorts_of(members_of(log, latest), first_week, weeks)
  Digest {
    history: History { first_monday, days, plans: plans_in(cohorts), cohorts },
    left_out: count_left_out(log, latest),
  }
}

fn earliest_joining(log: ActivityLog) -> DayNumber? {
  claim every row in log.rows {
    if row.event is :joined(_) { result is some(day) and day <= row.day }
  }

  claim if result is some(day) {
    any row in log.rows { row.event is :joined(_) and row.day == day }
  }

  log.joinings.map((_, joining) => joining.day).min()
}

fn refuse_empty_weeks(rows: [Row], first: Int, last: Int) {
  claim succeeds == every week in first..last + 1 {
    any row in rows { week_of(row.day) == week }
  }

  weeks_with_rows = Set.of(rows.map(row => week_of(row.day)))
  for week in first..last + 1 {
    if not weeks_with_rows.has(week) { fail BadDates.empty_week(monday_of(week)) }
  }
}

fn fate_of(row: Row, log: ActivityLog, latest: DayNumber) -> Fate {
  if row.day == latest { return :on_latest_date }
  joining = log.joinings.get(row.user) else return :never_joined
  if row.day < joining.day { :before_joining } else { :counted }
}

fn count_left_out(log: ActivityLog, latest: DayNumber) -> LeftOut {
  fates = log.rows.map(row => fate_of(row, log, latest))
  LeftOut {
    on_latest_date: fates.count(fate => fate == :on_latest_date),
    never_joined: fates.count(fate => fate == :never_joined),
    before_joining: fates.count(fate => fate == :before_joining),
  }
}

// They're sorted, so that a history keeps no trace of the order of the rows.
fn members_of(log: ActivityLog, latest: DayNumber) -> List<Member> {
  proved require every row in log.rows { row.day <= latest }
  claim are_members_of(result, log, latest)

  by_user = log.rows.filter(row => fate_of(row, log, latest) == :counted).group_by(row => row.user)
  prove every user, joining in log.joinings { by_user.has(user) == (joining.day != latest) }
  prove every user, rows in by_user {
    log.joinings.get(user) is some(joining) and rows == counted_rows(log, user, joining, latest)
  } by {
    fates_keep_the_counted_rows(log.rows, log, user, log.joinings[user], latest)
  }

  users = by_user.keys().sorted()
  prove users.strictly_sorted((one, other) => one < other)
  members = users.map(user => member_from(user, log.joinings[user], by_user[user]))
  prove members.map(member => member.user) == users
  members
}

fn member_from(user: Str, joining: Joining, rows: [Row]) -> Member {
  claim result.user == user and result.week_joined == week_of(joining.day)
  claim is_person_of(result.person, joining, rows)

  Member { user, week_joined: week_of(joining.day), person: person_from(joining, rows) }
}

fn cohorts_of(members: [Member], first_week: Int, weeks: Int) -> List<Cohort> {
  claim are_cohorts_of(result, members, first_week) and result.size == weeks

  var cohorts = List.filled(weeks, Cohort())
  for member in members { cohorts[member.week_joined - first_week].push(member.person) }

  cohorts
}

fn plans_in(cohorts: [Cohort]) -> List<Plan> {
  Set.of(cohorts.flat_map(cohort => cohort.map(person => person.plan))).into_list().sorted()
}

// The earliest joining is before the latest date, with rows in each week between, and 53 at most.
pub spec fn have_good_dates(rows: [Row]) -> Bool {
  any first in rows {
    any last in rows {
      first.event is :joined(_)
        and (every row in rows {
          row.day <= last.day and (row.event is not :joined(_) or row.day >= first.day)
        })
        and first.day < last.day <= first.day - weekday_of(first.day) + 53 * 7
        and every week in week_of(first.day)..week_of(last.day) + 1 {
          any row in rows { week_of(row.day) == week }
        }
    }
  }
}

spec fn begins_at_first_joining(history: History, log: ActivityLog) -> Bool {
  (every row in log.rows {
    row.event is not :joined(_) or row.day >= history.first_monday
  })
    and any row in log.rows {
      row.event is :joined(_) and row.day < history.first_monday + 7
    }
}

spec fn counted_rows(log: ActivityLog, user: Text, joining: Joining, latest: Int) -> [Row] {
  log.rows.filter(row => row.user == user and joining.day <= row.day and row.day != latest)
}

proof fn fates_keep_the_counted_rows(
  rows: [Row],
  log: ActivityLog,
  user: Text,
  joining: Joining,
  latest: DayNumber,
) {
  require log.joinings.get(user) == joining
  claim rows.filter(row => fate_of(row, log, latest) == :counted).filter(row => row.user == user)
    == rows.filter(row => row.user == user and joining.day <= row.day and row.day != latest)

  if rows.size > 0 {
    fates_keep_the_counted_rows(rows[..rows.size - 1], log, user, joining, latest)
  }
}

// Everyone who joined, but for those who did on the latest date, is here once, with their own rows.
spec fn are_members_of(members: [Member], log: ActivityLog, latest: Int) -> Bool {
  users = members.map(member => member.user)
  users.strictly_sorted((one, other) => one < other)
    and (every user, joining in log.joinings { users.has(user) == (joining.day != latest) })
    and every member in members {
      log.joinings.get(member.user) is some(joining)
        and member.week_joined == week_of(joining.day)
        and is_person_of(member.person, joining, counted_rows(log, member.user, joining, latest))
    }
}

spec fn are_cohorts_of(cohorts: [Cohort], members: [Member], first_week: Int) -> Bool {
  (every member in members { 0 <= member.week_joined - first_week < cohorts.size })
    and every index, cohort in cohorts {
      cohort == members
        .filter(member => member.week_joined == first_week + index)
        .map(member => member.person)
    }
}

proof fn same_rows_make_the_same_members(
  members: [Member],
  others: [Member],
  log: ActivityLog,
  other_log: ActivityLog,
  latest: Int,
) {
  require are_same_rows(log.rows, other_log.rows)
  require are_members_of(members, log, latest) and are_members_of(others, other_log, latest)
  claim identical(members, others)

  prove every user: Text { log.joinings.get(user) == other_log.joinings.get(user) }

  same_members_sorted(
    members.map(member => member.user),
    others.map(member => member.user),
    (one, other) => one < other,
  )
  prove every index, member in members { identical(member, others[index]) } by {
    spec joining = log.joinings[member.user]
    prove member.user == others[index].user
    same_rows_make_the_same_person(
      member.person,
      others[index].person,
      joining,
      counted_rows(log, member.user, joining, latest),
      counted_rows(other_log, member.user, joining, latest),
    )
  }
}

pub proof fn order_and_repeats_refuse_nothing(rows: [Row], other_rows: [Row]) {
  require are_same_rows(rows, other_rows) and have_good_dates(rows)
  claim have_good_dates(other_rows)
}

// Every count of people, rate and finding is worked out from the history alone.
pub proof fn order_and_repeats_change_nothing(log: ActivityLog, other_log: ActivityLog) {
  require are_same_rows(log.rows, other_log.rows)
  require digest(log) returns _ and digest(other_log) returns _

  spec one = digest(log).history
  spec other = digest(other_log).history
  claim identical(one, other)

  prove one.first_monday == other.first_monday and one.days == other.days
  spec latest = one.first_monday + one.days
  same_rows_make_the_same_members(
    members_of(log, latest),
    members_of(other_log, latest),
    log,
    other_log,
    latest,
  )
}

// This holds on the log's last day, and on any that the date is wound back to.
pub proof fn a_rate_needs_a_later_date(
  log: ActivityLog,
  days: Size,
  audience: Audience,
  returning: Returning,
  spot: Spot,
) {
  claim if digest(log) returns digested {
    history = digested.history
    if days <= history.days
        and Triangle(audience.among(history.cohorts), returning, days).at(spot) is not none {
      sunday = history.first_monday + 7 * (spot.cohort + spot.age) + 6
      any row in log.rows { row.day > sunday }
    }
  }
}

pub proof fn a_month_needs_a_later_date(
  log: ActivityLog,
  days: Size,
  audience: Audience,
  returning: Returning,
  cohort: Int,
) {
  claim if digest(log) returns digested {
    history = digested.history
    if days <= history.days
        and FirstMonths(audience.among(history.cohorts), returning, days).at(cohort) is not none {
      sunday = history.first_monday + 7 * (cohort + 4) + 6
      any row in log.rows { row.day > sunday }
    }
  }
}
