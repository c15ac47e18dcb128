// Draws what happens to an app's calendar weeks, and expects the findings to say just that.
import random
import ./dips { Findings, diagnose }
import ./fixtures { triangle_of, week }
import ./trend { Trend }
import ./triangle { Triangle }

type Weeks = Int where 10 <= it <= 22
type Pick = Int where 0 <= it <= 100
type Curve = level | fading

// Half of each cohort returns, or fewer as it ages, and then `percent(week)` of those.
fn plotted(weeks: Int, curve: Curve, percent: fn(Int) -> Int, drift: F64 = 1.0) -> Triangle {
  triangle_of(weeks, 600, spot => {
    kept = if curve == :level { 1.0 } else { F64(spot.age).pow(-0.3) }
    share = kept * drift.pow(F64(spot.cohort)) * F64(percent(spot.week())) / 100.0
    (300.0 * share).round().to_int() else panic("that's a count")
  })
}

fn expect_only_weeks(findings: Findings, first: Int, end: Int) {
  expect findings.dips.map(dip => dip.line)
    == List.filled_by(end - first, index => week(first + index))
  expect findings.strays == []
}

test "an outage of any length is blamed whole, and is never a change in the users" (
  weeks: Weeks,
  curve: Curve,
  start: Pick,
  length: Pick,
  kept: Pick,
) {
  set_time_limit(120s)
  first = 4 + start % (weeks - 4)
  end = first + 1 + length % (weeks - first)
  triangle = plotted(weeks, curve, index => if first <= index < end { kept * 3 / 5 } else { 100 })
  findings = diagnose(triangle)
  expect_only_weeks(findings, first, end)
  for age in [1, 2, 4, 8] {
    expect Trend(triangle, age, findings).answer() is :no_clear_change | :too_early
  }
}

test "good weeks are never a dip, and don't hide one" (
  weeks: Weeks,
  curve: Curve,
  start: Pick,
  length: Pick,
  boost: Pick,
  bad: Pick,
) {
  set_time_limit(120s)
  first = 2 + start % (weeks - 2)
  end = first + 1 + length % 3
  percent = 150 + boost / 2
  expect_only_weeks(
    diagnose(plotted(weeks, curve, index => if first <= index < end { percent } else { 100 })),
    0,
    0,
  )

  // Nothing shows what age did during three good weeks this early. README.md gives that as a limit.
  if curve == :fading and first < 5 and end - first == 3 { return }

  bad_week = 5 + bad % (weeks - 5)
  triangle = plotted(weeks, curve, index => {
    if index == bad_week { 40 } else if first <= index < end { percent } else { 100 }
  })

  expect_only_weeks(diagnose(triangle), bad_week, bad_week + 1)
}

// What age does to the rates of cohorts that are all alike, in returns per 1,000 people.
type Aging = level | settling | steep | rising

fn per_thousand(aging: Aging, age: Int) -> Int {
  by_age = match aging {
    :level => [300, 300, 300, 300, 300]
    :settling => [400, 300, 250, 220, 200]
    :steep => [400, 240, 180, 150, 130]
    :rising => [200, 300, 330, 300, 280]
  }

  by_age[min(age, 5) - 1]
}

fn alike(weeks: Int, aging: Aging, percent: fn(Int) -> Int) -> Triangle {
  triangle_of(weeks, 1000, spot => per_thousand(aging, spot.age) * percent(spot.week()) / 100)
}

fn blamed_weeks(triangle: Triangle) -> List<Int> {
  diagnose(triangle).dips.filter(dip => dip.line.axis == :week).map(dip => dip.line.index)
}

test "two good weeks, however mild or early, get no week blamed and don't hide an outage" (
  weeks: Weeks,
  aging: Aging,
  one: (Pick, Pick),
  other: (Pick, Pick),
  start: Pick,
  length: Pick,
) {
  set_time_limit(120s)
  var percents = List.filled(weeks + 1, 100)  // The last hasn't finished.
  percents[3 + one.0 % 4] = 110 + one.1 % 30
  percents[3 + other.0 % (weeks - 3)] = 110 + other.1
  expect blamed_weeks(alike(weeks, aging, index => percents[index])) == []

  // An outage can be missed if rates rise with age, or just after early good weeks. README.md gives
  // both as limits.
  if aging == :rising { return }

  first = 9 + start % (weeks - 9)
  outage = List.filled_by(1 + length % (weeks - first), index => first + index)
  for index in outage { percents[index] = 40 }
  expect blamed_weeks(alike(weeks, aging, index => percents[index])) == outage
}

test "nor do more in a row, unless they outnumber the weeks before them" (
  weeks: Weeks,
  aging: Aging,
  start: Pick,
  length: Pick,
  boost: Pick,
) {
  set_time_limit(120s)
  first = 3 + start % (weeks - 4)
  end = first + 1 + length % (first - 1)
  percent = 110 + boost / 2
  triangle = alike(weeks, aging, index => if first <= index < end { percent } else { 100 })
  expect blamed_weeks(triangle) == []
}

test "nor do two where nobody joins in some weeks" (
  weeks: Weeks,
  aging: Aging,
  one: (Pick, Pick),
  other: (Pick, Pick),
  period: Pick,
  gaps: List<Pick>,
) {
  set_time_limit(120s)
  var percents = List.filled(weeks + 1, 100)
  percents[3 + one.0 % 4] = 110 + one.1 % 40
  percents[3 + other.0 % (weeks - 3)] = 110 + other.1
  empty = List.filled_by(weeks, cohort => cohort).filter(cohort => cohort % (1 + period % 3) != 0)
    + gaps.map(gap => 1 + gap % weeks)
  expect blamed_weeks(alike(weeks, aging, index => percents[index]).emptied(empty)) == []
}

test "nor do two where people join every other week" {
  triangle =
    alike(20, :settling, index => if index == 4 { 150 } else if index == 5 { 135 } else { 100 })
  expect blamed_weeks(triangle.emptied(List.filled_by(10, index => 2 * index + 1))) == []
}

test "a good week gets no week blamed when there's chance in the returns" {
  set_time_limit(120s)
  (good, percent) = (each(3..=6), each(120, 130, 140))
  var rng = random.new(good * percent)
  for _ in 0..5 {
    triangle = triangle_of(14, 500, spot => {
      boost = if spot.week() == good { percent } else { 100 }
      chance = F64(per_thousand(:settling, spot.age) * boost) / 100_000.0
      List.filled_by(500, _ => rng.chance(chance)).count(has_returned => has_returned)
    })

    expect blamed_weeks(triangle) == []
  }
}

test "two good weeks leave no cell unattributed, on any date of a young log" {
  set_time_limit(120s)
  (aging, one) = (each(Aging.level, :settling, :steep), each(3..7))
  other = each(one + 1..8)
  for first in [115, 130, 250] {
    for second in [120, 150, 250] {
      for weeks in other + 1..10 {
        triangle = alike(weeks, aging, index => if index == one {
          first
        } else if index == other {
          second
        } else {
          100
        })

        expect diagnose(triangle).strays == []
      }
    }
  }
}

test "a mailing every few weeks doesn't make dips of the weeks between" {
  (curve, period) = (each(Curve.all), each(3, 4, 5))
  offset = each(0..period)
  triangle = plotted(20, curve, index => if index % period == offset { 180 } else { 100 })
  expect_only_weeks(diagnose(triangle), 0, 0)
}

test "a steady fall from cohort to cohort is never a dip, and doesn't hide one" (
  weeks: Weeks,
  curve: Curve,
  fall: Pick,
  bad: Pick,
) {
  set_time_limit(120s)
  drift = 1.0 - F64(fall) / 600.0
  expect_only_weeks(diagnose(plotted(weeks, curve, _ => 100, drift: drift)), 0, 0)

  bad_week = 5 + bad % (weeks - 5)
  triangle = plotted(weeks, curve, index => if index == bad_week { 30 } else { 100 }, drift: drift)
  expect_only_weeks(diagnose(triangle), bad_week, bad_week + 1)
}
