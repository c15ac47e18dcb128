// Draws what happens to an app's calendar weeks, and expects the findings to say just that.
import random
import ./curves { Curve }
import ./dips { diagnose }
import ./evidence { Evidence }
import ./fixtures { triangle_of }
import ./grid { Line }
import ./trend { Trend }
import ./triangle { Triangle }

type Weeks = Int where 10 <= it <= 22
type Pick = Int where 0 <= it <= 100

// Tests that expect an exact report keep to these. README.md's known limits say what can be missed
// on others, such as an outage where rates rise with age.
type GentleCurve = Curve where it is :half | :fading

// Each calendar week has `percent(week)` of the curve's returns, and each cohort has `drift` times
// as many as the one before.
fn plotted(weeks: Int, curve: Curve, percent: fn(Int) -> Int, drift: F64 = 1.0) -> Triangle {
  triangle_of(weeks, curve.people, spot => {
    returns = curve.returns_at(spot.age, percent(spot.week())) * drift.pow(F64(spot.cohort))
    returns.round().to_int() else panic("that's a count")
  })
}

// Everything that the page would report, with the blamed calendar weeks by their numbers.
data Report { weeks: List<Int> = [], other_lines: List<Line> = [], strays: List<Evidence> = [] }

fn report(triangle: Triangle) -> Report {
  findings = diagnose(triangle)
  lines = findings.dips.map(dip => dip.line)
  Report {
    weeks: lines.filter(line => line.axis == :week).map(line => line.index),
    other_lines: lines.filter(line => line.axis != :week),
    strays: findings.strays,
  }
}

test "an outage of any length is blamed whole, and is never a change in the users" (
  weeks: Weeks,
  curve: GentleCurve,
  start: Pick,
  length: Pick,
  kept: Pick,
) {
  set_time_limit(120s)
  first = 4 + start % (weeks - 4)
  end = first + 1 + length % (weeks - first)
  triangle = plotted(weeks, curve, index => if first <= index < end { kept * 3 / 5 } else { 100 })
  expect report(triangle) == Report { weeks: List.filled_by(end - first, index => first + index) }
  findings = diagnose(triangle)
  for age in [1, 2, 4, 8] {
    expect Trend(triangle, age, findings).answer() is :no_clear_change | :too_early
  }
}

test "good weeks are never a dip, and don't hide one" (
  weeks: Weeks,
  curve: GentleCurve,
  start: Pick,
  length: Pick,
  boost: Pick,
  bad: Pick,
) {
  set_time_limit(120s)
  first = 2 + start % (weeks - 2)
  end = first + 1 + length % 3
  percent = 150 + boost / 2
  healthy = plotted(weeks, curve, index => if first <= index < end { percent } else { 100 })
  expect report(healthy) == Report {}

  // Nothing shows what age did during three good weeks this early. README.md gives that as a limit.
  if curve == :fading and first < 5 and end - first == 3 { return }

  bad_week = 5 + bad % (weeks - 5)
  triangle = plotted(weeks, curve, index => {
    if index == bad_week { 40 } else if first <= index < end { percent } else { 100 }
  })

  expect report(triangle) == Report { weeks: [bad_week] }
}

test "two good weeks, however mild or early, get no week blamed and don't hide an outage" (
  weeks: Weeks,
  curve: Curve,
  one: (Pick, Pick),
  other: (Pick, Pick),
  start: Pick,
  length: Pick,
) {
  set_time_limit(120s)
  var percents = List.filled(weeks + 1, 100)  // The last hasn't finished.
  percents[3 + one.0 % 4] = 110 + one.1 % 30
  percents[3 + other.0 % (weeks - 3)] = 110 + other.1
  expect report(plotted(weeks, curve, index => percents[index])).weeks == []

  // An outage can be missed if rates rise with age, or just after early good weeks. README.md gives
  // both as limits.
  if curve == :rising { return }

  first = 9 + start % (weeks - 9)
  outage = List.filled_by(1 + length % (weeks - first), index => first + index)
  for index in outage { percents[index] = 40 }
  expect report(plotted(weeks, curve, index => percents[index])).weeks == outage
}

test "good weeks in a row get no week blamed, unless they outnumber the weeks before them" (
  weeks: Weeks,
  curve: Curve,
  start: Pick,
  length: Pick,
  boost: Pick,
) {
  set_time_limit(120s)
  first = 3 + start % (weeks - 4)
  end = first + 1 + length % (first - 1)
  percent = 110 + boost / 2
  triangle = plotted(weeks, curve, index => if first <= index < end { percent } else { 100 })
  expect report(triangle).weeks == []
}

test "two good weeks get no week blamed where nobody joins in some weeks" (
  weeks: Weeks,
  curve: Curve,
  one: (Pick, Pick),
  other: (Pick, Pick),
  period: Pick,
  gaps: List<Pick>,
) {
  set_time_limit(120s)
  var percents = List.filled(weeks + 1, 100)
  percents[3 + one.0 % 4] = 110 + one.1 % 40
  percents[3 + other.0 % (weeks - 3)] = 110 + other.1
  empty = List.filled_by(weeks, cohort => cohort).filter(cohort => cohort % (1 + period % 3) != 0)
    + gaps.map(gap => 1 + gap % weeks)
  expect report(plotted(weeks, curve, index => percents[index]).emptied(empty)).weeks == []
}

test "two good weeks get no week blamed where people join every other week" {
  triangle =
    plotted(20, :settling, index => if index == 4 { 150 } else if index == 5 { 135 } else { 100 })
  expect report(triangle.emptied(List.filled_by(10, index => 2 * index + 1))).weeks == []
}

test "a good week gets no week blamed when there's chance in the returns" {
  set_time_limit(120s)
  (good, percent) = (each(3..=6), each(120, 130, 140))
  var rng = random.new(good * percent)
  for _ in 0..5 {
    triangle = triangle_of(14, 500, spot => {
      boost = if spot.week() == good { percent } else { 100 }
      chance = Curve.settling.returns_at(spot.age, boost) / F64(Curve.settling.people)
      List.filled_by(500, _ => rng.chance(chance)).count(has_returned => has_returned)
    })

    expect report(triangle).weeks == []
  }
}

test "two good weeks leave no cell unattributed, on any date of a young log" {
  set_time_limit(120s)
  (curve, one) = (each(Curve.level, :settling, :steep), each(3..7))
  other = each(one + 1..8)
  for first in [115, 130, 250] {
    for second in [120, 150, 250] {
      for weeks in other + 1..10 {
        triangle = plotted(weeks, curve, index => if index == one {
          first
        } else if index == other {
          second
        } else {
          100
        })

        expect report(triangle).strays == []
      }
    }
  }
}

test "a mailing every few weeks doesn't make dips of the weeks between" {
  (curve, period) = (each(Curve.all), each(3, 4, 5))
  offset = each(0..period)
  triangle = plotted(20, curve, index => if index % period == offset { 180 } else { 100 })
  expect report(triangle) == Report {}
}

test "a steady fall from cohort to cohort is never a dip, and doesn't hide one" (
  weeks: Weeks,
  curve: GentleCurve,
  fall: Pick,
  bad: Pick,
) {
  set_time_limit(120s)
  drift = 1.0 - F64(fall) / 600.0
  expect report(plotted(weeks, curve, _ => 100, drift: drift)) == Report {}

  bad_week = 5 + bad % (weeks - 5)
  triangle = plotted(weeks, curve, index => if index == bad_week { 30 } else { 100 }, drift: drift)
  expect report(triangle) == Report { weeks: [bad_week] }
}
