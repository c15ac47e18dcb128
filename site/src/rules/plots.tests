// Draws what happens to an app's calendar weeks, and expects the findings to say just that.
import ./dips { Findings, diagnose }
import ./fixtures { triangle_of, week }
import ./trend { Trend }
import ./triangle { Triangle }

type Weeks = Int where 10 <= it <= 22
type Pick = Int where 0 <= it <= 100
type Curve = level | fading

// Half of each cohort returns, or fewer as it ages, and then `percent(week)` of those.
fn plotted(weeks: Int, curve: Curve, percent: fn(Int) -> Int, drift: F64 = 1.0) -> Triangle {
  triangle_of(weeks, 600, spot => {
    kept = if curve == :level { 1.0 } else { F64(spot.age).pow(-0.3) }
    share = kept * drift.pow(F64(spot.cohort)) * F64(percent(spot.week())) / 100.0
    (300.0 * share).round().to_int() else panic("that's a count")
  })
}

fn expect_only_weeks(findings: Findings, first: Int, end: Int) {
  expect findings.dips.map(dip => dip.line)
    == List.filled_by(end - first, index => week(first + index))
  expect findings.strays == []
}

test "an outage of any length is blamed whole, and is never a change in the users" (
  weeks: Weeks,
  curve: Curve,
  start: Pick,
  length: Pick,
  kept: Pick,
) {
  set_time_limit(120s)
  first = 4 + start % (weeks - 4)
  end = first + 1 + length % (weeks - first)
  triangle = plotted(weeks, curve, index => if first <= index < end { kept * 3 / 5 } else { 100 })
  findings = diagnose(triangle)
  expect_only_weeks(findings, first, end)
  for age in [1, 2, 4, 8] {
    expect Trend(triangle, age, findings).answer() is :no_clear_change | :too_early
  }
}

test "good weeks are never a dip, and don't hide one" (
  weeks: Weeks,
  curve: Curve,
  start: Pick,
  length: Pick,
  boost: Pick,
  bad: Pick,
) {
  set_time_limit(120s)
  first = 2 + start % (weeks - 2)
  end = first + 1 + length % 3
  percent = 150 + boost / 2
  expect_only_weeks(
    diagnose(plotted(weeks, curve, index => if first <= index < end { percent } else { 100 })),
    0,
    0,
  )

  // Nothing shows what age did during three good weeks this early. README.md gives that as a limit.
  if curve == :fading and first < 5 and end - first == 3 { return }

  bad_week = 5 + bad % (weeks - 5)
  triangle = plotted(weeks, curve, index => {
    if index == bad_week { 40 } else if first <= index < end { percent } else { 100 }
  })

  expect_only_weeks(diagnose(triangle), bad_week, bad_week + 1)
}

test "a mailing every few weeks doesn't make dips of the weeks between" {
  (curve, period) = (each(Curve.all), each(3, 4, 5))
  offset = each(0..period)
  triangle = plotted(20, curve, index => if index % period == offset { 180 } else { 100 })
  expect_only_weeks(diagnose(triangle), 0, 0)
}

test "a steady fall from cohort to cohort is never a dip, and doesn't hide one" (
  weeks: Weeks,
  curve: Curve,
  fall: Pick,
  bad: Pick,
) {
  set_time_limit(120s)
  drift = 1.0 - F64(fall) / 600.0
  expect_only_weeks(diagnose(plotted(weeks, curve, _ => 100, drift: drift)), 0, 0)

  bad_week = 5 + bad % (weeks - 5)
  triangle = plotted(weeks, curve, index => if index == bad_week { 30 } else { 100 }, drift: drift)
  expect_only_weeks(diagnose(triangle), bad_week, bad_week + 1)
}
