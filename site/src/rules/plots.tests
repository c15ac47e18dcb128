// Draws what happens to an app's calendar weeks, and expects the findings to say just that.
import ./dips { Findings, diagnose }
import ./fixtures { triangle_of, week }
import ./trend { Trend }
import ./triangle { Triangle }

type Weeks = Int where 10 <= it <= 22
type Pick = Int where 0 <= it <= 100
type Curve = level | fading

// Half of each cohort returns, or fewer as it ages, and then `percent(week)` of those.
fn plotted(weeks: Int, curve: Curve, percent: fn(Int) -> Int, drift: F64 = 1.0) -> Triangle {
  triangle_of(weeks, 600, spot => {
    kept = if curve == :level { 1.0 } else { F64(spot.age).pow(-0.3) }
    share = kept * drift.pow(F64(spot.cohort)) * F64(percent(spot.week())) / 100.0
    (300.0 * share).round().to_int() else panic("that's a count")
  })
}

fn expect_only_weeks(findings: Findings, first: Int, end: Int) {
  expect findings.dips.map(dip => dip.line)
    == List.filled_by(end - first, index => week(first + index))
  expect findings.strays == []
}

test "an outage of any length is blamed whole, and is never a change in the users" (
  weeks: Weeks,
  curve: Curve,
  start: Pick,
  length: Pick,
  kept: Pick,
) {
  set_time_limit(120s)
  first = 4 + start % (weeks - 4)
  end = first + 1 + length % (weeks - first)
  triangle = plotted(weeks, curve, index => if first <= index < end { kept * 3 / 5 } else { 100 })
  findings = diagnose(triangle)
  expect_only_weeks(findings, first, end)
  for age in [1, 2, 4, 8] {
    expect Trend(triangle, age, findings).answer() is :no_clear_change | :too_early
  }
}
