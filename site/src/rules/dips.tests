import ./fixtures { age, cohort, triangle_of, week }
import ./grid { Spot }

// Twelve weeks of a falling curve, in which the chosen cells keep only `percent` of their returns.
fn with_drop(is_hit: fn(Spot) -> Bool, percent: Int = 50, size: Int = 300) -> Findings {
  diagnose(triangle_of(12, size, spot => {
    usual = size * 2 / 5 + size / (3 * spot.age)
    if is_hit(spot) { usual * percent / 100 } else { usual }
  }))
}

fn blamed(findings: Findings) -> List<Line> { findings.dips.map(dip => dip.line) }

test "a curve that only falls with age has no dips" {
  expect with_drop(_ => false) == Findings { dips: [], strays: [] }
}

test "a low row, column or diagonal is blamed, and nothing else is" {
  line = each(cohort(0), cohort(5), cohort(8), age(2), age(7), week(3), week(8), week(11))
  findings = with_drop(spot => line.has(spot))
  expect blamed(findings) == [line] and findings.strays == []
}

test "dips that cross are told apart" {
  lines = [cohort(2), age(4), week(8)]
  expect blamed(with_drop(spot => spot.is_on_any(lines))) == lines
}

test "two bad weeks in a row are both found" {
  expect blamed(with_drop(spot => spot.week() is 7 | 8)) == [week(7), week(8)]
}

test "two cohorts never make a calendar week, even if they're all there are and nobody came" {
  findings = with_drop(spot => spot.week() == 2, percent: 0)
  expect findings.dips == []
  expect findings.strays.map(stray => (stray.line, stray.readings.size)) == [(week(2), 2)]
}

test "a week needs most of its cohorts" {
  expect blamed(with_drop(spot => spot.week() == 8 and spot.cohort >= 4, percent: 0)) == []
  expect blamed(with_drop(spot => spot.week() == 8 and spot.cohort >= 3, percent: 0)) == [week(8)]
}

test "a suspect that's cleared gives its healthy cell back to the week that crosses it" {
  suspects = [cohort(1), week(8)]
  half = triangle_of(12, 300, spot => if spot.week() == 8 and spot.cohort >= 4 { 0 } else { 150 })
  expect confirm(half, suspects) == []

  most = triangle_of(12, 300, spot => if spot.week() == 8 and spot.cohort >= 3 { 0 } else { 150 })
  expect confirm(most, suspects).map(dip => (dip.low_count(), dip.readings.size)) == [(5, 8)]
}

test "three bad cohorts aren't taken for the weeks that they share" {
  lines = [cohort(0), cohort(2), cohort(3)]
  expect blamed(with_drop(spot => spot.is_on_any(lines))) == lines
}

test "a lasting drop at some age is the curve's shape, and not a dip" {
  expect blamed(with_drop(spot => spot.age >= 5)) == []
}

test "a shallow dip, or one among a handful of people, isn't reported" {
  expect blamed(with_drop(spot => spot.week() == 9, percent: 88, size: 1000)) == []
  expect blamed(with_drop(spot => spot.week() == 9, percent: 83, size: 1000)) == [week(9)]
  expect blamed(with_drop(spot => spot.cohort == 3, size: 30)) == []
}

test "a triangle with few weeks, or with nobody, has no findings" {
  triangle = triangle_of(each(0, 1, 2, 6), each(0, 10), _ => 0)
  expect diagnose(triangle) == Findings { dips: [], strays: [] }
}

test "the foot of a steady rise isn't a dip" {
  expect blamed(diagnose(triangle_of(10, 1000, spot => 300 + 40 * spot.cohort))) == []
}

test "the first cohort's cells aren't strays, even on a steep rise" {
  expect diagnose(triangle_of(10, 1000, spot => 200 + 50 * spot.cohort)).strays == []
}
