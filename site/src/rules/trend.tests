import ./dips { diagnose }
import ./fixtures { cohort_of, triangle_of }

const nothing = Findings { dips: [], strays: [] }

test "the halves are the cohorts that have finished the age, and an odd one is newer" {
  trend = Trend(triangle_of(9, 200, spot => 60 + 10 * spot.cohort), 4, nothing)
  expect trend.older.tally == Tally { returned: 60 + 70, people: 400 }
  expect trend.newer.tally == Tally { returned: 80 + 90 + 100, people: 600 }
  expect trend.answer() == :longer
}

test "a fall is reported, but a small change isn't" {
  expect Trend(triangle_of(9, 200, spot => 160 - 10 * spot.cohort), 4, nothing).answer() == :shorter
  expect Trend(triangle_of(9, 200, spot => 60 + spot.cohort), 4, nothing).answer()
    == :no_clear_change
}

test "newer cohorts don't look better just because they're younger" {
  triangle = triangle_of(12, 200, spot => 190 - 15 * spot.age)
  expect Trend(triangle, each(1..=8), nothing).answer() == :no_clear_change
}

test "it's too early until four cohorts have finished the age" {
  expect Trend(triangle_of(each(0..=7), 200, _ => 50), 4, nothing).answer() == :too_early
  expect Trend(triangle_of(8, 200, _ => 50), 4, nothing).answer() == :no_clear_change
}

test "a bad week, a bad cohort or a stray cell doesn't tilt the answer" {
  triangles = [
    triangle_of(10, 200, spot => if spot.week() == 8 { 0 } else { 100 }),
    triangle_of(10, 200, spot => if spot.cohort == 4 { 0 } else { 100 }),
    triangle_of(10, 200, spot => if spot.cohort == 4 and spot.age == 4 { 0 } else { 100 }),
  ]
  for triangle in triangles {
    expect Trend(triangle, 4, nothing).answer() == :shorter
    expect Trend(triangle, 4, diagnose(triangle)).answer() == :no_clear_change
  }
}

test "cohorts are still compared at an age that has a dip" {
  triangle = triangle_of(10, 200, spot => if spot.age == 4 { 40 } else { 100 })
  expect Trend(triangle, 4, diagnose(triangle)).older.tally == Tally { returned: 120, people: 600 }
}

test "a half with nobody in it isn't taken for one where nobody returned" {
  (empty, loyal) = (cohort_of(0, []), cohort_of(500, [500]))
  for cohorts in [[empty, empty, loyal, loyal, loyal], [loyal, loyal, empty, empty, empty]] {
    expect Trend(Triangle(cohorts, :opened, 35), 1, nothing).answer() == :too_early
  }
}

test "empty cohorts don't make up the two that a half needs" {
  (empty, loyal, lost) = (cohort_of(0, []), cohort_of(500, [500]), cohort_of(500, [0]))
  triangle = Triangle([empty, lost, empty, loyal, loyal], :opened, 35)
  expect Trend(triangle, 1, nothing).answer() == :too_early
}
