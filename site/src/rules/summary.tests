import ./fixtures { age, cohort, cohort_of, week }
import ./grid { Line }

// The last count of each cohort is in a week that's six days old.
fn summary_of(lines: [Line]) -> Summary {
  cohorts = [
    cohort_of(10, [9, 6, 5, 10]),
    cohort_of(90, [18, 9, 90]),
    cohort_of(100, [33, 100]),
    cohort_of(5, [5]),
  ]
  Summary(Triangle(cohorts, :opened, 34), Selection { lines })
}

test "with nothing selected, every finished cell is added up" {
  all = summary_of([])
  expect all.tally == Tally { returned: 80, people: 310 }
  expect all.benchmark.percent() == all.tally.percent()
  expect all.headcount == 200
  expect all.curve.map(point => point.tally.percent()) == [30.0, 15.0, 50.0]
}

test "a cohort is measured against all cohorts at the ages that it has finished" {
  second = summary_of([cohort(1)])
  expect second.tally == Tally { returned: 27, people: 180 } and second.headcount == 90
  expect second.benchmark.percent() == 22.5  // It has as many people at 30% as at 15%.
}

test "a selection of unfinished cells has no rate" {
  unfinished = summary_of([each(week(4), cohort(3), age(4))])
  expect unfinished.tally.percent() is none and unfinished.curve == [] and unfinished.headcount == 0
}

test "a diagonal counts each of its cohorts once, and its curve runs from young to old" {
  diagonals = summary_of([week(2), week(3)])
  expect diagonals.headcount == 200 and diagonals.tally == Tally { returned: 71, people: 300 }
  expect diagonals.curve.map(point => (point.age, point.tally.returned))
    == [(1, 51), (2, 15), (3, 5)]
}

test "an age that only an empty cohort has finished has no point, and not a point at zero" {
  cohorts = [cohort_of(0, []), cohort_of(10, [4]), cohort_of(10, [])]
  all = Summary(Triangle(cohorts, :opened, 21), Selection {})
  expect all.curve.map(point => point.age) == [1] and all.headcount == 10
  expect all.benchmark.percent() == 40.0
}

data SmallCohort { size: Int, returned: (u8, u8, u8) } where 0 <= size <= 12

test "the benchmark is what the selected people would do at each age's own rate" (
  drawn: (SmallCohort, SmallCohort, SmallCohort),
) {
  rows = [drawn.0, drawn.1, drawn.2]
  returns = rows.map(
    row => [row.returned.0, row.returned.1, row.returned.2].map(
      count => Int(count) % (row.size + 1)
    )
  )
  cohorts = List.filled_by(3, index => cohort_of(rows[index].size, returns[index]))
  triangle = Triangle(cohorts + [cohort_of(0, [])], :opened, 28)
  for line in [cohort(0), cohort(1), cohort(2), week(1), week(2), week(3)] {
    summary = Summary(triangle, Selection { lines: [line] })
    var expected = 0.0
    for spot in summary.spots.filter(spot => rows[spot.cohort].size > 0) {
      finished = 4 - spot.age
      rate = F64(returns[..finished].sum(row => row[spot.age - 1]))
        / F64(rows[..finished].sum(row => row.size))
      expected += rate * F64(rows[spot.cohort].size)
    }

    if summary.tally.people == 0 {
      expect summary.benchmark.percent() is none
    } else {
      expect summary.benchmark.percent() is some(percent)
        and percent.is_near(100.0 * expected / F64(summary.tally.people), 0.0001)
    }
  }
}
