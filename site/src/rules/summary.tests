import ./fixtures { age, cohort, cohort_of, week }
import ./grid { Line }

// The last count of each cohort is in a week that's six days old.
fn summary_of(lines: [Line]) -> Summary {
  cohorts = [
    cohort_of(10, [9, 6, 5, 10]),
    cohort_of(90, [18, 9, 90]),
    cohort_of(100, [33, 100]),
    cohort_of(5, [5]),
  ]
  Summary(Triangle(cohorts, :opened, 34), Selection { lines })
}

test "with nothing selected, every finished cell is added up" {
  all = summary_of([])
  expect all.tally == Tally { returned: 80, people: 310 } and all.benchmark == all.tally
  expect all.headcount == 200
  expect all.curve.map(point => point.tally.percent()) == [30.0, 15.0, 50.0]
}

test "a cohort is measured against all cohorts at the ages that it has finished" {
  second = summary_of([cohort(1)])
  expect second.tally == Tally { returned: 27, people: 180 } and second.headcount == 90
  expect second.benchmark == Tally { returned: 27 + 14, people: 180 }
}

test "a selection of unfinished cells has no rate" {
  unfinished = summary_of([each(week(4), cohort(3), age(4))])
  expect unfinished.tally.percent() is none and unfinished.curve == [] and unfinished.headcount == 0
}

test "a diagonal counts each of its cohorts once, and its curve runs from young to old" {
  diagonals = summary_of([week(2), week(3)])
  expect diagonals.headcount == 200 and diagonals.tally == Tally { returned: 71, people: 300 }
  expect diagonals.curve.map(point => (point.age, point.tally.returned))
    == [(1, 51), (2, 15), (3, 5)]
}

test "an age that only an empty cohort has finished has no point, and not a point at zero" {
  cohorts = [cohort_of(0, []), cohort_of(10, [4]), cohort_of(10, [])]
  all = Summary(Triangle(cohorts, :opened, 21), Selection {})
  expect all.curve.map(point => point.age) == [1] and all.headcount == 10
  expect all.benchmark == Tally { returned: 4, people: 10 }
}
