import ./fixtures { cohort_of }

fn after_days(days: Size) -> Triangle {
  cohorts = [
    cohort_of(10, [9, 6, 5]),
    cohort_of(90, [18, 9]),
    cohort_of(50, [25]),
    cohort_of(5, []),
  ]
  Triangle(cohorts, :opened, days)
}

test "a week is counted once its Sunday is over, and not a day sooner" {
  spot = Spot { cohort: 0, age: 2 }
  expect after_days(20).at(spot) is none
  expect after_days(21).at(spot) == Tally { returned: 6, people: 10 }
}

test "a column's rate leaves out the cohorts that haven't finished that age" {
  // The third cohort has all come back by day 27, but its week isn't over.
  expect after_days(27).at_age(1) == Tally { returned: 27, people: 100 }
  expect after_days(28).at_age(1) == Tally { returned: 52, people: 150 }
  expect after_days(27).at_age(3).percent() is none
}

test "the spots are the finished ones, a row at a time" {
  expect after_days(13).spots() == []
  expect after_days(27).spots().map(spot => (spot.cohort, spot.age)) == [(0, 1), (0, 2), (1, 1)]
}

test "nothing changes from one Sunday until the next" {
  (sunday, later) = (after_days(21), after_days(each(22..28)))
  spot = Spot { cohort: each(-1..5), age: each(-1..5) }
  expect later.at(spot) == sunday.at(spot)
}
