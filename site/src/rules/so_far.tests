import ./fixtures { cohort_of }

test "a week is under way from the end of its Monday to the end of its Saturday" {
  spot = Spot { cohort: 1, age: 1 }
  expect [14, 15, 20, 21].map(days => is_under_way(spot, days)) == [false, true, true, false]
}

test "a cohort fills up during its own week" {
  cohorts = [cohort_of(0, []), cohort_of(14, [])]
  expect [7, 8, 13, 14, 30].map(days => joined(cohorts, 1, days)) == [0, 2, 12, 14, 14]
}
