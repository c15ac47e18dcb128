import ./stories { Story }

test "a seed repeats its people, and another seed makes others" {
  plot = Story.busy.plot(1)
  expect simulate_cohort(plot, 1, 9) == simulate_cohort(plot, 1, 9)
  expect simulate_cohort(plot, 1, 9) != simulate_cohort(plot, 2, 9)
}

test "nobody writes or shares on a day when they don't open the app" {
  for person in simulate_cohort(Story.busy.plot(1), 1, 0) {
    expect person.later_weeks.all(week => (week.wrote | week.shared | week.opened) == week.opened)
  }
}

test "a giveaway doubles its cohort" {
  usual = simulate_cohort(Story.calm.plot(1), 1, 4)
  expect simulate_cohort(Story.busy.plot(1), 1, 4).size == 2 * usual.size
}
