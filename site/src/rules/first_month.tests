import ./fixtures { cohort_of }
import ./people { Activity }

// One person, who opened the app on these days of weeks 1, 2 and so on.
fn month_of(weeks: [u8], returning: Returning) -> Tally? {
  later_weeks = weeks.map(opened => Activity { opened })
  person = Person { plan: "Free", first_week: :browsed, weekday_joined: 0, later_weeks }
  FirstMonths(List.filled(9, [person]), returning, 63).at(0)
}

fn after_days(days: Size) -> FirstMonths {
  cohorts = [cohort_of(10, [9, 6, 5]), cohort_of(90, [9, 18]), cohort_of(0, [])]
  FirstMonths(cohorts + List.filled(4, cohort_of(50, [50])), :opened, days)
}

test "a return in any of weeks 1 to 4 counts, and one in week 5 doesn't" {
  age = each(1..=5)
  weeks = List.filled_by(5, index => u8(index + 1 == age))
  expect month_of(weeks, :opened) == Tally { returned: Int(age <= 4), people: 1 }
}

test "someone who returns in all four weeks counts once" {
  expect month_of([1, 1, 1, 1], :opened) == Tally { returned: 1, people: 1 }
}

test "three days have to be within one week" {
  expect month_of([0b1100000, 0b11, 0b1100, 0b10000], :regular)?.returned == 0
  expect month_of([0, 0, 0, 0b1010001], :regular)?.returned == 1
}

test "a cohort has a figure once the Sunday of its week 4 is over, and not a day sooner" {
  expect after_days(each(0, 14, 34)).at(0) is none
  expect after_days(35).at(0) == Tally { returned: 9, people: 10 }
}

test "all cohorts together add up the people of those that have a figure" {
  expect after_days(34).overall().percent() is none
  expect after_days(41).overall() == Tally { returned: 9, people: 10 }
  expect after_days(each(42, 49)).overall() == Tally { returned: 27, people: 100 }
}
