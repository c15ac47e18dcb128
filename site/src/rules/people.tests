fn person_with(activity: Activity) -> Person {
  Person { plan: "Free", first_week: :browsed, weekday_joined: 0, later_weeks: [activity] }
}

fn ways_returned(activity: Activity, days: Int = 7) -> List<Returning> {
  Returning.all.filter(returning => person_with(activity).returned(1, returning, days: days))
}

test "each definition of returning looks at its own activity" {
  expect ways_returned(Activity {}) == []
  expect ways_returned(Activity { opened: 0b1000001 }) == [:opened]
  expect ways_returned(Activity { opened: 0b1010001 }) == [:opened, :regular]
  expect ways_returned(Activity { opened: 0b10, wrote: 0b10 }) == [:opened, :wrote]
  expect ways_returned(Activity { opened: 0b10, shared: 0b10 }) == [:opened, :shared]
}

test "days that haven't come yet aren't seen" {
  monday_to_wednesday = Activity { opened: 0b111, wrote: 0b100, shared: 0b100 }
  expect ways_returned(monday_to_wednesday, days: 0) == []
  expect ways_returned(monday_to_wednesday, days: 2) == [:opened]
  expect ways_returned(monday_to_wednesday, days: 3) == [:opened, :regular, :wrote, :shared]
}

test "joining isn't returning, and nor is a week after someone has left" {
  person = person_with(Activity { opened: 1 })
  expect [0, 1, 2].map(age => person.returned(age, :opened)) == [false, true, false]
}

test "a missed week isn't made up for by the one before it or the one after" {
  busy = Activity { opened: 0b111, wrote: 1, shared: 1 }
  person = Person { ..person_with(busy), later_weeks: [busy, Activity {}, busy] }
  returning = Returning.all[each(0..Returning.all.size)]
  expect [1, 2, 3, 4].map(age => person.returned(age, returning)) == [true, false, true, false]
}

test "a whole week includes its Sunday" {
  expect person_with(Activity { opened: 0b1000000 }).returned(1, :opened)
}
