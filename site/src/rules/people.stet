// The app's users, what they did, and what counts as coming back.

pub table Plan | label: Str {
  free         | "Free"
  plus         | "Plus"
  team         | "Team"
}

// The furthest step that someone took in the week when they joined.
pub table FirstWeek | label: Str {
  browsed           | "Only looked"
  wrote             | "Wrote a note"
  imported          | "Imported notes"
  invited           | "Invited a friend"
}

// Some days of one week, with a bit for each. Monday is the lowest bit.
pub type Days = u8

pub data Activity { opened: Days = 0, wrote: Days = 0, shared: Days = 0 }

pub data Person {
  plan: Plan,
  first_week: FirstWeek,
  // Monday is 0.
  weekday_joined: Int,
  // This begins with the week after they joined, and stops when they leave for good.
  later_weeks: List<Activity>,
}

// The people who joined in the same week.
pub type Cohort = List<Person>

pub table Returning | label: Str        | phrase: Str {
  opened            | "Opened the app"  | "opened the app"
  regular           | "Came on 3+ days" | "came on three or more days"
  wrote             | "Wrote"           | "wrote a note"
  shared            | "Shared"          | "shared a note"
}

// Whether this person came back `age` weeks after joining, within that week's first `days` days.
pub fn Person.returned(self, age: Int, returning: Returning, days: Int = 7) -> Bool {
  activity = @later_weeks.get(age - 1) else return false
  seen = u8((1 << days) - 1)
  match returning {
    :opened => (activity.opened & seen) != 0
    :regular => (activity.opened & seen).count_ones() >= 3
    :wrote => (activity.wrote & seen) != 0
    :shared => (activity.shared & seen) != 0
  }
}
