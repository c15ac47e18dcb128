// The app's users, what they did, and what counts as coming back.

// A plan goes by its name, since each app has its own.
pub type Plan = Text

// The furthest step that someone took in the week when they joined.
pub table FirstWeek | label: Str {
  browsed           | "Only looked"
  wrote             | "Wrote a note"
  imported          | "Imported notes"
  invited           | "Invited a friend"
}

// Some days of one week, with a bit for each. Monday is the lowest bit.
pub type Days = u8

pub fn has_day(days: Days, weekday: Int) -> Bool { ((days >> weekday) & 1) == 1 }

pub data Activity { opened: Days = 0, wrote: Days = 0, shared: Days = 0 }

pub data Person {
  plan: Plan,
  first_week: FirstWeek,
  // Monday is 0.
  weekday_joined: Int,
  // This begins with the week after they joined, and stops when they leave for good.
  later_weeks: List<Activity>,
}

// The people who joined in the same week.
pub type Cohort = List<Person>

pub table Returning | label: Str        | phrase: Str {
  opened            | "Opened the app"  | "opened the app"
  regular           | "Came on 3+ days" | "came on three or more days"
  wrote             | "Wrote"           | "wrote a note"
  shared            | "Shared"          | "shared a note"
}

// Whether this person came back `age` weeks after joining, within that week's first `days` days.
pub fn Person.returned(self, age: Int, returning: Returning, days: Int = 7) -> Bool {
  require 0 <= days <= 7

  // It's read from that one week, so no earlier or later one can stand in for it.
  claim result == is_return(@activity_at(age), returning, days)

  activity = @later_weeks.get(age - 1) else return false
  seen = u8((1 << days) - 1)
  proof mask_keeps_first_days(activity.opened, days)  // Only counting three days needs this.
  match returning {
    :opened => (activity.opened & seen) != 0
    :regular => (activity.opened & seen).count_ones() >= 3
    :wrote => (activity.wrote & seen) != 0
    :shared => (activity.shared & seen) != 0
  }
}

// What someone did `age` weeks after joining. That's nothing once they've left.
pub spec fn Person.activity_at(self, age: Int) -> Activity {
  if 1 <= age <= @later_weeks.size { @later_weeks[age - 1] } else { Activity {} }
}

pub spec fn is_return(week: Activity, returning: Returning, days: Int) -> Bool {
  match returning {
    :opened => count_before(week.opened, days) >= 1
    :regular => count_before(week.opened, days) >= 3
    :wrote => count_before(week.wrote, days) >= 1
    :shared => count_before(week.shared, days) >= 1
  }
}

// How many of the week's first `days` days are marked.
spec fn count_before(marked: Days, days: Int) -> Int {
  [0, 1, 2, 3, 4, 5, 6].count(weekday => weekday < days and ((marked >> weekday) & 1) == 1)
}

proof fn mask_keeps_first_days(marked: Days, days: Int) {
  require 0 <= days <= 7

  spec kept = marked & u8((1 << days) - 1)
  claim kept.count_ones() == count_before(marked, days) by bits
  claim (kept != 0) == (count_before(marked, days) >= 1) by bits
}
