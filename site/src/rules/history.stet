// All that the page studies: some whole days of an app's people and what they did.
import time { DayNumber }
import ./people { Cohort, Plan }

pub data History {
  // Days and weeks are numbered from this one.
  first_monday: DayNumber,
  days: Size,
  plans: List<Plan>,
  // There's one for each week that has any of those days.
  cohorts: List<Cohort>,
}
