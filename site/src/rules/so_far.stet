// Counts for the week that's under way. They're bare numbers and not Tallies, so there's no way to
// pool them with the finished weeks.
import ./grid { Spot }
import ./people { Cohort, Returning }

// Whether the spot's week has begun, but not finished, after `days` whole days.
pub fn is_under_way(spot: Spot, days: Int) -> Bool { 0 < days - 7 * spot.week() < 7 }

pub fn joined(cohorts: [Cohort], cohort: Int, days: Int) -> Int {
  cohorts[cohort].count(person => 7 * cohort + person.weekday_joined < days)
}

pub fn returned(cohorts: [Cohort], spot: Spot, returning: Returning, days: Int) -> Int {
  require is_under_way(spot, days)

  cohorts[spot.cohort].count(person => person.returned(spot.age, returning, days: days % 7))
}
