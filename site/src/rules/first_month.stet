// Who came back at all in weeks 1 to 4 after joining. A Triangle's cells can't say, since one
// person may be in several. Like a Triangle, this has no place for a month that hasn't finished.
import ./grid { Spot }
import ./people { Cohort, Person, Returning, is_return }
import ./tally { Tally, pool }
import ./triangle { Triangle }

pub const month_weeks = 4

// There's a tally for each cohort whose week 4 is over, from the oldest. One that was made from
// fewer weeks would count the others as zero.
pub type FirstMonths { pub readonly tallies: List<Tally> }

// Counts the activity as it stood after `days` whole days.
pub fn FirstMonths.new(cohorts: [Cohort], returning: Returning, days: Size) -> FirstMonths {
  require days / 7 <= cohorts.size

  // A cohort has a figure exactly when the Sunday of its week 4 is over.
  claim every cohort: Int {
    (result.at(cohort) is not none) == (cohort >= 0 and 7 * (cohort + 4) + 7 <= days)
  }

  // Each of its people counts once, however many of the weeks they returned in.
  claim every cohort, tally in result.tallies {
    result.at(cohort) == tally
      and tally.people == cohorts[cohort].size
      and tally.returned == cohorts[cohort].count(one => is_month_return(one, returning))
  }

  finished = max(0, days / 7 - month_weeks)
  FirstMonths {
    tallies: List.filled_by(finished, cohort => count_month(cohorts[cohort], returning)),
  }
}

fn count_month(cohort: Cohort, returning: Returning) -> Tally {
  Tally { returned: cohort.count(one => came_back(one, returning)), people: cohort.size }
}

fn came_back(person: Person, returning: Returning) -> Bool {
  claim result == is_month_return(person, returning)

  for age in 1..=month_weeks {
    if person.returned(age, returning) { return true }
  }

  false
}

// Each week is judged alone, so days in different weeks don't add up to three.
pub spec fn is_month_return(person: Person, returning: Returning) -> Bool {
  is_return(person.activity_at(1), returning, 7)
    or is_return(person.activity_at(2), returning, 7)
    or is_return(person.activity_at(3), returning, 7)
    or is_return(person.activity_at(4), returning, 7)
}

pub fn FirstMonths.at(self, cohort: Int) -> Tally? { @tallies.get(cohort) }

// The combined rate of every cohort that has finished its first month.
pub fn FirstMonths.overall(self) -> Tally {
  claim result.returned == @tallies.sum(tally => tally.returned)
  claim result.people == @tallies.sum(tally => tally.people)

  pool(@tallies)
}

// A cohort with a figure has all four cells, which are out of the same people, and none is above
// it.
pub proof fn a_month_is_never_below_its_cells(
  cohorts: [Cohort],
  returning: Returning,
  days: Size,
  spot: Spot,
) {
  require days / 7 <= cohorts.size and 1 <= spot.age <= 4
  claim if FirstMonths(cohorts, returning, days).at(spot.cohort) is some(month) {
    Triangle(cohorts, returning, days).at(spot) is some(cell)
      and cell.people == month.people
      and cell.returned <= month.returned
  }
}
