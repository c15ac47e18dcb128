// Keeps a few testers from deciding what the page says of thousands of people.
import ./grid { Spot }
import ./tally { Tally }
import ./triangle { Triangle }

// A cohort of this many people is compared however large the others are.
pub const enough_people = 20

// The cohorts that have a rate, but are too small to compare.
pub fn small_cohorts(counts: Triangle) -> List<Int> {
  claim result.strictly_sorted((one, other) => one < other)
  claim every cohort: Int {
    result.has(cohort) == (counts.people_in(cohort) > 0 and is_too_small(counts, cohort))
  }

  cohorts = List.filled_by(counts.weeks(), cohort => cohort)
  cohorts.filter(cohort => is_small(counts, cohort))
}

fn is_small(counts: Triangle, cohort: Int) -> Bool {
  claim result == (counts.people_in(cohort) > 0 and is_too_small(counts, cohort))

  people = counts.people_in(cohort)
  if people == 0 or people >= enough_people { return false }
  for other in 0..counts.weeks() {
    if 10 * people < counts.people_in(other) { return true }
  }

  false
}

// What the findings are made from. A cohort that's too small has nobody in it here.
pub fn comparable(counts: Triangle) -> Triangle {
  claim result.days == counts.days
  claim every spot: Spot {
    if counts.at(spot) is some(tally) {
      result.at(spot)
        == if is_too_small(counts, spot.cohort) { Tally { returned: 0, people: 0 } } else { tally }
    }
  }

  counts.emptied(small_cohorts(counts))
}

// It has fewer than 20 people, and under a tenth as many as the largest cohort that has a rate.
pub spec fn is_too_small(counts: Triangle, cohort: Int) -> Bool {
  counts.cell(cohort, 1) is some(own) and own.people < 20 and any other in 0..counts.days / 7 {
    counts.cell(other, 1) is some(theirs) and 10 * own.people < theirs.people
  }
}
