// Keeps a few testers from deciding what the page says of thousands of people.
import ./dips { diagnose }
import ./grid { Spot }
import ./tally { Tally }
import ./trend { Trend }
import ./triangle { Triangle, same_cells_make_the_same_triangle }

// A cohort of this many people is compared however large the others are.
pub const enough_people = 20

// The cohorts that have a rate, but are too small to compare.
pub fn small_cohorts(counts: Triangle) -> List<Int> {
  claim result.strictly_sorted((one, other) => one < other)
  claim every cohort: Int {
    result.has(cohort) == (counts.people_in(cohort) > 0 and is_too_small(counts, cohort))
  }

  cohorts = List.filled_by(counts.weeks(), cohort => cohort)
  cohorts.filter(cohort => is_small(counts, cohort))
}

fn is_small(counts: Triangle, cohort: Int) -> Bool {
  claim result == (counts.people_in(cohort) > 0 and is_too_small(counts, cohort))

  people = counts.people_in(cohort)
  if people == 0 or people >= enough_people { return false }
  for other in 0..counts.weeks() {
    if 10 * people < counts.people_in(other) { return true }
  }

  false
}

// What the findings are made from. A cohort that's too small has nobody in it here.
pub fn comparable(counts: Triangle) -> Triangle {
  claim result.days == counts.days
  claim every spot: Spot {
    if counts.at(spot) is some(tally) {
      result.at(spot)
        == if is_too_small(counts, spot.cohort) { Tally { returned: 0, people: 0 } } else { tally }
    }
  }

  counts.emptied(small_cohorts(counts))
}

// The earliest cohort that has a rate.
pub fn first_cohort(triangle: Triangle) -> Int? {
  claim if result is some(first) { triangle.people_in(first) > 0 }
  claim every cohort in 0..(result else triangle.weeks()) { triangle.people_in(cohort) == 0 }

  for cohort in 0..triangle.weeks() {
    if triangle.people_in(cohort) > 0 { return cohort }
  }

  none
}

// It has fewer than 20 people, and under a tenth as many as the largest cohort that has a rate.
pub spec fn is_too_small(counts: Triangle, cohort: Int) -> Bool {
  counts.cell(cohort, 1) is some(own) and own.people < 20 and any other in 0..counts.days / 7 {
    counts.cell(other, 1) is some(theirs) and 10 * own.people < theirs.people
  }
}

// What the people in a cohort that's too small do never changes a dip or the answer.
pub proof fn small_cohorts_change_no_finding(one: Triangle, other: Triangle, age: Int) {
  require one.days == other.days
  require every spot: Spot {
    one.at(spot)?.people == other.at(spot)?.people
      and (one.at(spot) == other.at(spot) or is_too_small(one, spot.cohort))
  }

  claim if diagnose(one) returns ours and diagnose(other) returns theirs {
    ours == theirs and Trend(one, age, ours).answer() == Trend(other, age, theirs).answer()
  }

  prove every cohort in 0..one.days / 7 {
    one.cell(cohort, 1)?.people == other.cell(cohort, 1)?.people
  } by {
    prove one.at(Spot { cohort, age: 1 })?.people == other.at(Spot { cohort, age: 1 })?.people
  }

  same_cells_make_the_same_triangle(comparable(one), comparable(other))
}
