// Keeps a few testers from deciding what the page says of thousands of people.
import ./dips { diagnose }
import ./grid { Spot }
import ./trend { Trend }
import ./triangle { Triangle }

// It has fewer than 20 people, and under a tenth as many as the largest cohort that has a rate.
pub spec fn is_too_small(counts: Triangle, cohort: Int) -> Bool {
  counts.cell(cohort, 1) is some(own) and own.people < 20 and any other in 0..counts.days / 7 {
    counts.cell(other, 1) is some(theirs) and 10 * own.people < theirs.people
  }
}

// What the people in a cohort that's too small do never changes a dip or the answer.
pub proof fn small_cohorts_change_no_finding(one: Triangle, other: Triangle, age: Int) {
  require one.days == other.days
  require every spot: Spot {
    one.at(spot)?.people == other.at(spot)?.people
      and (one.at(spot) == other.at(spot) or is_too_small(one, spot.cohort))
  }

  claim diagnose(one) == diagnose(other)
  claim Trend(one, age, diagnose(one)).answer() == Trend(other, age, diagnose(other)).answer()
}
