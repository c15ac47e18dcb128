// What the findings never do, whatever the log. These rules span several files, so they're proved
// here. Nothing here is compiled into the page.
import ./dips { diagnose }
import ./evidence { read_cell }
import ./grid { Axis, Line, Spot, lies_on_any }
import ./same_ages { is_no_worse }
import ./same_cohorts { has_a_lower_rate }
import ./small_cohorts { comparable, is_too_small }
import ./spells { keeps_up }
import ./tally { below_the_nearest_is_below }
import ./trend { Trend }
import ./triangle { Triangle, same_cells_make_the_same_triangle }
import ./usual { side_of }

// If no cohort's rate ever changes, no calendar week is blamed.
pub proof fn steady_cohorts_blame_no_week(counts: Triangle) {
  require every cohort in 0..counts.days / 7 {
    every age in 1..counts.days / 7 - cohort { counts.cell(cohort, age) == counts.cell(cohort, 1) }
  }

  claim if diagnose(counts) returns findings {
    every dip in findings.dips { dip.line.axis != :week }
  }

  prove every week: Int { not has_a_lower_rate(comparable(counts), week) }
}

// If all cohorts are alike, and the first two weeks with rates are ordinary, one or two good weeks
// get no week blamed. Rates can do anything with age, and the good weeks can be of any size.
pub proof fn two_good_weeks_blame_no_week(counts: Triangle, launch: Size, one: Int, other: Int) {
  spec weeks = counts.days / 7

  // The cohorts that can be compared are those from the launch on.
  require every cohort in 0..weeks - 1 {
    (cohort >= launch) == (counts.people_in(cohort) > 0 and not is_too_small(counts, cohort))
  }

  // Only in the two good weeks does any of them have a better rate than another at the same age.
  require one > launch + 2 and other > launch + 2
  require every cohort in launch..weeks {
    every peer in launch..weeks {
      every age in 1..weeks {
        if counts.cell(cohort, age) is some(own)
            and counts.cell(peer, age) is some(theirs)
            and own.returned * theirs.people > theirs.returned * own.people {
          cohort + age == one or cohort + age == other
        }
      }
    }
  }

  claim if diagnose(counts) returns findings {
    every dip in findings.dips { dip.line.axis != :week }
  }

  // One of the three weeks before any week is ordinary.
  spec compared = comparable(counts)
  spec first_week = launch + 1
  prove every week in first_week + 1..weeks { keeps_up(compared, week, first_week) } by {
    spec since = if week - 1 != one and week - 1 != other {
      week - 1
    } else if week - 2 != one and week - 2 != other {
      week - 2
    } else {
      week - 3
    }

    prove is_no_worse(compared, week, since)
  }

  prove (compared.first_cohort() else launch) == launch
}

// What the people in a cohort that's too small do never changes a dip or the answer.
pub proof fn small_cohorts_change_no_finding(one: Triangle, other: Triangle, age: Int) {
  require one.days == other.days
  require every spot: Spot {
    one.at(spot)?.people == other.at(spot)?.people
      and (one.at(spot) == other.at(spot) or is_too_small(one, spot.cohort))
  }

  claim if diagnose(one) returns ours and diagnose(other) returns theirs {
    ours == theirs and Trend(one, age, ours).answer() == Trend(other, age, theirs).answer()
  }

  prove every cohort in 0..one.days / 7 {
    one.cell(cohort, 1)?.people == other.cell(cohort, 1)?.people
  } by {
    prove one.at(Spot { cohort, age: 1 })?.people == other.at(Spot { cohort, age: 1 })?.people
  }

  same_cells_make_the_same_triangle(comparable(one), comparable(other))
}

// A cell whose rate is as good as that of either side is never called low.
pub proof fn low_is_below_each_side(
  triangle: Triangle,
  spot: Spot,
  axis: Axis,
  ignored: [Line],
  step: Int,
) {
  require step is -1 | 1

  spec side = side_of(triangle, spot, axis, step, ignored)
  claim if read_cell(triangle, spot, axis, ignored) is some(reading)
      and reading.is_low()
      and side.people > 0 {
    reading.actual.returned * side.people < side.returned * reading.actual.people
  }

  if read_cell(triangle, spot, axis, ignored) is some(reading)
      and reading.is_low()
      and side.people > 0 {
    below_the_nearest_is_below(
      reading.actual.returned,
      side.returned * reading.actual.people,
      side.people,
    )
  }
}

// Whatever the counts on the ignored lines are, a cell's reading is the same.
pub proof fn ignored_lines_change_no_reading(
  one: Triangle,
  other: Triangle,
  spot: Spot,
  axis: Axis,
  ignored: [Line],
) {
  require one.days == other.days
  require every cohort in 0..one.days / 7 {
    every age in 1..one.days / 7 {
      lies_on_any(cohort, age, ignored) or one.cell(cohort, age) == other.cell(cohort, age)
    }
  }

  claim read_cell(one, spot, axis, ignored) == read_cell(other, spot, axis, ignored)
}
