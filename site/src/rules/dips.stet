// Decides whether each dip follows a cohort, an age or a calendar week.
import ./blame { are_judged_apart, dips_share_no_cell, find_blamed }
import ./evidence { Evidence, are_different_cohorts }
import ./judge { Judge, is_wide_and_deep, low_cells, outlasts_any_two_cohorts }
import ./same_cohorts { has_a_lower_rate }
import ./small_cohorts { comparable, is_too_small }
import ./spells { Spells }
import ./strays { find_strays }
import ./triangle { Triangle }

pub data Findings {
  dips: List<Evidence>,
  // Cells that are far too low but belong to no dip, grouped by calendar week.
  strays: List<Evidence>,
  // The earliest cohort that can be compared.
  first_cohort: Int? = none,
}

pub fn diagnose(counts: Triangle) -> Findings {
  spec compared = comparable(counts)

  // A calendar week is blamed only when three or more cohorts, and most of those that can be
  // compared, are low in that same week.
  claim every dip in result.dips {
    if dip.line.axis == :week {
      are_different_cohorts(dip.readings)
        and low_cells(dip) >= 3
        and 2 * low_cells(dip) > dip.readings.size
        and every reading in dip.readings {
          reading.spot.cohort + reading.spot.age == dip.line.index
        }
    }
  }

  // No two cohorts account for a blamed week: whichever are left out, the others are 15% short.
  claim every dip in result.dips {
    if dip.line.axis == :week { outlasts_any_two_cohorts(dip) }
  }

  // A blamed week is one that fell, so some cohort's own rate is lower than it was.
  claim every dip in result.dips {
    if dip.line.axis == :week {
      Spells(compared).falls.has(dip.line.index) and has_a_lower_rate(compared, dip.line.index)
    }
  }

  // Nothing is blamed on made-up counts, a week that hasn't finished or a cohort that's too small.
  claim every dip in result.dips {
    every reading in dip.readings {
      counts.at(reading.spot) == reading.actual and not is_too_small(counts, reading.spot.cohort)
    }
  }

  // A cell of one dip is never evidence for another, so blamed cohorts can't add up to a bad week.
  claim every dip in result.dips {
    every other in result.dips {
      other.line == dip.line or every reading in dip.readings { not other.line.has(reading.spot) }
    }
  }

  // A dip is judged on all of its cells that can be compared. Only the other blamed lines are left
  // out of its evidence. They're left out of its usual counts too, as are unusual weeks for a week.
  claim are_judged_apart(result.dips, compared, Spells(compared))

  // Any blamed line has three low cells or more, which are most of them, and is 15% short in all.
  claim every dip in result.dips { is_wide_and_deep(dip) }

  // A stray is a finished cell on no blamed line, which is a quarter or more below its usual count.
  claim every stray in result.strays {
    stray.line.axis == :week
      and stray.is_true(
        compared,
        result.dips.map(dip => dip.line) + Spells(compared).unusual_for(stray.line),
      )
      and every reading in stray.readings {
        4 * reading.actual.returned <= 3 * reading.usual.returned
      }
  }

  judge = Judge(comparable(counts))
  dips = find_blamed(judge)
  proof dips_share_no_cell(dips, judge.triangle, judge.spells)
  Findings {
    dips,
    strays: find_strays(judge, dips.map(dip => dip.line)),
    first_cohort: judge.triangle.first_cohort(),
  }
}
