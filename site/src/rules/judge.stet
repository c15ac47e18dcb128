// Whether one cohort, age or calendar week is low enough to be a dip.
import ./comparison { Margin }
import ./evidence { Evidence, gather }
import ./grid { Line }
import ./spells { Spells }
import ./thresholds { first_cohort_allowance, line_margin, rest_margin, several }
import ./triangle { Triangle }

// The cells to judge by, and what was found of their calendar weeks.
pub type Judge { pub readonly triangle: Triangle, pub readonly spells: Spells }

pub fn Judge.new(take triangle: Triangle) -> Judge {
  spells = Spells(triangle)
  Judge { triangle, spells }
}

// A line's cells against their neighbors, leaving out the `blamed` lines and any unusual weeks.
pub fn Judge.evidence_for(self, line: Line, blamed: [Line]) -> Evidence {
  gather(@triangle, line, blamed + @spells.unusual_for(line))
}

pub fn Judge.is_dip(self, evidence: Evidence) -> Bool {
  claim if result { can_be_blamed(evidence, @spells) }

  // A week can be below its neighbors only because they had a good week, or are better cohorts.
  (evidence.line.axis != :week or @spells.falls.has(evidence.line.index)) and @stands_out(evidence)
}

// Whether it's far enough below its neighbors, in enough of its cells.
pub fn Judge.stands_out(self, evidence: Evidence) -> Bool {
  claim if result {
    is_wide_and_deep(evidence)
      and (evidence.line.axis != :week or outlasts_any_two_cohorts(evidence))
  }

  low = evidence.low_count()
  is_widespread = low >= several and 2 * low > evidence.readings.size
  is_widespread
    and falls_short(evidence, @margin_for(evidence.line, line_margin))
    and (evidence.line.axis != :week or falls_short_without_any_two(evidence))
}

// The first cohort has to fall further than any other line.
pub fn Judge.margin_for(self, line: Line, margin: Margin) -> Margin {
  if line.axis != :cohort or line.index != @triangle.first_cohort() { return margin }
  Margin { ..margin, percent: margin.percent + first_cohort_allowance }
}

// Cohorts are often a little low by chance, so counting those doesn't show that they fell together.
fn falls_short_without_any_two(week: Evidence) -> Bool {
  claim if result { outlasts_any_two_cohorts(week) }

  for one in week.readings {
    for other in week.readings {
      rest = week.readings.filter(
        reading => reading.spot.cohort != one.spot.cohort
          and reading.spot.cohort != other.spot.cohort
      )
      if not falls_short(Evidence { line: week.line, readings: rest }, rest_margin) { return false }
    }
  }

  true
}

fn falls_short(evidence: Evidence, margin: Margin) -> Bool {
  // A cohort's cells are the same people again and again, so they're only worth one cell.
  repeats = if evidence.line.axis == :cohort { evidence.readings.size } else { 1 }
  errors = margin.errors * F64(repeats).sqrt()
  evidence.against_usual().falls_short_by(Margin { ..margin, errors })
}

pub spec fn can_be_blamed(dip: Evidence, spells: Spells) -> Bool {
  is_wide_and_deep(dip)
    and (dip.line.axis != :week
      or (outlasts_any_two_cohorts(dip) and spells.falls.has(dip.line.index)))
}

pub spec fn low_cells(dip: Evidence) -> Int {
  dip.readings.count(reading => 10 * reading.actual.returned < 9 * reading.usual.returned)
}

pub spec fn is_wide_and_deep(dip: Evidence) -> Bool {
  low = low_cells(dip)
  actual = dip.readings.sum(reading => reading.actual.returned)
  usual = dip.readings.sum(reading => reading.usual.returned)
  low >= 3 and 2 * low > dip.readings.size and 100 * actual <= 85 * usual
}

pub spec fn outlasts_any_two_cohorts(dip: Evidence) -> Bool {
  every one in dip.readings {
    every other in dip.readings {
      rest = dip.readings.filter(
        reading => reading.spot.cohort != one.spot.cohort
          and reading.spot.cohort != other.spot.cohort
      )
      100 * rest.sum(reading => reading.actual.returned)
        <= 85 * rest.sum(reading => reading.usual.returned)
    }
  }
}
