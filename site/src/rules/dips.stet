// Decides whether each dip follows a cohort, an age or a calendar week.
import ./comparison { Comparison, Margin }
import ./evidence { Evidence, Reading, are_different_cohorts, gather }
import ./grid { Axis, Line, Spot, lies_on, lies_on_any }
import ./same_cohorts { has_a_lower_rate }
import ./small_cohorts { comparable, is_too_small }
import ./spells { Spells }
import ./thresholds {
  cell_margin, cell_slump, first_cohort_allowance, line_margin, rest_margin, several,
}
import ./triangle { Triangle }

pub data Findings {
  dips: List<Evidence>,
  // Cells that are far too low but belong to no dip, grouped by calendar week.
  strays: List<Evidence>,
  // The earliest cohort that can be compared.
  first_cohort: Int? = none,
}

pub fn diagnose(counts: Triangle) -> Findings {
  spec compared = comparable(counts)

  // A calendar week is blamed only when three or more cohorts, and most of those that can be
  // compared, are low in that same week.
  claim every dip in result.dips {
    if dip.line.axis == :week {
      are_different_cohorts(dip.readings)
        and low_cells(dip) >= 3
        and 2 * low_cells(dip) > dip.readings.size
        and every reading in dip.readings {
          reading.spot.cohort + reading.spot.age == dip.line.index
        }
    }
  }

  // No two cohorts account for a blamed week: whichever are left out, the others are 15% short.
  claim every dip in result.dips {
    if dip.line.axis == :week { outlasts_any_two_cohorts(dip) }
  }

  // A blamed week is one that fell, so some cohort's own rate is lower than it was.
  claim every dip in result.dips {
    if dip.line.axis == :week {
      Spells(compared).falls.has(dip.line.index) and has_a_lower_rate(compared, dip.line.index)
    }
  }

  // Nothing is blamed on made-up counts, a week that hasn't finished or a cohort that's too small.
  claim every dip in result.dips {
    every reading in dip.readings {
      counts.at(reading.spot) == reading.actual and not is_too_small(counts, reading.spot.cohort)
    }
  }

  // A cell of one dip is never evidence for another, so blamed cohorts can't add up to a bad week.
  claim every dip in result.dips {
    every other in result.dips {
      other.line == dip.line or every reading in dip.readings { not other.line.has(reading.spot) }
    }
  }

  // A dip is judged on all of its cells that can be compared. Only the other blamed lines are left
  // out of its evidence. They're left out of its usual counts too, as are unusual weeks for a week.
  claim are_judged_apart(result.dips, compared, Spells(compared))

  // Any blamed line has three low cells or more, which are most of them, and is 15% short in all.
  claim every dip in result.dips { is_wide_and_deep(dip) }

  // A stray is a finished cell on no blamed line, which is a quarter or more below its usual count.
  claim every stray in result.strays {
    stray.line.axis == :week
      and stray.is_true(
        compared,
        result.dips.map(dip => dip.line) + Spells(compared).unusual_for(stray.line),
      )
      and every reading in stray.readings {
        4 * reading.actual.returned <= 3 * reading.usual.returned
      }
  }

  triangle = comparable(counts)
  spells = Spells(triangle)
  dips = confirm(triangle, spells, find_suspects(triangle, spells))
  proof dips_share_no_cell(dips, triangle, spells)
  Findings {
    dips,
    strays: find_strays(triangle, spells, dips.map(dip => dip.line)),
    first_cohort: triangle.first_cohort(),
  }
}

pub spec fn low_cells(dip: Evidence) -> Int {
  dip.readings.count(reading => 10 * reading.actual.returned < 9 * reading.usual.returned)
}

pub spec fn is_wide_and_deep(dip: Evidence) -> Bool {
  low = low_cells(dip)
  actual = dip.readings.sum(reading => reading.actual.returned)
  usual = dip.readings.sum(reading => reading.usual.returned)
  low >= 3 and 2 * low > dip.readings.size and 100 * actual <= 85 * usual
}

pub spec fn outlasts_any_two_cohorts(dip: Evidence) -> Bool {
  every one in dip.readings {
    every other in dip.readings {
      rest = dip.readings.filter(
        reading => reading.spot.cohort != one.spot.cohort
          and reading.spot.cohort != other.spot.cohort
      )
      100 * rest.sum(reading => reading.actual.returned)
        <= 85 * rest.sum(reading => reading.usual.returned)
    }
  }
}

spec fn can_be_blamed(dip: Evidence, spells: Spells) -> Bool {
  is_wide_and_deep(dip)
    and (dip.line.axis != :week
      or (outlasts_any_two_cohorts(dip) and spells.falls.has(dip.line.index)))
}

fn is_dip(evidence: Evidence, triangle: Triangle, spells: Spells) -> Bool {
  claim if result { can_be_blamed(evidence, spells) }

  // A week can be below its neighbors only because they had a good week, or are better cohorts.
  (evidence.line.axis != :week or spells.falls.has(evidence.line.index))
    and stands_out(evidence, triangle)
}

fn stands_out(evidence: Evidence, triangle: Triangle) -> Bool {
  claim if result {
    is_wide_and_deep(evidence)
      and (evidence.line.axis != :week or outlasts_any_two_cohorts(evidence))
  }

  low = evidence.low_count()
  is_widespread = low >= several and 2 * low > evidence.readings.size
  is_widespread
    and falls_short(evidence, margin_for(evidence.line, line_margin, triangle))
    and (evidence.line.axis != :week or falls_short_without_any_two(evidence))
}

// Cohorts are often a little low by chance, so counting those doesn't show that they fell together.
fn falls_short_without_any_two(week: Evidence) -> Bool {
  claim if result { outlasts_any_two_cohorts(week) }

  for one in week.readings {
    for other in week.readings {
      rest = week.readings.filter(
        reading => reading.spot.cohort != one.spot.cohort
          and reading.spot.cohort != other.spot.cohort
      )
      if not falls_short(Evidence { line: week.line, readings: rest }, rest_margin) { return false }
    }
  }

  true
}

fn falls_short(evidence: Evidence, margin: Margin) -> Bool {
  // A cohort's cells are the same people again and again, so they're only worth one cell.
  repeats = if evidence.line.axis == :cohort { evidence.readings.size } else { 1 }
  errors = margin.errors * F64(repeats).sqrt()
  evidence.against_usual().falls_short_by(Margin { ..margin, errors })
}

fn margin_for(line: Line, margin: Margin, triangle: Triangle) -> Margin {
  if line.axis != :cohort or line.index != triangle.first_cohort() { return margin }
  Margin { ..margin, percent: margin.percent + first_cohort_allowance }
}

// Takes the strongest dip, sets its cells aside, and looks again.
fn find_suspects(triangle: Triangle, spells: Spells) -> List<Line> {
  lines = Axis.all.flat_map(axis => List.filled_by(triangle.weeks(), index => Line { axis, index }))

  // An outage's weeks don't depend on each other, so they can all be taken at once.
  var suspects = spells.outages
    .map(index => Line { axis: :week, index })
    .filter(line => is_dip(judge(triangle, spells, line, []), triangle, spells))
  loop {
    candidates = lines
      .map(line => judge(triangle, spells, line, suspects))
      .filter(dip => is_dip(dip, triangle, spells))
    strongest = candidates.max_by(candidate => candidate.strength()) else break
    suspects.push(strongest.line)
  }

  lines.filter(line => suspects.has(line))
}

// Keeps the suspects that are still dips without any of the others' cells.
fn confirm(triangle: Triangle, spells: Spells, suspects: [Line]) -> List<Evidence> {
  claim are_judged_apart(result, triangle, spells)
    and every dip in result { can_be_blamed(dip, spells) }

  // One that's cleared gives its cells back, so the rest are then judged again.
  var dips = gather_apart(triangle, spells, suspects)
  while not dips.all(dip => is_dip(dip, triangle, spells)) {
    dips = gather_apart(
      triangle,
      spells,
      dips.filter(dip => is_dip(dip, triangle, spells)).map(dip => dip.line),
    )
  }

  if not dips.is_empty() { return dips }

  // Suspects can all clear each other, though one is a dip by itself. Then the strongest stands.
  alone = suspects
    .map(line => judge(triangle, spells, line, []))
    .filter(dip => is_dip(dip, triangle, spells))
  strongest = alone.max_by(dip => dip.strength()) else return []
  [strongest]
}

fn judge(triangle: Triangle, spells: Spells, line: Line, blamed: [Line]) -> Evidence {
  gather(triangle, line, blamed + spells.unusual_for(line))
}

fn gather_apart(triangle: Triangle, spells: Spells, lines: [Line]) -> List<Evidence> {
  claim are_judged_apart(result, triangle, spells)

  gathered = lines.map(line => judge(triangle, spells, line, lines.filter(other => other != line)))
  prove gathered.map(dip => dip.line) == lines
  gathered
}

pub spec fn are_judged_apart(dips: [Evidence], triangle: Triangle, spells: Spells) -> Bool {
  every dip in dips {
    others = dips.map(other => other.line).filter(line => line != dip.line)
    dip.is_whole(triangle, others + spells.unusual_for(dip.line))
  }
}

proof fn dips_share_no_cell(dips: [Evidence], triangle: Triangle, spells: Spells) {
  require are_judged_apart(dips, triangle, spells)
  claim every dip in dips {
    every other in dips {
      other.line == dip.line or every reading in dip.readings {
        not lies_on(reading.spot.cohort, reading.spot.age, other.line)
      }
    }
  }
}

fn find_strays(triangle: Triangle, spells: Spells, blamed: [Line]) -> List<Evidence> {
  claim every stray in result {
    stray.line.axis == :week and stray.is_true(triangle, blamed + spells.unusual_for(stray.line))
  }

  claim every stray in result {
    every reading in stray.readings { 4 * reading.actual.returned <= 3 * reading.usual.returned }
  }

  List
    .filled_by(
      triangle.weeks(),
      index => strays_in(triangle, spells, Line { axis: :week, index }, blamed),
    )
    .filter(stray => not stray.readings.is_empty())
}

fn strays_in(triangle: Triangle, spells: Spells, line: Line, blamed: [Line]) -> Evidence {
  claim result.line == line and result.is_true(triangle, blamed + spells.unusual_for(line))
  claim every reading in result.readings {
    4 * reading.actual.returned <= 3 * reading.usual.returned
  }

  week = judge(triangle, spells, line, blamed)
  readings = week.readings.filter(reading => is_stray(reading, triangle))
  if spells.falls.has(line.index) or not stands_out(week, triangle) {
    return Evidence { line, readings }
  }

  // The week is only low because its cohorts always are, so a cell needs a fall of its own.
  Evidence { line, readings: readings.filter(reading => has_slumped(reading, triangle)) }
}

fn has_slumped(reading: Reading, triangle: Triangle) -> Bool {
  before = triangle.at(Spot { ..reading.spot, age: reading.spot.age - 1 }) else return false
  Comparison { actual: reading.actual, expected: before }.falls_short_by(cell_slump)
}

fn is_stray(reading: Reading, triangle: Triangle) -> Bool {
  claim if result { 4 * reading.actual.returned <= 3 * reading.usual.returned }

  margin = margin_for(reading.spot.line(:cohort), cell_margin, triangle)
  reading.against_usual().falls_short_by(margin)
}
