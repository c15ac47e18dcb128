// Decides whether each dip follows a cohort, an age or a calendar week.
import ./evidence { Evidence, Reading, are_different_cohorts, gather, read_cell }
import ./grid { Axis, Line }
import ./triangle { Triangle }

// The fewest low cells that a line needs. On a diagonal, each is a different cohort.
pub const several = 3

// How many standard errors put a line, and a cell by itself, beyond chance. A cell needs more
// because there are so many more cells to be unlucky.
const line_errors = 3.0
const cell_errors = 3.5

// What percent of the usual returns have to be missing.
pub const line_depth = 15
const cell_depth = 25

pub data Findings {
  dips: List<Evidence>,
  // Cells that are far too low but belong to no dip, grouped by calendar week.
  strays: List<Evidence>,
}

pub fn diagnose(triangle: Triangle) -> Findings {
  // A calendar week is blamed only when three or more cohorts, and most of those that can be
  // compared, are low in that same week.
  claim every dip in result.dips {
    if dip.line.axis == :week {
      are_different_cohorts(dip.readings)
        and dip.readings.count(reading => reading.is_low()) >= 3
        and 2 * dip.readings.count(reading => reading.is_low()) > dip.readings.size
        and every reading in dip.readings {
          reading.spot.cohort + reading.spot.age == dip.line.index
        }
    }
  }

  // Nothing is blamed on made-up counts, or on a week that hasn't finished.
  claim every dip in result.dips {
    every reading in dip.readings { triangle.at(reading.spot) == reading.actual }
  }

  // A cell of one dip is never evidence for another, so blamed cohorts can't add up to a bad week.
  claim every dip in result.dips {
    every other in result.dips {
      other.line == dip.line or every reading in dip.readings { not other.line.has(reading.spot) }
    }
  }

  dips = confirm(triangle, find_suspects(triangle))
  Findings { dips, strays: find_strays(triangle, dips.map(dip => dip.line)) }
}

fn is_dip(evidence: Evidence) -> Bool {
  low = evidence.low_count()
  is_widespread = low >= several and 2 * low > evidence.readings.size
  depth = line_depth + edge_allowance(evidence.line)
  is_deep = 100 * evidence.missing() >= depth * evidence.usual().returned

  // A cohort's cells are the same people again and again, so they're only worth one cell.
  repeats = if evidence.line.axis == :cohort { evidence.readings.size } else { 1 }
  is_widespread and is_deep and evidence.strength() >= line_errors * F64(repeats).sqrt()
}

// The first cohort has neighbors on one side only, so at the foot of a steady rise it looks low.
// It has to be this many percent further below them.
fn edge_allowance(line: Line) -> Int {
  if line.axis == :cohort and line.index == 0 { 20 } else { 0 }
}

// Takes the strongest dip, sets its cells aside, and looks again.
fn find_suspects(triangle: Triangle) -> List<Line> {
  lines = Axis.all.flat_map(axis => List.filled_by(triangle.weeks(), index => Line { axis, index }))
  var suspects = List<Line>()
  loop {
    candidates = lines.map(line => gather(triangle, line, suspects)).filter(is_dip)
    strongest = candidates.max_by(candidate => candidate.strength()) else break
    suspects.push(strongest.line)
  }

  lines.filter(line => suspects.has(line))
}

// Keeps the suspects that are still dips without any of the others' cells. One that's cleared gives
// its cells back, so the rest are then judged again.
fn confirm(triangle: Triangle, suspects: [Line]) -> List<Evidence> {
  var lines: List<Line> = suspects
  loop {
    gathered = lines.map(line => gather(triangle, line, lines.filter(other => other != line)))
    if gathered.all(is_dip) { return gathered }
    lines = gathered.filter(is_dip).map(dip => dip.line)
  }
}

fn find_strays(triangle: Triangle, blamed: [Line]) -> List<Evidence> {
  triangle.spots()
    .filter_map(spot => read_cell(triangle, spot, :week, blamed))
    .filter(is_stray)
    .group_by(reading => reading.spot.week())
    .map((index, readings) => Evidence { line: Line { axis: :week, index }, readings })
    .sorted_by(stray => stray.line.index)
}

fn is_stray(reading: Reading) -> Bool {
  depth = cell_depth + edge_allowance(reading.spot.line(:cohort))
  is_deep = 100 * reading.actual.returned <= (100 - depth) * reading.usual.returned
  is_deep and reading.usual.errors_above(reading.actual) >= cell_errors
}
