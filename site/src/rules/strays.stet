// A stray is a cell that's far too low, but is on no blamed line. The page calls it a dip that's
// not attributed.
import ./comparison { Comparison }
import ./evidence { Evidence, Reading }
import ./grid { Line, Spot }
import ./judge { Judge }
import ./thresholds { cell_margin, cell_slump }

// They're grouped by calendar week, from the earliest.
pub fn find_strays(judge: Judge, blamed: [Line]) -> List<Evidence> {
  claim every stray in result {
    stray.line.axis == :week
      and stray.is_true(judge.triangle, blamed + judge.spells.unusual_for(stray.line))
  }

  claim every stray in result {
    every reading in stray.readings { 4 * reading.actual.returned <= 3 * reading.usual.returned }
  }

  weeks = List.filled_by(judge.triangle.weeks(), index => Line { axis: :week, index })
  weeks.map(line => strays_in(judge, line, blamed)).filter(stray => not stray.readings.is_empty())
}

fn strays_in(judge: Judge, line: Line, blamed: [Line]) -> Evidence {
  claim result.line == line
    and result.is_true(judge.triangle, blamed + judge.spells.unusual_for(line))
  claim every reading in result.readings {
    4 * reading.actual.returned <= 3 * reading.usual.returned
  }

  week = judge.evidence_for(line, blamed)
  readings = week.readings.filter(reading => is_stray(judge, reading))
  if judge.spells.falls.has(line.index) or not judge.stands_out(week) {
    return Evidence { line, readings }
  }

  // The week is only low because its cohorts always are, so a cell needs a fall of its own.
  Evidence { line, readings: readings.filter(reading => has_slumped(judge, reading)) }
}

fn is_stray(judge: Judge, reading: Reading) -> Bool {
  claim if result { 4 * reading.actual.returned <= 3 * reading.usual.returned }

  reading.against_usual().falls_short_by(judge.margin_for(reading.spot.line(:cohort), cell_margin))
}

fn has_slumped(judge: Judge, reading: Reading) -> Bool {
  before = judge.triangle.at(Spot { ..reading.spot, age: reading.spot.age - 1 }) else return false
  Comparison { actual: reading.actual, expected: before }.falls_short_by(cell_slump)
}
