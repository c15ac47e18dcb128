// The search for the lines to blame. Lines cross, so each is judged without the others' cells.
import ./evidence { Evidence }
import ./grid { Axis, Line, lies_on }
import ./judge { Judge, can_be_blamed }
import ./spells { Spells }
import ./triangle { Triangle }

pub fn find_blamed(judge: Judge) -> List<Evidence> { confirm(judge, find_suspects(judge)) }

// Takes the strongest dip, sets its cells aside, and looks again.
fn find_suspects(judge: Judge) -> List<Line> {
  weeks = judge.triangle.weeks()
  lines = Axis.all.flat_map(axis => List.filled_by(weeks, index => Line { axis, index }))

  // An outage's weeks don't depend on each other, so they can all be taken at once.
  outages = judge.spells.outages.map(index => Line { axis: :week, index })
  var suspects = dips_among(judge, outages, []).map(dip => dip.line)
  loop {
    strongest = dips_among(judge, lines, suspects).max_by(dip => dip.strength()) else break
    suspects.push(strongest.line)
  }

  lines.filter(line => suspects.has(line))
}

// Keeps the suspects that are still dips without any of the others' cells.
fn confirm(judge: Judge, suspects: [Line]) -> List<Evidence> {
  claim are_judged_apart(result, judge.triangle, judge.spells)
    and every dip in result { can_be_blamed(dip, judge.spells) }

  // One that's cleared gives its cells back, so the rest are then judged again.
  var dips = gather_apart(judge, suspects)
  while not dips.all(dip => judge.is_dip(dip)) {
    dips = gather_apart(judge, dips.filter(dip => judge.is_dip(dip)).map(dip => dip.line))
  }

  if not dips.is_empty() { return dips }

  // Suspects can all clear each other, though one is a dip by itself. Then the strongest stands.
  strongest = dips_among(judge, suspects, []).max_by(dip => dip.strength()) else return []
  [strongest]
}

// The evidence of those `lines` that are dips without the cells of the `blamed` ones.
fn dips_among(judge: Judge, lines: [Line], blamed: [Line]) -> List<Evidence> {
  lines.map(line => judge.evidence_for(line, blamed)).filter(dip => judge.is_dip(dip))
}

fn gather_apart(judge: Judge, lines: [Line]) -> List<Evidence> {
  claim are_judged_apart(result, judge.triangle, judge.spells)

  gathered = lines.map(line => judge.evidence_for(line, lines.filter(other => other != line)))
  prove gathered.map(dip => dip.line) == lines
  gathered
}

pub spec fn are_judged_apart(dips: [Evidence], triangle: Triangle, spells: Spells) -> Bool {
  every dip in dips {
    others = dips.map(other => other.line).filter(line => line != dip.line)
    dip.is_whole(triangle, others + spells.unusual_for(dip.line))
  }
}

pub proof fn dips_share_no_cell(dips: [Evidence], triangle: Triangle, spells: Spells) {
  require are_judged_apart(dips, triangle, spells)
  claim every dip in dips {
    every other in dips {
      other.line == dip.line or every reading in dip.readings {
        not lies_on(reading.spot.cohort, reading.spot.age, other.line)
      }
    }
  }
}
