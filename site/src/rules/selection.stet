// The rows, columns and diagonals that the analyst has chosen.
import ./grid { Axis, Line, Spot, lies_on }

pub data Selection { lines: List<Line> = [] }

// Lines of one kind add up, and lines of different kinds narrow each other. So two rows and a
// column are two cells, and no lines at all are the whole triangle.
pub fn Selection.covers(self, spot: Spot) -> Bool {
  claim result == @takes_in(spot)

  Axis.all.all(axis => not @uses(axis) or @lines.has(spot.line(axis)))
}

// For each kind of line that's chosen, the spot is on one of that kind.
pub spec fn Selection.takes_in(self, spot: Spot) -> Bool {
  every chosen in @lines {
    any line in @lines {
      line.axis == chosen.axis and lies_on(spot.cohort, spot.age, line)
    }
  }
}

pub fn Selection.uses(self, axis: Axis) -> Bool { @lines.any(line => line.axis == axis) }

// Whole columns hold every cohort, so there are no others to compare them with.
pub fn Selection.singles_out_cohorts(self) -> Bool { @uses(:cohort) or @uses(:week) }

pub fn Selection.is_empty(self) -> Bool { @lines.is_empty() }

// The selection after a click or a drag over `picked`. Picking the same lines again lets them go.
pub fn Selection.after_picking(self, picked: [Line], is_adding: Bool) -> Selection {
  others = @lines.filter(line => not picked.has(line))
  had_them_all = picked.all(line => @lines.has(line))
  if is_adding {
    return Selection { lines: if had_them_all { others } else { others + picked } }
  }

  if had_them_all and others.is_empty() { Selection {} } else { Selection { lines: picked } }
}

// The chosen indexes of one axis, as the first and last of each unbroken run.
pub fn Selection.runs(self, axis: Axis) -> List<(Int, Int)> {
  var runs = List<(Int, Int)>()
  for index in @lines.filter(line => line.axis == axis).map(line => line.index).sorted() {
    if edit runs.last() is some(run) and run.1 + 1 == index {
      run.1 = index
    } else {
      runs.push((index, index))
    }
  }

  runs
}

// The parallel lines from `from` to the one at `to`, with both ends.
pub fn span(from: Line, to: Int) -> List<Line> {
  (first, last) = (min(from.index, to), max(from.index, to))
  List.filled_by(last - first + 1, step => Line { axis: from.axis, index: first + step })
}
