// The places in the drawn triangle that can be pointed at: its cells, and a heading for each line.
import ./grid { Axis, Line, Spot }

// The ages' headings are above the first cohort. Each row begins with its cohort's heading, and
// then has, at age 0, the heading of the diagonal that starts there.
const headings = -1

pub data Place { row: Int, column: Int }

pub fn heading_of(line: Line) -> Place {
  match line.axis {
    :cohort => Place { row: line.index, column: headings }
    :age => Place { row: headings, column: line.index }
    :week => Place { row: line.index, column: 0 }
  }
}

// A heading stands for its own line, and a cell for the line through it along `tool`.
pub fn Place.axis(self, tool: Axis) -> Axis {
  if @row == headings { return :age }
  if @column == headings { return :cohort }
  if @column == 0 { :week } else { tool }
}

// This is none where there's no such line, as there's no cohort through the ages' headings.
pub fn Place.line(self, axis: Axis) -> Line? {
  line = Spot { cohort: @row, age: @column }.line(axis)
  if line.index < (if axis == :cohort { 0 } else { 1 }) { return none }
  line
}

// This is none for a heading.
pub fn Place.spot(self) -> Spot? {
  if @row < 0 or @column < 1 { return none }
  Spot { cohort: @row, age: @column }
}

// The first calendar week has no heading, since nobody could return in it.
pub fn Place.is_drawn(self, weeks: Int) -> Bool {
  line = @line(@axis(:week)) else return false
  @row >= headings and @column >= headings and line.index < weeks
}

// Where an arrow key leads. It steps over a gap, and stays put at an edge.
pub fn Place.moved(self, down: Int, right: Int, weeks: Int) -> Place {
  for distance in 1..=2 {
    next = Place { row: @row + distance * down, column: @column + distance * right }
    if next.is_drawn(weeks) { return next }
  }

  self
}
