// The places in the drawn triangle that can be pointed at: its cells, a heading for each line, and
// the "Month 1" figures.
import ./grid { Axis, Line, Spot }

// The ages' headings are above the row for all cohorts, which is above the first cohort. Each
// cohort's row begins with its heading and its "Month 1", and then has, at age 0, the heading of
// the diagonal that starts there.
const headings = -2
const overall_row = -1
const month_column = -1

pub data Place { row: Int, column: Int }

pub fn heading_of(line: Line) -> Place {
  match line.axis {
    :cohort => Place { row: line.index, column: headings }
    :age => Place { row: headings, column: line.index }
    :week => Place { row: line.index, column: 0 }
  }
}

// Whose "Month 1" figure it is.
pub type Month = overall | cohort(Int)

pub fn place_of(month: Month) -> Place {
  match month {
    :overall => Place { row: overall_row, column: month_column }
    :cohort(row) => Place { row, column: month_column }
  }
}

// A heading stands for its own line, and a cell for the line through it along `tool`.
pub fn Place.axis(self, tool: Axis) -> Axis {
  if @row == headings { return :age }
  if @column == headings { return :cohort }
  if @column == 0 { :week } else { tool }
}

// This is none where there's no such line, as there's no cohort through the ages' headings. A
// "Month 1" figure is on no line, so it selects nothing.
pub fn Place.line(self, axis: Axis) -> Line? {
  if @month() is not none { return none }

  // To a drag along the diagonals, a heading is one step outside the triangle.
  line = Spot { cohort: max(@row, -1), age: max(@column, -1) }.line(axis)
  if line.index < (if axis == :cohort { 0 } else { 1 }) { return none }
  line
}

// This is none for anything but a weekly cell.
pub fn Place.spot(self) -> Spot? {
  if @row < 0 or @column < 1 { return none }
  Spot { cohort: @row, age: @column }
}

pub fn Place.month(self) -> Month? {
  if @column != month_column or @row < overall_row { return none }
  if @row == overall_row { Month.overall } else { Month.cohort(@row) }
}

// The first calendar week has no heading, since nobody could return in it.
pub fn Place.is_drawn(self, weeks: Int) -> Bool {
  if @month() is not none { return @row < weeks }
  if @row == overall_row { return false }
  line = @line(@axis(:week)) else return false
  @row >= headings and @column >= headings and line.index < weeks
}

// Where an arrow key leads. It steps over a gap, and stays put at an edge.
pub fn Place.moved(self, down: Int, right: Int, weeks: Int) -> Place {
  for distance in 1..=2 {
    next = Place { row: @row + distance * down, column: @column + distance * right }
    if next.is_drawn(weeks) { return next }
  }

  self
}
