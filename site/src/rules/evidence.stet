// Whether a cell, or a line of cells, is lower than the cells round it.
import ./comparison { Comparison }
import ./grid { Axis, Line, Spot, lies_on }
import ./tally { Tally, pool }
import ./triangle { Triangle }
import ./usual { is_ignored_week, neighbor, side_of, usual_count, weeks_passed_over }

// How many cohorts on each side a cell is compared with.
const reach = 3

// A finished cell, and how many of its people would usually have come back.
pub type Reading { pub readonly spot: Spot, pub readonly actual: Tally, pub readonly usual: Tally }
  // A cell with nobody in it is neither low nor healthy, so it's never evidence.
  claim @actual.people > 0

pub fn Reading.against_usual(self) -> Comparison {
  Comparison { actual: @actual, expected: @usual }
}

// A cell is low if it's more than a tenth short of the usual.
pub fn Reading.is_low(self) -> Bool {
  claim result == (10 * (@usual.returned - @actual.returned) > @usual.returned)

  @against_usual().is_low()
}

// How much of the usual count returned, up to all of it.
pub fn Reading.percent_of_usual(self) -> Int {
  claim 0 <= result <= 100
  claim (result == 100) == (@actual.returned >= @usual.returned)
  claim (result < 90) == @is_low()

  if @actual.returned >= @usual.returned { 100 } else { 100 * @actual.returned / @usual.returned }
}

// Compares a cell with its neighbors across `axis`, apart from those on an `ignored` line. The
// usual rate is that of the lower side, so a steady slope or a step isn't taken for a dip.
pub fn read_cell(triangle: Triangle, spot: Spot, axis: Axis, ignored: [Line]) -> Reading? {
  claim if result is some(reading) {
    reading.spot == spot
      and triangle.at(spot) == reading.actual
      and every line in ignored { not line.has(spot) }
  }

  // There's a reading exactly when the cell can be compared, and it has just the usual count.
  claim result?.usual.returned == usual_count(triangle, spot, axis, ignored)
  claim if result is some(reading) { reading.usual.people == reading.actual.people }

  if spot.is_on_any(ignored) { return none }
  actual = try triangle.at(spot)
  if actual.people == 0 { return none }
  sides = [-1, 1]
    .map(step => pool_side(triangle, spot, axis, step, ignored))
    .filter(side => side.people > 0)

  // Rates fall with age anyway, so an age can't be judged until the one after it is known.
  if axis == :age and sides.size < 2 { return none }
  lower = try sides.min_by(side => side.scaled_to(actual.people).returned)
  Reading { spot, actual, usual: lower.scaled_to(actual.people) }
}

fn pool_side(triangle: Triangle, spot: Spot, axis: Axis, step: Int, ignored: [Line]) -> Tally {
  claim result.returned == side_of(triangle, spot, axis, step, ignored).returned
  claim result.people == side_of(triangle, spot, axis, step, ignored).people

  nearby = neighbors(spot, axis, step, ignored)
  total = triangle.combined(nearby.filter(near => not near.is_on_any(ignored)))
  prove total.returned
    == nearby.sum(near => neighbor(triangle, near.cohort, near.age, ignored).returned)
  prove total.people
    == nearby.sum(near => neighbor(triangle, near.cohort, near.age, ignored).people)

  // The prover finds the rest by itself, but takes ten times as long.
  if axis != :age {
    spec start = spot.cohort + step * weeks_passed_over(spot.cohort + spot.age, step, ignored)
    spec first = neighbor(triangle, start + step, spot.age, ignored)
    spec second = neighbor(triangle, start + 2 * step, spot.age, ignored)
    spec third = neighbor(triangle, start + 3 * step, spot.age, ignored)
    prove nearby.size == 3
      and nearby[0].cohort == start + step
      and nearby[1].cohort == start + 2 * step
      and nearby[2].cohort == start + 3 * step
    prove total.returned == first.returned + second.returned + third.returned
    prove total.people == first.people + second.people + third.people
  }

  total
}

// For an age, that's the same cohort a week away. Otherwise it's nearby cohorts at the same age.
fn neighbors(spot: Spot, axis: Axis, step: Int, ignored: [Line]) -> List<Spot> {
  if axis == :age { return [Spot { ..spot, age: spot.age + step }] }
  gap = gap_beside(spot.week(), step, ignored)
  List.filled_by(reach, index => Spot { ..spot, cohort: spot.cohort + step * (gap + index + 1) })
}

// Ignored weeks in a row can take up a whole side. Then it begins beyond them.
fn gap_beside(week: Int, step: Int, ignored: [Line]) -> Int {
  claim result == weeks_passed_over(week, step, ignored)

  var gap = 0
  while gap < ignored.size and ignored.has(Line { axis: :week, index: week + step * (gap + 1) }) {
    invariant 0 <= gap <= ignored.size
    invariant every between in 0..gap { is_ignored_week(week + step * (between + 1), ignored) }

    gap += 1
  }

  if gap < reach { 0 } else { gap }
}

// The cells of one line that could be compared with their neighbors.
pub data Evidence { line: Line, readings: List<Reading> }

pub fn gather(triangle: Triangle, line: Line, ignored: [Line]) -> Evidence {
  claim result.line == line
  claim every reading in result.readings {
    line.has(reading.spot)
      and triangle.at(reading.spot) == reading.actual
      and every other in ignored { not other.has(reading.spot) }
  }

  claim if line.axis != :cohort { are_different_cohorts(result.readings) }
  claim result.is_whole(triangle, ignored)

  var readings = List<Reading>()
  for position in 0..triangle.weeks() {
    invariant every seen in readings { position_on(line, seen.spot) < position }

    // The readings are in order along the line, which is why none comes twice.
    invariant every later in 0..readings.size {
      every earlier in 0..later {
        position_on(line, readings[earlier].spot) < position_on(line, readings[later].spot)
      }
    }

    invariant every spot: Spot {
      if lies_on(spot.cohort, spot.age, line)
          and position_on(line, spot) < position
          and usual_count(triangle, spot, line.axis, ignored) is not none {
        any reading in readings { reading.spot == spot }
      }
    }

    if read_cell(triangle, line.spot_at(position), line.axis, ignored) is some(reading) {
      readings.push(reading)
    }
  }

  Evidence { line, readings }
}

spec fn position_on(line: Line, spot: Spot) -> Int {
  if line.axis == :cohort { spot.age } else { spot.cohort }
}

// Every cell of the line that can be compared is here just once, whether it's low or healthy.
pub spec fn Evidence.is_whole(self, triangle: Triangle, ignored: [Line]) -> Bool {
  @is_true(triangle, ignored)
    and (every spot: Spot {
      if lies_on(spot.cohort, spot.age, @line)
          and usual_count(triangle, spot, @line.axis, ignored) is not none {
        any reading in @readings { reading.spot == spot }
      }
    })
    and every later in 0..@readings.size {
      every earlier in 0..later { @readings[earlier].spot != @readings[later].spot }
    }
}

pub spec fn Evidence.is_true(self, triangle: Triangle, ignored: [Line]) -> Bool {
  every reading in @readings {
    lies_on(reading.spot.cohort, reading.spot.age, @line)
      and reading.is_true(triangle, @line.axis, ignored)
  }
}

// It's a finished cell, with its real counts and its usual count.
pub spec fn Reading.is_true(self, triangle: Triangle, axis: Axis, ignored: [Line]) -> Bool {
  triangle.cell(@spot.cohort, @spot.age) == @actual
    and usual_count(triangle, @spot, axis, ignored) == @usual.returned
    and @usual.people == @actual.people
}

pub spec fn are_different_cohorts(readings: [Reading]) -> Bool {
  every later in 0..readings.size {
    every earlier in 0..later { readings[earlier].spot.cohort != readings[later].spot.cohort }
  }
}

pub fn Evidence.actual(self) -> Tally {
  claim result.returned == @readings.sum(reading => reading.actual.returned)
  claim result.people == @readings.sum(reading => reading.actual.people)

  pool(@readings.map(reading => reading.actual))
}

pub fn Evidence.usual(self) -> Tally {
  claim result.returned == @readings.sum(reading => reading.usual.returned)
  claim result.people == @readings.sum(reading => reading.usual.people)

  pool(@readings.map(reading => reading.usual))
}

pub fn Evidence.low_count(self) -> Int { @readings.count(reading => reading.is_low()) }

pub fn Evidence.against_usual(self) -> Comparison {
  Comparison { actual: @actual(), expected: @usual() }
}

// How many standard errors the cells are below the usual, if each had different people.
pub fn Evidence.strength(self) -> F64 { @against_usual().errors_short() }
