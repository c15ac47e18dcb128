// What a cell's usual count has to be. The definitions here use none of evidence.stet's helpers or
// limits, so that one slip can't change both. Nothing here is compiled into the page.
import ./grid { Axis, Line, Spot, lies_on_any }
import ./tally { nearest_whole }
import ./triangle { Triangle }

// The summed counts of some of a cell's neighbors.
pub spec data Side { returned: Int, people: Int }

// This is none for a cell that can't be compared.
pub spec fn usual_count(triangle: Triangle, spot: Spot, axis: Axis, ignored: [Line]) -> Int? {
  own = triangle.cell(spot.cohort, spot.age) else return none
  if own.people == 0 or lies_on_any(spot.cohort, spot.age, ignored) { return none }
  earlier = at_rate_of(side_of(triangle, spot, axis, -1, ignored), own.people)
  later = at_rate_of(side_of(triangle, spot, axis, 1, ignored), own.people)
  if earlier is some(one) and later is some(other) { return min(one, other) }
  if axis == :age { return none }
  if earlier is none { later } else { earlier }
}

pub spec fn at_rate_of(neighbors: Side, people: Int) -> Int? {
  if neighbors.people <= 0 { return none }
  nearest_whole(neighbors.returned * people, neighbors.people)
}

// The same cohort a week away if an age is being judged, or else three cohorts at the same age.
pub spec fn side_of(
  triangle: Triangle,
  spot: Spot,
  axis: Axis,
  step: Int,
  ignored: [Line],
) -> Side {
  if axis == :age {
    return neighbor(triangle, spot.cohort, spot.age + step, ignored)
  }

  start = spot.cohort + step * weeks_passed_over(spot.cohort + spot.age, step, ignored)
  first = neighbor(triangle, start + step, spot.age, ignored)
  second = neighbor(triangle, start + 2 * step, spot.age, ignored)
  third = neighbor(triangle, start + 3 * step, spot.age, ignored)
  Side {
    returned: first.returned + second.returned + third.returned,
    people: first.people + second.people + third.people,
  }
}

// A side passes over three or more ignored weeks in a row, if they're right beside the cell's own.
pub spec fn weeks_passed_over(week: Int, step: Int, ignored: [Line]) -> Int {
  in_a_row = range_list(0, ignored.size)
      .find_where(between => not is_ignored_week(week + step * (between + 1), ignored))
    else ignored.size
  if in_a_row >= 3 { in_a_row } else { 0 }
}

pub spec fn is_ignored_week(week: Int, ignored: [Line]) -> Bool {
  any line in ignored { line.axis == :week and line.index == week }
}

// A cell adds nothing if it hasn't finished, or is on an ignored line.
pub spec fn neighbor(triangle: Triangle, cohort: Int, age: Int, ignored: [Line]) -> Side {
  if triangle.cell(cohort, age) is some(tally) and not lies_on_any(cohort, age, ignored) {
    Side { returned: tally.returned, people: tally.people }
  } else {
    Side { returned: 0, people: 0 }
  }
}
