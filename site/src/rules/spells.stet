// Follows the same cohorts from week to week, to find the calendar weeks that weren't ordinary.
import ./change { Change, aged_changes, changes, clear_percent, total }
import ./dips { several }
import ./grid { Line }
import ./small_cohorts { first_cohort }
import ./triangle { Triangle }

// With fewer ordinary weeks than this, only a cohort or two show what age does to a rate. So an
// outage has to begin with a deeper fall.
const settled_weeks = 4
const early_percent = 35

pub data Spells {
  // The weeks of each outage that lasted two or more.
  outages: List<Line> = [],
}

pub fn Spells.new(triangle: Triangle) -> Spells {
  var spells = Spells {}
  launch = first_cohort(triangle) else return spells
  var ordinary: List<Int> = [launch + 1], week = launch + 2
  while week < triangle.weeks() {
    outage = outage_from(triangle, week, ordinary)
    if outage.is_empty() { ordinary.push(week) }
    if outage.size > 1 { spells.outages += outage }
    week += max(outage.size, 1)
  }

  spells
}

// The other weeks that can't say what's usual when this line is judged.
pub fn Spells.unusual_for(self, line: Line) -> List<Line> {
  if line.axis != :week { return [] }
  @outages.filter(other => other != line)
}

// This is empty unless an outage begins in the week `first`.
fn outage_from(triangle: Triangle, first: Int, ordinary: [Int]) -> List<Line> {
  // A fall just after a rise may only be the end of it.
  [.., earlier, last] = ordinary else return []
  if total(changes(triangle, last, earlier)).is_up() { return [] }

  fall = aged_changes(triangle, first, last, ordinary)
  depth = if ordinary.size < settled_weeks { early_percent } else { clear_percent }
  if not is_fall(fall) or not total(fall).is_clearly_down(percent: depth) { return [] }

  var outage: List<Line> = [Line { axis: :week, index: first }]
  for week in first + 1..triangle.weeks() {
    has_risen = total(changes(triangle, week, week - 1)).is_clearly_up()
    if has_risen or not is_fall(best_changes(triangle, week, last, ordinary)) { return outage }
    outage.push(Line { axis: :week, index: week })
  }

  // One that never ends needs enough weeks before it to be judged by.
  if ordinary.size < several { [] } else { outage }
}

// They're down in all, and so are several of the cohorts, or most of them.
fn is_fall(cohorts: [Change]) -> Bool {
  down = cohorts.count(change => change.is_down())
  total(cohorts).is_down() and (down >= several or 2 * down > cohorts.size)
}

// These allow for age, unless the two weeks are too far apart for any cohort to show its effect.
fn best_changes(triangle: Triangle, week: Int, since: Int, ordinary: [Int]) -> List<Change> {
  aged = aged_changes(triangle, week, since, ordinary)
  if aged.is_empty() { changes(triangle, week, since) } else { aged }
}
