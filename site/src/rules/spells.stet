// Follows the same cohorts from week to week, to find the calendar weeks that weren't ordinary.
import ./comparison { Comparison, total }
import ./grid { Line }
import ./same_ages { does_as_well, does_better, is_no_worse, share_an_age }
import ./same_cohorts { allowing_for_age, allowing_for_age_if_known, as_counted, has_a_lower_rate }
import ./thresholds { clear_change, deep_fall, several }
import ./triangle { Triangle }

// What age does to a rate is poorly known until there are this many ordinary weeks, and the last
// two are in a row. Till then an outage has to be brief, begin with a deep fall or end with a clear
// rise.
const settled_weeks = 6

// A spell of up to this many weeks is believed however few ordinary ones came before it.
const brief_weeks = 3

pub type Spells {
  // The weeks in which the cohorts fell below their own ordinary rates.
  pub readonly falls: List<Line> = [],
  // The weeks of each outage that lasted two or more.
  pub readonly outages: List<Line> = [],
  good: List<Line> = [],
}
  claim every line in @outages + @good { line.axis == :week }

pub fn Spells.new(triangle: Triangle) -> Spells {
  claim every line in result.falls { has_a_lower_rate(triangle, line.index) }
  claim result.falls.is_empty()
    or (triangle.first_cohort() is some(launch) and not always_keeps_up(triangle, launch))

  var spells = Spells {}
  launch = triangle.first_cohort() else return spells
  var ordinary: List<Int> = [launch + 1], week = launch + 2
  while week < triangle.weeks() {
    invariant every earlier in ordinary { launch < earlier < week }
    invariant every line in spells.falls { has_a_lower_rate(triangle, line.index) }
    invariant if always_keeps_up(triangle, launch) { spells.falls.is_empty() }

    // It takes two earlier weeks to show a fall, or one of the first two.
    recent = recent_weeks(triangle, week, launch)
    can_tell = recent.size > 1 or recent.any(earlier => earlier <= launch + 2)
    var is_down = can_tell and has_fallen(triangle, week, ordinary)

    // Good weeks that are mild or early pass for ordinary, until returns drop back from them.
    steps: List<Int> = if is_down {
      weeks_before_steps(triangle, ordinary, spells.falls)
    } else {
      []
    }

    peers = recent.filter(earlier => not spells.falls.has(calendar_week(earlier))) + steps
    if is_down and latest_match(triangle, week, ordinary, peers) is some(since) {
      better = ordinary.filter(index => index > since and does_better(triangle, index, since))
      spells.good += better.map(calendar_week)
      is_down = false
    }

    outage: List<Line> = if is_down { outage_from(triangle, week, ordinary, steps) } else { [] }
    good = good_spell_from(triangle, week, ordinary, spells.falls)
    if not outage.is_empty() {
      spells.falls += outage
      if outage.size > 1 { spells.outages += outage }
      week += outage.size
    } else if not good.is_empty() {
      spells.good += good
      week += good.size
    } else {
      if is_down { spells.falls.push(calendar_week(week)) }
      ordinary.push(week)
      week += 1
    }
  }

  spells
}

// The second week with rates is no worse than the first. Any later one is no worse than one of the
// three before it, other than the first.
pub spec fn keeps_up(triangle: Triangle, week: Int, launch: Int) -> Bool {
  if week == launch + 2 { return is_no_worse(triangle, week, launch + 1) }
  any since in max(launch + 2, week - 3)..week { is_no_worse(triangle, week, since) }
}

spec fn always_keeps_up(triangle: Triangle, launch: Int) -> Bool {
  every week in launch + 2..triangle.days / 7 { keeps_up(triangle, week, launch) }
}

// The other weeks that can't say what's usual when this line is judged.
pub fn Spells.unusual_for(self, line: Line) -> List<Line> {
  // None of them crosses the line, so they never take away one of its own cells.
  claim every other in result { line.axis == :week and other.axis == :week and other != line }

  if line.axis != :week { return [] }
  (@outages + @good).filter(other => other != line)
}

// This is empty unless an outage begins in the week `first`.
fn outage_from(triangle: Triangle, first: Int, ordinary: [Int], steps: [Int]) -> List<Line> {
  proved require every earlier in ordinary { earlier < first }
  claim every line in result {
    line.axis == :week and has_a_lower_rate(triangle, line.index)
  }

  // A fall just after a rise may only be the end of it, unless it goes far below the week before.
  [.., earlier, last] = ordinary else return []
  if total(as_counted(triangle, last, earlier)).is_high()
      and not total(allowing_for_age_if_known(triangle, first, earlier, ordinary))
        .falls_short_by(deep_fall) {
    return []
  }

  fall = allowing_for_age(triangle, first, last, ordinary)
  if not is_fall(fall) or not total(fall).falls_short_by(clear_change) { return [] }

  var outage: List<Line> = [calendar_week(first)]
  for week in first + 1..triangle.weeks() {
    if has_risen(triangle, week) { return outage }
    if not is_fall(allowing_for_age_if_known(triangle, week, last, ordinary)) { break }
    if latest_match(triangle, week, ordinary, steps) is not none { break }
    outage.push(calendar_week(week))
  }

  // One that never ends needs enough weeks before it to be judged by.
  if first + outage.size == triangle.weeks() and ordinary.size < several { return [] }

  is_settled = ordinary.size >= settled_weeks and last == earlier + 1
  is_deep = total(fall).falls_short_by(deep_fall)
  if outage.size <= brief_weeks or is_settled or is_deep { outage } else { [] }
}

// This is empty unless some good weeks begin with the week `first`.
fn good_spell_from(triangle: Triangle, first: Int, ordinary: [Int], falls: [Line]) -> List<Line> {
  claim every line in result { line.axis == :week }

  last = ordinary[ordinary.size - 1]
  step = as_counted(triangle, first, first - 1)
  is_a_rise = 2 * step.count(change => change.actual.returned > change.expected.returned)
      >= step.size
    and total(allowing_for_age_if_known(triangle, first, last, ordinary)).exceeds_by(clear_change)
  if not is_a_rise or is_end_of_dip(triangle, first, ordinary, falls) { return [] }

  var spell: List<Line> = [calendar_week(first)]
  for week in first + 1..triangle.weeks() {
    aged = allowing_for_age(triangle, week, last, ordinary)
    has_dropped_back = total(as_counted(triangle, week, week - 1)).falls_short_by(clear_change)
      and not total(as_counted(triangle, week, last)).is_high()
    if has_dropped_back or (not aged.is_empty() and not total(aged).is_high()) { break }
    spell.push(calendar_week(week))
  }

  // Good weeks that outnumber the ordinary ones are a rise for good.
  if spell.size > max(brief_weeks, ordinary.size) { [] } else { spell }
}

// Whether a rise only makes up for a fall in the last ordinary week.
fn is_end_of_dip(triangle: Triangle, week: Int, ordinary: [Int], falls: [Line]) -> Bool {
  [.., earlier, last] = ordinary else return false

  // No cohort shows what age did in the second week, so there any deep fall is taken for a dip.
  has_dipped = if last == ordinary[0] + 1 {
    total(as_counted(triangle, last, earlier)).falls_short_by(deep_fall)
  } else {
    falls.has(calendar_week(last))
  }

  has_dipped and not total(as_counted(triangle, week, earlier)).is_high()
}

// The ordinary weeks that came just before a step up, if all those since could have been good ones.
fn weeks_before_steps(triangle: Triangle, ordinary: [Int], falls: [Line]) -> List<Int> {
  last = ordinary[ordinary.size - 1]
  var weeks = List<Int>()
  for at in 1..ordinary.size {
    (before, first, length) = (ordinary[at - 1], ordinary[at], ordinary.size - at)
    if not does_better(triangle, first, before) { continue }

    // Good weeks don't just make up for a fall, outnumber the weeks before them, or go on rising as
    // better cohorts do.
    is_recovery = at > 1
      and falls.has(calendar_week(before))
      and not does_better(triangle, first, ordinary[at - 2])
    is_too_long = length > first - ordinary[0]
    is_still_rising = length > 2 and does_better(triangle, last, first)
    if not (is_recovery or is_too_long or is_still_rising) { weeks.push(before) }
  }

  weeks
}

// The last three weeks that share an age with this one, which two good weeks can't all be. The
// first week that has rates shows only one cohort, so it's left out if the second is there.
fn recent_weeks(triangle: Triangle, week: Int, launch: Int) -> List<Int> {
  claim if keeps_up(triangle, week, launch) {
    any since in result { is_no_worse(triangle, week, since) }
  }

  var recent = List<Int>()
  for earlier in reverse launch + 1..week {
    if recent.size == 3 or recent.has(launch + 2) { break }
    if share_an_age(triangle, week, earlier) { recent.push(earlier) }
  }

  recent
}

// The latest week that this one does as well as, of the `others` and the last ordinary week that it
// can be set against.
fn latest_match(triangle: Triangle, week: Int, ordinary: [Int], others: [Int]) -> Int? {
  claim if any since in others { is_no_worse(triangle, week, since) } { result is not none }

  var peers: List<Int> = others
  if ordinary.last_where(since => share_an_age(triangle, week, since)) is some(last) {
    peers.push(last)
  }

  peers.filter(since => does_as_well(triangle, week, since)).max()
}

fn has_risen(triangle: Triangle, week: Int) -> Bool {
  total(as_counted(triangle, week, week - 1)).exceeds_by(clear_change)
}

fn has_fallen(triangle: Triangle, week: Int, ordinary: [Int]) -> Bool {
  last = ordinary[ordinary.size - 1]
  aged = allowing_for_age(triangle, week, last, ordinary)
  if not aged.is_empty() { return is_fall(aged) }

  // After a long outage, age alone may leave a week below the last ordinary one.
  is_fall(as_counted(triangle, week, last)) and not has_risen(triangle, week)
}

// They're down in all, and so are several of the cohorts, or most of them.
fn is_fall(cohorts: [Comparison]) -> Bool {
  claim if result {
    any change in cohorts { change.actual.returned < change.expected.returned }
  }

  down = cohorts.count(change => change.is_low())
  total(cohorts).is_low() and (down >= several or 2 * down > cohorts.size)
}

fn calendar_week(index: Int) -> Line { Line { axis: :week, index } }
