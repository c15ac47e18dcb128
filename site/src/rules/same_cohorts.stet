// Follows the same people from one calendar week to another. A dip's evidence sets cohorts against
// each other, so it can't say whether any of them changed.
import ./comparison { Comparison, total }
import ./grid { Spot }
import ./tally { Tally }
import ./triangle { Triangle }

// How many earlier cohorts show what age does to a rate.
const guides = 3

// There's one for each cohort that has a rate in both weeks.
pub fn as_counted(triangle: Triangle, week: Int, since: Int) -> List<Comparison> {
  claim if since < week {
    every change in result { is_true_to(change, triangle, week) }
  }

  List
    .filled_by(since, cohort => cohort)
    .filter_map(cohort => cohort_as_counted(triangle, cohort, week, since))
}

fn cohort_as_counted(triangle: Triangle, cohort: Int, week: Int, since: Int) -> Comparison? {
  claim if result is some(change) and since < week { is_true_to(change, triangle, week) }

  now = try triangle.at(Spot { cohort, age: week - cohort })
  before = try triangle.at(Spot { cohort, age: since - cohort })
  if now.people == 0 { return none }
  Comparison { actual: now, expected: before }
}

// Rates fall with age anyway. So here each cohort's earlier count is cut by as much as the cohorts
// before it lost between the same ages, in `ordinary` weeks. One with none to go by is left out.
pub fn allowing_for_age(
  triangle: Triangle,
  week: Int,
  since: Int,
  ordinary: [Int],
) -> List<Comparison> {
  claim if since < week {
    every change in result { is_true_to(change, triangle, week) }
  }

  List
    .filled_by(since, cohort => cohort)
    .filter_map(cohort => cohort_allowing_for_age(triangle, cohort, week, since, ordinary))
}

fn cohort_allowing_for_age(
  triangle: Triangle,
  cohort: Int,
  week: Int,
  since: Int,
  ordinary: [Int],
) -> Comparison? {
  claim if result is some(change) and since < week { is_true_to(change, triangle, week) }

  change = try cohort_as_counted(triangle, cohort, week, since)
  aging = try aging_before(triangle, cohort, week, since, ordinary)
  if aging.actual.returned >= aging.expected.returned { return change }
  kept = Tally { returned: aging.actual.returned, people: aging.expected.returned }
  before = Tally { ..change.expected, returned: kept.scaled_to(change.expected.returned).returned }
  Comparison { ..change, expected: before }
}

fn aging_before(
  triangle: Triangle,
  cohort: Int,
  week: Int,
  since: Int,
  ordinary: [Int],
) -> Comparison? {
  var found = List<Comparison>()
  for gap in 1..=cohort {
    if found.size == guides { break }
    if not ordinary.has(week - gap) or not ordinary.has(since - gap) { continue }
    if cohort_as_counted(triangle, cohort - gap, week - gap, since - gap) is some(change) {
      found.push(change)
    }
  }

  if found.is_empty() { return none }
  total(found)
}

// Two weeks may be too far apart for any cohort to show what age does. Then it isn't allowed for.
pub fn allowing_for_age_if_known(
  triangle: Triangle,
  week: Int,
  since: Int,
  ordinary: [Int],
) -> List<Comparison> {
  cohorts = allowing_for_age(triangle, week, since, ordinary)
  if cohorts.is_empty() { as_counted(triangle, week, since) } else { cohorts }
}

// Some cohort has fewer returns in this week than it had in an earlier one.
pub spec fn has_a_lower_rate(triangle: Triangle, week: Int) -> Bool {
  any cohort in 0..week {
    any age in 1..week - cohort {
      triangle.cell(cohort, week - cohort) is some(now)
        and triangle.cell(cohort, age) is some(before)
        and now.returned < before.returned
    }
  }
}

// It shows a fall only if there was one.
pub spec fn is_true_to(change: Comparison, triangle: Triangle, week: Int) -> Bool {
  change.actual.returned >= change.expected.returned or has_a_lower_rate(triangle, week)
}
