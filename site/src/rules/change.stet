// How two calendar weeks compare, in the same cohorts or at the same ages. A dip's evidence sets
// cohorts against each other, so it can't say whether any of them changed.
import ./comparison { Comparison, total }
import ./grid { Spot }
import ./tally { Tally }
import ./triangle { Triangle }

// How many earlier cohorts show what age does to a rate.
const guides = 3

// There's one for each cohort that has a rate in both weeks.
pub fn changes(triangle: Triangle, week: Int, since: Int) -> List<Comparison> {
  claim if since < week {
    every change in result { is_true_to(change, triangle, week) }
  }

  List
    .filled_by(since, cohort => cohort)
    .filter_map(cohort => change_of(triangle, cohort, week, since))
}

fn change_of(triangle: Triangle, cohort: Int, week: Int, since: Int) -> Comparison? {
  claim if result is some(change) and since < week { is_true_to(change, triangle, week) }

  now = try triangle.at(Spot { cohort, age: week - cohort })
  before = try triangle.at(Spot { cohort, age: since - cohort })
  if now.people == 0 { return none }
  Comparison { actual: now, expected: before }
}

// Rates fall with age anyway. So here each cohort's earlier count is cut by as much as the cohorts
// before it lost between the same ages, in `ordinary` weeks. One with none to go by is left out.
pub fn aged_changes(
  triangle: Triangle,
  week: Int,
  since: Int,
  ordinary: [Int],
) -> List<Comparison> {
  claim if since < week {
    every change in result { is_true_to(change, triangle, week) }
  }

  List
    .filled_by(since, cohort => cohort)
    .filter_map(cohort => aged_change_of(triangle, cohort, week, since, ordinary))
}

fn aged_change_of(
  triangle: Triangle,
  cohort: Int,
  week: Int,
  since: Int,
  ordinary: [Int],
) -> Comparison? {
  claim if result is some(change) and since < week { is_true_to(change, triangle, week) }

  change = try change_of(triangle, cohort, week, since)
  aging = try aging_before(triangle, cohort, week, since, ordinary)
  if aging.actual.returned >= aging.expected.returned { return change }
  kept = Tally { returned: aging.actual.returned, people: aging.expected.returned }
  before = Tally { ..change.expected, returned: kept.scaled_to(change.expected.returned).returned }
  Comparison { ..change, expected: before }
}

fn aging_before(
  triangle: Triangle,
  cohort: Int,
  week: Int,
  since: Int,
  ordinary: [Int],
) -> Comparison? {
  var found = List<Comparison>()
  for gap in 1..=cohort {
    if found.size == guides { break }
    if not ordinary.has(week - gap) or not ordinary.has(since - gap) { continue }
    if change_of(triangle, cohort - gap, week - gap, since - gap) is some(change) {
      found.push(change)
    }
  }

  if found.is_empty() { return none }
  total(found)
}

// Whether a week does as well as an earlier one, age for age. It has to be within a tenth in all,
// and at most of the ages that have a rate in both.
pub fn does_as_well(triangle: Triangle, week: Int, since: Int) -> Bool {
  claim if is_no_worse(triangle, week, since) { result }

  ages = same_age_changes(triangle, week, since)
  not total(ages).is_low() and 2 * ages.count(change => change.is_low()) < ages.size
}

pub fn does_better(triangle: Triangle, week: Int, since: Int) -> Bool {
  total(same_age_changes(triangle, week, since)).is_high()
}

// Where nobody joins in some weeks, two weeks may have no age in common.
pub fn share_an_age(triangle: Triangle, week: Int, since: Int) -> Bool {
  claim if is_no_worse(triangle, week, since) { result }

  not same_age_changes(triangle, week, since).is_empty()
}

fn same_age_changes(triangle: Triangle, week: Int, since: Int) -> List<Comparison> {
  claim if is_no_worse(triangle, week, since) {
    result.size > 0
      and every change in result { change.actual.returned >= change.expected.returned }
  }

  List
    .filled_by(since, index => index + 1)
    .filter_map(age => same_age_change_of(triangle, age, week, since))
}

// These are different people, so the earlier count is scaled to the later cohort's size.
fn same_age_change_of(triangle: Triangle, age: Int, week: Int, since: Int) -> Comparison? {
  now = try triangle.at(Spot { cohort: week - age, age })
  before = try triangle.at(Spot { cohort: since - age, age })
  if now.people == 0 or before.people == 0 { return none }
  Comparison { actual: now, expected: before.scaled_to(now.people) }
}

// Some cohort has fewer returns in this week than it had in an earlier one.
pub spec fn has_a_lower_rate(triangle: Triangle, week: Int) -> Bool {
  any cohort in 0..week {
    any age in 1..week - cohort {
      triangle.cell(cohort, week - cohort) is some(now)
        and triangle.cell(cohort, age) is some(before)
        and now.returned < before.returned
    }
  }
}

// It shows a fall only if there was one.
pub spec fn is_true_to(change: Comparison, triangle: Triangle, week: Int) -> Bool {
  change.actual.returned >= change.expected.returned or has_a_lower_rate(triangle, week)
}

// Both weeks have a rate at age 1, and at no age is the earlier week's the higher.
pub spec fn is_no_worse(triangle: Triangle, week: Int, since: Int) -> Bool {
  (triangle.cell(week - 1, 1)?.people else 0) > 0
    and (triangle.cell(since - 1, 1)?.people else 0) > 0
    and every age in 1..since + 1 {
      if triangle.cell(week - age, age) is some(now)
          and triangle.cell(since - age, age) is some(before) {
        before.returned * now.people <= now.returned * before.people
      }
    }
}
