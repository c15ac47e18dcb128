// Sets one calendar week against another, age for age. At each age that compares two different
// cohorts, so age needn't be allowed for, but a better cohort looks like a better week.
import ./comparison { Comparison, total }
import ./grid { Spot }
import ./triangle { Triangle }

// Whether a week does as well as an earlier one, age for age. It has to be within a tenth in all,
// and at most of the ages that have a rate in both.
pub fn does_as_well(triangle: Triangle, week: Int, since: Int) -> Bool {
  claim if is_no_worse(triangle, week, since) { result }

  ages = at_each_age(triangle, week, since)
  not total(ages).is_low() and 2 * ages.count(age => age.is_low()) < ages.size
}

pub fn does_better(triangle: Triangle, week: Int, since: Int) -> Bool {
  total(at_each_age(triangle, week, since)).is_high()
}

// Where nobody joins in some weeks, two weeks may have no age in common.
pub fn share_an_age(triangle: Triangle, week: Int, since: Int) -> Bool {
  claim if is_no_worse(triangle, week, since) { result }

  not at_each_age(triangle, week, since).is_empty()
}

fn at_each_age(triangle: Triangle, week: Int, since: Int) -> List<Comparison> {
  claim if is_no_worse(triangle, week, since) {
    result.size > 0 and every age in result { age.actual.returned >= age.expected.returned }
  }

  List
    .filled_by(since, index => index + 1)
    .filter_map(age => at_one_age(triangle, age, week, since))
}

// The earlier count is scaled to the later cohort's size.
fn at_one_age(triangle: Triangle, age: Int, week: Int, since: Int) -> Comparison? {
  now = try triangle.at(Spot { cohort: week - age, age })
  before = try triangle.at(Spot { cohort: since - age, age })
  if now.people == 0 or before.people == 0 { return none }
  Comparison { actual: now, expected: before.scaled_to(now.people) }
}

// Both weeks have a rate at age 1, and at no age is the earlier week's the higher.
pub spec fn is_no_worse(triangle: Triangle, week: Int, since: Int) -> Bool {
  (triangle.cell(week - 1, 1)?.people else 0) > 0
    and (triangle.cell(since - 1, 1)?.people else 0) > 0
    and every age in 1..since + 1 {
      if triangle.cell(week - age, age) is some(now)
          and triangle.cell(since - age, age) is some(before) {
        before.returned * now.people <= now.returned * before.people
      }
    }
}
