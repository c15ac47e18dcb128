// The first rule from end to end: whatever people do in a week that hasn't finished, every rate,
// finding and answer stays the same. Nothing here is compiled into the page.
import ./audience { Audience, is_in }
import ./dips { diagnose }
import ./first_month { FirstMonths, is_month_return }
import ./grid { Spot }
import ./people { Cohort, Person, Returning, is_return }
import ./selection { Selection }
import ./summary { Summary }
import ./trend { Trend }
import ./triangle { Triangle, same_cells_make_the_same_triangle }

// Two histories that can't be told apart by the weeks that are over after `days` days. In the week
// under way, and after it, anyone may join, leave or do anything.
pub spec fn have_the_same_past(one: [Cohort], other: [Cohort], days: Size) -> Bool {
  days / 7 <= min(one.size, other.size)
    and every cohort in 0..days / 7 { are_alike(one[cohort], other[cohort], days / 7 - cohort) }
}

// The same people, who did the same things at each age before `unfinished_age`.
pub spec fn are_alike(one: [Person], other: [Person], unfinished_age: Int) -> Bool {
  one.size == other.size and every index, person in one {
    person.plan == other[index].plan
      and person.first_week == other[index].first_week
      and every age in 1..unfinished_age {
        person.activity_at(age) == other[index].activity_at(age)
      }
  }
}

pub proof fn unfinished_weeks_change_nothing(
  one: [Cohort],
  other: [Cohort],
  days: Size,
  audience: Audience,
  returning: Returning,
  selection: Selection,
  age: Int,
) {
  require have_the_same_past(one, other, days)

  spec counts = Triangle(audience.among(one), returning, days)
  spec other_counts = Triangle(audience.among(other), returning, days)

  // This covers anything that's worked out from a triangle, including what's added later.
  claim identical(counts, other_counts)
  claim Summary(counts, selection) == Summary(other_counts, selection)
  claim diagnose(counts) == diagnose(other_counts)
  claim Trend(counts, age, diagnose(counts)) == Trend(other_counts, age, diagnose(other_counts))
  claim Trend(counts, age, diagnose(counts)).answer()
    == Trend(other_counts, age, diagnose(other_counts)).answer()

  prove every spot: Spot {
    if counts.at(spot) is not none { counts.at(spot) == other_counts.at(spot) }
  } by {
    alike_people_count_alike(
      one[spot.cohort],
      other[spot.cohort],
      days / 7 - spot.cohort,
      audience,
      returning,
      spot.age,
    )
  }

  same_cells_make_the_same_triangle(counts, other_counts)
}

proof fn alike_people_count_alike(
  one: [Person],
  other: [Person],
  unfinished_age: Int,
  audience: Audience,
  returning: Returning,
  age: Int,
) {
  require are_alike(one, other, unfinished_age) and 1 <= age < unfinished_age

  spec these = one.filter(person => is_in(person, audience))
  spec those = other.filter(person => is_in(person, audience))
  claim these.size == those.size
  claim these.count(person => is_return(person.activity_at(age), returning, 7))
    == those.count(person => is_return(person.activity_at(age), returning, 7))

  if one.size > 0 {
    alike_people_count_alike(
      one[..one.size - 1],
      other[..other.size - 1],
      unfinished_age,
      audience,
      returning,
      age,
    )
  }
}

// "Month 1" isn't made from a triangle, so the same is proved of it here.
pub proof fn unfinished_weeks_change_no_month(
  one: [Cohort],
  other: [Cohort],
  days: Size,
  audience: Audience,
  returning: Returning,
) {
  require have_the_same_past(one, other, days)

  spec months = FirstMonths(audience.among(one), returning, days)
  spec other_months = FirstMonths(audience.among(other), returning, days)
  claim identical(months, other_months)

  prove every cohort, tally in months.tallies { tally == other_months.tallies[cohort] } by {
    alike_people_have_alike_months(
      one[cohort],
      other[cohort],
      days / 7 - cohort,
      audience,
      returning,
    )
  }
}

proof fn alike_people_have_alike_months(
  one: [Person],
  other: [Person],
  unfinished_age: Int,
  audience: Audience,
  returning: Returning,
) {
  require are_alike(one, other, unfinished_age) and unfinished_age > 4

  spec these = one.filter(person => is_in(person, audience))
  spec those = other.filter(person => is_in(person, audience))
  claim these.size == those.size
  claim these.count(person => is_month_return(person, returning))
    == those.count(person => is_month_return(person, returning))

  if one.size > 0 {
    alike_people_have_alike_months(
      one[..one.size - 1],
      other[..other.size - 1],
      unfinished_age,
      audience,
      returning,
    )
  }
}
