import ./dips { diagnose }
import ./fixtures { cohort_of, triangle_of }

const nothing = Findings { dips: [], strays: [] }

test "the halves are the cohorts that have finished the age, and an odd one is newer" {
  trend = Trend(triangle_of(9, 200, spot => 60 + 10 * spot.cohort), 4, nothing)
  expect trend.older.tally == Tally { returned: 60 + 70, people: 400 }
  expect trend.newer.tally == Tally { returned: 80 + 90 + 100, people: 600 }
  expect trend.answer() == :perhaps_longer(Absence {
    cohort: 0,
    older: Tally { returned: 70, people: 200 },
    newer: Tally { returned: 80 + 90 + 100, people: 600 },
  })
}

test "a fall is reported, but a small change isn't" {
  expect Trend(triangle_of(9, 200, spot => 160 - 20 * spot.cohort), 4, nothing).answer() == :shorter
  expect Trend(triangle_of(9, 200, spot => 160 - 10 * spot.cohort), 4, nothing).answer()
    is :perhaps_shorter(Absence { cohort: 0, .. })
  expect Trend(triangle_of(9, 200, spot => 60 + spot.cohort), 4, nothing).answer()
    == :no_clear_change
}

test "newer cohorts don't look better just because they're younger" {
  triangle = triangle_of(12, 200, spot => 190 - 15 * spot.age)
  expect Trend(triangle, each(1..=8), nothing).answer() == :no_clear_change
}

test "it's too early until four cohorts have finished the age" {
  expect Trend(triangle_of(each(0..=7), 200, _ => 50), 4, nothing).answer() == :too_early
  expect Trend(triangle_of(8, 200, _ => 50), 4, nothing).answer() == :no_clear_change
}

test "a bad week, a bad cohort or a stray cell doesn't tilt the answer" {
  triangles = [
    triangle_of(10, 200, spot => if spot.week() == 8 { 0 } else { 100 }),
    triangle_of(10, 200, spot => if spot.cohort == 4 { 0 } else { 100 }),
    triangle_of(10, 200, spot => if spot.cohort == 4 and spot.age == 4 { 0 } else { 100 }),
  ]
  for triangle in triangles {
    expect Trend(triangle, 4, nothing).answer() is :perhaps_shorter(Absence { cohort: 4, .. })
    expect Trend(triangle, 4, diagnose(triangle)).answer() == :no_clear_change
  }
}

test "cohorts are still compared at an age that has a dip" {
  triangle = triangle_of(10, 200, spot => if spot.age == 4 { 40 } else { 100 })
  expect Trend(triangle, 4, diagnose(triangle)).older.tally == Tally { returned: 120, people: 600 }
}

test "a half with nobody in it isn't taken for one where nobody returned" {
  (empty, loyal) = (cohort_of(0, []), cohort_of(500, [500]))
  for cohorts in [[empty, empty, loyal, loyal, loyal], [loyal, loyal, empty, empty, empty]] {
    expect Trend(Triangle(cohorts, :opened, 35), 1, nothing).answer() == :too_early
  }
}

test "empty cohorts don't make up the two that a half needs" {
  (empty, loyal, lost) = (cohort_of(0, []), cohort_of(500, [500]), cohort_of(500, [0]))
  triangle = Triangle([empty, lost, empty, loyal, loyal], :opened, 35)
  expect Trend(triangle, 1, nothing).answer() == :too_early
}

// The answer for cohorts of `size` people, of whom this many returned.
fn answer_for(size: Int, returned: [Int]) -> Text {
  triangle = triangle_of(returned.size + 1, size, spot => returned.get(spot.cohort) else 0)
  match Trend(triangle, 1, nothing).answer() {
    :longer => "yes"
    :shorter => "no"
    :perhaps_longer(absence) => "yes but for {absence.cohort}"
    :perhaps_shorter(absence) => "no but for {absence.cohort}"
    :no_clear_change => "unclear"
    :too_early => "too early"
  }
}

test answer_for {
  // Without any one cohort, 60% is three standard errors above 40% once a cohort has 84 people.
  85, [34, 34, 51, 51]           => "yes"
  85, [51, 51, 34, 34]           => "no"
  80, [32, 32, 48, 48]           => "yes but for 0"
  80, [48, 48, 32, 32]           => "no but for 0"

  // The cohort that makes the gap is named, wherever it is.
  500, [250, 150, 250, 250]      => "yes but for 1"
  500, [250, 250, 250, 150]      => "no but for 3"

  // The others stay in their own halves. Split afresh without the first, these would be unclear.
  500, [200, 200, 250, 250, 250] => "yes"

  // A reversed gap is the weakest, even if it's a clear one, and another is nearer to none.
  500, [250, 250, 200, 500]      => "yes but for 3"
  500, [210, 290, 200, 380]      => "yes but for 3"
  500, [290, 210, 300, 120]      => "no but for 3"

  // A tie goes to the earliest, even where rounding would favor a later one.
  500, [250, 250, 250, 305, 305] => "yes but for 3"
  10, [1, 3, 7, 9]               => "yes but for 0"
}

// The rule over again, in whole numbers and without the code's helpers. A gap's standard errors are
// kept as their square, with the gap's sign, in a numerator and a denominator.
fn squared_errors(size: Int, returned: [Int], without: Int?) -> (Int, Int) {
  var older = 0, older_people = 0, newer = 0, newer_people = 0
  for cohort, count in returned {
    if cohort == without { continue }
    if cohort < returned.size / 2 {
      older += count
      older_people += size
    } else {
      newer += count
      newer_people += size
    }
  }

  gap = newer * older_people - older * newer_people
  if gap == 0 { return (0, 1) }
  (returns, people) = (older + newer, older_people + newer_people)
  (gap * gap.abs() * people, older_people * newer_people * returns * (people - returns))
}

fn exact_answer_for(size: Int, returned: [Int]) -> Text {
  if returned.size < 4 { return "too early" }
  whole = squared_errors(size, returned, none)
  if whole.0.abs() < 9 * whole.1 { return "unclear" }
  (word, sign) = if whole.0 > 0 { ("yes", 1) } else { ("no", -1) }
  var answer: Text = word, fewest = (9, 1)
  for cohort in 0..returned.size {
    left = squared_errors(size, returned, cohort)
    if i128(sign * left.0) * fewest.1 < i128(fewest.0) * left.1 {
      answer = "{word} but for {cohort}"
      fewest = (sign * left.0, left.1)
    }
  }

  answer
}

test "every four small cohorts get the exact answer" {
  size = each(1..=11)
  for code in 0..(size + 1).pow(4) {
    returned = List.filled_by(4, cohort => code / (size + 1).pow(cohort) % (size + 1))
    expect (returned, answer_for(size, returned)) == (returned, exact_answer_for(size, returned))
  }
}

type Returns = Int where 0 <= it <= 23
type Column = List<Returns> where it.size <= 17

test "any number of cohorts get the exact answer" (returned: Column) {
  for column in [returned, returned.sorted(), returned.sorted().reversed()] {
    expect answer_for(23, column) == exact_answer_for(23, column)
  }
}
