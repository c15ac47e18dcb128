import ./fixtures { triangle_of }

// Each cohort keeps ten more than the one before, and loses one a week.
fn sloping() -> Triangle {
  triangle_of(10, 200, spot => 50 + 10 * spot.cohort - spot.age)
}

fn usual_at(cohort: Int, age: Int, axis: Axis, ignored: [Line]) -> Int? {
  read_cell(sloping(), Spot { cohort, age }, axis, ignored)?.usual.returned
}

test "the usual count comes from the lower side" {
  expect usual_at(4, 2, :week, []) == 68  // Cohorts 1 to 3 have 58, 68 and 78.
  expect usual_at(4, 2, :age, []) == 87
}

test "the first cohort is compared with the side that it has" {
  expect usual_at(0, 2, :cohort, []) == 68
  expect usual_at(0, 9, :cohort, []) is none
}

test "an age needs a finished week on both sides" {
  expect usual_at(4, 1, :age, []) is none
  expect usual_at(4, 5, :age, []) is none
}

test "an ignored line is neither read nor compared with" {
  ignored = [Line { axis: :cohort, index: 1 }]
  expect usual_at(1, 2, :week, ignored) is none
  expect usual_at(4, 2, :week, ignored) == 73
}

test "a side reaches past ignored weeks only if they take up all of it" {
  weeks = [4, 5, 6].map(index => Line { axis: :week, index })
  expect usual_at(6, 1, :week, weeks[1..]) == 79  // That's cohort 3 alone.
  expect usual_at(6, 1, :week, weeks) == 59       // Cohorts 0 to 2 have 49, 59 and 69.
}
