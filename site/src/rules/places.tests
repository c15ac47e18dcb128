import ./fixtures { age, cohort, week }

test "a heading stands for its own line, whatever the tool" {
  line = each(cohort(0), age(1), week(1))
  place = heading_of(line)
  expect place.line(place.axis(each(Axis.cohort, Axis.age, Axis.week))) == line
  expect place.spot() is none
}

test "the arrows stay in the triangle" {
  expect heading_of(cohort(0)).moved(0, 1, 5).moved(0, 1, 5) == Place { row: 0, column: 1 }
  expect heading_of(cohort(0)).moved(-1, 0, 5) == heading_of(cohort(0))
  expect heading_of(cohort(4)).moved(1, 0, 5) == heading_of(cohort(4))
  expect heading_of(cohort(4)).moved(0, -1, 5) == heading_of(cohort(4))
  expect heading_of(age(4)).moved(0, 1, 5) == heading_of(age(4))
  expect Place { row: 2, column: 2 }.moved(1, 0, 5) == Place { row: 2, column: 2 }
}

test "a month's figure is on no line, and isn't a cell" {
  month = each(Month.overall, Month.cohort(0), Month.cohort(3))
  place = place_of(month)
  expect place.month() == month and place.spot() is none
  expect Axis.all.all(axis => place.line(axis) is none)
}

test "the arrows reach each month's figure, and go no further" {
  (top, first, last) = (place_of(:overall), place_of(:cohort(0)), place_of(:cohort(4)))
  expect heading_of(cohort(4)).moved(0, 1, 5) == last and last.moved(0, 1, 5) == heading_of(week(4))
  expect first.moved(-1, 0, 5) == top and top.moved(1, 0, 5) == first
  expect last.moved(1, 0, 5) == last
  for (down, right) in [(-1, 0), (0, -1), (0, 1)] { expect top.moved(down, right, 5) == top }
  expect Place { row: 0, column: 1 }.moved(-1, 0, 5) == heading_of(age(1))
}

test "a drag along the diagonals takes a heading as the step before its line's first place" {
  expect heading_of(cohort(3)).line(:week) == week(2) and heading_of(age(3)).line(:week) == week(2)
}
