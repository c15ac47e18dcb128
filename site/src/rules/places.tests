import ./fixtures { age, cohort, week }

test "a heading stands for its own line, whatever the tool" {
  line = each(cohort(0), age(1), week(1))
  place = heading_of(line)
  expect place.line(place.axis(each(Axis.cohort, Axis.age, Axis.week))) == line
  expect place.spot() is none
}

test "the arrows stay in the triangle" {
  expect heading_of(cohort(0)).moved(0, 1, 5) == Place { row: 0, column: 1 }
  expect heading_of(cohort(0)).moved(-1, 0, 5) == heading_of(cohort(0))
  expect heading_of(cohort(4)).moved(1, 0, 5) == heading_of(cohort(4))
  expect heading_of(cohort(4)).moved(0, -1, 5) == heading_of(cohort(4))
  expect heading_of(age(4)).moved(0, 1, 5) == heading_of(age(4))
  expect Place { row: 2, column: 2 }.moved(1, 0, 5) == Place { row: 2, column: 2 }
}
