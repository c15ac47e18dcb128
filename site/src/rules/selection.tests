import ./fixtures { age, cohort, triangle_of, week }

fn covered(lines: [Line]) -> List<(Int, Int)> {
  spots = triangle_of(4, 1, _ => 0).spots().filter(spot => Selection { lines }.covers(spot))
  spots.map(spot => (spot.cohort, spot.age))
}

test "lines of one kind add up, and different kinds narrow each other" {
  expect covered([]).size == 6
  expect covered([week(3)]) == [(0, 3), (1, 2), (2, 1)]
  expect covered([cohort(1), cohort(2)]) == [(1, 1), (1, 2), (2, 1)]
  expect covered([cohort(1), cohort(2), age(1)]) == [(1, 1), (2, 1)]
  expect covered([cohort(2), age(3)]) == []
}

test "a plain pick replaces the selection, or clears it if it's the same" {
  two = Selection { lines: [cohort(1), cohort(2)] }
  expect two.after_picking([age(3)], false).lines == [age(3)]
  expect two.after_picking([cohort(1)], false).lines == [cohort(1)]
  expect two.after_picking(span(cohort(2), 1), false).is_empty()
}

test "an adding pick toggles its lines and keeps the rest" {
  two = Selection { lines: [cohort(1), cohort(2)] }
  expect two.after_picking([cohort(1)], true).lines == [cohort(2)]
  expect two.after_picking(span(cohort(2), 3), true).lines == [cohort(1), cohort(2), cohort(3)]
}

test "neighboring lines make a run" {
  selection = Selection { lines: [age(7), cohort(4), age(2), age(3), age(1)] }
  expect selection.runs(:age) == [(1, 3), (7, 7)]
  expect selection.runs(:week) == []
}
