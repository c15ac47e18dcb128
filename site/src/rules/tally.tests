test "a large cohort weighs more than a small one" {
  // The mean of 90% and 10% would be 50%.
  pooled = pool([Tally { returned: 9, people: 10 }, Tally { returned: 19, people: 190 }])
  expect pooled == Tally { returned: 28, people: 200 }
  expect pooled.percent() == 14.0
}

test "nobody has no rate, but nobody returning is a rate of zero" {
  expect pool([]).percent() is none
  expect Tally { returned: 0, people: 5 }.percent() == 0.0
}

test "scaling rounds to the nearest person" {
  third = Tally { returned: 1, people: 3 }
  expect third.scaled_to(100).returned == 33
  expect third.scaled_to(200).returned == 67
  expect third.scaled_to(0).returned == 0
}

test "a gap between two rates is measured in standard errors" {
  (high, low) = (Tally { returned: 120, people: 200 }, Tally { returned: 80, people: 200 })
  expect high.errors_above(low).is_near(4.0, 0.001)
  expect low.errors_above(high).is_near(-4.0, 0.001)
  expect high.errors_above(pool([])) == 0.0
  expect Tally { returned: 0, people: 9 }.errors_above(Tally { returned: 0, people: 5 }) == 0.0
}

test "the smaller group limits how sure a gap is" {
  // Half of all 500 returned, so the standard error is the root of 0.25 / 100 + 0.25 / 400.
  (small, large) = (Tally { returned: 70, people: 100 }, Tally { returned: 180, people: 400 })
  expect small.errors_above(large).is_near(4.472, 0.001)
  expect large.errors_above(small).is_near(-4.472, 0.001)
}
