import ./fixtures { cohort, triangle_of, week }

test "a suspect that's cleared gives its healthy cell back to the week that crosses it" {
  suspects = [cohort(1), week(8)]
  half = triangle_of(12, 300, spot => if spot.week() == 8 and spot.cohort >= 4 { 0 } else { 150 })
  expect confirm(Judge(half), suspects) == []

  most = triangle_of(12, 300, spot => if spot.week() == 8 and spot.cohort >= 3 { 0 } else { 150 })
  expect confirm(Judge(most), suspects).map(dip => (dip.low_count(), dip.readings.size)) == [(5, 8)]
}
