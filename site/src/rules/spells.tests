import ./fixtures { triangle_of }

// Every cohort of 1,000 has the same percent in a calendar week. These begin with week 1.
fn spells_of(percents: [Int]) -> Spells {
  by_week = [0] + percents + [0]  // The first week has no rates, and the last hasn't finished.
  Spells(triangle_of(percents.size + 1, 1000, spot => 10 * by_week[spot.week()]))
}

fn outage_weeks(percents: [Int]) -> List<Int> { spells_of(percents).outages }

test outage_weeks {
  []                                       => []
  [40, 40, 40, 40, 10, 40]                 => []
  [40, 40, 40, 40, 10, 10, 40, 0, 0]       => [5, 6, 8, 9]

  // It begins with a fall of 15%.
  [40, 40, 40, 40, 34, 34]                 => [5, 6]
  [40, 40, 40, 40, 35, 35]                 => []

  // To last over three weeks it needs a fall of 35%, a rise at its end, or six ordinary weeks with
  // two just before.
  [40, 40, 40, 26, 26, 26, 26]             => [4, 5, 6, 7]
  [40, 40, 40, 40, 40, 27, 27, 27, 27]     => []
  [40, 40, 40, 40, 40, 27, 27, 27, 27, 40] => [6, 7, 8, 9]
  [40, 40, 40, 40, 40, 40, 34, 34, 34, 34] => [7, 8, 9, 10]
  [40, 40, 40, 40, 40, 40, 80, 40, 27, 27, 27, 27] => []

  // A week that turned out to be mildly good is still one of those six.
  [35, 35, 35, 35, 40, 35, 28, 28, 28, 28] => [7, 8, 9, 10]

  // It's over once returns are within a tenth of what they were, or clearly rise.
  [40, 40, 40, 40, 33, 35, 36, 36]         => [5, 6]
  [40, 40, 40, 40, 10, 10, 30, 40]         => [5, 6]

  // If they're still well down after a rise, another begins.
  [40, 40, 40, 40, 10, 10, 25, 25]         => [5, 6, 7, 8]

  // One that begins in the third week has to end, and just after a rise it has to be deep.
  [40, 40, 10, 10, 10, 40]                 => [3, 4, 5]
  [40, 40, 10, 10, 10, 10]                 => []
  [40, 40, 40, 40, 45, 10, 10, 10, 10]     => [6, 7, 8, 9]
  [40, 20, 40, 20, 20, 20]                 => []
}

fn good_weeks(percents: [Int]) -> List<Int> { spells_of(percents).good }

test good_weeks {
  [34, 34, 34, 40]                     => [4]
  [34, 34, 34, 40, 34]                 => [4]
  [35, 35, 35, 40]                     => []
  [30, 30, 30, 60, 45, 33]             => [4, 5]

  // A milder rise, of over a tenth, is known only once returns drop back.
  [35, 35, 35, 40, 35]                 => [4]
  [36, 36, 36, 40, 36]                 => []
  [36, 36, 36, 40, 35]                 => []
  [35, 35, 35, 40, 40, 40, 35]         => [4, 5, 6]

  // The end of a dip isn't a good week, even if the dip came too early to be an outage.
  [40, 40, 40, 10, 10, 40, 40]         => []
  [40, 10, 40, 40]                     => []

  // Nor is a rise for good, which has more than three weeks, and more than came before it.
  [30, 60, 60, 60]                     => [2, 3, 4]
  [30, 60, 60, 60, 60]                 => []
  [30, 30, 30, 30, 60, 60, 60, 60]     => [5, 6, 7, 8]
  [30, 30, 30, 30, 60, 60, 60, 60, 60] => []
}

fn fallen_weeks(percents: [Int]) -> List<Int> { spells_of(percents).falls }

test fallen_weeks {
  [40, 40, 40, 40, 36, 40]             => []
  [40, 40, 40, 40, 35, 40]             => [5]
  [40, 40, 40, 80, 40, 40]             => []
  [40, 40, 40, 40, 40, 10, 10, 30, 40] => [6, 7, 8]

  // A week that drops back from good ones hasn't fallen, unless they outnumber the weeks before.
  [35, 35, 35, 40, 40, 40, 35]         => []
  [35, 35, 35, 40, 40, 40, 40, 35]     => [8]

  // It has if the rates were rising all along, or if it's only as good as another week that fell.
  [30, 30, 30, 30, 34, 37, 40, 43, 30] => [9]
  [40, 10, 40, 10, 40, 10]             => [2, 4, 6]
}

test "two cohorts that come back from a bad week don't make a good one" {
  triangle =
    triangle_of(12, 1000, spot => if spot.week() == 8 and spot.cohort is 3 | 4 { 0 } else { 400 })
  expect Spells(triangle) == Spells {}
}

test "a week that's only as good as a bad first cohort has fallen" {
  triangle = triangle_of(10, 1000, spot => {
    usual = if spot.cohort == 0 { 200 } else { 400 }
    if spot.week() == 4 { usual / 2 } else { usual }
  })

  expect Spells(triangle).falls == [4]
}
