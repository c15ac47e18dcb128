import ./fixtures { age, cohort, cohort_of, triangle_of, week }
import ./grid { Line, Spot }

// Twelve weeks of a falling curve, in which the chosen cells keep only `percent` of their returns.
fn with_drop(is_hit: fn(Spot) -> Bool, percent: Int = 50, size: Int = 300) -> Findings {
  diagnose(triangle_of(12, size, spot => {
    usual = size * 2 / 5 + size / (3 * spot.age)
    if is_hit(spot) { usual * percent / 100 } else { usual }
  }))
}

fn blamed(findings: Findings) -> List<Line> { findings.dips.map(dip => dip.line) }

test "a curve that only falls with age has no dips" {
  expect with_drop(_ => false) == Findings { dips: [], strays: [], first_cohort: 0 }
}

test "a low row, column or diagonal is blamed, and nothing else is" {
  line = each(cohort(0), cohort(5), cohort(8), age(2), age(7), week(3), week(8), week(11))
  findings = with_drop(spot => line.has(spot))
  expect blamed(findings) == [line] and findings.strays == []
}

test "dips that cross are told apart" {
  lines = [cohort(2), age(4), week(8)]
  expect blamed(with_drop(spot => spot.is_on_any(lines))) == lines
}

test "two bad weeks in a row are both found" {
  expect blamed(with_drop(spot => spot.week() is 7 | 8)) == [week(7), week(8)]
}

test "two cohorts never make a calendar week, even if they're all there are and nobody came" {
  findings = with_drop(spot => spot.week() == 2, percent: 0)
  expect findings.dips == []
  expect findings.strays.map(stray => (stray.line, stray.readings.size)) == [(week(2), 2)]
}

test "a week needs most of its cohorts" {
  expect blamed(with_drop(spot => spot.week() == 8 and spot.cohort >= 4, percent: 0)) == []
  expect blamed(with_drop(spot => spot.week() == 8 and spot.cohort >= 3, percent: 0)) == [week(8)]
}

test "three bad cohorts aren't taken for the weeks that they share" {
  lines = [cohort(0), cohort(2), cohort(3)]
  expect blamed(with_drop(spot => spot.is_on_any(lines))) == lines
}

test "a lasting drop at some age is the curve's shape, and not a dip" {
  expect blamed(with_drop(spot => spot.age >= 5)) == []
}

test "a shallow dip, or one among a handful of people, isn't reported" {
  expect blamed(with_drop(spot => spot.week() == 9, percent: 88, size: 1000)) == []
  expect blamed(with_drop(spot => spot.week() == 9, percent: 83, size: 1000)) == [week(9)]
  expect blamed(with_drop(spot => spot.cohort == 3, size: 30)) == []
}

test "a triangle with few weeks, or with nobody, has no findings" {
  triangle = triangle_of(each(0, 1, 2, 6), each(0, 10), _ => 0)
  expect diagnose(triangle) is Findings { dips: [], strays: [], .. }
}

test "the foot of a steady rise isn't a dip" {
  expect blamed(diagnose(triangle_of(10, 1000, spot => 300 + 40 * spot.cohort))) == []
}

test "the first cohort's cells aren't strays, even on a steep rise" {
  expect diagnose(triangle_of(10, 1000, spot => 200 + 50 * spot.cohort)).strays == []
}

// Twelve weeks in which half of each cohort returns, but only `returned` people in the chosen
// cells.
fn level_but_for(is_hit: fn(Spot) -> Bool, returned: Int, size: Int) -> Findings {
  diagnose(triangle_of(12, size, spot => if is_hit(spot) { returned } else { size / 2 }))
}

fn blames_line(line: Line, returned: Int, size: Int) -> Bool {
  blamed(level_but_for(spot => line.has(spot), returned, size)).has(line)
}

test blames_line {
  // 15% short, or 35% for the first cohort.
  week(9), 850, 2000   => true
  week(9), 851, 2000   => false
  cohort(1), 850, 2000 => true
  cohort(0), 650, 2000 => true
  cohort(0), 651, 2000 => false

  // 40% is three standard errors below 50% among 446 people. A cohort's people count only once.
  week(9), 20, 50      => true
  week(4), 44, 110     => false
  age(2), 20, 50       => true
  age(7), 44, 110      => false
  cohort(4), 180, 450  => true
  cohort(4), 176, 440  => false
}

// Nobody returns from two of week 5's cohorts. From each of its other three, `returned` do.
fn blames_week_of_two(returned: Int, size: Int) -> Bool {
  triangle = triangle_of(12, size, spot => {
    if spot.week() != 5 { return size / 2 }
    if spot.cohort is 1 | 3 { 0 } else { returned }
  })

  blamed(diagnose(triangle)).has(week(5))
}

test blames_week_of_two {
  850, 2000 => true
  851, 2000 => false

  // 40% is 1.5 standard errors below 50% among 112 people.
  16, 40    => true
  12, 30    => false
}

fn reports_stray(cohort: Int, returned: Int, size: Int) -> Bool {
  hit = Spot { cohort, age: 3 }
  strays = level_but_for(spot => spot == hit, returned, size).strays
  strays.any(stray => stray.readings.any(reading => reading.spot == hit))
}

test reports_stray {
  // 25% short, or 45% in the first cohort.
  1, 750, 2000 => true
  1, 751, 2000 => false
  0, 550, 2000 => true
  0, 551, 2000 => false

  // 30% is 3.5 standard errors below 50% among 147 people.
  4, 45, 150   => true
  4, 42, 140   => false
}

test "strays are listed by calendar week, from the earliest" {
  findings = level_but_for(spot => (spot.cohort, spot.age) is (1, 8) | (3, 2) | (5, 4), 0, 300)
  expect findings.strays.map(stray => (stray.line, stray.readings.size))
    == [(week(5), 1), (week(9), 2)]
}

// The three cells of week 3 are low, and so are some more cohorts at age 2, which crosses it.
fn blamed_at_crossing(in_week: Int, at_age: Int, cohorts: [Int]) -> List<Line> {
  blamed(diagnose(triangle_of(12, 1000, spot => {
    if spot.week() == 3 { return in_week }
    if spot.age == 2 and cohorts.has(spot.cohort) { at_age } else { 500 }
  })))
}

test "a week isn't cleared for losing a cell to an age that's then cleared too" {
  expect blamed_at_crossing(0, 300, [3, 5, 6, 8]) == [week(3)]
}

test "a week of three cohorts isn't blamed if one of them is in a bad age" {
  expect blamed_at_crossing(350, 0, [3, 5, 6, 8]) == [age(2)]
}

test "of two lines that both need the cell where they cross, the stronger is blamed" {
  for (in_week, in_cohort, stronger) in [(0, 400, week(9)), (300, 0, cohort(8))] {
    triangle = triangle_of(12, 1000, spot => {
      if spot.cohort == 8 { return in_cohort }
      if spot.week() == 9 and spot.cohort <= 3 { in_week } else { 500 }
    })

    expect blamed(diagnose(triangle)) == [stronger]
  }
}

test "no two cohorts get a week blamed, however large they are and however far they fall" {
  newer = each(1..7)
  older = each(0..newer)
  for bad_week in newer + 1..8 {
    cohorts = List.filled_by(8, index => {
      if index != older and index != newer { return cohort_of(20, [10; 7]) }
      cohort_of(1000, List.filled_by(7, at => if index + at + 1 == bad_week { 0 } else { 500 }))
    })

    expect diagnose(Triangle(cohorts, :opened, 56)).dips == []
  }
}

test "two cohorts don't get a week blamed when each of the others is just one person short" {
  (newer, usual) = (each(1..7), each(2, 5, 9))
  older = each(0..newer)
  for bad_week in newer + 1..8 {
    cohorts = List.filled_by(8, index => {
      (size, healthy, hit) = if index == older or index == newer {
        (400, 20 * usual, 0)
      } else {
        (20, usual, usual - 1)
      }

      cohort_of(size, List.filled_by(7, at => if index + at + 1 == bad_week {
        hit
      } else {
        healthy
      }))
    })

    expect diagnose(Triangle(cohorts, :opened, 56)).dips == []
  }
}

test "where each cohort is far worse than the last, one that collapses is a stray, and no more" {
  triangle = triangle_of(12, 1000, spot => {
    if spot == Spot { cohort: 1, age: 10 } {
      0
    } else {
      900 * 4.pow(spot.cohort) / 5.pow(spot.cohort)
    }
  })

  findings = diagnose(triangle)
  expect findings.dips == []
  expect findings.strays.flat_map(stray => stray.readings.map(reading => reading.spot))
    == [Spot { cohort: 1, age: 10 }]
}
