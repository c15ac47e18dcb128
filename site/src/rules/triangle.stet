// The counts of who came back. A Triangle has no place for a week that hasn't finished, and every
// weekly rate on the page is read from one.
import ./grid { Line, Spot, are_in_order }
import ./people { Cohort, Returning, is_return }
import ./tally { Tally, pool }

// Whether all seven days of the spot's week are among the first `days`. The week of joining, age 0,
// has no return rate, so it's never one of these.
pub fn is_finished(spot: Spot, days: Size) -> Bool {
  claim result == (spot.cohort >= 0 and spot.age >= 1 and 7 * (spot.cohort + spot.age) + 7 <= days)

  spot.cohort >= 0 and spot.age >= 1 and spot.age < days / 7 - spot.cohort
}

// There's a row for each cohort whose week of joining is over, and each row begins at age 1.
pub type Triangle { pub readonly days: Size, rows: List<List<Tally>> }
  claim @rows.size == @days / 7
  claim every cohort, row in @rows { row.size == @rows.size - 1 - cohort }
  // Every cell of a row is out of the same people.
  claim every row in @rows {
    every tally in row { tally.people == row[0].people }
  }

// Counts the activity as it stood after `days` whole days.
pub fn Triangle.new(cohorts: [Cohort], returning: Returning, days: Size) -> Triangle {
  require days / 7 <= cohorts.size
  claim result.days == days
  claim every spot: Spot {
    if result.at(spot) is some(tally) {
      tally.people == cohorts[spot.cohort].size
        and tally.returned
          == cohorts[spot.cohort].count(one => is_return(one.activity_at(spot.age), returning, 7))
    }
  }

  weeks = days / 7
  rows = List.filled_by(weeks, cohort => count_row(cohorts[cohort], returning, weeks - 1 - cohort))
  Triangle { days, rows }
}

fn count_row(cohort: Cohort, returning: Returning, ages: Int) -> List<Tally> {
  List.filled_by(ages, index => Tally {
    returned: cohort.count(one => one.returned(index + 1, returning)),
    people: cohort.size,
  })
}

// How many calendar weeks have finished.
pub fn Triangle.weeks(self) -> Int { @rows.size }

pub fn Triangle.at(self, spot: Spot) -> Tally? {
  claim (result is not none) == is_finished(spot, @days)
  claim result == @cell(spot.cohort, spot.age)

  if not is_finished(spot, @days) { return none }
  @rows[spot.cohort][spot.age - 1]
}

// This is `at` for claims, whose numbers needn't fit in a Spot.
pub spec fn Triangle.cell(self, cohort: Int, age: Int) -> Tally? {
  row = @rows.get(cohort) else return none
  row.get(age - 1)
}

// A finished cell has no rate either if none of its cohort is in the group that's being studied.
pub fn Triangle.has_rate(self, spot: Spot) -> Bool {
  claim result == (is_finished(spot, @days) and @cell(spot.cohort, spot.age)?.people != 0)

  @at(spot) is some(tally) and tally.people > 0
}

// How many people a cohort's rates are out of. That's 0 if it has no finished cell.
pub fn Triangle.people_in(self, cohort: Int) -> Int {
  claim result == (@cell(cohort, 1)?.people else 0)
  claim every age: Int {
    if @cell(cohort, age) is some(tally) { tally.people == result }
  }

  @at(Spot { cohort, age: 1 })?.people else 0
}

// The earliest cohort that has a rate.
pub fn Triangle.first_cohort(self) -> Int? {
  claim if result is some(first) { @people_in(first) > 0 }
  claim every cohort in 0..(result else @weeks()) { @people_in(cohort) == 0 }

  for cohort in 0..@weeks() {
    if @people_in(cohort) > 0 { return cohort }
  }

  none
}

// The same triangle, as if nobody had joined in these cohorts.
pub fn Triangle.emptied(self, cohorts: [Int]) -> Triangle {
  claim result.days == @days
  claim every spot: Spot {
    if @at(spot) is some(tally) {
      result.at(spot)
        == if cohorts.has(spot.cohort) { Tally { returned: 0, people: 0 } } else { tally }
    }
  }

  nobody = Tally { returned: 0, people: 0 }
  rows = List.filled_by(@weeks(), cohort => {
    @rows[cohort].map(tally => if cohorts.has(cohort) { nobody } else { tally })
  })

  Triangle { days: @days, rows }
}

// Every finished spot, a row at a time.
pub fn Triangle.spots(self) -> List<Spot> {
  claim every spot in result { is_finished(spot, @days) }
  claim every spot: Spot {
    if is_finished(spot, @days) { result.has(spot) }
  }

  claim are_in_order(result)

  var spots = List<Spot>()
  for cohort, row in @rows {
    for age in 1..row.size + 1 {
      invariant every spot: Spot {
        is_done = spot.cohort < cohort or (spot.cohort == cohort and spot.age < age)
        if is_finished(spot, @days) and is_done { spots.has(spot) }
      }

      spots.push(Spot { cohort, age })
    }
  }

  spots
}

// The combined rate of some cells. Those that haven't finished add to neither of its counts.
pub fn Triangle.combined(self, spots: [Spot]) -> Tally {
  claim result.returned == spots.sum(spot => @at(spot)?.returned else 0)
  claim result.people == spots.sum(spot => @at(spot)?.people else 0)

  pool(spots.filter_map(spot => @at(spot)))
}

// The combined rate of every cohort that has finished this age.
pub fn Triangle.at_age(self, age: Int) -> Tally {
  claim result.returned == @returned_at_age(age) and result.people == @people_at_age(age)

  @combined(List.filled_by(@weeks(), cohort => Spot { cohort, age }))
}

pub spec fn Triangle.returned_at_age(self, age: Int) -> Int {
  range_list(0, @days / 7).sum(cohort => @cell(cohort, age)?.returned else 0)
}

pub spec fn Triangle.people_at_age(self, age: Int) -> Int {
  range_list(0, @days / 7).sum(cohort => @cell(cohort, age)?.people else 0)
}

// A triangle holds nothing but its date and its finished cells.
pub proof fn same_cells_make_the_same_triangle(one: Triangle, other: Triangle) {
  require one.days == other.days and every spot: Spot { one.at(spot) == other.at(spot) }
  claim identical(one, other)

  prove every cohort, row in one.rows { identical(row, other.rows[cohort]) } by {
    prove every index, tally in row { tally == other.rows[cohort][index] } by {
      prove one.at(Spot { cohort, age: index + 1 }) == other.at(Spot { cohort, age: index + 1 })
    }
  }
}
