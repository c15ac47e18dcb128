// Whether newer users stay longer. Cohorts are only ever compared at the same age.
import ./dips { Findings }
import ./grid { Spot, are_in_order, lies_on }
import ./small_cohorts { comparable, is_too_small }
import ./tally { Tally }
import ./triangle { Triangle, is_finished }

const fewest_in_a_half = 2
const clear_errors = 3.0

// Rounding can part two equal numbers of standard errors, so any that are this close are a tie.
const rounding = 1e-9

// A "perhaps" is a clear gap that isn't clear without one of the cohorts.
pub type Answer =
  | longer
  | shorter
  | perhaps_longer(Absence)
  | perhaps_shorter(Absence)
  | no_clear_change
  | too_early

// The cohorts that have finished one age, split into an older half and a newer one.
pub data Trend { age: Int, older: Half, newer: Half, absences: List<Absence> }
pub data Half { spots: List<Spot>, tally: Tally }

// What the halves add up to without one cohort, when every other stays in its own half.
pub data Absence { cohort: Int, older: Tally, newer: Tally }

pub fn Trend.new(counts: Triangle, age: Int, findings: Findings) -> Trend {
  spec compared = comparable(counts)

  // The halves' cells are added up as they were counted.
  claim every spot in result.older.spots + result.newer.spots {
    compared.at(spot) == counts.at(spot)
  }

  claim every spot in result.older.spots { spot.age == age and is_finished(spot, counts.days) }
  claim every spot in result.newer.spots { spot.age == age and is_finished(spot, counts.days) }
  claim result.older.tally == compared.combined(result.older.spots)
  claim result.newer.tally == compared.combined(result.newer.spots)

  // Only a cohort with somebody in it makes up a half's numbers.
  claim every spot in result.older.spots + result.newer.spots {
    (counts.cell(spot.cohort, spot.age)?.people else 0) > 0
  }

  // Every older cohort joined before every newer one, and no cohort counts twice.
  claim every older in result.older.spots {
    every newer in result.newer.spots { older.cohort < newer.cohort }
  }

  claim are_in_order(result.older.spots) and are_in_order(result.newer.spots)

  // They really are halves, and an odd cohort goes to the newer one.
  claim 0 <= result.newer.spots.size - result.older.spots.size <= 1

  // Between them they have every cohort that has a rate at the age, but for those that are too
  // small or in a dip.
  claim result.age == age
  claim every spot: Spot {
    (result.older.spots.has(spot) or result.newer.spots.has(spot))
      == (spot.age == age
        and counts.has_rate(spot)
        and not is_too_small(counts, spot.cohort)
        and not is_left_out(spot, findings))
  }

  // Each of their cohorts is left out in turn, from the earliest, and the others' counts are added
  // up.
  claim result.absences.map(absence => absence.cohort)
    == (result.older.spots + result.newer.spots).map(spot => spot.cohort)
  claim every absence in result.absences {
    adds_up_the_others(absence.older, compared, result.older.spots, absence.cohort)
      and adds_up_the_others(absence.newer, compared, result.newer.spots, absence.cohort)
  }

  triangle = comparable(counts)
  column = List.filled_by(triangle.weeks(), cohort => Spot { cohort, age })
  prove every spot: Spot {
    if spot.age == age and is_finished(spot, triangle.days) { column[spot.cohort] == spot }
  }

  spots = column.filter(spot => triangle.has_rate(spot) and not is_set_aside(spot, findings))
  middle = spots.size / 2
  (older, newer) = (half(triangle, spots[..middle]), half(triangle, spots[middle..]))
  absences = spots.map(spot => Absence {
    cohort: spot.cohort,
    older: older.without(spot.cohort, triangle),
    newer: newer.without(spot.cohort, triangle),
  })

  Trend { age, older, newer, absences }
}

// One outage or one bad campaign would tilt the half that it fell in, so its cells are left out.
// A dip at some age stays in, because every cohort goes through it.
fn is_set_aside(spot: Spot, findings: Findings) -> Bool {
  claim result == is_left_out(spot, findings)

  findings.dips.any(dip => dip.line.axis != :age and dip.line.has(spot))
    or findings.strays.any(stray => stray.readings.any(reading => reading.spot == spot))
}

// It's in a blamed cohort or a blamed calendar week, or is a dip that wasn't attributed.
pub spec fn is_left_out(spot: Spot, findings: Findings) -> Bool {
  (any dip in findings.dips {
    dip.line.axis is :cohort | :week and lies_on(spot.cohort, spot.age, dip.line)
  })
    or any stray in findings.strays {
      any reading in stray.readings { reading.spot == spot }
    }
}

fn half(triangle: Triangle, spots: [Spot]) -> Half {
  Half { spots, tally: triangle.combined(spots) }
}

fn Half.without(self, cohort: Int, triangle: Triangle) -> Tally {
  claim adds_up_the_others(result, triangle, @spots, cohort)

  triangle.combined(@spots.filter(spot => spot.cohort != cohort))
}

pub spec fn adds_up_the_others(
  tally: Tally,
  triangle: Triangle,
  spots: [Spot],
  cohort: Int,
) -> Bool {
  others = spots.filter(spot => spot.cohort != cohort)
  tally.returned == others.sum(spot => triangle.at(spot)?.returned else 0)
    and tally.people == others.sum(spot => triangle.at(spot)?.people else 0)
}

pub fn Trend.answer(self) -> Answer {
  claim (result == :too_early) == (@older.spots.size < 2)
  claim if result != :too_early {
    (result is :longer | :perhaps_longer(_)) == (@newer.tally.errors_above(@older.tally) >= 3.0)
      and (result is :shorter | :perhaps_shorter(_))
        == (@newer.tally.errors_above(@older.tally) <= -3.0)
  }

  // The answer never points against the two halves' rates, which are shown beside it.
  claim if result is :longer | :perhaps_longer(_) { @newer.tally.is_above(@older.tally) }
  claim if result is :shorter | :perhaps_shorter(_) { @older.tally.is_above(@newer.tally) }

  // A yes or a no is still three standard errors without any one cohort.
  claim every absence in @absences {
    (if result == :longer { lead(absence) >= 3.0 })
      and if result == :shorter { lead(absence) <= -3.0 }
  }

  // So no cohort's absence could level the two rates, or turn them round.
  claim every absence in @absences {
    (if result == :longer { absence.newer.is_above(absence.older) })
      and if result == :shorter { absence.older.is_above(absence.newer) }
  }

  // A perhaps names the absence that leaves the fewest standard errors, which are under three.
  claim if result is :perhaps_longer(named) {
    lead(named) < 3.0 and is_weakest(named, @absences, :up)
  }

  claim if result is :perhaps_shorter(named) {
    lead(named) > -3.0 and is_weakest(named, @absences, :down)
  }

  if @older.spots.size < fewest_in_a_half { return :too_early }
  errors = @newer.tally.errors_above(@older.tally)
  if errors >= clear_errors {
    doubt = worst_doubt(@absences, :up) else return :longer
    return :perhaps_longer(doubt)
  }

  if errors <= -clear_errors {
    doubt = worst_doubt(@absences, :down) else return :shorter
    return :perhaps_shorter(doubt)
  }

  :no_clear_change
}

pub type Direction = up | down

// How many standard errors the newer half is ahead by.
pub spec fn lead(absence: Absence) -> F64 { absence.newer.errors_above(absence.older) }

pub spec fn lead_toward(absence: Absence, direction: Direction) -> F64 {
  match direction {
    :up => lead(absence)
    :down => -lead(absence)
  }
}

// None leaves fewer standard errors, to within a billionth, and every earlier one leaves more.
pub spec fn is_weakest(named: Absence, absences: [Absence], direction: Direction) -> Bool {
  left = lead_toward(named, direction)
  (every other in absences { left - 1e-9 <= lead_toward(other, direction) })
    and any index, absence in absences {
      absence == named
        and every earlier in 0..index { left < lead_toward(absences[earlier], direction) }
    }
}

// The standard errors that are left in this direction, which are below zero if the gap is reversed.
fn Absence.errors(self, direction: Direction) -> F64 {
  claim result.is_finite() and result == lead_toward(self, direction)

  above = @newer.errors_above(@older)
  if direction == :up { above } else { -above }
}

// Of the absences that leave no clear gap, the first to leave the fewest standard errors.
fn worst_doubt(absences: [Absence], direction: Direction) -> Absence? {
  claim (result is none) == every absence in absences { lead_toward(absence, direction) >= 3.0 }
  claim if result is some(named) {
    lead_toward(named, direction) < 3.0 and is_weakest(named, absences, direction)
  }

  absences[try find_least_clear(absences.map(absence => absence.errors(direction)))]
}

fn find_least_clear(gaps: [F64]) -> Int? {
  proved require every gap in gaps { gap.is_finite() }
  claim (result is none) == every gap in gaps { gap >= 3.0 }
  claim if result is some(index) {
    0 <= index < gaps.size
      and gaps[index] < 3.0
      and (every gap in gaps { gaps[index] - 1e-9 <= gap })
      and every earlier in 0..index { gaps[index] < gaps[earlier] }
  }

  fewest = try gaps.min()
  gaps.find_where(gap => gap < clear_errors and gap - rounding <= fewest)
}

pub fn Answer.doubt(self) -> Absence? {
  match self {
    :perhaps_longer(absence) | :perhaps_shorter(absence) => absence
    else => none
  }
}
