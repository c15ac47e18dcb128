// Whether newer users stay longer. Cohorts are only ever compared at the same age.
import ./dips { Findings }
import ./grid { Spot }
import ./tally { Tally }
import ./triangle { Triangle, is_finished }

const fewest_in_a_half = 2
const clear_errors = 3.0

pub type Answer = longer | shorter | no_clear_change | too_early

// The cohorts that have finished one age, split into an older half and a newer one.
pub data Trend { age: Int, older: Half, newer: Half }
pub data Half { spots: List<Spot>, tally: Tally }

pub fn Trend.new(triangle: Triangle, age: Int, findings: Findings) -> Trend {
  claim every spot in result.older.spots { spot.age == age and is_finished(spot, triangle.days) }
  claim every spot in result.newer.spots { spot.age == age and is_finished(spot, triangle.days) }
  claim result.older.tally == triangle.combined(result.older.spots)
  claim result.newer.tally == triangle.combined(result.newer.spots)

  spots = List
    .filled_by(triangle.weeks(), cohort => Spot { cohort, age })
    .filter(spot => is_finished(spot, triangle.days) and not is_set_aside(spot, findings))
  middle = spots.size / 2
  Trend { age, older: half(triangle, spots[..middle]), newer: half(triangle, spots[middle..]) }
}

// One outage or one bad campaign would tilt the half that it fell in, so its cells are left out.
// A dip at some age stays in, because every cohort goes through it.
fn is_set_aside(spot: Spot, findings: Findings) -> Bool {
  findings.dips.any(dip => dip.line.axis != :age and dip.line.has(spot))
    or findings.strays.any(stray => stray.readings.any(reading => reading.spot == spot))
}

fn half(triangle: Triangle, spots: [Spot]) -> Half {
  Half { spots, tally: triangle.combined(spots) }
}

pub fn Trend.answer(self) -> Answer {
  if @older.spots.size < fewest_in_a_half { return :too_early }
  errors = @newer.tally.errors_above(@older.tally)
  if errors >= clear_errors { return :longer }
  if errors <= -clear_errors { :shorter } else { :no_clear_change }
}
