// The figures that the charts show for a selection.
import ./grid { Spot, are_in_order }
import ./selection { Selection }
import ./tally { Tally, pool }
import ./triangle { Triangle, is_finished }

pub data Summary {
  // The finished cells that are selected.
  spots: List<Spot>,
  // A person counts here once for each of those cells that they're in.
  tally: Tally,
  // Here they count once.
  headcount: Int,
  // What the same cells would hold at the average of all cohorts. It's matched age for age, or a
  // young cohort would always look good.
  benchmark: Tally,
  curve: List<Point>,
}

pub data Point { key age: Int, tally: Tally }

pub fn Summary.new(triangle: Triangle, selection: Selection) -> Summary {
  // It adds up every finished cell that's selected, once each, and no others.
  claim every spot: Spot {
    result.spots.has(spot) == (is_finished(spot, triangle.days) and selection.takes_in(spot))
  }

  claim are_in_order(result.spots)
  claim result.tally == triangle.combined(result.spots)

  spots = triangle.spots().filter(spot => selection.covers(spot))
  curve = curve_of(triangle, spots)
  Summary {
    spots,
    tally: triangle.combined(spots),
    headcount: headcount(triangle, spots),
    benchmark: pool(curve.map(point => triangle.at_age(point.age).scaled_to(point.tally.people))),
    curve,
  }
}

fn curve_of(triangle: Triangle, spots: [Spot]) -> List<Point> {
  spots
    .group_by(spot => spot.age)
    .map((age, column) => Point { age, tally: triangle.combined(column) })
    .filter(point => point.tally.people > 0)
    .sorted_by(point => point.age)
}

fn headcount(triangle: Triangle, spots: [Spot]) -> Int {
  one_of_each_cohort = spots.group_by(spot => spot.cohort).map((_, row) => row[0])
  triangle.combined(one_of_each_cohort).people
}
