// The figures that the charts show for a selection.
import ./grid { Spot }
import ./selection { Selection }
import ./tally { Tally, pool }
import ./triangle { Triangle }

pub data Summary {
  // The finished cells that are selected.
  spots: List<Spot>,
  // A person counts here once for each of those cells that they're in.
  tally: Tally,
  // Here they count once.
  headcount: Int,
  // What the same cells would hold at the average of all cohorts. It's matched age for age, or a
  // young cohort would always look good.
  benchmark: Tally,
  curve: List<Point>,
}

pub data Point { key age: Int, tally: Tally }

pub fn Summary.new(triangle: Triangle, selection: Selection) -> Summary {
  claim result.tally == triangle.combined(result.spots)

  spots = triangle.spots().filter(spot => selection.covers(spot))
  curve = curve_of(triangle, spots)
  Summary {
    spots,
    tally: triangle.combined(spots),
    headcount: headcount(triangle, spots),
    benchmark: pool(curve.map(point => triangle.at_age(point.age).scaled_to(point.tally.people))),
    curve,
  }
}

fn curve_of(triangle: Triangle, spots: [Spot]) -> List<Point> {
  spots
    .group_by(spot => spot.age)
    .map((age, column) => Point { age, tally: triangle.combined(column) })
    .filter(point => point.tally.people > 0)
    .sorted_by(point => point.age)
}

fn headcount(triangle: Triangle, spots: [Spot]) -> Int {
  one_of_each_cohort = spots.group_by(spot => spot.cohort).map((_, row) => row[0])
  triangle.combined(one_of_each_cohort).people
}
