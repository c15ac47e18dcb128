// The figures that the charts show for a selection.
import ./grid { Spot, are_in_order }
import ./selection { Selection }
import ./tally { Tally, nearest_whole, pool }
import ./triangle { Triangle, is_finished }

// Rounding to whole people would move a small group's benchmark by several points, so it's worked
// out for this many times as many.
const magnification = 1_000_000

pub data Summary {
  // The finished cells that are selected.
  spots: List<Spot>,
  // A person counts here once for each of those cells that they're in.
  tally: Tally,
  // Here they count once.
  headcount: Int,
  // What the same cells would hold at the average of all cohorts. It's matched age for age, or a
  // young cohort would always look good. Its counts are magnified, so only its rate is for showing.
  benchmark: Tally,
  curve: List<Point>,
}

pub data Point { key age: Int, tally: Tally }

pub fn Summary.new(triangle: Triangle, selection: Selection) -> Summary {
  // It adds up every finished cell that's selected, once each, and no others.
  claim every spot: Spot {
    result.spots.has(spot) == (is_finished(spot, triangle.days) and selection.takes_in(spot))
  }

  claim are_in_order(result.spots)
  claim result.tally == triangle.combined(result.spots)

  claim is_curve_of(result.curve, triangle, result.spots)
  claim result.headcount == people_counted_once(triangle, result.spots)

  // The benchmark has a million of each of the curve's people, at each age's overall rate.
  claim result.benchmark.people == result.curve.sum(point => 1_000_000 * point.tally.people)
  claim result.benchmark.returned == result.curve.sum(point => expected_returns(triangle, point))

  spots = triangle.spots().filter(spot => selection.covers(spot))
  curve = curve_of(triangle, spots)
  Summary {
    spots,
    tally: triangle.combined(spots),
    headcount: headcount(triangle, spots),
    benchmark: pool(curve.map(point => benchmark_at(triangle, point))),
    curve,
  }
}

fn benchmark_at(triangle: Triangle, point: Point) -> Tally {
  claim result.people == 1_000_000 * point.tally.people
  claim result.returned == expected_returns(triangle, point)

  triangle.at_age(point.age).scaled_to(magnification * point.tally.people)
}

fn curve_of(triangle: Triangle, spots: [Spot]) -> List<Point> {
  claim is_curve_of(result, triangle, spots)

  points = spots
    .group_by(spot => spot.age)
    .map((age, column) => Point { age, tally: triangle.combined(column) })
  prove every point in points { adds_up_its_age(point, triangle, spots) }
  prove every spot in spots {
    any point in points { point.age == spot.age }
  }

  prove every later in 0..points.size {
    every earlier in 0..later { points[earlier].age != points[later].age }
  }

  prove every point in points {
    every spot in spots {
      if spot.age == point.age { point.tally.people >= (triangle.at(spot)?.people else 0) }
    }
  }

  curve = points.filter(point => point.tally.people > 0).sorted_by(point => point.age)
  prove every index in 1..curve.size { curve[index - 1].age < curve[index].age }
  prove every point in curve {
    point.tally.people > 0 and adds_up_its_age(point, triangle, spots)
  }

  prove every point in points {
    if point.tally.people > 0 { curve.has(point) }
  }

  curve
}

fn headcount(triangle: Triangle, spots: [Spot]) -> Int {
  claim result == people_counted_once(triangle, spots)

  var people = 0
  for cohort in 0..triangle.weeks() {
    first = triangle.at(Spot { cohort, age: 1 }) else continue
    if spots.any(spot => spot.cohort == cohort) { people += first.people }
  }

  people
}

// There's one point, in order, for each age at which the spots have anybody, and it adds them up.
pub spec fn is_curve_of(curve: [Point], triangle: Triangle, spots: [Spot]) -> Bool {
  (every index in 1..curve.size { curve[index - 1].age < curve[index].age })
    and (every point in curve {
      point.tally.people > 0 and adds_up_its_age(point, triangle, spots)
    })
    and every spot in spots {
      if (triangle.cell(spot.cohort, spot.age)?.people else 0) > 0 {
        any point in curve { point.age == spot.age }
      }
    }
}

spec fn adds_up_its_age(point: Point, triangle: Triangle, spots: [Spot]) -> Bool {
  column = spots.filter(spot => spot.age == point.age)
  point.tally.returned == column.sum(spot => triangle.at(spot)?.returned else 0)
    and point.tally.people == column.sum(spot => triangle.at(spot)?.people else 0)
}

// Each cohort that has any of the spots counts once.
pub spec fn people_counted_once(triangle: Triangle, spots: [Spot]) -> Int {
  range_list(0, triangle.days / 7).sum(cohort => {
    if spots.any(spot => spot.cohort == cohort) {
      triangle.cell(cohort, 1)?.people else 0
    } else {
      0
    }
  })
}

pub spec fn expected_returns(triangle: Triangle, point: Point) -> Int {
  everyone = triangle.people_at_age(point.age)
  if everyone <= 0 { return 0 }
  nearest_whole(triangle.returned_at_age(point.age) * (1_000_000 * point.tally.people), everyone)
}
