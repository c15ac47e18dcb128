// How the triangle's cells are colored, and the key to those colors.
import ../rules/grid { Spot }
import ../state/study

// When cells are colored by their gap, one that's this far off its column gets the full color.
const widest_gap = 0.4

var shows_gaps = false

live highest_rate = study.counts.spots().filter_map(spot => study.counts.at(spot)?.percent()).max()
live top_of_scale = max(@highest_rate else 100.0, 1.0)

// From -1 to 1. Below zero, a cell takes the color for being under its column's average.
pub fn heat_at(spot: Spot) -> F64? {
  percent = try study.counts.at(spot)?.percent()
  if not @shows_gaps { return percent / @top_of_scale }
  average = try study.counts.at_age(spot.age).percent()
  if average == 0.0 { return 0.0 }
  ((percent / average - 1.0) / widest_gap).clamp(-1.0, 1.0)
}

pub view ColorKey() {
  live gap = (100.0 * widest_gap).to_fixed(0)

  <div class="key caption">
    <span>
      if @shows_gaps { "−{@gap}%" } else { "0%" }
    </span>
    <span class="ramp" class.gaps={@shows_gaps}></span>
    <span>
      if @shows_gaps { "+{@gap}%" } else { "{@top_of_scale.to_fixed(0)}%" }
    </span>
    <span class="swatch"></span>
    <span>"Unfinished"</span>
  </div>
  <label>
    <input type="checkbox" role="switch" checked={edit @shows_gaps}/>
    "Color against the column's average"
  </label>
}
