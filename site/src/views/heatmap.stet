// The triangle itself. It keeps its full size when the date is wound back, so nothing jumps about.
import icons { Icon }
import ../rules/grid { Axis, Line, Spot }
import ../rules/places { Month, Place, heading_of, place_of }
import ../rules/so_far
import ../state/picking
import ../state/study
import ../wording { cell_name, line_name, month_name, rate_text, short_rate_text, week_name }
import ./shading { heat_at }
import ./target { Target }

// The panel is laid out for this many cohorts. A longer triangle scrolls under its headings.
pub const fitting_weeks = 19

// This many fit across a phone.
const phone_weeks = 5

pub view Heatmap() {
  live is_long = study.total_weeks > fitting_weeks

  <div class="scroller" class.long={@is_long} style.--ages={study.total_weeks - 1}>
    <table aria-label="Percent who returned, by cohort and weeks since joining">
      <thead>
        <tr class="axis-titles">
          <td class="name"></td>
          <td class="size"></td>
          <td class="month"></td>
          <td class="handle"></td>
          if study.total_weeks > 1 {
            <td colspan={study.total_weeks - 1}>
              "Weeks since joining →"
              if study.total_weeks > phone_weeks {
                <span class.narrow-only={not @is_long}>" (scroll)"</span>
              }
            </td>
          }
        </tr>
        <tr>
          <th class="name">"Joined"</th>
          <th class="size">"People"</th>
          <th scope="col" class="month">"Month 1"</th>
          <td></td>
          for age in 1..study.total_weeks {
            <th scope="col"><Heading line={Line { axis: :age, index: age }}>{age}</Heading></th>
          }
        </tr>
      </thead>
      <tbody>
        <tr class="overall">
          <th scope="row" colspan="2" class="name">"All cohorts"</th>
          <td class="month"><MonthFigure month={:overall}/></td>
          <td></td>
          for age in 1..study.total_weeks { <td>{short_rate_text(study.counts.at_age(age))}</td> }
        </tr>
        for cohort in 0..study.total_weeks { <Row cohort={cohort}/> }
      </tbody>
    </table>
  </div>
}

view Row(cohort: Int) {
  live joined = study.joined_so_far(cohort)

  <tr id="cohort-{cohort}">
    <th scope="row" class="name">
      <Heading line={Line { axis: :cohort, index: cohort }}>{week_name(cohort)}</Heading>
    </th>
    <td class="size">
      if 7 * cohort < study.days { "{@joined.with_commas()}" }
      if so_far.is_under_way(Spot { cohort, age: 0 }, study.days) {
        <span data-tip="So far">"+"</span>
      }
    </td>
    <td class="month"><MonthFigure month={:cohort(cohort)}/></td>
    <td>
      if cohort > 0 {
        <Heading line={Line { axis: :week, index: cohort }}>
          <Icon name={icons.arrow_up_right}/>
        </Heading>
      }
    </td>
    for age in 1..study.total_weeks - cohort { <Cell spot={Spot { cohort, age }}/> }
  </tr>
}

view Heading(line: Line, children: view()) {
  <Target
    place={heading_of(line)}
    class="heading axis-{line.axis.name}"
    class.blamed={study.findings.dips.any(dip => dip.line == line)}
    class.hinted={picking.hinted == line}
    aria-label={line_name(line)}
    aria-pressed={picking.selected.lines.has(line)}
  >
    children()
  </Target>
}

view MonthFigure(month: Month) {
  live tally = study.month_tally(month)
  live has_begun = month is :cohort(cohort) and 7 * cohort < study.days
  live spoken = if @tally is some(tally) { rate_text(tally) } else { "not finished" }

  <Target
    place={place_of(month)}
    class="month-figure"
    class.unfinished={@tally is none and @has_begun}
    aria-label="{month_name(month)}: {@spoken}"
  >
    if @tally is some(tally) { {short_rate_text(tally)} }
  </Target>
}

// The kind of dip that this cell is evidence for.
fn axis_blamed_for(spot: Spot) -> Axis? {
  study.findings.dips.first_where(
    dip => dip.readings.any(reading => reading.spot == spot and reading.is_low())
  )?.line.axis
}

view Cell(spot: Spot) {
  live tally = study.counts.at(spot)
  live heat = heat_at(spot) else 0.0
  live blamed_on = axis_blamed_for(spot)
  live spoken = if @tally is some(tally) { rate_text(tally) } else { "not finished" }

  <td>
    <Target
      place={Place { row: spot.cohort, column: spot.age }}
      class="cell axis-{@blamed_on?.name else "none"}"
      class.rate={@tally is not none}
      class.under-way={so_far.is_under_way(spot, study.days)}
      class.hinted={picking.hinted?.has(spot) else false}
      class.faded={not picking.selected.covers(spot)}
      class.marked={@blamed_on is not none}
      class.below={@heat < 0.0}
      style.--heat={@heat.abs().round_to(2)}
      aria-label="{cell_name(spot)}: {@spoken}"
    >
      if @tally is some(tally) { {short_rate_text(tally)} }
    </Target>
  </td>
}
