// The triangle itself. It keeps its full size when the date is wound back, so nothing jumps about.
import ../rules/grid { Spot }
import ../rules/so_far
import ../sample/stories { total_weeks }
import ../state/study
import ../wording { short_rate_text, week_name }

live highest_rate = study.counts.spots().filter_map(spot => study.counts.at(spot)?.percent()).max()

pub view Heatmap() {
  <div class="scroller">
    <table aria-label="Percent who returned, by cohort and weeks since joining">
      <thead>
        <tr class="axis-titles">
          <td class="name"></td>
          <td class="size"></td>
          <td colspan={total_weeks - 1}>"Weeks since joining →"</td>
        </tr>
        <tr>
          <th class="name">"Joined"</th>
          <th class="size">"People"</th>
          for age in 1..total_weeks { <th scope="col">{age}</th> }
        </tr>
      </thead>
      <tbody>
        <tr class="overall">
          <th scope="row" colspan="2" class="name">"All cohorts"</th>
          for age in 1..total_weeks { <td>{short_rate_text(study.counts.at_age(age))}</td> }
        </tr>
        for cohort in 0..total_weeks { <Row cohort={cohort}/> }
      </tbody>
    </table>
  </div>
}

view Row(cohort: Int) {
  live joined = so_far.joined(study.cohorts, cohort, study.days)

  <tr id="cohort-{cohort}">
    <th scope="row" class="name">{week_name(cohort)}</th>
    <td class="size">
      if 7 * cohort < study.days { {@joined.with_commas()} }
    </td>
    for age in 1..total_weeks - cohort { <Cell spot={Spot { cohort, age }}/> }
  </tr>
}

view Cell(spot: Spot) {
  <td>
    if study.counts.at(spot) is some(tally) {
      heat = (tally.percent() else 0.0) / max(@highest_rate else 0.0, 1.0)
      <div class="rate" style.--heat={heat}>{short_rate_text(tally)}</div>
    } else if so_far.is_under_way(spot, study.days) {
      <div class="under-way" role="img" aria-label="Not finished"></div>
    } else {
      <div class="to-come"></div>
    }
  </td>
}
