// The counts behind the cell, the heading or the "Month 1" figure that's pointed at.
import ../rules/first_month { month_weeks }
import ../rules/grid { Line, Spot }
import ../rules/places { Month }
import ../rules/so_far
import ../rules/tally { Tally }
import ../state/picking
import ../state/study
import ../wording { cell_name, day_name, line_name, month_name, no_rate_text, rate_text }

pub view Readout() {
  <div id="readout">
    if picking.pointed?.spot() is some(spot) {
      <strong>{cell_name(spot)}</strong>
      <p>{describe_cell(spot)}</p>
      <p class="caption">"{day_name(7 * spot.week())} to {day_name(7 * spot.week() + 6)}"</p>
    } else if picking.pointed?.month() is some(month) {
      <strong>{month_name(month)}</strong>
      <p>{describe_month(month)}</p>
      <p class="caption">{month_span(month)}</p>
    } else if picking.hinted is some(line) {
      <strong>{line_name(line)}</strong>
      <p>{describe_line(line)}</p>
    } else {
      <strong>"Click or drag to select"</strong>
      <p class="caption">
        "A row joined together, a column is one age, and a diagonal ↗ is one calendar week. "
        "Underlined cells are the evidence for a dip."
      </p>
    }
  </div>
}

fn out_of(tally: Tally) -> Text {
  "{tally.returned.with_commas()} of {tally.people.with_commas()}"
}

fn describe_cell(spot: Spot) -> Text {
  if study.counts.at(spot) is some(tally) { return "{out_of(tally)} returned: {rate_text(tally)}" }
  if not so_far.is_under_way(spot, study.days) { return "This week hasn't begun." }
  returned = study.returned_so_far(spot)
  "{returned} so far, after {study.days % 7} of 7 days. It's left out of every rate."
}

fn describe_month(month: Month) -> Text {
  if month is :overall and study.months.tallies.is_empty() {
    return "No cohort has finished week {month_weeks}."
  }

  tally = study.month_tally(month) else return "There's no figure until week {month_weeks} is over."
  "{out_of(tally)} returned in weeks 1 to {month_weeks}: {rate_text(tally)}"
}

fn month_span(month: Month) -> Text {
  match month {
    :overall => "Each cohort counts once its week {month_weeks} is over."
    :cohort(cohort) => "{day_name(7 * (cohort + 1))} to {day_name(7 * (cohort + month_weeks) + 6)}"
  }
}

fn describe_line(line: Line) -> Text {
  spots = study.counts.spots().filter(spot => line.has(spot))
  tally = study.counts.combined(spots)
  if tally.people == 0 { return "{no_rate_text(spots.size)}." }
  "{rate_text(tally)} returned, over {spots.size.with_noun("finished cell", "finished cells")}"
}
