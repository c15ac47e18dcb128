// How dates, rates, lines and cells are written, so that every part of the page writes them alike.
import time
import zone
import ./rules/grid { Axis, Line, Spot }
import ./rules/places { Month }
import ./rules/tally { Tally }
import ./state/study

// The calendar repeats itself after 400 years, weekdays and all.
const days_in_400_years = 146_097

fn format_day(pattern: Str, day: Int) -> Text {
  // These names have no year, and a log's last week may run past the last date that there is.
  date = time.Date.from_day_number((study.first_monday + day) % days_in_400_years)
  zone.format(pattern, date.start_of_day())
}

pub fn day_name(day: Int) -> Text { format_day("%a, %b %-d", day) }

// This is only for a day that the history has, which is always in the calendar.
pub fn day_name_with_year(day: Int) -> Text {
  "{day_name(day)}, {time.Date.from_day_number(study.first_monday + day).year.zero_pad(4)}"
}

// A week goes by its Monday, as in "Sep 7".
pub fn week_name(week: Int) -> Text { format_day("%b %-d", 7 * week) }

pub fn iso_day_name(day: Int) -> Text { "{time.Date.from_day_number(study.first_monday + day)}" }

pub fn iso_week_name(week: Int) -> Text { iso_day_name(7 * week) }

pub fn cohort_name(cohort: Int) -> Text { "{week_name(cohort)} cohort" }

pub fn cell_name(spot: Spot) -> Text { "{cohort_name(spot.cohort)}, week {spot.age}" }

pub fn line_name(line: Line) -> Text {
  match line.axis {
    :cohort => cohort_name(line.index)
    :age => "Week {line.index} after joining"
    :week => "Week of {week_name(line.index)}"
  }
}

pub fn month_name(month: Month) -> Text {
  match month {
    :overall => "All cohorts, month 1"
    :cohort(cohort) => "{cohort_name(cohort)}, month 1"
  }
}

pub fn run_name(axis: Axis, first: Int, last: Int) -> Text {
  if first == last { return line_name(Line { axis, index: first }) }
  match axis {
    :cohort => "{week_name(first)} to {week_name(last)} cohorts"
    :age => "Weeks {first} to {last} after joining"
    :week => "Weeks of {week_name(first)} to {week_name(last)}"
  }
}

pub fn percent_text(percent: F64?) -> Text { percent.map(it => "{it.to_fixed(1)}%") else "–" }

pub fn rate_text(tally: Tally) -> Text { percent_text(tally.percent()) }

// Why some cells have no combined rate.
pub fn no_rate_text(finished_cells: Int) -> Text {
  if finished_cells == 0 {
    "There's no finished cell here"
  } else {
    "Nobody here is in the chosen group"
  }
}

// The triangle has room only for a whole number. A zero there always means that nobody returned.
pub fn short_rate_text(tally: Tally) -> Text {
  rounded = tally.percent()?.to_fixed(0) else "–"
  if rounded == "0" and tally.returned > 0 { "<1" } else { rounded }
}

expect short_rate_text(Tally { returned: 1, people: 300 }) == "<1"
expect short_rate_text(Tally { returned: 0, people: 300 }) == "0"
expect rate_text(Tally { returned: 2, people: 3 }) == "66.7%"
expect rate_text(Tally { returned: 0, people: 0 }) == "–"
