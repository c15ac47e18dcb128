import ../rules/dips { diagnose }
import ../rules/grid { Line }
import ../rules/trend { Answer, Trend }
import ../rules/triangle { Triangle }
import ./simulate { simulate }

// The line that a mishap should lower, when opening the app counts as returning.
fn line_of(mishap: Mishap) -> Line? {
  match mishap {
    :giveaway(index) => Line { axis: :cohort, index }
    :paywall(index) => Line { axis: :age, index }
    :outage(index) | :holiday(index) => Line { axis: :week, index }
    else => none
  }
}

table answer_to(drift: Drift) -> Answer {
  :better => :longer
  :level  => :no_clear_change
  :worse  => :shorter
}

test "the analysis finds what each story planted, and no more" {
  set_time_limit(120s)
  (story, seed) = (Story.all[each(0..Story.all.size)], each(1..=4))
  plot = story.plot(seed)
  triangle = Triangle(simulate(plot, seed), :opened, total_days)
  findings = diagnose(triangle)
  expect Set.of(findings.dips.map(dip => dip.line)) == Set.of(plot.mishaps.filter_map(line_of))
  planted_strays = if story == :false_alarm { 2 } else { 0 }
  expect findings.strays.sum(stray => stray.readings.size) == planted_strays
  expect Trend(triangle, 4, findings).answer() == answer_to(plot.drift)
}
