// Every cohort at one age, which is the evidence for whether newer users stay longer.
import ../bookmark { trend_ages }
import ../rules/grid { Spot }
import ../rules/trend { Half }
import ../state/picking
import ../state/study
import ../wording { cohort_name, rate_text, week_name }
import ./chart { Chart, Dot, Legend, Level, Mark, Ring, Scale }

live spots = study.counts.spots().filter(spot => spot.age == study.trend_age)

live too_small = @spots.filter(spot => study.too_small.has(spot.cohort))

live left_out = @spots.filter(
  spot => study.counts.has_rate(spot)
    and not @too_small.has(spot)
    and not study.trend.older.spots.has(spot)
    and not study.trend.newer.spots.has(spot)
)

live scale = Scale.fitting(study.total_weeks, @spots.filter_map(spot => study.counts.at(spot)))

pub view TrendChart() {
  <section id="trend" class="panel">
    <header>
      <h2>"Older and newer cohorts"</h2>
      <select
        aria-label="Age to compare at"
        value={study.trend_age}
        on.change={study.compare_at(value)}
      >
        for age in trend_ages { <option value="{age}">"In their week {age}"</option> }
      </select>
    </header>
    <Chart
      scale={@scale}
      label="Each cohort's return rate in its week {study.trend_age}"
      ticks={@scale.ticks(5, week_name)}
      unfinished_from={@spots.size}
    >
      <g class="older"><Cohorts half={study.trend.older}/></g>
      <g class="newer"><Cohorts half={study.trend.newer}/></g>
      <g class="left-out"><Dots shown={@left_out}/></g>
      <g class="too-small"><Dots shown={@too_small}/></g>
      <DecisiveCohort/>
    </Chart>
    <Legend>
      <span class="older">"Older {rate_text(study.trend.older.tally)}"</span>
      <span class="newer">"Newer {rate_text(study.trend.newer.tally)}"</span>
      if not @left_out.is_empty() { <span class="left-out">"In a dip, so left out"</span> }
      if not @too_small.is_empty() { <span class="too-small">"Too small, so left out"</span> }
      if study.answer.doubt() is some(doubt) {
        <span class="decisive">"The answer rests on the {cohort_name(doubt.cohort)}"</span>
      }
    </Legend>
    <p class="caption">
      "Each dot is a cohort, by the week when it joined. Each line adds up its cohorts' people."
    </p>
  </section>
}

view Cohorts(half: Half) {
  if half.spots.first() is some(first) and half.spots.last() is some(last) {
    <Level scale={@scale} first={first.cohort} last={last.cohort} tally={half.tally}/>
  }
  <Dots shown={half.spots}/>
}

// The ring round the cohort that a Perhaps names.
view DecisiveCohort() {
  doubt = study.answer.doubt() else return
  tally = study.counts.at(Spot { cohort: doubt.cohort, age: study.trend_age }) else return

  <g class="decisive"><Ring scale={@scale} mark={Mark { slot: doubt.cohort, tally }}/></g>
}

view Dots(shown: List<Spot>) {
  for spot in shown key spot.cohort {
    tally = study.counts.at(spot) else continue
    <g class.faded={not picking.selected.covers(spot)}>
      <Dot scale={@scale} mark={Mark { slot: spot.cohort, tally }} name={cohort_name(spot.cohort)}/>
    </g>
  }
}
