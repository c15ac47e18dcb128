// How the selection's return rate falls with age, beside that of all cohorts.
import ../rules/selection { Selection }
import ../rules/summary { Summary }
import ../state/figures
import ../state/picking
import ../state/study
import ./chart { Chart, Dot, Legend, Mark, Scale, Trace }

// A log of one week has no ages, so its chart shows week 1 as still to come.
live ages = max(1, study.total_weeks - 1)

live overall = marks_of(Summary(study.counts, Selection {}))
live selected = marks_of(figures.selected)
live scale = Scale.fitting(@ages, (@overall + @selected).map(mark => mark.tally))

fn marks_of(summary: Summary) -> List<Mark> {
  summary.curve.map(point => Mark { slot: point.age - 1, tally: point.tally })
}

pub view CurveChart() {
  <section id="curve" class="panel">
    <header><h2>"Return curve"</h2></header>
    <Chart
      scale={@scale}
      label="Return rate by weeks since joining"
      ticks={@scale.ticks(18, slot => "{slot + 1}")}
      unfinished_from={max(0, study.counts.weeks() - 1)}
    >
      <g class="overall"><Trace scale={@scale} marks={@overall}/></g>
      <g class="selected">
        <Trace scale={@scale} marks={@selected}/>
        for mark in @selected {
          <Dot scale={@scale} mark={mark} name="Week {mark.slot + 1}"/>
        }
      </g>
    </Chart>
    <Legend>
      if picking.selected.is_empty() {
        <span class="selected">"All cohorts"</span>
      } else {
        <span class="selected">"Selected"</span>
        <span class="overall">"All cohorts"</span>
      }
    </Legend>
    <p class="caption">"By weeks since joining. Later weeks rest on fewer and older cohorts."</p>
  </section>
}
