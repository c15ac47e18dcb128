// The page's conclusions: whether newer users stay longer, and what each dip follows.
import ../rules/evidence { Evidence }
import ../rules/grid { Axis, Line }
import ../rules/trend { Absence, Answer }
import ../state/picking
import ../state/study
import ../wording { cohort_name, line_name, rate_text }

table headline(answer: Answer) -> Str {
  :longer             => "Yes, they stay longer"
  :shorter            => "No, they leave sooner"
  :perhaps_longer(_)  => "Perhaps they stay longer"
  :perhaps_shorter(_) => "Perhaps they leave sooner"
  :no_clear_change    => "No clear change"
  :too_early          => "Too early to say"
}

table verdict(axis: Axis) -> Str {
  :cohort => "Dip follows a cohort"
  :age    => "Dip follows an age"
  :week   => "Dip follows a calendar week"
}

pub view Answers() {
  <section class="answers" aria-label="Findings">
    <TrendAnswer/>
    <div class="findings">
      for dip in study.findings.dips key line_name(dip.line) {
        <Finding
          class="axis-{dip.line.axis.name}"
          evidence={dip}
          label={verdict(dip.line.axis)}
          lines={[dip.line]}
        >
          {explain_dip(dip)}
        </Finding>
      }
      for stray in study.findings.strays key stray.line.index {
        <Finding
          class="stray"
          evidence={stray}
          label="Dip not attributed"
          lines={lines_through(stray)}
        >
          {explain_stray(stray)}
        </Finding>
      }
      if study.findings.dips.is_empty() and study.findings.strays.is_empty() {
        <div class="panel finding">
          <span class="verdict">"Dips"</span>
          <strong>"None found"</strong>
          <span class="caption">
            "No cohort, age or finished week is clearly below its neighbors."
          </span>
        </div>
      }
    </div>
    if not study.too_small.is_empty() {
      <p id="too-small" class="caption">{tell_too_small(study.too_small.size)}</p>
    }
  </section>
}

table tell_too_small(cohorts: Int) -> Text {
  1    => "1 cohort is too small, so the findings leave it out."
  else => "{cohorts} cohorts are too small, so the findings leave them out."
}

view TrendAnswer() {
  <div id="answer" class="panel finding" role="status">
    <span class="verdict">"Do newer users stay longer?"</span>
    <strong class.perhaps={study.answer.doubt() is not none}>{headline(study.answer)}</strong>
    <span class="caption">
      if study.answer == :too_early {
        "Too few cohorts can be compared at week {study.trend.age} yet."
      } else {
        "In their week {study.trend.age}, {rate_text(study.trend.newer.tally)} of newer users "
        "{study.returning.phrase}, against {rate_text(study.trend.older.tally)} of older ones."
        if study.answer.doubt() is some(doubt) { " {explain_doubt(doubt)}" }
      }
    </span>
  </div>
}

fn explain_doubt(doubt: Absence) -> Text {
  rates = "{rate_text(doubt.newer)} against {rate_text(doubt.older)}"
  "Without the {cohort_name(doubt.cohort)} it's {rates}, which isn't enough to say so."
}

fn explain_dip(dip: Evidence) -> Text {
  share = "{dip.low_count()} of {dip.readings.size}"
  rates = "{rate_text(dip.actual())} returned, against {rate_text(dip.usual())}"
  match dip.line.axis {
    :cohort if dip.line.index == study.findings.first_cohort =>
      "Low in {share} weeks compared: {rates} in later cohorts. "
        + "It's the first cohort, so this may be the start of a rise."
    :cohort => "Low in {share} weeks compared: {rates} in nearby cohorts."
    :age => "Low in {share} cohorts compared: {rates} at nearby ages."
    :week => "{share} cohorts compared fell together: {rates} in nearby cohorts at the same ages."
  }
}

fn explain_stray(stray: Evidence) -> Text {
  cohorts = stray.readings.size.with_noun("cohort", "cohorts")
  "Only {cohorts} fell sharply, to {rate_text(stray.actual())} against {rate_text(stray.usual())}. "
    + "That's too few to blame the week."
}

// The lines that select just these cells.
fn lines_through(stray: Evidence) -> List<Line> {
  stray.readings.map(reading => reading.spot.line(:cohort)) + [stray.line]
}

view Finding(evidence: Evidence, label: Str, lines: List<Line>, children: view(), ...button) {
  <button
    class="plain panel finding"
    aria-pressed={picking.selected.lines == lines}
    on.click={picking.pick(lines, false)}
    ...
  >
    <span class="verdict">{label}</span>
    <strong>{line_name(evidence.line)}</strong>
    <Shortfalls evidence={evidence}/>
    <span class="caption">children()</span>
  </button>
}

// A column for each cell. Its full height is the usual count, and the solid part is who returned.
view Shortfalls(evidence: Evidence) {
  <span class="shortfalls" aria-hidden="true">
    for index, reading in evidence.readings key index {
      <span style.--filled="{reading.percent_of_usual()}%"></span>
    }
  </span>
}
