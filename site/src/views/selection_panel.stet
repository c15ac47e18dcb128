// What's selected, and its combined rate.
import icons { Icon }
import ../rules/grid { Axis, Line }
import ../rules/selection { span }
import ../state/figures
import ../state/picking
import ../state/study
import ../wording { no_rate_text, rate_text, run_name }
import ./counts { CountsDialog }

pub view SelectionPanel() {
  <section id="selection" class="panel" aria-label="Selection">
    <div class="filters" tabindex="-1"><Filters/></div>
    if figures.selected.tally.people == 0 {
      <p class="total">"No rate yet"</p>
      <p class="caption">
        "{no_rate_text(figures.selected.spots.size)}, so there's nothing to average. "
        "That isn't a rate of zero."
      </p>
    } else {
      <Combined/>
    }
  </section>
}

view Filters() {
  if picking.selected.is_empty() { <h2>"All finished weeks"</h2> }
  for axis in Axis.all {
    for (first, last) in picking.selected.runs(axis) key first {
      <Filter
        class="axis-{axis.name}"
        name={run_name(axis, first, last)}
        on.remove={picking.pick(span(Line { axis, index: first }, last), true)}
      />
    }
  }
  for group in study.audience.groups() key group is :plan(_) {
    <Filter name={group.label()} on.remove={study.toggle_group(group)}/>
  }
}

view Filter(name: Str, on.remove, ...button) {
  <button class="plain filter" aria-label="Remove {name}" on.click={on.remove()} ...>
    {name}
    <Icon name={icons.x}/>
  </button>
}

view Combined() {
  var shows_counts = false
  live tally = figures.selected.tally

  <p><strong class="total">{rate_text(@tally)}</strong>" {study.returning.phrase}, per week"</p>
  <p class="caption counts">
    "{@tally.returned.with_commas()} returns in {@tally.people.with_commas()} person-weeks, "
    "from {figures.selected.headcount.with_commas()} people."
  </p>
  if picking.selected.singles_out_cohorts() {
    <p class="caption benchmark">
      "All cohorts at the same ages: {rate_text(figures.selected.benchmark)}"
    </p>
  } else {
    <p class="caption">"Click a group below to study only its people."</p>
  }
  <EvidenceNote/>
  <p class="caption">
    <button class="link" on.click={@shows_counts = true}>"See the counts"</button>
  </p>
  if @shows_counts { <CountsDialog on.close={@shows_counts = false}/> }
}

// Says why a dip's card can have a different rate from the line that it selects.
view EvidenceNote() {
  dip = study.findings.dips.first_where(found => picking.selected.lines == [found.line]) else return
  cells = figures.selected.spots.size

  if dip.readings.size < cells {
    <p class="caption">
      "The dip's card uses the {dip.readings.size} of {cells} cells it could compare."
    </p>
  }
}
