// A chart of who is in the selection, and how often each group of them returned.
import ../state/figures { GroupFigures }
import ../state/picking
import ../state/study
import ../wording { percent_text }

pub view Breakdown(title: Str, groups: List<GroupFigures>, ...section) {
  live selected_people = groups.sum(each => each.selected.headcount)
  live all_people = groups.sum(each => each.overall.headcount)

  <section class="panel" aria-label={title} ...>
    <div class="line">
      <h2>{title}</h2>
      <span class="caption">"Share of people"</span>
      <span class="caption">"Returned"</span>
    </div>
    for index, row in groups key index {
      <button
        class="plain line"
        aria-pressed={study.audience.groups().has(row.group)}
        on.click={study.toggle_group(row.group)}
      >
        <span class="group">{row.group.label()}</span>
        <Bar
          class="share"
          percent={share(row.selected.headcount, @selected_people)}
          benchmark={share(row.overall.headcount, @all_people)}
        />
        <Bar
          class="returned"
          percent={row.selected.tally.percent()}
          benchmark={row.selected.benchmark.percent()}
        />
      </button>
    }
    <p class="caption tick-key">
      if picking.selected.singles_out_cohorts() and @selected_people > 0 {
        <span>"Share of people in all cohorts"</span>
      }
    </p>
  </section>
}

fn share(part: Int, whole: Int) -> F64? {
  if whole == 0 { return none }
  100.0 * F64(part) / F64(whole)
}

view Bar(percent: F64?, benchmark: F64?, ...span) {
  <span class="bar" ...>
    <span class="figure">{percent_text(percent)}</span>
    <span class="track">
      if percent is some(length) {
        <span class="fill" style.width="{length.round_to(1)}%"></span>
        if picking.selected.singles_out_cohorts() and benchmark is some(mark) {
          <span class="tick" style.left="{mark.round_to(1)}%"></span>
        }
      }
    </span>
  </span>
}
