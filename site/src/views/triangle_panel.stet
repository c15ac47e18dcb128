import icons { Icon }
import ../rules/grid { Axis }
import ../state/picking
import ../state/study
import ./heatmap { Heatmap, fitting_weeks }
import ./readout { Readout }
import ./shading { ColorKey }

pub view TrianglePanel() {
  live groups = study.audience.groups().map(group => group.label()).join(", ")
  live title = if @groups.is_empty() { "Percent who returned" } else { "% returned: {@groups}" }

  <section class="panel" aria-label="Triangle">
    <header>
      <h2>{@title}</h2>
      <div class="segmented" role="group" aria-label="What a click on a cell selects">
        <Tool axis={:cohort}><Icon name={icons.move_horizontal}/>"Cohorts"</Tool>
        <Tool axis={:age}><Icon name={icons.move_vertical}/>"Ages"</Tool>
        <Tool axis={:week}><Icon name={icons.move_diagonal}/>"Calendar weeks"</Tool>
      </div>
      <label>
        <input
          type="checkbox"
          checked={picking.keeps_selection}
          on.change={picking.keep_selection(checked)}
        />
        "Add to selection"
      </label>
    </header>
    <Heatmap/>
    <div class="corner" class.tucked={study.total_weeks == fitting_weeks}>
      <Readout/><ColorKey/>
    </div>
  </section>
}

view Tool(axis: Axis, children: view()) {
  <button
    class="small tool axis-{axis.name}"
    aria-pressed={picking.tool == axis}
    on.click={picking.choose_tool(axis)}
  >
    children()
  </button>
}
