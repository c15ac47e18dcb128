import widgets/tooltips { Tooltips }
import ./state/figures
import ./state/keys
import ./views/answers { Answers }
import ./views/breakdown { Breakdown }
import ./views/controls { ReturningPicker, StoryPicker }
import ./views/curve_chart { CurveChart }
import ./views/help { Help }
import ./views/planted { Planted }
import ./views/selection_panel { SelectionPanel }
import ./views/timeline { Timeline }
import ./views/trend_chart { TrendChart }
import ./views/triangle_panel { TrianglePanel }

view Page() {
  <main on.keydown={keys.press(event)}>
    <header class="masthead">
      <img src="/icon.svg" alt="" width="36" height="36"/>
      <hgroup>
        <h1>"Retention Cohort Triangle"</h1>
        <p>"Who comes back to Fernpad, a made-up notes app"</p>
      </hgroup>
      <div class="row"><StoryPicker/><Planted/><Help/></div>
    </header>
    <div class="settings"><ReturningPicker/><Timeline/></div>
    <Answers/>
    <div class="workbench">
      <TrianglePanel/>
      <div class="beside">
        <SelectionPanel/>
        <Breakdown id="plan" title="Plan" groups={figures.by_plan}/>
        <Breakdown id="first-week" title="First week" groups={figures.by_first_week}/>
      </div>
    </div>
    <div class="beneath"><TrendChart/><CurveChart/></div>
    <Tooltips delay={50ms}/>
  </main>
}
