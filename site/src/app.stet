import site
import widgets/tooltips { Tooltips }
import ./state/figures
import ./state/keys
import ./state/study
import ./views/answers { Answers }
import ./views/breakdown { Breakdown }
import ./views/controls { NewSample, ReturningPicker, StoryPicker }
import ./views/curve_chart { CurveChart }
import ./views/help { Help }
import ./views/log { LogButtons, LogMessages }
import ./views/planted { Planted }
import ./views/selection_panel { SelectionPanel }
import ./views/timeline { Timeline }
import ./views/trend_chart { TrendChart }
import ./views/triangle_panel { TrianglePanel }

const config = site.Config { wasm: ["site/src/log/as_wasm"] }

view Page() {
  <main on.keydown={keys.press(event)}>
    <header class="masthead">
      <img src="/icon.svg" alt="" width="36" height="36"/>
      <hgroup>
        <h1>"Retention Cohort Triangle"</h1>
        if study.shown_log is none {
          <p>"Who comes back to Fernpad, a made-up notes app"</p>
        } else {
          <p>"Who comes back, by your own activity log"</p>
        }
      </hgroup>
      <div class="row">
        <StoryPicker/>
        if study.shown_log is none { <NewSample/><Planted/> }
        <LogButtons/>
        <Help/>
      </div>
    </header>
    <LogMessages/>
    <div class="settings"><ReturningPicker/><Timeline/></div>
    <Answers/>
    <div class="workbench">
      <TrianglePanel/>
      <div class="beside">
        <SelectionPanel/>
        <Breakdown id="plan" title="Plan" groups={figures.by_plan}/>
        <Breakdown id="first-week" title="First week" groups={figures.by_first_week}/>
      </div>
    </div>
    <div class="beneath"><TrendChart/><CurveChart/></div>
    <Tooltips delay={50ms}/>
  </main>
}
