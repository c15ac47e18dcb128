import ./state/keys
import ./views/controls { ReturningPicker, StoryPicker }
import ./views/triangle_panel { TrianglePanel }

view Page() {
  <main on.keydown={keys.press(event)}>
    <header class="masthead">
      <img src="/icon.svg" alt="" width="36" height="36"/>
      <hgroup>
        <h1>"Retention Cohort Triangle"</h1>
        <p>"Who comes back to Fernpad, a made-up notes app"</p>
      </hgroup>
      <div class="row"><StoryPicker/></div>
    </header>
    <div class="settings"><ReturningPicker/></div>
    <TrianglePanel/>
  </main>
}
