// A cell or a heading of the triangle, as a button. They share one stop of the Tab key, and the
// arrows move among them.
import ../rules/grid { Line }
import ../rules/places { Place, heading_of }
import ../state/picking
import ../state/study

var last_focused = Place { row: 0, column: 1 }

// A shorter triangle may not have the place that was last focused, but each has a first cohort.
live tab_stop = if @last_focused.is_drawn(study.total_weeks) {
  @last_focused
} else {
  heading_of(Line { axis: :cohort, index: 0 })
}

table arrow_step(key: Str) -> (Int, Int)? {
  "ArrowUp"    => (-1, 0)
  "ArrowDown"  => (1, 0)
  "ArrowLeft"  => (0, -1)
  "ArrowRight" => (0, 1)
  else         => none
}

fn id_of(place: Place) -> HtmlName { "place_{place.row}_{place.column}" }

fn move_focus(from: Place, event: KeyEvent) {
  if event.alt or event.meta { return }
  (down, right) = arrow_step(event.key) else return
  event.prevent_default()
  Window.focus("{id_of(from.moved(down, right, study.total_weeks))}")
}

pub view Target(place: Place, children: view(), ...button) {
  <button
    id={id_of(place)}
    class="plain"
    tabindex={if place == @tab_stop { 0 } else { -1 }}
    on.click={picking.click(place, event)}
    on.pointerdown={picking.press(place, event)}
    on.pointerenter={picking.point_at(place)}
    on.pointerleave={if not event.touch { picking.point_away() }}
    on.focus={
      @last_focused = place
      picking.point_at(place)
    }
    on.blur={picking.point_away()}
    on.keydown={move_focus(place, event)}
    ...
  >
    children()
  </button>
}
