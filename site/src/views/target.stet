// A cell or a heading of the triangle, as a button. They share one stop of the Tab key, and the
// arrows move among them.
import ../rules/places { Place }
import ../state/picking
import ../state/study

var tab_stop = Place { row: 0, column: 1 }

table arrow_step(key: Str) -> (Int, Int)? {
  "ArrowUp"    => (-1, 0)
  "ArrowDown"  => (1, 0)
  "ArrowLeft"  => (0, -1)
  "ArrowRight" => (0, 1)
  else         => none
}

fn id_of(place: Place) -> HtmlName { "place_{place.row}_{place.column}" }

fn move_focus(from: Place, event: KeyEvent) {
  if event.alt or event.meta { return }
  (down, right) = arrow_step(event.key) else return
  event.prevent_default()
  Window.focus("{id_of(from.moved(down, right, study.total_weeks))}")
}

pub view Target(place: Place, children: view(), ...button) {
  <button
    id={id_of(place)}
    class="plain"
    tabindex={if place == @tab_stop { 0 } else { -1 }}
    on.click={picking.click(place, event)}
    on.pointerdown={picking.press(place, event)}
    on.pointerenter={picking.point_at(place)}
    on.pointerleave={if not event.touch { picking.point_away() }}
    on.focus={
      @tab_stop = place
      picking.point_at(place)
    }
    on.blur={picking.point_away()}
    on.keydown={move_focus(place, event)}
    ...
  >
    children()
  </button>
}
