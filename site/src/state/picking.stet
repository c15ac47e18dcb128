// What's selected, and the gestures that change it.
import ../rules/grid { Axis, Line }
import ../rules/places { Place }
import ../rules/selection { Selection, span }
import ./address

// `to` is the index of the last line that the pointer reached.
data Drag { start: Place, from: Line, to: Int, is_adding: Bool, has_left_start: Bool = false }

// The kind of line that a click on a cell selects.
pub var tool = Axis.cohort

// This does the work of the Shift key, for people who haven't got one.
pub var keeps_selection = false

// The place that has the pointer or the keyboard's focus.
pub var pointed: Place? = none

pub var settled = address.saved().selection
var drag: Drag? = none

// The browser sends a click even for a press that was given up, if it ends where it began.
var is_press_given_up = false

// The charts follow a drag as it goes, though nothing is settled until it ends.
pub live selected = if @drag is some(drag) and drag.has_left_start {
  @settled.after_picking(span(drag.from, drag.to), drag.is_adding)
} else {
  @settled
}

// The line that a click would select.
pub live hinted = if @pointed is some(place) and @drag is none {
  place.line(place.axis(@tool))
} else {
  none
}

pub fn choose_tool(axis: Axis) { @tool = axis }

pub fn keep_selection(is_on: Bool) { @keeps_selection = is_on }

pub fn pick(lines: [Line], is_adding: Bool) { @settled = @settled.after_picking(lines, is_adding) }

pub fn clear() { @settled = Selection {} }

// Forgets every place in the triangle, since the next one may not have it.
pub fn start_over() {
  clear()
  point_away()
  @drag = none
}

// Gives up the drag if there is one, and otherwise the selection.
pub fn escape() {
  if @drag is none { clear() } else { give_up_press() }
}

fn give_up_press() {
  @drag = none
  @is_press_given_up = true
}

fn adds(event: PointerEvent) -> Bool { @keeps_selection or event.shift or event.ctrl or event.meta }

pub fn click(place: Place, event: PointerEvent) {
  is_by_keyboard = event.click_count == 0
  if @is_press_given_up and not is_by_keyboard { return }
  if place.line(place.axis(@tool)) is some(line) { pick([line], adds(event)) }
}

// A finger scrolls the triangle, so it doesn't start a drag.
pub fn press(place: Place, event: PointerEvent) {
  @is_press_given_up = false
  if event.touch or event.button != 0 { return }
  from = place.line(place.axis(@tool)) else return
  @drag = Drag { start: place, from, to: from.index, is_adding: adds(event) }
}

pub fn point_at(place: Place) {
  @pointed = place
  if edit @drag is some(drag) {
    drag.has_left_start = place != drag.start
    if place.line(drag.from.axis) is some(line) { drag.to = line.index }
  }
}

pub fn point_away() { @pointed = none }

// A press that ends where it began changes nothing here, since the browser then sends a click.
task finish_drag {
  loop {
    await Window.wait_for(["pointerup"])
    @settled = @selected
    @drag = none
  }
}

task abandon_drag {
  loop {
    await Window.wait_for(["pointercancel", "blur", "contextmenu"])
    @drag = none
  }
}
