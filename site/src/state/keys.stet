// The keyboard shortcuts.
import widgets/shortcuts { Command, Listener }
import ../rules/grid { Axis }
import ./picking

pub type Shortcut = use_tool(Axis) | escape

pub live commands: List<Command<Shortcut>> = [
  Command { id: :use_tool(:cohort), label: "Select by cohort", keys: "c" },
  Command { id: :use_tool(:age), label: "Select by age", keys: "a" },
  Command { id: :use_tool(:week), label: "Select by calendar week", keys: "w" },
  Command { id: :escape, label: "Clear the selection", keys: "escape" },
]

var listener = Listener()

pub fn press(event: KeyEvent) {
  shortcut = @listener.press(event, @commands) else return
  match shortcut {
    :use_tool(axis) => picking.choose_tool(axis)
    :escape => picking.escape()
  }
}
