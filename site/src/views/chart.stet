// The parts that the two line charts share. Positions are percentages of the plot, so a chart can
// be any width without stretching its text.
import ../rules/tally { Tally }
import ../wording { rate_text }

// A plot has `slots` evenly spaced positions across, and goes from 0 up to `top` percent.
pub data Scale { slots: Int, top: Int }

pub fn Scale.fitting(slots: Int, tallies: [Tally]) -> Scale {
  highest = tallies.filter_map(tally => tally.percent()).max() else 50.0
  Scale { slots, top: 10 * (highest / 10.0).ceil().to_int_clamped(low: 1, high: 10) }
}

fn Scale.x(self, slot: Int, offset: F64 = 0.5) -> Text {
  "{(100.0 * (F64(slot) + offset) / F64(@slots)).to_fixed(2)}%"
}

fn Scale.y(self, percent: F64) -> Text { "{(100.0 - 100.0 * percent / F64(@top)).to_fixed(2)}%" }

// A label for each slot, of which at most `room` aren't blank.
pub fn Scale.ticks(self, room: Int, label: fn(Int) -> Text) -> List<Text> {
  List.filled_by(@slots, slot => if slot % @slots.ceil_div(room) == 0 { label(slot) } else { "" })
}

pub data Mark { key slot: Int, tally: Tally }

// The slots from `unfinished_from` on are shaded, to show why they have no marks.
pub view Chart(
  scale: Scale,
  label: Str,
  ticks: List<Text>,
  unfinished_from: Int,
  children: view(),
) {
  <div class="chart" class.crowded={scale.slots > 30}>
    <svg role="img" aria-label={label}>
      <rect
        class="unfinished"
        x={scale.x(unfinished_from, offset: 0.0)}
        width={scale.x(scale.slots - unfinished_from, offset: 0.0)}
        height="100%"
      />
      for percent in 0..=scale.top by 10 {
        <line class="rule" x2="100%" y1={scale.y(F64(percent))} y2={scale.y(F64(percent))}/>
        <text class="level" x="-6" y={scale.y(F64(percent))} dy="4">"{percent}%"</text>
      }
      for slot, tick in ticks key slot { <text x={scale.x(slot)} y="100%" dy="17">{tick}</text> }
      children()
    </svg>
  </div>
}

// Joins the marks that are next to each other, and leaves a gap where one is missing.
pub view Trace(scale: Scale, marks: List<Mark>) {
  for index in 1..marks.size {
    (from, to) = (marks[index - 1], marks[index])
    if to.slot == from.slot + 1
        and from.tally.percent() is some(start)
        and to.tally.percent() is some(end) {
      <line x1={scale.x(from.slot)} y1={scale.y(start)} x2={scale.x(to.slot)} y2={scale.y(end)}/>
    }
  }
}

pub view Dot(scale: Scale, mark: Mark, name: Str) {
  percent = mark.tally.percent() else return

  <circle
    cx={scale.x(mark.slot)}
    cy={scale.y(percent)}
    r="4"
    data-tip="{name}: {rate_text(mark.tally)}"
  />
}

// Singles out the dot that's drawn for the same mark.
pub view Ring(scale: Scale, mark: Mark) {
  percent = mark.tally.percent() else return

  <circle class="ring" cx={scale.x(mark.slot)} cy={scale.y(percent)} r="8"/>
}

// A flat line at one rate, from the first slot to the last.
pub view Level(scale: Scale, first: Int, last: Int, tally: Tally) {
  percent = tally.percent() else return

  <line
    x1={scale.x(first, offset: 0.1)}
    x2={scale.x(last, offset: 0.9)}
    y1={scale.y(percent)}
    y2={scale.y(percent)}
  />
}

pub view Legend(children: view()) {
  <p class="legend caption">children()<span class="unfinished">"Not finished"</span></p>
}
