// The choices that the page's address keeps, so that a reload or a shared link shows the same
// thing.
import ./rules/audience { Audience }
import ./rules/grid { Axis, Line, lies_on }
import ./rules/people { FirstWeek, Returning }
import ./rules/places { heading_of }
import ./rules/selection { Selection }
import ./sample/stories { Story, StoryPlan, total_days, total_weeks }

// The ages at which older and newer cohorts can be compared.
pub const trend_ages = [1, 2, 4, 8, 12]

pub type DaysKnown = Int where 1 <= it <= total_days

pub data Bookmark {
  story: Story = :busy,
  seed: u32 = 1,
  returning: Returning = :opened,
  audience: Audience = Audience {},
  days: DaysKnown = total_days,
  trend_age: Int = 4,
  selection: Selection = Selection {},
}

// Anyone can edit an address, so a part that makes no sense gets its default.
pub fn Bookmark.from_query(query: fn(Str) -> Text) -> Bookmark {
  usual = Bookmark {}
  Bookmark {
    story: Story.from_name(query("story")) else usual.story,
    seed: u32.of(query("sample").to_int() else -1) else usual.seed,
    returning: Returning.from_name(query("returning")) else usual.returning,
    audience: Audience {
      plan: StoryPlan.from_name(query("plan"))?.label,
      first_week: FirstWeek.from_name(query("start")),
    },
    days: DaysKnown.of(query("days").to_int() else 0) else usual.days,
    trend_age: trend_ages.first_where(age => "{age}" == query("age")) else usual.trend_age,
    selection: read_selection(query("lines")),
  }
}

pub fn Bookmark.address(self) -> Href {
  (plan, start) = audience_words(@audience)
  lines = @selection.lines.map(line => "{line.axis.name}-{line.index}").join(".")
  "?story={@story.name}&sample={@seed}&returning={@returning.name}&plan={plan}&start={start}&days={@days}&age={@trend_age}&lines={lines}"
}

// The words for a story's plan and a first week, in an address and in a download.
pub fn audience_words(audience: Audience) -> (Text, Text) {
  plan = StoryPlan.all.first_where(plan => audience.plan == plan.label)
  (plan?.name else "all", audience.first_week?.name else "all")
}

fn read_selection(text: Str) -> Selection {
  var lines = List<Line>()
  for part in text.split('.') {
    if read_line(part) is some(line) { lines.push_unique(line) }
  }

  Selection { lines }
}

fn read_line(text: Str) -> Line? {
  // An address can only select what's drawn. Each column and diagonal has a cell in the first row.
  claim if result is some(line) {
    if line.axis == :cohort {
      0 <= line.index < total_weeks
    } else {
      any age in 1..total_weeks { lies_on(0, age, line) }
    }
  }

  (name, some(number)) = text.cut('-') else return none
  line = Line { axis: try Axis.from_name(name), index: try number.to_int() }
  if not heading_of(line).is_drawn(total_weeks) { return none }
  line
}
