import test_tabs { BrowserTab, css, open_tab }
import ../by_hand { census_of }

with test_tabs

fn number_in(text: Str?) -> F64 {
  text?.strip_suffix("%")?.to_float() else panic("that isn't a percentage")
}

// Reads a shape's height off its chart's own axis.
fn height_of(tab: BrowserTab, chart: Str, shape: Str, attribute: Str) -> F64 {
  top = number_in(tab.texts(css("{chart} .level")).last())
  top * (1.0 - number_in(tab.attribute(css("{chart} {shape}"), attribute)) / 100.0)
}

test "the curve has a dot over each age that the selection has finished" {
  (tab, census) = (open_tab("/"), census_of())
  tab.click("Nov 23 cohort")
  expect tab.count(css("#curve circle")) == 5 and tab.count(css("#curve .overall line")) == 16
  for week in 1..=5 {
    expected = census.percent((cohort, age) => cohort == 12 and age == week)
    dot = "[data-tip='Week {week}: {expected.to_fixed(1)}%']"
    expect height_of(tab, "#curve", dot, "cy").is_near(expected, 0.01)
    expect tab.attribute(css(dot), "cx") == tab.attribute(css("#curve text", text: "{week}"), "x")
  }

  start = height_of(tab, "#curve", ".overall line:first-of-type", "y1")
  expect start.is_near(census.percent((_, age) => age == 1), 0.01)
  end = height_of(tab, "#curve", ".overall line:last-of-type", "y2")
  expect end.is_near(census.percent((_, age) => age == 17), 0.01)
}

test "the trend chart, and the answer, follow the age to compare at" {
  (tab, census) = (open_tab("/"), census_of())
  expect tab.count(css("#trend circle")) == 14 and tab.count(css("#trend .left-out circle")) == 2
  tab.type("Age to compare at", "In their week 8")
  expect tab.count(css("#trend circle")) == 10

  older = census.percent((cohort, age) => age == 8 and cohort < 4)
  newer = census.percent((cohort, age) => age == 8 and cohort > 4)
  giveaway = census.percent((cohort, age) => age == 8 and cohort == 4)
  expect height_of(tab, "#trend", ".older line", "y1").is_near(older, 0.01)
  expect height_of(tab, "#trend", ".newer line", "y1").is_near(newer, 0.01)
  expect height_of(tab, "#trend", ".left-out circle", "cy").is_near(giveaway, 0.01)
  expect tab.is_visible("Older {older.to_fixed(1)}%")
    and tab.is_visible("Newer {newer.to_fixed(1)}%")
  expect tab.has_text(css("#answer"), "In their week 8, {newer.to_fixed(1)}% of newer users")
}

test "the cohort that a Perhaps names has a ring, and stays in its half's line" {
  (query, name, half, key, rate) = each(
    (
      "story=busy&sample=15&returning=shared&start=browsed&days=63",
      "Sep 28",
      ".newer",
      "Newer",
      3.0,
    ),
    ("story=calm&sample=3&returning=wrote&days=119&age=8", "Sep 14", ".older", "Older", 29.1),
  )
  tab = open_tab("/?{query}")
  (ring, dot) = (css("#trend .ring"), css("#trend {half} [data-tip^='{name} cohort']"))
  for axis in ["cx", "cy"] { expect tab.attribute(ring, axis) == tab.attribute(dot, axis) }
  expect tab.count(ring) == 1
  expect tab.texts(css("#trend .legend .decisive")) == ["The answer rests on the {name} cohort"]
  expect tab.is_visible("{key} {rate.to_fixed(1)}%")
  expect height_of(tab, "#trend", "{half} line", "y1").is_near(rate, 0.05)
}

test "no dot has a ring unless the answer is Perhaps" {
  tab = open_tab("/?{each("story=busy", "story=slide", "story=calm", "days=42")}")
  expect tab.count(css("#trend circle")) > 0 and tab.count(css(".ring, .decisive")) == 0
}

test "the shading begins where the finished weeks end" {
  tab = open_tab("/?days=73")  // Nine of 18 ages have a cell, and six of 19 cohorts have a week 4.
  expect tab.attribute(css("#curve rect"), "x") == "50.00%"
  expect tab.attribute(css("#trend rect"), "x") == "31.58%"
}
