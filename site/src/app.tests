import test_tabs { BrowserTab, css, open_tab }
import ./log/fixtures { choose_file, log_of, mondays, tab_with }

with test_tabs

test "the page fits each width, and the readout never covers a cell" {
  set_time_limit(120s)
  tab = open_tab("/")
  for width in [360, 390, 760, 1101, 1920] {
    tab.resize(width, 700)
    expect not tab.overflows_horizontally(css("html"))
    readout = tab.bounding_box(css("#readout"))
    expect not tab.bounding_boxes(css(".cell")).any(cell => cell.overlaps(readout))
  }
}

test "a story's whole triangle fits without scrolling, and Month 1's counts cover no cell" {
  set_time_limit(120s)
  tab = open_tab("/")
  for width in [760, 1101, 1440] {
    tab.resize(width, 900)
    tab.hover(css(".overall .month-figure"))
    expect not tab.overflows_horizontally(css(".scroller"))
    expect not tab.overflows_horizontally(css("th.month"))
    readout = tab.bounding_box(css("#readout"))
    expect not tab.bounding_boxes(css(".cell")).any(cell => cell.overlaps(readout))
  }
}

test "on a phone, Month 1 and the hint to scroll are in sight" {
  set_time_limit(120s)
  tab = open_tab("/")
  tab.resize(360, 800)
  frame = tab.bounding_box(css(".scroller"))
  month = tab.bounding_box(css("th.month"))
  expect month.x + month.width <= frame.x + frame.width
  expect tab.bounding_box(css(".axis-titles span")).x + 50.0 <= frame.x + frame.width
}

test "the triangle stays put as the findings change" {
  set_time_limit(120s)
  tab = open_tab("/")
  before = tab.bounding_box(css("#place_0_1"))
  for days in ["1", "49", "91"] {
    tab.type("Data through", days)
    expect tab.bounding_box(css("#place_0_1")) == before
  }
}

test "the triangle stays put for the longest cards: a Perhaps, a first cohort and a week" {
  set_time_limit(120s)
  (query, days, card) = each(
    ("story=slide&sample=8&returning=regular&plan=free&start=browsed&age=2", "42", "Perhaps"),
    ("sample=15&returning=shared&start=browsed", "63", "Perhaps they leave sooner"),
    ("sample=4&plan=free", "105", "It's the first cohort"),
    ("returning=shared", "130", "in nearby cohorts at the same ages"),
  )
  tab = open_tab("/?{query}&days=1")
  before = tops_of_triangle(tab)
  tab.type("Data through", days)
  expect tab.has_text(css(".answers"), card)
  expect tops_of_triangle(tab) == before
}

fn tops_of_triangle(tab: BrowserTab) -> List<F64> {
  [360, 600, 760, 1101, 1280, 1920].map(width => {
    tab.resize(width, 700)
    tab.bounding_box(css(".workbench")).y
  })
}

test "a log of any length fits each width, with long names and with no labels that overlap" {
  set_time_limit(240s)
  name = "long_name_".repeat(8)
  tab = tab_with(mondays(each(1, 12, 53) + 1).replace("Free", name), name: name)
  tab.click(css(".group", text: name))
  for width in [360, 760, 1440] {
    tab.resize(width, 700)
    expect not tab.overflows_horizontally(css("html"))
    expect not tab.bounding_box(css(".scroller")).overlaps(tab.bounding_box(css("#readout")))
    for chart in ["#trend", "#curve"] {
      labels = tab.bounding_boxes(css("{chart} text:not(.level)")).filter(box => box.width > 0.0)
      for index in 1..labels.size { expect not labels[index].overlaps(labels[index - 1]) }
    }
  }
}

test "the slider stays put as a log's date changes" {
  set_time_limit(120s)
  tab = tab_with(mondays(22))
  for width in [360, 1440] {
    tab.resize(width, 700)
    tab.type("Data through", "26")
    before = tab.bounding_box(css("#date"))
    for days in ["78", "134", "143"] {
      tab.type("Data through", days)
      expect tab.bounding_box(css("#date")) == before
    }
  }
}

fn expect_focus_is_readable(tab: BrowserTab, cohort: Int, age: Int) {
  place = css("#place_{cohort}_{age}")
  (cell, frame) = (tab.bounding_box(place), tab.bounding_box(css(".scroller")))
  expect tab.is_focused(place) and not tab.overflows_horizontally(place)
  expect cell.width >= 26.0 and cell.overlaps(frame)
  for heading in [css("#cohort-{cohort} .name"), "Week {age} after joining"] {
    box = tab.bounding_box(heading)
    expect box.overlaps(frame) and not box.overlaps(cell)
  }
}

test "each corner of 53 cohorts can be reached, with both of its headings in sight" {
  set_time_limit(240s)
  tab = open_tab("/")
  tab.resize(each(360, 1440), 800)
  choose_file(tab, "year.csv", mondays(54))
  expect tab.has_text(css("#notice"), "has 53 people") and tab.is_visible("Sun, Jan 11, 2026")
  expect tab.texts(css("tbody .size")) == List.filled(53, "1")
  expect tab.count(css(".cell.rate")) == 52 * 53 / 2 and tab.count(css("#curve circle")) == 52
  for (cohort, age) in [(0, 52), (25, 27), (0, 1), (51, 1)] {
    tab.focus(css("#place_{cohort}_{age}"))
    expect_focus_is_readable(tab, cohort, age)
  }

  tab.focus(css("#place_0_52"))
  expect tab.bounding_box(css(".overall .name")).x == tab.bounding_box(css("#cohort-0 .name")).x

  // These steps cross the top of what's in sight.
  for cohort in [51, 35] { tab.focus(css("#place_{cohort}_1")) }
  for cohort in reverse 27..35 {
    tab.press("up")
    expect_focus_is_readable(tab, cohort, 1)
  }
}

test "in a long triangle, a Month 1 figure with the focus is never under the names or the ages" {
  set_time_limit(120s)
  tab = open_tab("/")
  tab.resize(360, 800)
  choose_file(tab, "long.csv", mondays(26))
  for sideways in [30.0, 70.0, 400.0] {
    for row in ["#cohort-0", ".overall"] {
      tab.focus(css("#cohort-24 .month-figure"))
      tab.scroll_by(css(".scroller"), sideways, 0.0)
      tab.focus(css("{row} .month-figure"))
      figure = tab.bounding_box(css(":focus"))
      expect figure.overlaps(tab.bounding_box(css(".scroller")))
      expect not figure.overlaps(tab.bounding_box(css("{row} .name")))
      expect not figure.overlaps(tab.bounding_box(css("th.month")))
    }
  }
}

test "the Tab key still reaches a triangle that's shorter than the last one" {
  tab = open_tab("/")
  tab.focus(css("#place_10_5"))
  choose_file(tab, "short.csv", mondays(each(2, 4)))
  expect tab.count(css("table button[tabindex='0']")) == 1
}

test "a log of one week has no cells, and a curve that's all unfinished" {
  tab = tab_with(mondays(2))
  expect tab.count(css(".cell, circle[data-tip]")) == 0 and tab.is_visible("No rate yet")
  expect tab.attribute(css("#curve rect"), "width") == "100.00%"
}

test "a week that runs past the end of the year 9999 can be pointed at" {
  tab = tab_with(log_of(["u1,9999-12-20,joined,Pro", "u1,9999-12-31,opened,"]))
  tab.hover(css("#place_0_1"))
  expect tab.is_visible("Mon, Dec 27 to Sun, Jan 2")
}

test "nothing that someone does at random breaks the page" {
  set_time_limit(240s)
  open_tab("/").run_random_steps(40)
}
