import test_tabs { BrowserTab, css, open_tab }
import ../read_back { chosen_headings }

with test_tabs

fn cell(cohort: Int, age: Int) -> Text { css("#place_{cohort}_{age}") }

// How many finished cells are lit.
fn lit(tab: BrowserTab) -> Int { tab.count(css(".cell.rate:not(.faded)")) }

fn start_drag(tab: BrowserTab, from: Str, to: Str) {
  tab.point_at(from, 5.0, 5.0)
  tab.pointer_down()
  tab.point_at(to, 5.0, 5.0)
}

test "a heading selects its line, and a second click lets it go" {
  tab = open_tab("/")
  for (heading, cells) in [
    ("Sep 28 cohort", 13),
    ("Week 3 after joining", 15),
    ("Week of Oct 19", 7),
  ] {
    tab.click(heading)
    expect lit(tab) == cells and tab.attribute(heading, "aria-pressed") == "true"
  }

  tab.click("Week of Oct 19")
  expect lit(tab) == 153
}

test "a cell selects the kind of line that the tool says" {
  tab = open_tab("/")
  tab.click(cell(2, 5))
  expect chosen_headings(tab) == ["Sep 14"]
  tab.click("Ages")
  tab.click(cell(2, 5))
  expect chosen_headings(tab) == ["5"]
  tab.press("w")
  tab.click(cell(2, 5))
  expect tab.attribute("Week of Oct 19", "aria-pressed") == "true"
}

test "Shift, or the checkbox, adds to the selection" {
  set_time_limit(120s)
  tab = open_tab("/")
  tab.click("Sep 7 cohort")
  tab.key_down("shift")
  tab.click("Oct 5 cohort")
  tab.key_up("shift")
  tab.click("Add to selection")
  tab.tap("Week 2 after joining")
  expect chosen_headings(tab) == ["2", "Sep 7", "Oct 5"] and lit(tab) == 2
  tab.press("escape")
  expect lit(tab) == 153
}

test "a drag selects a range, and ends even if it's let go outside the triangle" {
  tab = open_tab("/")
  start_drag(tab, cell(3, 2), cell(1, 6))
  expect chosen_headings(tab) == ["Sep 7", "Sep 14", "Sep 21"]
  tab.point_at(css("h1"), 5.0, 5.0)
  tab.pointer_up()
  tab.hover(cell(6, 1))
  expect chosen_headings(tab) == ["Sep 7", "Sep 14", "Sep 21"]
}

test "Escape gives up a drag, and keeps what was selected before it" {
  tab = open_tab("/")
  tab.click("Week 9 after joining")
  start_drag(tab, cell(3, 2), cell(1, 6))
  tab.press("escape")
  tab.pointer_up()
  expect chosen_headings(tab) == ["9"]
}

test "a drag that comes back to its start is one click" {
  tab = open_tab("/")
  start_drag(tab, cell(3, 2), cell(1, 6))
  tab.point_at(cell(3, 2), 5.0, 5.0)
  tab.pointer_up()
  expect chosen_headings(tab) == ["Sep 21"]
}

test "the arrow keys and Enter select without a pointer" {
  tab = open_tab("/")
  tab.focus(cell(0, 1))
  for key in ["right", "up", "up", "enter"] { tab.press(key) }
  expect chosen_headings(tab) == ["2"]
  expect tab.count(css("table button[tabindex='0']")) == 1
}

test "Escape gives up a drag that has come back to its start" {
  tab = open_tab("/?lines=age-9")
  start_drag(tab, cell(3, 2), cell(1, 6))
  tab.point_at(cell(3, 2), 5.0, 5.0)
  tab.press("escape")
  tab.pointer_up()
  expect chosen_headings(tab) == ["9"]
}

test "a press that's given up changes nothing wherever it ends, and the next pick works" {
  set_time_limit(120s)
  tab = open_tab("/?days=28&lines=age-9")
  end = each(cell(3, 2), cell(1, 6), css("h1"))
  for age in 1..=3 {
    before = chosen_headings(tab)
    start_drag(tab, cell(3, 2), cell(3, age))
    tab.press("escape")
    tab.point_at(end, 5.0, 5.0)
    tab.pointer_up()
    expect chosen_headings(tab) == before

    heading = "Week {age} after joining"
    match age {
      1 => tab.click(heading)
      2 => tab.press_in(heading, "enter")
      else => tab.tap(heading)
    }

    expect chosen_headings(tab) == ["{age}"]
  }
}
