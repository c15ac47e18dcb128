// The "Month 1" column, and the counts that pointing at it gives.
import test_tabs { BrowserTab, css, open_tab }
import ../by_hand { Census, census_of }
import ../log/fixtures { april, tab_with }
import ../read_back { chosen_headings }
import ../rules/people { Returning }

with test_tabs

const overall = ".overall .month-figure"

fn figure(cohort: Int) -> Text { "#cohort-{cohort} .month-figure" }

// From "All cohorts" down.
fn column(tab: BrowserTab) -> List<Text> { tab.texts(css(".month-figure")) }

fn readout(tab: BrowserTab) -> List<Text> { tab.texts(css("#readout > *")) }

fn counts_at(tab: BrowserTab, selector: Str) -> Text {
  tab.hover(css(selector))
  readout(tab)[1]
}

// Nobody joined in the last four weeks.
const april_column: List<Text> = ["75", "67", "100", "–", "–", "–", "–"]

test "Month 1 comes after People, and gives who came back in any of weeks 1 to 4" {
  tab = tab_with(april)
  expect tab.texts(css(".timeline strong")) == ["Sun, Apr 12, 2026"]
  expect tab.texts(css("thead th"))[..4] == ["Joined", "People", "Month 1", "1"]
  expect column(tab) == april_column
  tab.hover("Mar 2 cohort, month 1: 66.7%")
  expect readout(tab) == [
    "Mar 2 cohort, month 1",
    "2 of 3 returned in weeks 1 to 4: 66.7%",
    "Mon, Mar 9 to Sun, Apr 5",
  ]
  expect counts_at(tab, overall) == "3 of 4 returned in weeks 1 to 4: 75.0%"
}

test "Month 1 follows what counts as returning" {
  tab = tab_with(april)
  tab.click("Came on 3+ days")
  expect column(tab)[..3] == ["25", "0", "100"]
  tab.click("Wrote")
  expect column(tab)[..3] == ["25", "33", "0"]
}

test "Month 1 follows the chosen group, and a cohort with nobody in it has a dash" {
  tab = tab_with(april)
  tab.click(css(".group", text: "Basic"))
  expect column(tab)[..3] == ["50", "50", "–"]
  expect counts_at(tab, figure(1)) == "0 of 0 returned in weeks 1 to 4: –"
}

test "a cohort has no figure, and isn't among all cohorts, until its week 4 is over" {
  tab = tab_with(april)
  tab.type("Data through", "41")
  expect column(tab) == ["67", "67", "", "–", "–", "–", ""]
  expect tab.count(css(".month-figure.unfinished")) == 2
  expect counts_at(tab, figure(1)) == "There's no figure until week 4 is over."
  expect counts_at(tab, overall) == "2 of 3 returned in weeks 1 to 4: 66.7%"
  tab.type("Data through", "34")
  expect column(tab) == ["–", "", "", "–", "–", "", ""]
  expect tab.count(css(".month-figure.unfinished")) == 3
  expect counts_at(tab, overall) == "No cohort has finished week 4."
}

test "a selection doesn't change Month 1, and a click on a figure selects nothing" {
  set_time_limit(120s)
  tab = tab_with(april)
  tab.click("Week 2 after joining")
  expect column(tab) == april_column
  for tool in ["Cohorts", "Ages", "Calendar weeks"] {
    tab.click(tool)
    for selector in [figure(0), figure(1), overall] {
      tab.click(css(selector))
      tab.press_in(css(selector), "enter")
      expect chosen_headings(tab) == ["2"] and tab.count(css(".hinted")) == 0
    }
  }
}

test "a tap gives a figure's counts, and neither that nor a drag from it selects" {
  set_time_limit(120s)
  tab = tab_with(april)
  tab.tap(css(figure(1)))
  expect readout(tab)[1] == "1 of 1 returned in weeks 1 to 4: 100.0%"
  tab.point_at(css(figure(0)), 20.0, 10.0)
  tab.pointer_down()
  tab.point_at(css("#place_1_2"), 5.0, 5.0)
  tab.pointer_up()
  expect chosen_headings(tab) == []
}

test "the arrow keys reach the figures, and give their counts" {
  tab = tab_with(april)
  tab.focus("Mar 9 cohort")
  for (key, counts) in [("right", "1 of 1"), ("up", "2 of 3"), ("up", "3 of 4")] {
    tab.press(key)
    expect readout(tab)[1].starts_with("{counts} returned in weeks 1 to 4")
    expect tab.count(css("table button[tabindex='0']")) == 1
  }
}

test "the first story has its known Month 1 figures, last day and answer" {
  tab = open_tab("/?story=busy&sample=1")
  for (cohort, percent, counts) in [
    (0, "35", "254 of 724"),
    (4, "27", "408 of 1,492"),
    (9, "60", "521 of 866"),
  ] {
    expect tab.texts(css(figure(cohort))) == [percent]
    expect counts_at(tab, figure(cohort)).starts_with("{counts} returned")
  }

  expect tab.texts(css(".timeline strong")) == ["Thu, Jan 7"]
  expect tab.has_text(css("#answer"), "44.0% of newer users opened the app, against 30.1%")
}

test "a story's figures follow both groups and the definition together" {
  tab = open_tab("/?story=busy&sample=1&returning=wrote&plan=plus&start=imported")
  for (cohort, percent, counts) in [(0, "69", "18 of 26"), (6, "81", "38 of 47")] {
    expect tab.texts(css(figure(cohort))) == [percent]
    expect counts_at(tab, figure(cohort)).starts_with("{counts} returned")
  }
}

test "the column matches a plain count, by each definition and as the date is wound back" {
  set_time_limit(120s)
  (tab, census) = (open_tab("/"), census_of())
  for returning in Returning.all {
    tab.click(returning.label)
    for days in [1, 34, 35, 90, 130] {
      tab.type("Data through", "{days}")
      expect column(tab) == Census { ..census, returning, days }.months()
    }
  }

  (returners, people) = Census { ..census, returning: :shared }.count_month(_ => true)
  expect counts_at(tab, overall).starts_with("{returners.with_commas()} of {people.with_commas()} ")
}
