// What a dip's card says, draws and selects, in the made-up stories.
import test_tabs { BrowserTab, css, open_tab }
import ../by_hand { census_of }

with test_tabs

fn findings(tab: BrowserTab) -> List<Text> {
  tab.texts(css(".findings .verdict, .findings strong"))
}

test "the page says what each dip follows, and a click on one selects it" {
  tab = open_tab("/")
  expect findings(tab) == [
    "Dip follows a cohort", "Sep 28 cohort",
    "Dip follows an age", "Week 6 after joining",
    "Dip follows a calendar week", "Week of Nov 23",
  ]
  expect tab.count(css(".heading.blamed")) == 3 and tab.count(css(".marked.axis-week")) == 10
  tab.click(css(".finding.axis-week"))
  expect tab.texts(css(".filter")) == ["Week of Nov 23"]
  expect tab.is_visible("The dip's card uses the 10 of 12 cells it could compare.")
}

test "the findings follow the definition of returning, and the group" {
  tab = open_tab("/")
  tab.click("Shared")
  expect findings(tab).last() == "Week of Dec 14"
  tab.click("Opened the app")
  tab.click(css(".group", text: "Plus"))
  expect findings(tab).has("Week of Nov 23") and not findings(tab).has("Week 6 after joining")
}

test "a dip's own rate leaves out the cells where other dips cross it" {
  tab = open_tab("/")
  rate = census_of().rate((cohort, age) => cohort + age == 12 and cohort != 4 and age != 6)
  expect tab.has_text(
    css(".finding.axis-week"),
    "10 of 10 cohorts compared fell together: {rate} returned",
  )
}

test "a blamed week is set against nearby cohorts at the same ages" {
  expect open_tab("/").texts(css(".finding.axis-week .caption")) == [
    "10 of 10 cohorts compared fell together: "
      + "21.0% returned, against 33.1% in nearby cohorts at the same ages.",
  ]
}

test "two cohorts that fall together aren't called a calendar week" {
  tab = open_tab("/")
  tab.type("Story", "A false alarm")
  expect findings(tab) == ["Dip not attributed", "Week of Nov 16"]
  rate =
    census_of(story: :false_alarm).rate((cohort, age) => cohort + age == 11 and cohort is 7 | 8)
  expect tab.has_text(css(".finding.stray"), "Only 2 cohorts fell sharply, to {rate}")
  tab.click(css(".finding.stray"))
  expect tab.texts(css("#selection .total")) == [rate] and tab.count(css(".heading.blamed")) == 0
}

test "only the first cohort's card says that it may be the start of a rise" {
  tab = open_tab("/?story=busy&sample=4&plan=free&days=105")
  expect tab.texts(css(".finding.axis-cohort strong, .finding.axis-cohort .caption")) == [
    "Aug 31 cohort",
    "Low in 11 of 11 weeks compared: 11.7% returned, against 19.4% in later cohorts. "
      + "It's the first cohort, so this may be the start of a rise.",
    "Sep 28 cohort",
    "Low in 8 of 8 weeks compared: 11.6% returned, against 20.9% in nearby cohorts.",
  ]
}

test "a dip is set against the three cohorts on its lower side" {
  (tab, census) = (open_tab("/?story=false_alarm"), census_of(story: :false_alarm))
  usual_returns = [7, 8].map(row => {
    before = census.percent((cohort, age) => age == 11 - row and row - 3 <= cohort < row)
    after = census.percent((cohort, age) => age == 11 - row and row < cohort <= row + 3)
    (min(before, after) / 100.0 * F64(census.cohorts[row].size)).round()
  })

  usual = 100.0 * usual_returns.sum() / F64(census.cohorts[7].size + census.cohorts[8].size)
  expect tab.has_text(css(".finding.stray"), "against {usual.to_fixed(1)}%.")

  (returns, _) = census.count((cohort, age) => cohort == 7 and age == 4)
  filled = (100.0 * F64(returns) / usual_returns[0]).floor().to_fixed(0)
  expect tab.attribute(css(".shortfalls > :first-child"), "style") == "--filled: {filled}%;"
}

// This story has no bad week. One seems bad only if two lines that aren't blamed are left out.
test "a week isn't blamed by leaving out cells that could be compared" {
  tab = open_tab("/?story=mystery&sample=3&start=browsed&returning=wrote&days=84")
  expect tab.is_visible("% returned: Only looked") and tab.count(css(".finding.axis-week")) == 0
  expect tab.texts(css(".finding.axis-age strong")) == ["Week 7 after joining"]
}

// In each of these, most other cohorts are a little low by chance.
test "a fall in one or two cohorts isn't blamed on their week" {
  tab = open_tab(
    each(
      "/?story=false_alarm&sample=8&plan=free&returning=shared&days=84",  // Two got a bad build.
      "/?story=mystery&sample=27&returning=regular&days=42",  // The newest cohort had a giveaway.
    )
  )
  expect tab.texts(css(".findings .verdict")) == ["Dip not attributed"]
}

// Nobody in this sample's Oct 26 cohort is on the Team plan and only looked.
const with_empty_cohort = "/?sample=18&plan=team&start=browsed&returning=shared"

test "a cohort with nobody in the group isn't one of those compared" {
  tab = open_tab(with_empty_cohort)
  expect tab.texts(css("#cohort-8 .size")) == ["0"]
  expect findings(tab) == ["Dip follows a calendar week", "Week of Dec 14"]  // It has 15 cells.
  expect tab.has_text(css(".finding.axis-week"), "12 of 14 cohorts compared")
}

test "a cohort with nobody in the group isn't said to be unfinished, or in a dip" {
  tab = open_tab(with_empty_cohort)
  expect tab.is_visible("In a dip, so left out")
  tab.type("Data through", "105")
  expect not tab.is_visible("In a dip, so left out")
  tab.click("Oct 26 cohort")
  for part in ["#selection", "#readout"] {
    expect tab.has_text(css(part), "Nobody here is in the chosen group")
  }
}

test "a card doesn't draw a fall where nobody would usually have returned" {
  tab = open_tab(with_empty_cohort)

  // Nobody returned in the first two cells. Usually four would in the first, and none in the
  // second.
  expect tab.attribute(css(".shortfalls > :nth-child(1)"), "style") == "--filled: 0%;"
  expect tab.attribute(css(".shortfalls > :nth-child(2)"), "style") == "--filled: 100%;"
}
