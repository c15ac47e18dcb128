import test_tabs { BrowserTab, css, open_tab }
import ../by_hand { Census, census_of }

with test_tabs

fn findings(tab: BrowserTab) -> List<Text> {
  tab.texts(css(".findings .verdict, .findings strong"))
}

test "the page says what each dip follows, and a click on one selects it" {
  tab = open_tab("/")
  expect findings(tab) == [
    "Dip follows a cohort", "Sep 28 cohort",
    "Dip follows an age", "Week 6 after joining",
    "Dip follows a calendar week", "Week of Nov 23",
  ]
  expect tab.count(css(".heading.blamed")) == 3 and tab.count(css(".marked.axis-week")) == 10
  tab.click(css(".finding.axis-week"))
  expect tab.texts(css(".filter")) == ["Week of Nov 23"]
  expect tab.is_visible("The dip's card uses the 10 of 12 cells it could compare.")
}

test "the findings follow the definition of returning, and the group" {
  tab = open_tab("/")
  tab.click("Shared")
  expect findings(tab).last() == "Week of Dec 14"
  tab.click("Opened the app")
  tab.click(css(".group", text: "Plus"))
  expect findings(tab).has("Week of Nov 23") and not findings(tab).has("Week 6 after joining")
}

test "a dip's own rate leaves out the cells where other dips cross it" {
  tab = open_tab("/")
  rate = census_of().rate((cohort, age) => cohort + age == 12 and cohort != 4 and age != 6)
  expect tab.has_text(
    css(".finding.axis-week"),
    "10 of 10 cohorts compared fell together: {rate} returned",
  )
}

test "a blamed week is set against nearby cohorts at the same ages" {
  expect open_tab("/").texts(css(".finding.axis-week .caption")) == [
    "10 of 10 cohorts compared fell together: "
      + "21.0% returned, against 33.1% in nearby cohorts at the same ages.",
  ]
}

test "two cohorts that fall together aren't called a calendar week" {
  tab = open_tab("/")
  tab.type("Story", "A false alarm")
  expect findings(tab) == ["Dip not attributed", "Week of Nov 16"]
  rate =
    census_of(story: :false_alarm).rate((cohort, age) => cohort + age == 11 and cohort is 7 | 8)
  expect tab.has_text(css(".finding.stray"), "Only 2 cohorts fell sharply, to {rate}")
  tab.click(css(".finding.stray"))
  expect tab.texts(css("#selection .total")) == [rate] and tab.count(css(".heading.blamed")) == 0
}

test "the answer compares the two halves at week 4, without the bad cohort or the bad week" {
  (tab, census) = (open_tab("/"), census_of())
  older = census.rate((cohort, age) => age == 4 and cohort <= 6 and cohort != 4)
  newer = census.rate((cohort, age) => age == 4 and cohort > 6 and cohort != 8)
  expect tab.texts(css("#answer strong, #answer .caption")) == [
    "Yes, they stay longer",
    "In their week 4, {newer} of newer users opened the app, against {older} of older ones.",
  ]
  tab.type("Story", "A slow slide")
  expect tab.is_visible("No, they leave sooner")
  tab.type("Story", "Calm waters")
  expect tab.is_visible("No clear change") and tab.is_visible("None found")
}

fn answer_at(query: Str) -> List<Text> {
  open_tab("/?{query}").texts(css("#answer strong, #answer .caption"))
}

test "a giveaway cohort that wasn't blamed can't make the answer a No" {
  expect answer_at("story=busy&sample=15&returning=shared&start=browsed&days=63&age=4") == [
    "Perhaps they leave sooner",
    "In their week 4, 3.0% of newer users shared a note, against 5.6% of older ones. "
      + "Without the Sep 28 cohort it's 4.1% against 5.6%, which isn't enough to say so.",
  ]

  census =
    Census { ..census_of(seed: 15), returning: :shared }.only(one => one.first_week == :browsed)
  expect census.count((cohort, age) => age == 4 and cohort is 2 | 3) == (27, 655)
  expect census.count((cohort, age) => age == 4 and cohort is 0 | 1) == (45, 810)
}

test "a Perhaps can name an older cohort" {
  expect answer_at("story=calm&sample=3&returning=wrote&days=119&age=8") == [
    "Perhaps they stay longer",
    "In their week 8, 32.6% of newer users wrote a note, against 29.1% of older ones. "
      + "Without the Sep 14 cohort it's 32.6% against 29.9%, which isn't enough to say so.",
  ]
}

test "leaving out one of a half's two cohorts doesn't make it too early" {
  expect answer_at("story=slide&sample=8&returning=regular&plan=free&start=browsed&days=42&age=2")
    == [
      "Perhaps they stay longer",
      "In their week 2, 23.7% of newer users came on three or more days, against 12.0% of older ones. "
        + "Without the Sep 21 cohort it's 20.2% against 12.0%, which isn't enough to say so.",
    ]
}

test "an answer that no one cohort decides has no second sentence" {
  (story, title, newer, older) = each(
    ("busy", "Yes, they stay longer", "44.0%", "30.1%"),
    ("slide", "No, they leave sooner", "44.5%", "49.3%"),
    ("calm", "No clear change", "43.0%", "42.2%"),
  )
  expect answer_at("story={story}&sample=1") == [
    title,
    "In their week 4, {newer} of newer users opened the app, against {older} of older ones.",
  ]
}

test "only the first cohort's card says that it may be the start of a rise" {
  tab = open_tab("/?story=busy&sample=4&plan=free&days=105")
  expect tab.texts(css(".finding.axis-cohort strong, .finding.axis-cohort .caption")) == [
    "Aug 31 cohort",
    "Low in 11 of 11 weeks compared: 11.7% returned, against 19.4% in later cohorts. "
      + "It's the first cohort, so this may be the start of a rise.",
    "Sep 28 cohort",
    "Low in 8 of 8 weeks compared: 11.6% returned, against 20.9% in nearby cohorts.",
  ]
}

test "a dip is set against the three cohorts on its lower side" {
  (tab, census) = (open_tab("/?story=false_alarm"), census_of(story: :false_alarm))
  usual_returns = [7, 8].map(row => {
    before = census.percent((cohort, age) => age == 11 - row and row - 3 <= cohort < row)
    after = census.percent((cohort, age) => age == 11 - row and row < cohort <= row + 3)
    (min(before, after) / 100.0 * F64(census.cohorts[row].size)).round()
  })

  usual = 100.0 * usual_returns.sum() / F64(census.cohorts[7].size + census.cohorts[8].size)
  expect tab.has_text(css(".finding.stray"), "against {usual.to_fixed(1)}%.")

  (returns, _) = census.count((cohort, age) => cohort == 7 and age == 4)
  filled = (100.0 * F64(returns) / usual_returns[0]).floor().to_fixed(0)
  expect tab.attribute(css(".shortfalls > :first-child"), "style") == "--filled: {filled}%;"
}

// This story has no bad week. One seems bad only if two lines that aren't blamed are left out.
test "a week isn't blamed by leaving out cells that could be compared" {
  tab = open_tab("/?story=mystery&sample=3&start=browsed&returning=wrote&days=84")
  expect tab.is_visible("% returned: Only looked") and tab.count(css(".finding.axis-week")) == 0
  expect tab.texts(css(".finding.axis-age strong")) == ["Week 7 after joining"]
}

// In each of these, most other cohorts are a little low by chance.
test "a fall in one or two cohorts isn't blamed on their week" {
  tab = open_tab(
    each(
      "/?story=false_alarm&sample=8&plan=free&returning=shared&days=84",  // Two got a bad build.
      "/?story=mystery&sample=27&returning=regular&days=42",  // The newest cohort had a giveaway.
    )
  )
  expect tab.texts(css(".findings .verdict")) == ["Dip not attributed"]
}

// Nobody in this sample's Oct 26 cohort is on the Team plan and only looked.
const with_empty_cohort = "/?sample=18&plan=team&start=browsed&returning=shared"

test "a cohort with nobody in the group isn't one of those compared" {
  tab = open_tab(with_empty_cohort)
  expect tab.texts(css("#cohort-8 .size")) == ["0"]
  expect findings(tab) == ["Dip follows a calendar week", "Week of Dec 14"]  // It has 15 cells.
  expect tab.has_text(css(".finding.axis-week"), "12 of 14 cohorts compared")
}

test "a cohort with nobody in the group isn't said to be unfinished, or in a dip" {
  tab = open_tab(with_empty_cohort)
  expect tab.is_visible("In a dip, so left out")
  tab.type("Data through", "105")
  expect not tab.is_visible("In a dip, so left out")
  tab.click("Oct 26 cohort")
  for part in ["#selection", "#readout"] {
    expect tab.has_text(css(part), "Nobody here is in the chosen group")
  }
}

test "a card doesn't draw a fall where nobody would usually have returned" {
  tab = open_tab(with_empty_cohort)

  // Nobody returned in the first two cells. Usually four would in the first, and none in the
  // second.
  expect tab.attribute(css(".shortfalls > :nth-child(1)"), "style") == "--filled: 0%;"
  expect tab.attribute(css(".shortfalls > :nth-child(2)"), "style") == "--filled: 100%;"
}
