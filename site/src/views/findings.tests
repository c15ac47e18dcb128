// The cards that an analyst reads for logs whose story is known.
import test_tabs { BrowserTab, css }
import ../log/fixtures { tab_with, weekly_log }
import ../rules/curves { Curve }

with test_tabs

fn dips(tab: BrowserTab) -> List<Text> { tab.texts(css(".findings strong")) }

fn expect_answer(tab: BrowserTab, headline: Str, newer: Str, older: Str) {
  expect tab.texts(css("#answer strong, #answer .caption")) == [
    headline,
    "In their week 4, {newer} of newer users opened the app, against {older} of older ones.",
  ]
}

test "every week of a long outage is blamed, and left out of the answer" {
  set_time_limit(120s)
  tab = tab_with(weekly_log(24, _ => 500, (_, week) => if 10 <= week <= 13 { 10.0 } else { 40.0 }))
  expect dips(tab) == ["Week of Mar 16", "Week of Mar 23", "Week of Mar 30", "Week of Apr 6"]
  expect tab.count(css(".finding.axis-week")) == 4
  expect tab.texts(css(".findings .caption"))
    .all(it => it.contains("10.0% returned, against 40.0%"))
  expect_answer(tab, "No clear change", "40.0%", "40.0%")
}

test "so is every week of an outage that's still going on" {
  set_time_limit(120s)
  tab = tab_with(weekly_log(20, _ => 100, (_, week) => if week >= 16 { 10.0 } else { 40.0 }))
  expect dips(tab) == ["Week of Apr 27", "Week of May 4", "Week of May 11", "Week of May 18"]
  expect tab.count(css(".finding.axis-week")) == 4
  expect_answer(tab, "No clear change", "40.0%", "40.0%")
}

test "the ordinary weeks after a good one aren't dips" {
  tab = tab_with(weekly_log(10, _ => 100, (_, week) => if week == 6 { 60.0 } else { 30.0 }))
  expect dips(tab) == ["None found"]
  expect_answer(tab, "No clear change", "30.0%", "40.0%")
}

test "a bad week after a good one is still blamed" {
  percents = [30.0, 30.0, 30.0, 30.0, 30.0, 30.0, 60.0, 30.0, 30.0, 10.0]
  tab = tab_with(weekly_log(10, _ => 100, (_, week) => percents[week]))
  expect dips(tab) == ["Week of Mar 9"]
  expect tab.has_text(css(".finding.axis-week"), "10.0% returned, against 30.0%")
}

// Cohorts fade alike, and each calendar week has `percent(week)` of their ordinary rates. The first
// cohorts have the given `sizes`, and the rest have 1,000 people.
fn fading_log(weeks: Int, percent: fn(Int) -> Int, sizes: [Int] = []) -> Text {
  weekly_log(
    weeks,
    cohort => sizes.get(cohort) else 1000,
    (cohort, week) => Curve.settling.returns_at(week - cohort, percent(week)) / 10.0,
  )
}

table two_good_weeks(week: Int) -> Int {
  3    => 120
  14   => 150
  else => 100
}

test "two good weeks don't get the ordinary ones blamed, at any date" {
  set_time_limit(120s)
  tab = tab_with(fading_log(20, two_good_weeks))
  expect dips(tab) == ["None found"]
  expect_answer(tab, "No clear change", "23.4%", "22.0%")
  for weeks in reverse 2..20 {
    tab.type("Data through", "{7 * weeks}")
    expect dips(tab) == ["None found"]
    if weeks == 15 { expect_answer(tab, "No clear change", "23.8%", "22.0%") }
    if weeks == 14 { expect_answer(tab, "No clear change", "22.0%", "22.0%") }
  }
}

test "nor do two that are close together, or begin a week later" {
  set_time_limit(120s)
  (weeks, mild, strong) = each((12, 3, 5), (20, 4, 14))
  log = fading_log(weeks, week => if week == mild {
    120
  } else if week == strong {
    150
  } else {
    100
  })

  expect dips(tab_with(log)) == ["None found"]
}

test "a week between two good ones isn't an unattributed dip" {
  log = fading_log(6, week => if week == 3 { 115 } else if week == 5 { 150 } else { 100 })
  expect dips(tab_with(log)) == ["None found"]
}

test "nor is a good week that follows a better one" {
  log = fading_log(8, week => if week == 5 { 250 } else if week == 7 { 120 } else { 100 })
  expect dips(tab_with(log)) == ["None found"]
}

test "a bad week after two good ones is the only dip" {
  set_time_limit(120s)
  tab = tab_with(fading_log(20, week => if week == 15 { 50 } else { two_good_weeks(week) }))
  expect dips(tab) == ["Week of Apr 20"] and tab.count(css(".finding.axis-week")) == 1
  expect_answer(tab, "No clear change", "23.4%", "22.0%")
}

test "an outage after two good weeks is blamed, and nothing else is" {
  set_time_limit(120s)
  tab = tab_with(fading_log(20, week => if week >= 16 { 50 } else { two_good_weeks(week) }))
  expect dips(tab) == ["Week of Apr 27", "Week of May 4", "Week of May 11", "Week of May 18"]
  expect tab.count(css(".finding.axis-week")) == 4
  expect_answer(tab, "No clear change", "23.8%", "22.0%")
}

test "so is an outage between two good weeks" {
  set_time_limit(120s)
  tab = tab_with(fading_log(20, week => if 8 <= week <= 11 { 50 } else { two_good_weeks(week) }))
  expect dips(tab) == ["Week of Mar 2", "Week of Mar 9", "Week of Mar 16", "Week of Mar 23"]
  expect tab.count(css(".finding.axis-week")) == 4
  expect_answer(tab, "No clear change", "23.8%", "22.0%")
}

// What the card of a blamed week says, when every cohort that it compares fell.
fn all_fell(cohorts: Int, actual: Str, usual: Str) -> Text {
  "{cohorts} of {cohorts} cohorts compared fell together: "
    + "{actual} returned, against {usual} in nearby cohorts at the same ages."
}

fn captions(tab: BrowserTab) -> List<Text> { tab.texts(css(".findings .caption")) }

test "both weeks of a shallow outage that begins in the third week with rates are blamed" {
  set_time_limit(120s)
  tab = tab_with(fading_log(12, week => if week is 3 | 4 { 80 } else { 100 }))
  expect dips(tab) == ["Week of Jan 26", "Week of Feb 2"]
  expect captions(tab) == [all_fell(3, "25.3%", "31.7%"), all_fell(4, "23.4%", "29.3%")]
  expect_answer(tab, "No clear change", "22.0%", "22.0%")
}

test "an early bad week is blamed, and good weeks at a log's end stay in the answer" {
  set_time_limit(120s)
  tab = tab_with(fading_log(10, week => if week == 3 { 70 } else if week >= 8 { 150 } else { 100 }))
  expect dips(tab) == ["Week of Jan 26"] and captions(tab) == [all_fell(3, "22.2%", "31.7%")]
  expect_answer(tab, "Yes, they stay longer", "29.3%", "22.0%")
}

test "a bad week long after three mild good ones is the only dip" {
  set_time_limit(120s)
  log = fading_log(16, week => if 3 <= week <= 5 { 120 } else if week == 14 { 50 } else { 100 })
  tab = tab_with(log)
  expect dips(tab) == ["Week of Apr 13"] and captions(tab) == [all_fell(14, "11.3%", "22.6%")]
  expect_answer(tab, "No clear change", "22.0%", "23.8%")
}

test "a bad week is blamed when testers come first, and the launch begins with good weeks" {
  set_time_limit(120s)
  log = fading_log(
    12,
    week => if week is 3 | 4 { 120 } else if week == 5 { 70 } else { 100 },
    sizes: [1, 1],
  )

  tab = tab_with(log)
  expect dips(tab) == ["Week of Feb 9"] and captions(tab) == [all_fell(3, "22.2%", "31.7%")]
  expect tab.texts(css("#too-small"))
    == ["2 cohorts are too small, so the findings leave them out."]
  expect_answer(tab, "No clear change", "22.0%", "22.0%")
}

test "an outage after mild good weeks is blamed whole when people join only every third week" {
  set_time_limit(120s)
  log = fading_log(
    16,
    week => if 3 <= week <= 5 { 120 } else if 12 <= week <= 14 { 50 } else { 100 },
    sizes: List.filled_by(16, cohort => if cohort % 3 == 0 { 1000 } else { 0 }),
  )

  tab = tab_with(log)
  expect dips(tab) == ["Week of Mar 30", "Week of Apr 6", "Week of Apr 13"]
  expect captions(tab).all(caption => caption.starts_with("4 of 4 cohorts compared fell together"))
  expect captions(tab)[0] == all_fell(4, "10.6%", "21.3%")
  expect tab.texts(css("#answer strong")) == ["Too early to say"]
}

test "the latest week isn't blamed because each cohort is worse than the one before" {
  set_time_limit(120s)
  tab = tab_with(weekly_log(14, _ => 1000, (cohort, _) => 60.0 * 0.9.pow(F64(cohort))))
  expect dips(tab) == ["None found"]
  expect_answer(tab, "No, they leave sooner", "29.1%", "49.2%")
}

// Some testers join a week before the launch, whose first two cohorts are bad.
fn launch_after(testers: Int, percent: F64) -> Text {
  weekly_log(
    13,
    cohort => if cohort == 0 { testers } else { 1000 },
    (cohort, _) => if cohort == 0 { percent } else if cohort <= 2 { 10.0 } else { 40.0 },
  )
}

test "a few testers don't hide a dip of thousands of people" {
  set_time_limit(120s)
  (testers, percent) = each((1, 0.0), (19, 0.0), (1, 100.0), (19, 100.0))
  tab = tab_with(launch_after(testers, percent))
  expect dips(tab) == ["Jan 12 cohort", "Jan 19 cohort"]
  expect tab.texts(css(".findings .caption")) == [
    "Low in 9 of 9 weeks compared: 10.0% returned, against 40.0% in later cohorts. "
      + "It's the first cohort, so this may be the start of a rise.",
    "Low in 9 of 9 weeks compared: 10.0% returned, against 40.0% in nearby cohorts.",
  ]
  expect_answer(tab, "No clear change", "40.0%", "40.0%")
  expect tab.texts(css("#too-small")) == ["1 cohort is too small, so the findings leave it out."]
  expect tab.texts(css("#cohort-0 .rate")) == List.filled(12, percent.to_fixed(0))
  expect tab.count(css("#trend .too-small circle")) == 1
    and tab.is_visible("Too small, so left out")
  expect tab.count(css("#trend .left-out circle")) == 2
}

test "the line about small cohorts fits a phone, and neither moves nor covers the triangle" {
  set_time_limit(120s)
  tab = tab_with(weekly_log(14, cohort => if cohort < 12 { 1 } else { 50 }, (_, _) => 40.0))
  tab.resize(360, 700)
  (line, triangle) = (tab.bounding_box(css("#too-small")), tab.bounding_box(css(".workbench")))
  expect tab.has_text(css("#too-small"), "12 cohorts") and not line.overlaps(triangle)
  expect not tab.overflows_horizontally(css("html"))
  tab.type("Data through", "70")
  expect tab.count(css("#too-small")) == 0 and tab.bounding_box(css(".workbench")).y == triangle.y
}

test "that line has room above and below it, at any width" {
  set_time_limit(120s)
  tab = tab_with(weekly_log(6, cohort => if cohort == 0 { 1 } else { 50 }, (_, _) => 40.0))
  for width in [360, 760, 1440] {
    tab.resize(width, 700)
    (cards, line) = (tab.bounding_box(css(".findings")), tab.bounding_box(css("#too-small")))
    expect line.y >= cards.y + cards.height + 8.0
    expect line.y + line.height + 8.0 <= tab.bounding_box(css(".workbench")).y
  }
}

test "a cohort of 20 isn't too small" {
  set_time_limit(120s)
  tab = tab_with(launch_after(20, 0.0))
  expect tab.count(css("#too-small")) == 0 and tab.count(css("#trend circle")) == 9
  expect not tab.is_visible("Too small, so left out")
}

test "a cohort's size is that of the chosen group, and a small one counts in other figures" {
  set_time_limit(120s)
  log = weekly_log(6, _ => 100, (_, _) => 40.0)
  tab = tab_with(log.replace("01-12,joined,Pro", "01-12,joined,Free") + "new,2026-01-12,joined,Pro")
  expect tab.count(css("#too-small")) == 0
  tab.click(css(".group", text: "Pro"))
  expect tab.has_text(css("#too-small"), "1 cohort is")
  expect tab.texts(css(".counts")) == ["440 returns in 1,104 person-weeks, from 401 people."]

  // The other cohorts have nobody on this plan, so nobody is left out.
  tab.click(css(".group", text: "Free"))
  expect tab.count(css("#too-small")) == 0
}

test "testers don't hide an outage, and a founder doesn't make a dip" {
  set_time_limit(120s)
  tab = tab_with(
    weekly_log(
      16,
      cohort => if cohort < 6 { 1 } else { 1000 },
      (cohort, week) => if cohort < 6 { 0.0 } else if week == 12 { 10.0 } else { 40.0 },
    )
  )

  expect dips(tab) == ["Week of Mar 30"] and tab.has_text(css(".findings"), "6 of 6 cohorts")
  expect tab.texts(css("#too-small"))
    == ["6 cohorts are too small, so the findings leave them out."]

  founder = weekly_log(
    12,
    cohort => if cohort == 0 { 1 } else { 1000 },
    (cohort, _) => if cohort == 0 { 100.0 } else { 40.0 },
  )

  expect dips(tab_with(founder)) == ["None found"]
}
