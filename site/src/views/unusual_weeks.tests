// What the page says of logs that have outages, good weeks or a steady fall.
import test_tabs { css }
import ../log/fixtures { tab_with, weekly_log }
import ../read_back { answer_card, dip_captions, dips, expect_answer }
import ../rules/curves { Curve }

with test_tabs

// Cohorts fade alike, and each calendar week has `percent(week)` of their ordinary rates. The first
// cohorts have the given `sizes`, and the rest have 1,000 people.
fn fading_log(weeks: Int, percent: fn(Int) -> Int, sizes: [Int] = []) -> Text {
  weekly_log(
    weeks,
    cohort => sizes.get(cohort) else 1000,
    (cohort, week) => Curve.settling.returns_at(week - cohort, percent(week)) / 10.0,
  )
}

// What the card of a blamed week says, when every cohort that it compares fell.
fn all_fell(cohorts: Int, actual: Str, usual: Str) -> Text {
  "{cohorts} of {cohorts} cohorts compared fell together: "
    + "{actual} returned, against {usual} in nearby cohorts at the same ages."
}

test "every week of a long outage is blamed, and left out of the answer" {
  set_time_limit(120s)
  tab = tab_with(weekly_log(24, _ => 500, (_, week) => if 10 <= week <= 13 { 10.0 } else { 40.0 }))
  expect dips(tab) == ["Week of Mar 16", "Week of Mar 23", "Week of Mar 30", "Week of Apr 6"]
  expect tab.count(css(".finding.axis-week")) == 4
  expect dip_captions(tab).all(it => it.contains("10.0% returned, against 40.0%"))
  expect_answer(tab, "No clear change", "40.0%", "40.0%")
}

test "every week of an outage that's still going on is blamed, and left out of the answer" {
  set_time_limit(120s)
  tab = tab_with(weekly_log(20, _ => 100, (_, week) => if week >= 16 { 10.0 } else { 40.0 }))
  expect dips(tab) == ["Week of Apr 27", "Week of May 4", "Week of May 11", "Week of May 18"]
  expect tab.count(css(".finding.axis-week")) == 4
  expect_answer(tab, "No clear change", "40.0%", "40.0%")
}

test "both weeks of a shallow outage that begins in the third week with rates are blamed" {
  set_time_limit(120s)
  tab = tab_with(fading_log(12, week => if week is 3 | 4 { 80 } else { 100 }))
  expect dips(tab) == ["Week of Jan 26", "Week of Feb 2"]
  expect dip_captions(tab) == [all_fell(3, "25.3%", "31.7%"), all_fell(4, "23.4%", "29.3%")]
  expect_answer(tab, "No clear change", "22.0%", "22.0%")
}

test "the ordinary weeks after a good one aren't dips" {
  tab = tab_with(weekly_log(10, _ => 100, (_, week) => if week == 6 { 60.0 } else { 30.0 }))
  expect dips(tab) == ["None found"]
  expect_answer(tab, "No clear change", "30.0%", "40.0%")
}

test "a bad week after a good one is still blamed" {
  percents = [30.0, 30.0, 30.0, 30.0, 30.0, 30.0, 60.0, 30.0, 30.0, 10.0]
  tab = tab_with(weekly_log(10, _ => 100, (_, week) => percents[week]))
  expect dips(tab) == ["Week of Mar 9"]
  expect tab.has_text(css(".finding.axis-week"), "10.0% returned, against 30.0%")
}

table two_good_weeks(week: Int) -> Int {
  3    => 120
  14   => 150
  else => 100
}

test "two good weeks don't get the ordinary ones blamed, at any date" {
  set_time_limit(120s)
  tab = tab_with(fading_log(20, two_good_weeks))
  expect dips(tab) == ["None found"]
  expect_answer(tab, "No clear change", "23.4%", "22.0%")
  for weeks in reverse 2..20 {
    tab.type("Data through", "{7 * weeks}")
    expect dips(tab) == ["None found"]
    if weeks == 15 { expect_answer(tab, "No clear change", "23.8%", "22.0%") }
    if weeks == 14 { expect_answer(tab, "No clear change", "22.0%", "22.0%") }
  }
}

test "two good weeks make no dip when they're close together, or the first is week 4" {
  set_time_limit(120s)
  (weeks, mild, strong) = each((12, 3, 5), (20, 4, 14))
  log = fading_log(weeks, week => if week == mild {
    120
  } else if week == strong {
    150
  } else {
    100
  })

  expect dips(tab_with(log)) == ["None found"]
}

test "a week between two good ones isn't an unattributed dip" {
  log = fading_log(6, week => if week == 3 { 115 } else if week == 5 { 150 } else { 100 })
  expect dips(tab_with(log)) == ["None found"]
}

test "a good week that follows a better one isn't an unattributed dip" {
  log = fading_log(8, week => if week == 5 { 250 } else if week == 7 { 120 } else { 100 })
  expect dips(tab_with(log)) == ["None found"]
}

test "a bad week after two good ones is the only dip" {
  set_time_limit(120s)
  tab = tab_with(fading_log(20, week => if week == 15 { 50 } else { two_good_weeks(week) }))
  expect dips(tab) == ["Week of Apr 20"] and tab.count(css(".finding.axis-week")) == 1
  expect_answer(tab, "No clear change", "23.4%", "22.0%")
}

test "an outage after two good weeks is blamed, and nothing else is" {
  set_time_limit(120s)
  tab = tab_with(fading_log(20, week => if week >= 16 { 50 } else { two_good_weeks(week) }))
  expect dips(tab) == ["Week of Apr 27", "Week of May 4", "Week of May 11", "Week of May 18"]
  expect tab.count(css(".finding.axis-week")) == 4
  expect_answer(tab, "No clear change", "23.8%", "22.0%")
}

test "an outage between two good weeks is blamed, and nothing else is" {
  set_time_limit(120s)
  tab = tab_with(fading_log(20, week => if 8 <= week <= 11 { 50 } else { two_good_weeks(week) }))
  expect dips(tab) == ["Week of Mar 2", "Week of Mar 9", "Week of Mar 16", "Week of Mar 23"]
  expect tab.count(css(".finding.axis-week")) == 4
  expect_answer(tab, "No clear change", "23.8%", "22.0%")
}

test "an early bad week is blamed, and good weeks at a log's end stay in the answer" {
  set_time_limit(120s)
  tab = tab_with(fading_log(10, week => if week == 3 { 70 } else if week >= 8 { 150 } else { 100 }))
  expect dips(tab) == ["Week of Jan 26"] and dip_captions(tab) == [all_fell(3, "22.2%", "31.7%")]
  expect_answer(tab, "Yes, they stay longer", "29.3%", "22.0%")
}

test "a bad week long after three mild good ones is the only dip" {
  set_time_limit(120s)
  log = fading_log(16, week => if 3 <= week <= 5 { 120 } else if week == 14 { 50 } else { 100 })
  tab = tab_with(log)
  expect dips(tab) == ["Week of Apr 13"] and dip_captions(tab) == [all_fell(14, "11.3%", "22.6%")]
  expect_answer(tab, "No clear change", "22.0%", "23.8%")
}

test "a bad week is blamed when testers come first, and the launch begins with good weeks" {
  set_time_limit(120s)
  log = fading_log(
    12,
    week => if week is 3 | 4 { 120 } else if week == 5 { 70 } else { 100 },
    sizes: [1, 1],
  )

  tab = tab_with(log)
  expect dips(tab) == ["Week of Feb 9"] and dip_captions(tab) == [all_fell(3, "22.2%", "31.7%")]
  expect tab.texts(css("#too-small"))
    == ["2 cohorts are too small, so the findings leave them out."]
  expect_answer(tab, "No clear change", "22.0%", "22.0%")
}

test "an outage after mild good weeks is blamed whole when people join only every third week" {
  set_time_limit(120s)
  log = fading_log(
    16,
    week => if 3 <= week <= 5 { 120 } else if 12 <= week <= 14 { 50 } else { 100 },
    sizes: List.filled_by(16, cohort => if cohort % 3 == 0 { 1000 } else { 0 }),
  )

  tab = tab_with(log)
  expect dips(tab) == ["Week of Mar 30", "Week of Apr 6", "Week of Apr 13"]
  expect dip_captions(tab)
    .all(caption => caption.starts_with("4 of 4 cohorts compared fell together"))
  expect dip_captions(tab)[0] == all_fell(4, "10.6%", "21.3%")
  expect answer_card(tab)[0] == "Too early to say"
}

test "the latest week isn't blamed because each cohort is worse than the one before" {
  set_time_limit(120s)
  tab = tab_with(weekly_log(14, _ => 1000, (cohort, _) => 60.0 * 0.9.pow(F64(cohort))))
  expect dips(tab) == ["None found"]
  expect_answer(tab, "No, they leave sooner", "29.1%", "49.2%")
}
