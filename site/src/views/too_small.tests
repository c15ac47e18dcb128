// What the page says of logs that have cohorts too small to compare.
import test_tabs { css }
import ../log/fixtures { tab_with, weekly_log }
import ../read_back { dip_captions, dips, expect_answer }

with test_tabs

// Some testers join a week before the launch, whose first two cohorts are bad.
fn launch_after(testers: Int, percent: F64) -> Text {
  weekly_log(
    13,
    cohort => if cohort == 0 { testers } else { 1000 },
    (cohort, _) => if cohort == 0 { percent } else if cohort <= 2 { 10.0 } else { 40.0 },
  )
}

test "a few testers don't hide a dip of thousands of people" {
  set_time_limit(120s)
  (testers, percent) = each((1, 0.0), (19, 0.0), (1, 100.0), (19, 100.0))
  tab = tab_with(launch_after(testers, percent))
  expect dips(tab) == ["Jan 12 cohort", "Jan 19 cohort"]
  expect dip_captions(tab) == [
    "Low in 9 of 9 weeks compared: 10.0% returned, against 40.0% in later cohorts. "
      + "It's the first cohort, so this may be the start of a rise.",
    "Low in 9 of 9 weeks compared: 10.0% returned, against 40.0% in nearby cohorts.",
  ]
  expect_answer(tab, "No clear change", "40.0%", "40.0%")
  expect tab.texts(css("#too-small")) == ["1 cohort is too small, so the findings leave it out."]
  expect tab.texts(css("#cohort-0 .rate")) == List.filled(12, percent.to_fixed(0))
  expect tab.count(css("#trend .too-small circle")) == 1
    and tab.is_visible("Too small, so left out")
  expect tab.count(css("#trend .left-out circle")) == 2
}

test "the line about small cohorts fits a phone, and neither moves nor covers the triangle" {
  set_time_limit(120s)
  tab = tab_with(weekly_log(14, cohort => if cohort < 12 { 1 } else { 50 }, (_, _) => 40.0))
  tab.resize(360, 700)
  (line, triangle) = (tab.bounding_box(css("#too-small")), tab.bounding_box(css(".workbench")))
  expect tab.has_text(css("#too-small"), "12 cohorts") and not line.overlaps(triangle)
  expect not tab.overflows_horizontally(css("html"))
  tab.type("Data through", "70")
  expect tab.count(css("#too-small")) == 0 and tab.bounding_box(css(".workbench")).y == triangle.y
}

test "the line about small cohorts has room above and below it, at any width" {
  set_time_limit(120s)
  tab = tab_with(weekly_log(6, cohort => if cohort == 0 { 1 } else { 50 }, (_, _) => 40.0))
  for width in [360, 760, 1440] {
    tab.resize(width, 700)
    (cards, line) = (tab.bounding_box(css(".findings")), tab.bounding_box(css("#too-small")))
    expect line.y >= cards.y + cards.height + 8.0
    expect line.y + line.height + 8.0 <= tab.bounding_box(css(".workbench")).y
  }
}

test "a cohort of 20 isn't too small" {
  set_time_limit(120s)
  tab = tab_with(launch_after(20, 0.0))
  expect tab.count(css("#too-small")) == 0 and tab.count(css("#trend circle")) == 9
  expect not tab.is_visible("Too small, so left out")
}

test "a cohort's size is that of the chosen group, and a small one counts in other figures" {
  set_time_limit(120s)
  log = weekly_log(6, _ => 100, (_, _) => 40.0)
  tab = tab_with(log.replace("01-12,joined,Pro", "01-12,joined,Free") + "new,2026-01-12,joined,Pro")
  expect tab.count(css("#too-small")) == 0
  tab.click(css(".group", text: "Pro"))
  expect tab.has_text(css("#too-small"), "1 cohort is")
  expect tab.texts(css(".counts")) == ["440 returns in 1,104 person-weeks, from 401 people."]

  // The other cohorts have nobody on this plan, so nobody is left out.
  tab.click(css(".group", text: "Free"))
  expect tab.count(css("#too-small")) == 0
}

test "testers don't hide an outage, and a founder doesn't make a dip" {
  set_time_limit(120s)
  tab = tab_with(
    weekly_log(
      16,
      cohort => if cohort < 6 { 1 } else { 1000 },
      (cohort, week) => if cohort < 6 { 0.0 } else if week == 12 { 10.0 } else { 40.0 },
    )
  )

  expect dips(tab) == ["Week of Mar 30"] and tab.has_text(css(".findings"), "6 of 6 cohorts")
  expect tab.texts(css("#too-small"))
    == ["6 cohorts are too small, so the findings leave them out."]

  founder = weekly_log(
    12,
    cohort => if cohort == 0 { 1 } else { 1000 },
    (cohort, _) => if cohort == 0 { 100.0 } else { 40.0 },
  )

  expect dips(tab_with(founder)) == ["None found"]
}
