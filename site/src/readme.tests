// The logs that README.md gives as examples. If one of these changes, so must README.md.
import test_tabs { BrowserTab, css }
import ./log/fixtures { log_of, tab_with, weekly_log }
import ./read_back { answer_card, dip_captions, dips, expect_answer }

with test_tabs

test "README.md's own log has three rates, and it's too early for an answer" {
  log = log_of([
    "ann,2026-03-02,joined,Pro",
    "bo,2026-03-04,joined,Free",
    "ann,2026-03-10,wrote,",
    "cy,2026-03-11,joined,Free",
    "bo,2026-03-12T08:15:00Z,searched,",
    "ann,2026-03-17,shared,",
    "cy,2026-03-19,opened,",
    "bo,2026-03-23,opened,",
  ])

  tab = tab_with(log, name: "march.csv")
  expect tab.has_text(css("#notice"), "march.csv has 3 people. 1 row was left out: 1 on the latest")
  expect tab.texts(css("td .rate")) == ["100", "50", "100"]
  expect tab.texts(css("#selection .total, .counts"))
    == ["80.0%", "4 returns in 5 person-weeks, from 3 people."]
  expect answer_card(tab)[0] == "Too early to say"
}

// Cohorts of 1,000 return at 40%, but at `percent` in the cells that `is_odd(cohort, week)` picks.
fn level_but_for(weeks: Int, percent: F64, is_odd: fn(Int, Int) -> Bool) -> BrowserTab {
  tab_with(
    weekly_log(
      weeks,
      _ => 1000,
      (cohort, week) => if is_odd(cohort, week) { percent } else { 40.0 },
    )
  )
}

test "known limit: good weeks can give a Yes or a No when all cohorts are alike" {
  set_time_limit(120s)
  late = level_but_for(10, 60.0, (_, week) => week >= 8)
  expect_answer(late, "Yes, they stay longer", "53.3%", "40.0%")
  early = level_but_for(10, 60.0, (_, week) => week is 4 | 5)
  expect_answer(early, "No, they leave sooner", "40.0%", "53.3%")
}

test "known limit: cohorts of 20 can be a whole half, and hide a steady fall" {
  set_time_limit(120s)
  log = weekly_log(
    20,
    cohort => if cohort < 8 { 20 } else { 1000 },
    (cohort, _) => F64(50 - 2 * max(0, cohort - 8)),
  )

  expect_answer(tab_with(log), "No clear change", "43.0%", "50.0%")
}

test "known limit: a dip that's two ages wide is missed" {
  set_time_limit(120s)
  expect dips(level_but_for(12, 10.0, (cohort, week) => week - cohort == 4))
    == ["Week 4 after joining"]
  expect dips(level_but_for(12, 10.0, (cohort, week) => week - cohort is 4 | 5)) == ["None found"]
}

test "known limit: of five bad cohorts in a row, only the middle one is blamed" {
  set_time_limit(120s)
  tab = level_but_for(24, 10.0, (cohort, _) => 8 <= cohort <= 12)
  expect tab.texts(css(".finding.axis-cohort strong")) == ["Mar 16 cohort"]
  expect answer_card(tab)[0] == "No, they leave sooner"
}

test "known limit: a week isn't blamed when five of its eleven cohorts fall" {
  set_time_limit(120s)
  expect dip_captions(level_but_for(12, 10.0, (cohort, week) => week == 11 and cohort >= 6))
    == ["Only 5 cohorts fell sharply, to 10.0% against 40.0%. That's too few to blame the week."]
}

test "known limit: a cohort of 20 can make a dip in a large neighbor" {
  set_time_limit(120s)
  log = weekly_log(
    12,
    cohort => if cohort == 0 { 20 } else { 1000 },
    (cohort, _) => if cohort == 0 { 100.0 } else { 40.0 },
  )

  expect dip_captions(tab_with(log))
    == ["Only 1 cohort fell sharply, to 40.0% against 100.0%. That's too few to blame the week."]
}

test "known limit: a date that's 13 days late gets an unfinished week blamed" {
  set_time_limit(120s)
  tab = tab_with(weekly_log(10, _ => 1000, (_, _) => 40.0) + "ghost,2026-03-29,opened,")
  expect dips(tab) == ["Week of Mar 16"] and tab.has_text(css(".findings"), ": 0.0% returned")
}
