import test_tabs { css, open_tab, wait }
import ../by_hand { Census, census_of }

with test_tabs

test "a bad week isn't counted, or blamed, until its Sunday is over" {
  (tab, census) = (open_tab("/"), census_of())
  for (days, date, weeks_blamed) in [(90, "Sat, Nov 28", 0), (91, "Sun, Nov 29", 1)] {
    tab.type("Data through", "{days}")
    then = Census { ..census, days }
    expect tab.is_visible(date) and tab.count(css(".finding.axis-week")) == weeks_blamed
    expect tab.texts(css("td .rate")) == then.cells()
    expect tab.texts(css("#selection .total")) == [then.rate((_, _) => true)]
    free = then.only(one => one.plan == "Free")
    expect tab.texts(css("#plan .returned"))[0] == free.rate((_, _) => true)
  }
}

test "no rate, finding or answer moves while a bad week is under way" {
  tab = open_tab("/?days=84&lines={each("", "cohort-7.cohort-11", "week-11.week-12")}")
  figures = css(".answers, .overall td, .month, td .rate, .key, .beside, .beneath")
  on_sunday = tab.texts(figures)
  for days in [85, 88, 90] {
    tab.type("Data through", "{days}")
    expect tab.texts(figures) == on_sunday
  }

  tab.type("Data through", "91")
  expect tab.texts(figures) != on_sunday
}

test "on the first day there's nothing to say" {
  tab = open_tab("/")
  tab.click("Nov 2 cohort")
  tab.type("Data through", "1")
  expect tab.is_visible("Too early to say") and tab.is_visible("No rate yet")
  expect tab.count(css("td .rate")) == 0
}

test "a replay starts over, can be paused, and stops at the end" {
  tab = open_tab("/")
  tab.click("Replay")
  tab.click("Pause")
  wait(5s)
  expect tab.value("Data through") == "14"
  tab.click("Play")
  tab.type("Data through", "125")
  wait(5s)
  expect tab.value("Data through") == "125"
  tab.click("Play")
  wait(5s)
  expect tab.value("Data through") == "130" and tab.is_visible("Replay")
}

test "pointing at a cell gives its counts, but no rate while it's unfinished" {
  (tab, census) = (open_tab("/"), census_of())
  tab.type("Data through", "23")
  tab.hover(css("#place_0_2"))
  (returns, size) = census.count((cohort, age) => cohort == 0 and age == 2)
  rate = census.rate((cohort, age) => cohort == 0 and age == 2)
  expect tab.texts(css("#readout p"))
    == ["{returns} of {size} returned: {rate}", "Mon, Sep 14 to Sun, Sep 20"]

  tab.hover(css("#place_0_3"))
  by_tuesday = census.cohorts[0].count(one => (one.later_weeks.get(2)?.opened else 0) % 4 > 0)
  expect tab.texts(css("#readout p"))[0]
    == "{by_tuesday} so far, after 2 of 7 days. It's left out of every rate."

  tab.hover(css("#place_0_4"))
  expect tab.is_visible("This week hasn't begun.")
  tab.hover("Week of Sep 14")
  expect tab.is_visible(
    "{census.rate((cohort, age) => cohort + age == 2)} returned, over 2 finished cells"
  )
}
