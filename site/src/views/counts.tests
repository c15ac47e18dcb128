import test_tabs { css, open_tab }
import ../by_hand { census_of }

with test_tabs

test "the table and the download list the selected cells, which add up to the rate" {
  (tab, census) = (open_tab("/"), census_of())
  tab.click("Week of Sep 14")
  tab.click("See the counts")
  (first, second) = (
    census.count((cohort, age) => cohort == 0 and age == 2),
    census.count((cohort, age) => cohort == 1 and age == 1),
  )
  expect tab.texts(css("dialog tbody tr", showing: "Sep 14"))
    == ["Aug 31 2 {first.0} {first.1} Sep 14", "Sep 7 1 {second.0} {second.1} Sep 14"]

  rate = census.rate((cohort, age) => cohort + age == 2)
  expect tab.has_text(
    css("#sum"),
    " {first.0 + second.0} ÷ {(first.1 + second.1).with_commas()} = {rate}",
  )

  tab.click("Download CSV")
  expect tab.downloads()[0].text().lines() == [
    "cohort,weeks_since_joining,calendar_week,returned,people",
    "2026-08-31,2,2026-09-14,{first.0},{first.1}",
    "2026-09-07,1,2026-09-14,{second.0},{second.1}",
  ]
}

test "Escape closes the table, and leaves the selection" {
  tab = open_tab("/")
  tab.click("Sep 7 cohort")
  tab.click("See the counts")
  tab.press("escape")
  expect tab.count(css("dialog")) == 0 and tab.texts(css(".filter")) == ["Sep 7 cohort"]
}
