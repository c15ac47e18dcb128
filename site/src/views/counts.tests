import test_tabs { css, open_tab }
import ../by_hand { census_of }
import ../log/fixtures { longer_march, tab_with }

with test_tabs

test "the table and the download list the selected cells, which add up to the rate" {
  (tab, census) = (open_tab("/"), census_of())
  tab.click("Week of Sep 14")
  tab.click("See the counts")
  (first, second) = (
    census.count((cohort, age) => cohort == 0 and age == 2),
    census.count((cohort, age) => cohort == 1 and age == 1),
  )
  expect tab.texts(css("dialog tbody tr", showing: "Sep 14"))
    == ["Aug 31 2 {first.0} {first.1} Sep 14", "Sep 7 1 {second.0} {second.1} Sep 14"]

  rate = census.rate((cohort, age) => cohort + age == 2)
  expect tab.has_text(
    css("#sum"),
    " {first.0 + second.0} ÷ {(first.1 + second.1).with_commas()} = {rate}",
  )

  tab.click("Download CSV")
  expect tab.downloads()[0].text().lines() == [
    "cohort,weeks_since_joining,calendar_week,returned,people,story,sample,returning,plan,first_week,data_through",
    "2026-08-31,2,2026-09-14,{first.0},{first.1},busy,1,opened,all,all,2027-01-07",
    "2026-09-07,1,2026-09-14,{second.0},{second.1},busy,1,opened,all,all,2027-01-07",
  ]
}

test "a download says what it counts, and follows the choices as they change" {
  tab = open_tab("/?story=slide&sample=2&returning=wrote&plan=plus&days=45&lines=week-2")
  tab.click("See the counts")
  tab.click("Download CSV")
  expect tab.downloads()[0].name == "retention-wrote.csv"
  expect tab.downloads()[0].text().lines() == [
    "cohort,weeks_since_joining,calendar_week,returned,people,story,sample,returning,plan,first_week,data_through",
    "2026-08-31,2,2026-09-14,80,148,slide,2,wrote,plus,all,2026-10-14",
    "2026-09-07,1,2026-09-14,106,170,slide,2,wrote,plus,all,2026-10-14",
  ]

  tab.click("Close")
  tab.click("Remove Plus")
  tab.click(css(".group", text: "Only looked"))
  tab.click("See the counts")
  tab.click("Download CSV")
  expect tab.downloads()[1].text().lines()[1].ends_with(",slide,2,wrote,all,browsed,2026-10-14")
}

test "a log's download has the file's name, no sample, and the log's own name for the plan" {
  tab = tab_with(longer_march, name: "march.csv")
  for control in [css(".group", text: "Basic"), "See the counts", "Download CSV", "Close"] {
    tab.click(control)
  }

  expect tab.downloads()[0].text().lines() == [
    "cohort,weeks_since_joining,calendar_week,returned,people,story,sample,returning,plan,first_week,data_through",
    "2026-03-02,1,2026-03-09,1,1,march.csv,,opened,Basic,all,2026-03-22",
    "2026-03-02,2,2026-03-16,1,1,march.csv,,opened,Basic,all,2026-03-22",
    "2026-03-09,1,2026-03-16,1,1,march.csv,,opened,Basic,all,2026-03-22",
  ]

  for control in ["Remove Basic", "See the counts", "Download CSV"] { tab.click(control) }
  expect tab.downloads()[1].text().lines()[1]
    == "2026-03-02,1,2026-03-09,2,2,march.csv,,opened,all,all,2026-03-22"
}

test "a log's names can't add a column to a download, or run as a formula" {
  tab = tab_with(longer_march.replace("Basic", "=1+1"), name: "march, final.csv")
  for control in [css(".group", text: "=1+1"), "See the counts", "Download CSV"] {
    tab.click(control)
  }

  expect csv.rows(tab.downloads()[0].text(), ',')[1][5..9]
    == ["march, final.csv", "", "opened", "'=1+1"]
}

test "Escape closes the table, and leaves the selection" {
  tab = open_tab("/")
  tab.click("Sep 7 cohort")
  tab.click("See the counts")
  tab.press("escape")
  expect tab.count(css("dialog")) == 0 and tab.texts(css(".filter")) == ["Sep 7 cohort"]
}
