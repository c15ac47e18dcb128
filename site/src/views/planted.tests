import test_tabs { css, open_tab }

with test_tabs

test "a mystery's answer sheet names what the page found" {
  tab = open_tab("/")
  tab.type("Story", "A mystery")
  tab.click("New sample")
  expect tab.texts(css(".finding strong"))
    == ["No, they leave sooner", "Sep 14 cohort", "Week of Oct 19"]
  tab.click("What really happened")
  expect tab.texts(css("dialog li")) == [
    "Each cohort took to the app a little worse than the last.",
    "A giveaway doubled the Sep 14 cohort with prize hunters.",
    "An outage locked many people out in the week of Oct 19.",
  ]
  tab.click("Close")
  expect tab.count(css("dialog")) == 0
}
