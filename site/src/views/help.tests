import test_tabs { css, open_tab }

test "the help gives the rule for dips, and lists the shortcuts" with test_tabs {
  tab = open_tab("/")
  tab.click("How it works")
  expect tab.has_text(css("dialog"), "at least 3 of its cells") and tab.is_visible("Select by age")
  expect tab.has_text(css("dialog"), "It's over in the first week when returns clearly rise")
  expect tab.has_text(css("dialog"), "only if its cohorts fell below their own ordinary rates")
  expect tab.has_text(css("dialog"), "It isn't a dip if they do as well, age for age")
  expect tab.has_text(css("dialog"), "outnumber the weeks before them, may pass for ordinary")
  tab.click("Close")
  expect tab.count(css("dialog")) == 0
}

test "the help says that one cohort can't decide the answer" with test_tabs {
  tab = open_tab("/")
  tab.click("How it works")
  expect tab.has_text(css("dialog"), "must still be that clear without any one cohort")
  expect tab.has_text(css("dialog"), "the answer is Perhaps, and names the cohort")
}

test "the help says which two rates are estimates, and how each is made" with test_tabs {
  tab = open_tab("/")
  tab.click("How it works")
  for words in [
    "“All cohorts at the same ages” is an estimate",
    "weighs it by the selection's people at that age",
    "usual rate, which follows “against” on its card, is an estimate",
    "get the rate of its lower side",
    "rounded to whole people in each cell",
  ] {
    expect tab.has_text(css("dialog"), words)
  }
}

test "the help gives the form of a log" with test_tabs {
  tab = open_tab("/")
  tab.click("How it works")
  for words in [
    "UTF-8 CSV whose headings include user, date, event and plan",
    "u1,2026-03-04,joined,Pro",
    "The latest date is left out",
    "up to 6 plans and 53 cohorts",
    "can be up to 250 MB",
  ] {
    expect tab.has_text(css("dialog"), words)
  }
}

test "the help says what Month 1 counts" with test_tabs {
  tab = open_tab("/")
  tab.click("How it works")
  for words in [
    "returned in at least one of weeks 1 to 4 after joining",
    "Each person counts once",
    "three days within one week",
    "no figure until its week 4 is over",
  ] {
    expect tab.has_text(css("dialog"), words)
  }
}

test "the help says which cohorts are too small" with test_tabs {
  tab = open_tab("/")
  tab.click("How it works")
  expect tab.has_text(
    css("dialog"),
    "fewer than 20 people, and under a tenth as many as the largest",
  )
}
