import test_tabs { css, open_tab }

test "the help gives the rule for dips, and lists the shortcuts" with test_tabs {
  tab = open_tab("/")
  tab.click("How it works")
  expect tab.has_text(css("dialog"), "at least 3 of its cells") and tab.is_visible("Select by age")
  tab.click("Close")
  expect tab.count(css("dialog")) == 0
}

test "the help says that one cohort can't decide the answer" with test_tabs {
  tab = open_tab("/")
  tab.click("How it works")
  expect tab.has_text(css("dialog"), "must still be that clear without any one cohort")
  expect tab.has_text(css("dialog"), "the answer is Perhaps, and names the cohort")
}
