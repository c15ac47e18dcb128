import test_tabs { css, open_tab }

test "the help gives the rule for dips, and lists the shortcuts" with test_tabs {
  tab = open_tab("/")
  tab.click("How it works")
  expect tab.has_text(css("dialog"), "at least 3 of its cells") and tab.is_visible("Select by age")
  tab.click("Close")
  expect tab.count(css("dialog")) == 0
}
