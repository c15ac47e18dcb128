import test_tabs { css, open_tab, wait }

with test_tabs

test "a link shows someone else the same page" {
  tab = open_tab("/")
  tab.type("Story", "A slow slide")
  tab.type("Data through", "100")
  tab.type("Age to compare at", "In their week 2")
  for control in [
    "New sample", "Wrote", "Add to selection", "Sep 7 cohort", "Week of Oct 5", "Add to selection",
  ] {
    tab.click(control)
  }

  for group in ["Plus", "Imported notes"] { tab.click(css(".group", text: group)) }
  wait(1s)
  expect open_tab(tab.address(), browser: "colleague").screen() == tab.screen()
}

test "saving the address leaves the focus where it is" {
  tab = open_tab("/")
  tab.click("Sep 7 cohort")
  wait(1s)
  expect tab.address().ends_with("lines=cohort-1") and tab.is_focused("Sep 7 cohort")
}

test "the parts of an address that make no sense are ignored" {
  tab = open_tab(
    "/?story=x&sample=99999999999&days=9000&age=0&lines=age-3.age-3.week-99999999999.cohort--1.x"
  )
  expect tab.value("Data through") == "130" and tab.value("Age to compare at") == "4"
  expect tab.texts(css(".filter")) == ["Week 3 after joining"]
}

test "a column or a diagonal that the triangle doesn't have is ignored" {
  line = each("age-0", "week-0", "age-19")
  tab = open_tab("/?lines={line}")
  expect tab.is_visible("All finished weeks") and tab.count(css(".filter")) == 0
  expect tab.texts(css("#selection .total")) == ["30.5%"]
  expect open_tab("/?lines={line}.cohort-4").texts(css(".filter")) == ["Sep 28 cohort"]
}

test "the last sample is followed by the first" {
  tab = open_tab("/?sample=4294967295")
  tab.click("New sample")
  wait(1s)
  expect tab.address().contains("sample=0&")
}

test "a reload during a replay keeps what was chosen" {
  tab = open_tab("/")
  for control in ["Replay", "Sep 7 cohort"] { tab.click(control) }
  wait(2s)
  tab.reload()
  expect tab.texts(css(".filter")) == ["Sep 7 cohort"]
}

type Bustle = replaying | sliding | picking

test "a choice is in the address within a second, whatever else keeps changing" {
  set_time_limit(120s)
  bustle = each(Bustle.all)
  tab = open_tab("/?days=21")
  if bustle == :replaying { tab.click("Play") }
  for control in ["New sample", "Wrote", css(".group", text: "Plus")] { tab.click(control) }
  for step in 1..=10 {
    if bustle == :sliding { tab.type("Data through", "{21 + step}") }
    if bustle == :picking { tab.click("Week {step} after joining") }
    wait(100ms)
  }

  expect tab.address().contains("sample=2&returning=wrote&plan=plus&")
}

test "a replay changes the address only a few times a second, and its last day is saved" {
  tab = open_tab("/?days=112")
  tab.click("Play")
  var addresses = Set<Text>()
  for _ in 0..30 {
    wait(100ms)
    addresses.add(tab.address())
  }

  expect addresses.size <= 7 and tab.address().contains("days=130&")
}
