import test_tabs { css, open_tab }

with test_tabs

test "the page fits each width, and the readout never covers a cell" {
  set_time_limit(120s)
  tab = open_tab("/")
  for width in [360, 390, 760, 1101, 1920] {
    tab.resize(width, 700)
    expect not tab.overflows_horizontally(css("html"))
    readout = tab.bounding_box(css("#readout"))
    expect not tab.bounding_boxes(css(".cell")).any(cell => cell.overlaps(readout))
  }
}

test "the triangle stays put as the findings change" {
  set_time_limit(120s)
  tab = open_tab("/")
  before = tab.bounding_box(css("#place_0_1"))
  for days in ["1", "49", "91"] {
    tab.type("Data through", days)
    expect tab.bounding_box(css("#place_0_1")) == before
  }
}

test "nothing that someone does at random breaks the page" {
  set_time_limit(240s)
  open_tab("/").run_random_steps(40)
}
