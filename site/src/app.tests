import test_tabs { BrowserTab, css, open_tab }

with test_tabs

test "the page fits each width, and the readout never covers a cell" {
  set_time_limit(120s)
  tab = open_tab("/")
  for width in [360, 390, 760, 1101, 1920] {
    tab.resize(width, 700)
    expect not tab.overflows_horizontally(css("html"))
    readout = tab.bounding_box(css("#readout"))
    expect not tab.bounding_boxes(css(".cell")).any(cell => cell.overlaps(readout))
  }
}

test "the triangle stays put as the findings change" {
  set_time_limit(120s)
  tab = open_tab("/")
  before = tab.bounding_box(css("#place_0_1"))
  for days in ["1", "49", "91"] {
    tab.type("Data through", days)
    expect tab.bounding_box(css("#place_0_1")) == before
  }
}

test "the triangle stays put for the longest cards: a Perhaps, a first cohort and a week" {
  set_time_limit(120s)
  (query, days, card) = each(
    ("story=slide&sample=8&returning=regular&plan=free&start=browsed&age=2", "42", "Perhaps"),
    ("sample=15&returning=shared&start=browsed", "63", "Perhaps they leave sooner"),
    ("sample=4&plan=free", "105", "It's the first cohort"),
    ("returning=shared", "130", "in nearby cohorts at the same ages"),
  )
  tab = open_tab("/?{query}&days=1")
  before = tops_of_triangle(tab)
  tab.type("Data through", days)
  expect tab.has_text(css(".answers"), card)
  expect tops_of_triangle(tab) == before
}

fn tops_of_triangle(tab: BrowserTab) -> List<F64> {
  [360, 600, 760, 1101, 1280, 1920].map(width => {
    tab.resize(width, 700)
    tab.bounding_box(css(".workbench")).y
  })
}

test "nothing that someone does at random breaks the page" {
  set_time_limit(240s)
  open_tab("/").run_random_steps(40)
}
