import test_tabs { css, open_tab }
import ../by_hand { census_of }
import ../rules/people { Returning }

with test_tabs

test "each cell shows its cohort's rate, by whichever definition is chosen" {
  tab = open_tab("/")
  var census = census_of()
  for returning in Returning.all {
    tab.click(returning.label)
    census.returning = returning
    expect tab.texts(css("td .rate")) == census.cells()
  }
}

test "the week under way has no numbers, and isn't in the row for all cohorts" {
  (tab, census) = (open_tab("/"), census_of())
  expect tab.texts(css("td .under-way")) == List.filled(18, "")
  finished = List.filled_by(17, index => census.percent((_, age) => age == index + 1).to_fixed(0))
  expect tab.texts(css(".overall td")) == [census.months()[0], ""] + finished + ["–"]
  expect tab.texts(css("#cohort-18 .name")) == ["Jan 4"]
  by_thursday = census.cohorts[18].count(one => one.weekday_joined <= 3)
  expect tab.texts(css("#cohort-18 .size")) == ["{by_thursday}+"]
  expect tab.texts(css("#cohort-4 .size")) == [census.cohorts[4].size.with_commas()]
}

test "another story or another sample redraws the triangle" {
  tab = open_tab("/")
  tab.type("Story", "A slow slide")
  tab.click("New sample")
  expect tab.texts(css("td .rate")) == census_of(story: :slide, seed: 2).cells()
}

test "cells can be colored by how far they are from their column's average" {
  (tab, census) = (open_tab("/"), census_of())
  expect tab.count(css(".cell.below")) == 0
  tab.click("Color against the column's average")
  average = census.percent((_, age) => age == 3)
  for row in 0..15 {
    gap = census.percent((cohort, age) => cohort == row and age == 3) / average - 1.0
    expect tab.count(css("#place_{row}_3.below")) == Int(gap < 0.0)
    expect tab.attribute(css("#place_{row}_3"), "style")
      == "--heat: {min(1.0, gap.abs() / 0.4).round_to(2)};"
  }
}

test "the highest rate has the deepest color" {
  (tab, census) = (open_tab("/?days=21"), census_of())
  highest = census.percent((cohort, age) => cohort == 1 and age == 1)
  lower = census.percent((cohort, age) => cohort == 0 and age == 2)
  expect tab.attribute(css("#place_1_1"), "style") == "--heat: 1;"
  expect tab.attribute(css("#place_0_2"), "style") == "--heat: {(lower / highest).round_to(2)};"
}

test "in a narrow window, the focus is never hidden behind the cohorts' names" {
  set_time_limit(120s)
  tab = open_tab("/?days=28")
  tab.resize(each(360, 390, 560), 800)
  tab.focus(css("#place_1_17"))
  for _ in 0..18 {
    tab.press("left")
    expect not tab.bounding_box(css(":focus")).overlaps(tab.bounding_box(css("#cohort-1 .name")))
  }
}
