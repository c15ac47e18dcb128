import test_tabs { BrowserTab, css, open_tab }
import ../by_hand { Census, census_of }
import ../rules/people { FirstWeek }

with test_tabs

fn by_plan(census: Census) -> List<Census> {
  ["Free", "Plus", "Team"].map(plan => census.only(one => one.plan == plan))
}

fn by_first_week(census: Census) -> List<Census> {
  FirstWeek.all.map(kind => census.only(one => one.first_week == kind))
}

fn expect_rates(tab: BrowserTab, census: Census, is_chosen: fn(Int, Int) -> Bool) {
  expect tab.texts(css("#selection .total")) == [census.rate(is_chosen)]
  expect tab.texts(css("#plan .returned")) == by_plan(census).map(part => part.rate(is_chosen))
  expect tab.texts(css("#first-week .returned"))
    == by_first_week(census).map(part => part.rate(is_chosen))
}

test "a row, a column or a diagonal filters both charts" {
  (tab, census) = (open_tab("/"), census_of())
  expect_rates(tab, census, (_, _) => true)
  tab.click("Sep 28 cohort")
  expect_rates(tab, census, (cohort, _) => cohort == 4)
  tab.click("Week 6 after joining")
  expect_rates(tab, census, (_, age) => age == 6)
  tab.click("Week of Nov 23")
  tab.click("Shared")
  expect_rates(tab, Census { ..census, returning: :shared }, (cohort, age) => cohort + age == 12)
}

// The percentage in an element's style, such as the 40 of "width: 40%".
fn drawn_percent(tab: BrowserTab, selector: Str) -> F64 {
  style = tab.attribute(css(selector), "style") else panic("it has no style")
  (_, value) = style.cut(':')
  (value else "").cut('%').0.trim().to_float() else panic("it has no percentage")
}

test "a cohort's counts, shares and bars are its own, and the ticks are everyone's" {
  (tab, census) = (open_tab("/"), census_of())
  tab.click("Dec 21 cohort")  // It has finished one week.
  (returns, size) = census.count((cohort, _) => cohort == 16)
  expect tab.texts(css(".counts"))
    == ["{returns} returns in {size} person-weeks, from {size} people."]
  expect tab.texts(css(".benchmark"))
    == ["All cohorts at the same ages: {census.rate((_, age) => age == 1)}"]

  shares = by_plan(census).map(part => 100.0 * F64(part.cohorts[16].size) / F64(size))
  expect tab.texts(css("#plan .share")) == shares.map(percent => "{percent.to_fixed(1)}%")

  (free, row) = (by_plan(census)[0], "#plan button:first-of-type")
  free_share = F64(free.cohorts[..17].flatten().size) / F64(census.cohorts[..17].flatten().size)
  expect drawn_percent(tab, "{row} .share .tick").is_near(100.0 * free_share, 0.06)
  expect drawn_percent(tab, "{row} .returned .fill")
    .is_near(free.percent((cohort, _) => cohort == 16), 0.06)
  expect drawn_percent(tab, "{row} .returned .tick")
    .is_near(free.percent((_, age) => age == 1), 0.06)
}

test "the ticks on the shares have a key whenever they're drawn" {
  (lines, ticks, keys) =
    each(("cohort-4", 7, 2), ("week-12", 7, 2), ("", 0, 0), ("age-3", 0, 0), ("week-18", 0, 0))
  tab = open_tab("/?lines={lines}")
  expect tab.count(css(".share .tick")) == ticks
  expect tab.texts(css(".tick-key span")) == List.filled(keys, "Share of people in all cohorts")
}

test "a group filters the triangle and the other chart, until its chip is removed" {
  (tab, census) = (open_tab("/"), census_of())
  team = census.only(one => one.plan == "Team")
  tab.click(css(".group", text: "Team"))
  expect tab.texts(css("td .rate")) == team.cells()
  expect tab.texts(css("#first-week .returned"))
    == by_first_week(team).map(part => part.rate((_, _) => true))
  expect tab.texts(css("#plan .returned")) == by_plan(census).map(part => part.rate((_, _) => true))
  tab.click(css(".group", text: "Invited a friend"))
  expect tab.texts(css("td .rate")) == team.only(one => one.first_week == :invited).cells()
  expect tab.is_visible("% returned: Team, Invited a friend")
  tab.click("Remove Team")
  expect tab.texts(css("td .rate")) == census.only(one => one.first_week == :invited).cells()
}

test "the week under way has no rate anywhere, and adding it to a selection changes nothing" {
  tab = open_tab("/")
  tab.click("Week of Jan 4")
  expect tab.is_visible("No rate yet") and tab.texts(css(".figure")) == List.filled(14, "–")
  expect tab.has_text(css("#selection"), "There's no finished cell here")
  tab.click("Add to selection")
  tab.click("Week of Dec 28")
  expect_rates(tab, census_of(), (cohort, age) => cohort + age == 17)
  tab.click("Remove Weeks of Dec 28 to Jan 4")
  expect tab.is_visible("All finished weeks")
}

test "a cohort of a few people is measured against the real rate of all cohorts" {
  tab = open_tab("/?plan=team&start=browsed&returning=shared&lines=cohort-16")
  group = census_of().only(one => one.plan == "Team" and one.first_week == :browsed)
  rate = Census { ..group, returning: :shared }.rate((_, age) => age == 1)
  expect tab.texts(css(".benchmark")) == ["All cohorts at the same ages: {rate}"]
}
