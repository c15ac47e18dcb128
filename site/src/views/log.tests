import test_tabs { BrowserTab, css, open_tab, wait }
import ../log/fixtures {
  as_spreadsheet, choose_file, log_of, longer_march, march, mondays, start_reading, tab_with,
}

with test_tabs

fn last_day(tab: BrowserTab) -> Text { tab.texts(css(".timeline strong"))[0] }

const march_notice = "march.csv has 3 people. 3 rows were left out: 1 on the latest date, "
  + "1 whose user has no “joined” row, and 1 dated before the user joined."

test "a log that stops on a Sunday has no rate for that week" {
  tab = tab_with(march, name: "march.csv")
  expect last_day(tab) == "Sat, Mar 21, 2026" and tab.texts(css("#notice")) == [march_notice]
  expect tab.texts(css("tbody .name .heading, tbody .size"))
    == ["Mar 2", "2", "Mar 9", "1", "Mar 16", "0+"]
  expect tab.texts(css("td .rate")) == ["100"] and tab.texts(css("#place_0_1")) == ["100"]
  expect tab.is_visible("Too early to say")
  for definition in ["Came on 3+ days", "Wrote", "Shared"] {
    tab.click(definition)
    expect tab.texts(css("td .rate")) == ["50"]
  }
}

test "a row on the next Monday finishes the week" {
  tab = tab_with(longer_march, name: "march.csv")
  expect last_day(tab) == "Sun, Mar 22, 2026" and tab.texts(css("#notice")) == [march_notice]
  expect tab.texts(css("td .rate")) == ["100", "50", "100"]
  expect tab.texts(css("#selection .total, .counts"))
    == ["80.0%", "4 returns in 5 person-weeks, from 3 people."]
  expect tab.texts(css("#plan .group, #plan .figure"))
    == ["Basic", "66.7%", "100.0%", "Pro", "33.3%", "50.0%"]
  expect tab.texts(css("#first-week .figure"))
    == ["66.7%", "100.0%", "0.0%", "–", "0.0%", "–", "33.3%", "50.0%"]
}

test "“Data through” gives a log's year, whichever it is" {
  (joined, latest, first, last) = each(
    ("2025-12-31", "2026-01-02", "Mon, Dec 29, 2025", "Thu, Jan 1, 2026"),
    ("1969-12-30", "1970-01-01", "Mon, Dec 29, 1969", "Wed, Dec 31, 1969"),
    ("0001-01-01", "0001-01-03", "Mon, Jan 1, 0001", "Tue, Jan 2, 0001"),
    ("9999-12-20", "9999-12-31", "Mon, Dec 20, 9999", "Thu, Dec 30, 9999"),
  )
  tab = tab_with(log_of(["u1,{joined},joined,Pro", "u1,{latest},opened,"]))
  expect last_day(tab) == last and tab.attribute("Data through", "aria-valuetext") == last
  tab.type("Data through", "1")
  expect last_day(tab) == first
}

test "the rows' order, repeats and a spreadsheet's habits change nothing that's drawn" {
  tab = tab_with(longer_march)
  drawn = css(".settings, .answers, .workbench, .beneath")
  before = tab.texts(drawn)
  doubled = log_of(longer_march.lines()[1..].reversed().map(line => "{line}\n{line}"))
  for (name, text) in [("doubled.csv", doubled), ("sheet.csv", as_spreadsheet(longer_march))] {
    choose_file(tab, name, text)
    expect tab.has_text(css("#notice"), "{name} has 3 people") and tab.texts(drawn) == before
  }
}

test "the notice counts the rows left out for each reason" {
  extra = "u4,2026-03-13,opened,\nu3,2026-03-09,wrote,\nu3,2026-03-03,opened,"
  expect tab_with(march + extra, name: "march.csv").texts(css("#notice")) == [
    "march.csv has 3 people. 6 rows were left out: 1 on the latest date, "
      + "2 whose user has no “joined” row, and 3 dated before the user joined.",
  ]
}

fn narrow_down(tab: BrowserTab, plan: Str) {
  tab.click("Week 1 after joining")
  for group in [plan, "Only looked"] { tab.click(css(".group", text: group)) }
  tab.type("Data through", "15")
  expect tab.count(css(".filter")) == 3
}

test "moving to or from a log clears the selection and groups, and shows the last day" {
  set_time_limit(120s)
  tab = open_tab("/")
  narrow_down(tab, "Team")
  tab.click("Play")
  choose_file(tab, "march.csv", longer_march)
  for (plan, day, next) in [
    ("Basic", "Sun, Mar 22, 2026", "A busy autumn"),
    ("Team", "Thu, Jan 7", "march.csv"),
    ("Pro", "Sun, Mar 22, 2026", "Calm waters"),
  ] {
    wait(1s)
    expect tab.count(css(".filter")) == 0 and last_day(tab) == day and tab.is_visible("Replay")
    narrow_down(tab, plan)
    tab.type("Story", next)
  }

  expect tab.value("Story") == "calm" and tab.is_visible("No clear change")
}

test "a log replaces the earlier one, even under a story's name" {
  tab = tab_with(longer_march)
  narrow_down(tab, "Basic")
  choose_file(tab, "busy", march)
  expect tab.texts(css(".masthead option"))[4..] == ["A mystery", "busy"]
  expect tab.count(css(".filter")) == 0 and last_day(tab) == "Sat, Mar 21, 2026"
}

test "a log isn't called made-up, stays out of the address, and is forgotten by a reload" {
  set_time_limit(120s)
  tab = open_tab("/?story=slide&plan=team")
  address = tab.address()
  only_for_stories = ["made-up", "Fernpad", "New sample", "What really happened"]
  choose_file(tab, "march.csv", longer_march)
  narrow_down(tab, "Basic")
  tab.click("Wrote")
  wait(2s)
  expect tab.address() == address and not only_for_stories.any(it => tab.screen().contains(it))
  tab.reload()
  expect only_for_stories.all(it => tab.screen().contains(it))
  expect tab.count(css(".masthead option")) == 5 and tab.texts(css(".filter")) == ["Team"]
}

test "the address follows the choices again once a story is shown" {
  tab = tab_with(march, address: "/?plan=team&days=40&lines=age-2")
  tab.type("Story", "A slow slide")
  wait(1s)
  expect tab.address()
    == "/?story=slide&sample=1&returning=opened&plan=all&start=all&days=130&age=4&lines="
}

test "a refused log changes nothing but the message" {
  set_time_limit(120s)
  tab = tab_with(longer_march, name: "march.csv")
  (shown, plan) = each(("march.csv", "Basic"), ("A slow slide", "Team"))
  tab.type("Story", shown)
  narrow_down(tab, plan)
  tab.hover(css("h1"))
  wait(1s)
  before = (tab.screen(), tab.address(), tab.texts(css("option")))
  cases: List<(List<u8>, Text)> = [
    (concat([march, "u5,2026-02-30,opened,"]), "On line 17, the date is impossible."),
    (concat([march, "u5,2026-03-10,joined,"]), "On line 17, a “joined” row has no plan."),
    (concat([march, "u1,2026-03-04,joined,Basic"]), "On line 17, the plan differs"),
    (concat([march, "u5,2026-03-10"]), "On line 17, the row has 2 values, but there are 4"),
    (concat([march, "u1,2026-04-20,opened,"]), "The week of Mar 23, 2026 has no rows."),
    (concat([march.lines()[..2].join("\n")]), "Nobody joined before the latest date."),
    (concat([mondays(54), "u1,2026-01-13,opened,"]), "The triangle would have over 53 cohorts"),
    (concat([march, [0xe9], ",2026-03-10,opened,"]), "It couldn't be read as UTF-8 text."),
  ]
  for (bytes, reason) in cases {
    choose_file(tab, "bad.csv", bytes)
    expect tab.has_text(css("#refusal"), "bad.csv wasn't opened. {reason}")
    tab.click("Dismiss")
    tab.hover(css("h1"))
    wait(1s)
    expect (tab.screen(), tab.address(), tab.texts(css("option"))) == before
  }
}

test "a refusal goes when the same file is mended and opened again" {
  tab = tab_with("{march}u5", name: "march.csv")
  expect tab.count(css("#refusal")) == 1
  choose_file(tab, "march.csv", march)
  expect tab.texts(css("#log-messages")) == [march_notice]
}

test "the page says that it's reading, and a file that's chosen meanwhile takes over" {
  tab = open_tab("/")
  start_reading(tab, "first.csv", each(mondays(54), "nonsense"))
  expect tab.is_visible("Reading first.csv…")
  choose_file(tab, "march.csv", march)
  wait(5s)
  expect tab.texts(css("#log-messages")) == [march_notice]
}

test "a log opens with no network" {
  tab = open_tab("/")
  tab.set_network(:offline)
  choose_file(tab, "march.csv", march)
  expect tab.texts(css("#log-messages")) == [march_notice]
}

test "plans are in alphabetical order, and one may have a first week's name" {
  plans: List<Text> = ["basic", "Équipe", "Only looked", "pro", "Pro", "Zed"]
  rows = plans.reversed().map(plan => "{plan},2026-03-02,joined,{plan}")
  tab = tab_with(log_of(rows + ["Zed,2026-03-03,opened,"]))
  expect tab.texts(css("#plan .group")) == plans
  for chart in ["#plan", "#first-week"] { tab.click(css("{chart} .group", text: "Only looked")) }
  expect tab.texts(css(".filter")) == ["Only looked", "Only looked"]
  expect tab.texts(css("#cohort-0 .size")) == ["1+"]
}

test "the slider and a replay never pass a log's last day" {
  (text, start, days) = each((march, "14", "20"), (mondays(3), "1", "14"), (mondays(2), "1", "7"))
  tab = tab_with(text)
  expect tab.attribute("Data through", "max") == days
  tab.click("Replay")
  expect tab.value("Data through") == start
  wait(5s)
  expect tab.value("Data through") == days and tab.is_visible("Replay")
}

test "a real browser's list and slider follow a move to a longer log, and back" {
  set_time_limit(120s)
  tab = tab_with(mondays(22))
  expect not tab.overflows_horizontally(css("html"))  // Asking about layout brings in Chromium.
  expect tab.value("Story") == "log" and tab.value("Data through") == "147"
  choose_file(tab, "short.csv", march)
  tab.type("Story", "A busy autumn")
  expect tab.value("Story") == "busy" and tab.value("Data through") == "130"
}

test "the example log has everyone and every day, and opens with its story's figures" {
  set_time_limit(240s)
  tab = open_tab("/?story=busy&sample=1&plan=team&days=40")
  tab.click("Example log")
  choose_file(tab, "example.csv", tab.downloads()[0].text())
  expect last_day(tab) == "Wed, Jan 6, 2027"
    and tab.texts(css("#plan .group")) == ["Free", "Plus", "Team"]
  expect tab.texts(css(".finding strong"))
    == ["Yes, they stay longer", "Sep 28 cohort", "Week 6 after joining", "Week of Nov 23"]
  expect tab.has_text(css("#answer"), "44.0% of newer users opened the app, against 30.1%")
  expect tab.has_text(css(".counts"), "39,080 returns in 127,961 person-weeks")
  figures = css(".answers, .overall td, .month, td .rate, .key, .beside, .beneath")
  expect tab.texts(figures) == open_tab("/?story=busy&sample=1").texts(figures)
}

test "while a log is shown, the example is of the story that was shown last" {
  set_time_limit(240s)
  tab = open_tab("/?story=calm&sample=2")
  tab.click("Example log")
  choose_file(tab, "march.csv", march)
  tab.click("Example log")
  [before, after] = tab.downloads() else panic("there are two downloads")
  expect after.name == "example-calm-2.csv" and after.text() == before.text()
}
