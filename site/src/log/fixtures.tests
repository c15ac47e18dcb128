// Logs whose contents are known, and ways to open one in the page.
import test_tabs { BrowserTab, becomes_true, css, open_tab }
import time

pub const headings = "user,date,event,plan"

pub const march = """
  user,date,event,plan
  u1,2026-03-04,joined,Pro
  u1,2026-03-05,wrote,
  u1,2026-03-08,invited,
  u2,2026-03-08,joined,Basic
  u2,2026-03-09,imported,
  u3,2026-03-02,opened,
  u3,2026-03-10,joined,Basic
  u1,2026-03-09T08:15:00Z,searched,
  u1,2026-03-11,Wrote,
  u1,2026-03-15,shared,
  u2,2026-03-09,opened,
  u2,2026-03-10,opened,
  u4,2026-03-12,opened,
  u3,2026-03-17,wrote,Pro
  u2,2026-03-22,opened,

  """

// This one's last Sunday is over.
pub const longer_march = march + "u4,2026-03-23,opened,\n"

pub const april = """
  user,date,event,plan
  u1,2026-03-02,joined,Pro
  u2,2026-03-03,joined,Basic
  u3,2026-03-04,joined,Basic
  u4,2026-03-09,joined,Pro
  u3,2026-03-08,wrote,
  u1,2026-03-09,opened,
  u1,2026-03-17,wrote,
  u1,2026-03-24,opened,
  u2,2026-04-05,opened,
  u3,2026-04-06,wrote,
  u4,2026-04-06,opened,
  u4,2026-04-07,opened,
  u4,2026-04-12,opened,
  u1,2026-04-13,opened,

  """

pub fn log_of(rows: [Text]) -> Text { "{headings}\n{rows.join("\n")}\n" }

// The same rows, as a spreadsheet with another column might export them.
pub fn as_spreadsheet(log: Str) -> Text {
  var text = "\u{feff}Plan,Event,Note,Date,User\r\n"
  for line in log.lines()[1..] {
    [user, date, event, plan] = line.split(',').list() else panic("a row has four values")
    text.add("{plan},{event},\"one, \"\"two\"\"\r\nthree\",{date},{user}\r\n")
  }

  text
}

pub fn date(text: Str) -> time.Date { time.Date.parse(text) else panic("that's a date") }

// One new user joins on each Monday, from January 6, 2025.
pub fn mondays(count: Int) -> Text {
  log_of(List.filled_by(count, week => "u{week},{days_after("2025-01-06", 7 * week)},joined,Free"))
}

// Each week from January 5, 2026 has a cohort of `people(cohort)`, who join on its Monday. On the
// Monday of each later week, the first `percent(cohort, week)` of them open the app, rounding up.
pub fn weekly_log(weeks: Int, people: fn(Int) -> Int, percent: fn(Int, Int) -> F64) -> Text {
  dates = List.filled_by(weeks + 1, week => "{days_after("2026-01-05", 7 * week)}")
  var rows: List<Text> = ["0-0,{dates[weeks]},opened,"]
  for cohort in 0..weeks {
    size = people(cohort)
    for user in 0..size {
      rows.push("{cohort}-{user},{dates[cohort]},joined,Pro")
      for week in cohort + 1..weeks {
        if F64(100 * user) < F64(size) * percent(cohort, week) {
          rows.push("{cohort}-{user},{dates[week]},opened,")
        }
      }
    }
  }

  log_of(rows)
}

pub fn days_after(start: Str, days: Int) -> time.Date {
  date(start).plus_days(days) else panic("that's in the calendar")
}

pub fn start_reading(tab: BrowserTab, name: Str, bytes: [u8]) {
  tab.add_file(name, "text/csv", bytes)
  tab.type(css("input[type=file]"), name)
}

pub fn choose_file(tab: BrowserTab, name: Str, bytes: [u8]) {
  start_reading(tab, name, bytes)
  expect becomes_true(10s, () => tab.count(css("#reading")) == 0)
}

// A new tab that shows this log.
pub fn tab_with(log: Str, name: Str = "log.csv", address: Str = "/") -> BrowserTab {
  tab = open_tab(address)
  choose_file(tab, name, log)
  tab
}
