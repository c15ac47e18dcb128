// Reads a log's CSV, and stops at its first faulty line.
import csv
import time { DayNumber }
import unicode
import ./rows { ActivityLog, BadJoining, Event, Row }

pub type Fault =
  | missing_heading(Text)
  | broken_quoting
  | stray_return
  | wrong_count(values: Int, headings: Int)
  | no_user
  | no_event
  | impossible_date
  | bad_joining(BadJoining)

// Lines are counted from 1, as an editor does. A row of several lines goes by its first.
pub data FaultyLine { line: Int, fault: Fault }

// Where each value is in a row, and how many there are in all.
data Columns { user: Int, date: Int, event: Int, plan: Int, count: Int }

pub fn parse_log(text: Str) -> ActivityLog {
  tidied = csv.repair(text, ',', csv.Leniency { trim_around_quotes: true })
  var reader = csv.reader(tidied, ',')
  log = read_rows(edit reader) catch fault { fail FaultyLine { line: reader.line, fault } }
  log else fail FaultyLine { line: 1, fault: :missing_heading("user") }
}

// This is none if every line is blank.
fn read_rows(edit reader: csv.Reader) -> ActivityLog? {
  if not next_row(edit reader) { return none }
  columns = find_columns(reader.row)
  var log = ActivityLog()
  while next_row(edit reader) {
    row = columns.read_row(reader.row)
    log.add(row) catch problem { fail Fault.bad_joining(problem) }
  }

  log
}

// A spreadsheet exports a blank line as a row of empty values, so that's passed over too.
fn next_row(edit reader: csv.Reader) -> Bool {
  loop {
    has_row = reader.next() catch problem {
      fail if problem.kind == :bare_cr { Fault.stray_return } else { Fault.broken_quoting }
    }

    if not has_row { return false }
    if reader.row.any(value => not unicode.trim(value).is_empty()) { return true }
  }
}

fn find_columns(headings: [Text]) -> Columns {
  Columns {
    user: find_column(headings, "user"),
    date: find_column(headings, "date"),
    event: find_column(headings, "event"),
    plan: find_column(headings, "plan"),
    count: headings.size,
  }
}

fn find_column(headings: [Text], name: Str) -> Int {
  headings.find_where(heading => unicode.trim(heading).equals_no_case_ascii(name))
    else fail Fault.missing_heading(name)
}

fn Columns.read_row(self, values: [Text]) -> Row {
  if values.size != @count { fail Fault.wrong_count(values.size, @count) }
  (user, event) = (unicode.trim(values[@user]), unicode.trim(values[@event]))
  if user.is_empty() { fail Fault.no_user }
  if event.is_empty() { fail Fault.no_event }
  day = read_day(unicode.trim(values[@date])) else fail Fault.impossible_date
  Row { user, day, event: read_event(event, unicode.trim(values[@plan])) }
}

fn read_day(text: Str) -> DayNumber? {
  date = try time.Date.parse(text.cut(' ').0.cut('T').0)
  if date.year == 0 { return none }  // The calendar begins with the year 1.
  date.day_number()
}

fn read_event(name: Str, plan: Str) -> Event {
  match name.lower_ascii() {
    "joined" => :joined(plan)
    "wrote" => :wrote
    "imported" => :imported
    "invited" => :invited
    "shared" => :shared
    else => :other
  }
}
