import ./fixtures { as_spreadsheet, date, headings, log_of, longer_march, march }

fn fault_in(text: Str) -> (Int, Fault)? {
  _ = parse_log(text) catch faulty { return (faulty.line, faulty.fault) }
  none
}

test "a row is read whatever the case of its event, the time of day and the spaces round it" {
  text = "\n  \n USER , Date,,\"Event\" ,plan,\n"
    + " Ann , 2026-03-04 23:59:59-08:00 ,,JOINED, \" Pro, yearly\" ,\n"
    + "\n,,,,,\n \t\n"
    + "ann\u{a0},2026-03-05T00:00Z,x, Shared ,Basic,\n"
    + "Ann,2024-02-29,,searched,,"
  expect parse_log(text).rows == [
    Row { user: "Ann", day: date("2026-03-04").day_number(), event: :joined("Pro, yearly") },
    Row { user: "ann", day: date("2026-03-05").day_number(), event: :shared },
    Row { user: "Ann", day: date("2024-02-29").day_number(), event: :other },
  ]
}

test "a spreadsheet's export has the same rows" {
  rows = parse_log(longer_march).rows
  expect rows.size == 16 and parse_log(as_spreadsheet(longer_march)).rows == rows
  expect parse_log(longer_march.replace("\n", "\r")).rows == rows
}

test "of two columns with one heading, the first is read" {
  expect parse_log("{headings},user\nu1,2026-03-04,opened,,u2").rows[0].user == "u1"
}

test "a faulty row is refused at its line, though a later one is faulty too" {
  cases: List<(Text, Fault)> = [
    ("u5,2026-02-30,opened,", :impossible_date),
    ("u5,0000-01-01,opened,", :impossible_date),
    ("u5,,opened,", :impossible_date),
    ("u5,3/10/2026,opened,", :impossible_date),
    ("u5,2026-03-101,opened,", :impossible_date),
    ("u5,2026-03-10,joined, ", :bad_joining(:no_plan)),
    ("u1,2026-03-04,joined,Basic", :bad_joining(:another_plan)),
    ("u1,2026-03-04,joined,pro", :bad_joining(:another_plan)),
    ("u1,2026-03-05,joined,Pro", :bad_joining(:another_date)),
    ("u5,2026-03-10", :wrong_count(2, 4)),
    ("u5,2026-03-10,opened,,", :wrong_count(5, 4)),
    (" ,2026-03-10,opened,", :no_user),
    ("u5,2026-03-10,\"\",", :no_event),
    ("\"u5,2026-03-10,opened,", :broken_quoting),
    ("\"u\"5,2026-03-10,opened,", :broken_quoting),
    ("u\"5,2026-03-10,opened,", :broken_quoting),
    ("u\r5,2026-03-10,opened,", :stray_return),
  ]
  for (row, fault) in cases {
    expect fault_in("{march}{row}") == (17, fault)
    expect fault_in("{march}{row}\nu6,never,opened,\n\"u7") == (17, fault)
  }
}

test "a missing heading is named" {
  expect fault_in("user,date,event\nu1,2026-03-04,opened") == (1, :missing_heading("plan"))
  expect fault_in("\n\nuser,day,event,plan") == (3, :missing_heading("date"))
  expect fault_in(each("", "\n\n", " \n,,\n")) == (1, :missing_heading("user"))
}

test "blank lines, and line breaks inside quotes, count toward a line's number" {
  expect fault_in("{march}\n\nu5,never,opened,") == (19, :impossible_date)
  expect fault_in(as_spreadsheet("{march}u5,never,opened,")) == (32, :impossible_date)
}

test "a joining may be repeated, even at another time of day" {
  expect fault_in("{march}u1,2026-03-04 12:00,Joined,Pro") is none
}

test "six plans are allowed, and only a joined row can bring a seventh" {
  six = log_of(List.filled_by(12, user => "u{user},2026-03-04,joined,Plan {user % 6}"))
  expect fault_in("{six}u1,2026-03-05,wrote,Plan 7") is none
  expect fault_in("{six}new,2026-03-05,joined,plan 1") == (14, :bad_joining(:too_many_plans))
}
