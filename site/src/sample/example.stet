// Writes a history in the form of a log, to show the analyst what to export.
import csv
import time
import ../rules/history { History }
import ../rules/people { Person, has_day }

pub fn example_log(history: History) -> Text {
  dates =
    List.filled_by(history.days, day => "{time.Date.from_day_number(history.first_monday + day)}")
  var writer = csv.Writer.for_programs(','), users = 0
  writer.write_row(["user", "date", "event", "plan"])
  for cohort, people in history.cohorts {
    for person in people {
      users += 1
      for (day, event) in events_of(person, cohort) {
        // A story makes up the whole of its last week, including the days that haven't come.
        date = dates.get(day) else continue
        writer.write_row([
          "u{users}",
          date,
          event,
          if event == "joined" { person.plan } else { "" },
        ])
      }
    }
  }

  writer.take_text()
}

fn events_of(person: Person, cohort: Int) -> List<(Int, Text)> {
  joined = 7 * cohort + person.weekday_joined
  var events: List<(Int, Text)> = [(joined, "joined")]
  if person.first_week != :browsed { events.push((joined, person.first_week.name)) }
  for index, week in person.later_weeks {
    for weekday in 0..7 {
      day = 7 * (cohort + index + 1) + weekday
      if has_day(week.opened, weekday) { events.push((day, "opened")) }
      if has_day(week.wrote, weekday) { events.push((day, "wrote")) }
      if has_day(week.shared, weekday) { events.push((day, "shared")) }
    }
  }

  events
}
