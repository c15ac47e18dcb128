// Opens a log from start to finish, and words what's wrong with one that's refused.
import time
import zone
import ./digest { BadDates, Digest, digest, most_cohorts }
import ./parse { Fault, parse_log }

pub type Outcome = opened(Digest) | refused(reason: Text)

pub fn open_log(bytes: [u8]) -> Outcome {
  text = bytes.utf8() else return :refused("It couldn't be read as UTF-8 text.")
  log = parse_log(text) catch faulty {
    return :refused("On line {faulty.line}, {tell_fault(faulty.fault)}")
  }

  digested = digest(log) catch problem { return :refused(tell_bad_dates(problem)) }
  :opened(digested)
}

fn tell_fault(fault: Fault) -> Text {
  match fault {
    :missing_heading(name) =>
      "the heading “{name}” is missing. A log needs user, date, event and plan, between commas."
    :broken_quoting => "the quoting is broken. Quotes go round a whole value, and double inside it."
    :stray_return => "there's a carriage return outside quotes that doesn't end the line."
    :wrong_count(values, headings) =>
      "the row has {values.with_noun("value", "values")}, but there are {headings} headings."
    :no_user => "the user is empty."
    :no_event => "the event is empty."
    :impossible_date => "the date is impossible. It has to be a real day, written like 2026-03-04."
    :bad_joining(:no_plan) => "a “joined” row has no plan."
    :bad_joining(:too_many_plans) => "a “joined” row has a seventh plan. A log can have six."
    :bad_joining(:another_date) => "the date differs from that user's earlier “joined” row."
    :bad_joining(:another_plan) => "the plan differs from that user's earlier “joined” row."
  }
}

fn tell_bad_dates(problem: BadDates) -> Text {
  match problem {
    :nobody_joined => "Nobody joined before the latest date."
    :empty_week(monday) => {
      name = zone.format("%b %-d, %Y", time.Date.from_day_number(monday).start_of_day())
      "The week of {name} has no rows. A hole or a stray date would pass for everyone leaving."
    }
    :too_many_cohorts(count) =>
      "The triangle would have over {most_cohorts} cohorts, since the log spans {count} weeks."
  }
}
