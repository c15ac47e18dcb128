// The whole counts that the selection's rate is made from, to check or to take away.
import browser
import csv
import fields
import icons { Icon }
import extra/data_table
import widgets/dialog { Dialog }
import ../bookmark { audience_words }
import ../rules/grid { Spot }
import ../rules/tally { Tally }
import ../state/figures
import ../state/study
import ../wording { iso_day_name, iso_week_name, rate_text, week_name }

data Count { cohort: Int, age: Int, week: Int, returned: Int, people: Int }
Count is fields.Fields

fn count_at(spot: Spot) -> Count? {
  tally = try study.counts.at(spot)
  Count {
    cohort: spot.cohort,
    age: spot.age,
    week: spot.week(),
    returned: tally.returned,
    people: tally.people,
  }
}

fn download(counts: [Count]) {
  (story_plan, first_week) = audience_words(study.audience)
  (story, sample, plan): (Text, Text, Text) = if study.shown_log is some(log) {
    (log.name, "", study.audience.plan else "all")
  } else {
    (study.story.name, "{study.seed}", story_plan)
  }

  last_day = iso_day_name(study.days - 1)

  // A log's names come from outside, and this keeps a spreadsheet from running one as a formula.
  var writer = csv.Writer.for_people(',')
  writer.write_row([
    "cohort", "weeks_since_joining", "calendar_week", "returned", "people",
    "story", "sample", "returning", "plan", "first_week", "data_through",
  ])
  for row in counts {
    writer.write_row([
      iso_week_name(row.cohort),
      "{row.age}",
      iso_week_name(row.week),
      "{row.returned}",
      "{row.people}",
      story,
      sample,
      study.returning.name,
      plan,
      first_week,
      last_day,
    ])
  }

  Files.download(File([writer.take_text()], "retention-{study.returning.name}.csv"))
}

pub view CountsDialog(on.close) {
  live rows = figures.selected.spots.filter_map(count_at)
  live columns = [
    data_table.column("cohort", "Cohort", width: 96),
    data_table.column("age", "Age", width: 76),
    data_table.column("returned", "Returned", width: 108),
    data_table.column("people", "People", width: 96),
    data_table.column("week", "Week of", width: 104),
  ]
  live table = data_table.table(@rows, row => "{row.cohort}-{row.age}", @columns, is_paged: false)

  <Dialog class="roomy" aria-labelledby="counts-title" on.close={on.close()}>
    <h2 id="counts-title">"The counts behind the rate"</h2>
    <p id="sum">{sum_text(@rows.size, figures.selected.tally)}</p>
    <data_table.Table table={@table} label="Selected cells" cards={false} style.max-height="50vh">
      view cell(row, field) {
        match field {
          "cohort" => "{week_name(row.cohort)}"
          "week" => "{week_name(row.week)}"
          else => "{@table.cell_text(row, field)}"
        }
      }
    </data_table.Table>
    <footer>
      <button on.click={download(@rows)}><Icon name={icons.download}/>"Download CSV"</button>
      <button class="primary" autofocus on.click={on.close()}>"Close"</button>
    </footer>
  </Dialog>
}

fn sum_text(cells: Int, total: Tally) -> Text {
  "Adding up {cells.with_noun("finished cell", "finished cells")} gives "
    + "{total.returned.with_commas()} ÷ {total.people.with_commas()} = {rate_text(total)}."
}
