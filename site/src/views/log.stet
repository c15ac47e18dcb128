// The buttons for the analyst's own log, and what the page has to say about one.
import browser
import icons { Icon }
import uploads { FileButton }
import ../state/reading
import ../state/study { LogFacts }

pub view LogButtons() {
  <FileButton
    accept=".csv,text/csv"
    multiple={false}
    on.files={for file in value { reading.open(file) }}
  >
    <Icon name={icons.folder_open}/>"Open a log"
  </FileButton>
  <button on.click={download_example()}><Icon name={icons.download}/>"Example log"</button>
}

fn download_example() {
  Files.download(File([study.story_as_log()], "example-{study.story.name}-{study.seed}.csv"))
}

pub view LogMessages() {
  <div id="log-messages" role="status">
    match reading.status {
      :idle => {}
      :reading(name) => <p id="reading" class="alert">
        <span class="spinner"></span>"Reading {name}…"
      </p>
      :refused(name, reason) => <Refusal name={name} reason={reason}/>
    }
    if study.shown_log is some(log) { <p id="notice" class="alert">{describe(log)}</p> }
  </div>
}

view Refusal(name: Str, reason: Str) {
  <div class="alert danger">
    <p id="refusal">"{name} wasn't opened. {reason}"</p>
    <button class="icon ghost small" aria-label="Dismiss" on.click={reading.dismiss()}>
      <Icon name={icons.x}/>
    </button>
  </div>
}

fn describe(log: LogFacts) -> Text {
  rows = log.left_out
  total = rows.on_latest_date + rows.never_joined + rows.before_joining
  "{log.name} has {log.people.with_noun("person", "people")}. "
    + "{total.with_noun("row was", "rows were")} left out: "
    + "{rows.on_latest_date.with_commas()} on the latest date, "
    + "{rows.never_joined.with_commas()} whose user has no “joined” row, "
    + "and {rows.before_joining.with_commas()} dated before the user joined."
}
