// Reading the file that the analyst chose, and what went wrong if it was refused.
import browser
import tasks
import worker
import ../log/as_wasm
import ../log/opening { Outcome, open_log }
import ./study

// The reader's memory runs out a little above this, for a log of ordinary rows.
pub const most_megabytes = 250

pub type Status = idle | reading(name: Text) | refused(name: Text, reason: Text)

pub var status = Status.idle

// The file that's chosen last wins, even if an earlier one takes longer.
pub action open(file: File) {
  restart if running

  name = Files.name(file)
  @status = :reading(name)
  match await outcome_of(file) {
    :opened(digest) => {
      study.take_in_log(name, digest)
      @status = :idle
    }
    :refused(reason) => @status = :refused(name, reason)
  }
}

fn outcome_of(file: File) -> Outcome {
  if Files.size(file) > most_megabytes * 1_000_000 {
    return :refused("It's too large. A log can be up to {most_megabytes} MB.")
  }

  // A smaller file can still use up the reader's memory, as when each row is another person.
  await tasks.isolated(() => await read(file)) catch _ {
    :refused(
      "It's within the limit of {most_megabytes} MB, but too large for the browser's memory."
    )
  }
}

// A worker keeps the page alive meanwhile. Offline, its script may not load, so the page stands in.
fn read(file: File) -> Outcome {
  bytes = await Files.read_bytes(file) else return :refused("The browser couldn't read it.")
  await worker.run(() => as_wasm.open_log(bytes)) else open_log(bytes)
}

pub fn dismiss() { @status = :idle }
