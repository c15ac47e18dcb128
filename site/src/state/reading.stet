// Reading the file that the analyst chose, and what went wrong if it was refused.
import browser
import worker
import ../log/as_wasm
import ../log/opening { Outcome, open_log }
import ./study

pub type Status = idle | reading(name: Text) | refused(name: Text, reason: Text)

pub var status = Status.idle

// The file that's chosen last wins, even if an earlier one takes longer.
pub action open(file: File) {
  restart if running

  name = Files.name(file)
  @status = :reading(name)
  match await outcome_of(file) {
    :opened(digest) => {
      study.take_in_log(name, digest)
      @status = :idle
    }
    :refused(reason) => @status = :refused(name, reason)
  }
}

// A worker keeps the page alive meanwhile. Offline, its script may not load, so the page stands in.
fn outcome_of(file: File) -> Outcome {
  bytes = await Files.read_bytes(file) else return :refused("The browser couldn't read it.")
  await worker.run(() => as_wasm.open_log(bytes)) else open_log(bytes)
}

pub fn dismiss() { @status = :idle }
