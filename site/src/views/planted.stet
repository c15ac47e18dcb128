// The answer sheet: what the simulation really did, to hold the page's findings against.
import icons { Icon }
import widgets/dialog { Dialog }
import ../sample/stories { Drift, Mishap }
import ../state/study
import ../wording { cohort_name, week_name }

table tell_drift(drift: Drift) -> Str {
  :better => "Each cohort took to the app a little better than the last."
  :level  => "There was no steady change from one cohort to the next."
  :worse  => "Each cohort took to the app a little worse than the last."
}

fn tell_mishap(mishap: Mishap) -> Text {
  match mishap {
    :giveaway(cohort) => "A giveaway doubled the {cohort_name(cohort)} with prize hunters."
    :paywall(age) => "A paywall turned most Free users away in week {age} after joining."
    :outage(week) => "An outage locked many people out in the week of {week_name(week)}."
    :holiday(week) => "Holidays kept people away in the week of {week_name(week)}, teams above all."
    :broken_sharing(week) =>
      "Sharing broke in the week of {week_name(week)}. Only “Shared” shows it."
    :bad_build(week, first) => "A bad build reached just the {week_name(first)} and "
      + "{week_name(first + 1)} cohorts, in the week of {week_name(week)}."
  }
}

pub view Planted() {
  var is_open = false

  <button on.click={@is_open = true}><Icon name={icons.eye}/>"What really happened"</button>
  if @is_open {
    <Dialog aria-labelledby="planted-title" on.close={@is_open = false}>
      <h2 id="planted-title">{study.story.label}</h2>
      <p class="muted">
        "This was planted in the made-up activity. The page's findings come from the counts alone."
      </p>
      <ul>
        <li>{tell_drift(study.plot.drift)}</li>
        for index, mishap in study.plot.mishaps key index { <li>{tell_mishap(mishap)}</li> }
      </ul>
      <footer><button class="primary" on.click={@is_open = false}>"Close"</button></footer>
    </Dialog>
  }
}
