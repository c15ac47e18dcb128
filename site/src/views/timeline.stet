// Winds the date back, to show what could have been known on any day.
import icons { Icon }
import ../state/study
import ../wording { day_name, day_name_with_year }

pub view Timeline() {
  // A log can be from any year.
  live has_year = study.shown_log is not none
  live last_day = if @has_year {
    day_name_with_year(study.days - 1)
  } else {
    day_name(study.days - 1)
  }

  <div class="timeline">
    <label for="date" class="caption">"Data through"</label>
    <strong class.with-year={@has_year}>{@last_day}</strong>
    <input
      id="date"
      type="range"
      min="1"
      max={study.total_days}
      aria-valuetext={@last_day}
      value={study.days}
      on.input={study.wind_to(value)}
    />
    <button on.click={study.play_or_pause()}>
      if study.is_playing {
        <Icon name={icons.pause}/>"Pause"
      } else {
        <Icon name={icons.play}/>
        if study.days == study.total_days { "Replay" } else { "Play" }
      }
    </button>
  </div>
}
