// Winds the date back, to show what could have been known on any day.
import icons { Icon }
import ../state/study
import ../wording { day_name }

pub view Timeline() {
  live last_day = day_name(study.days - 1)

  <div class="timeline">
    <label for="date" class="caption">"Data through"</label>
    <strong>{@last_day}</strong>
    <input
      id="date"
      type="range"
      min="1"
      max={study.total_days}
      aria-valuetext={@last_day}
      value={study.days}
      on.input={study.wind_to(value)}
    />
    <button on.click={study.play_or_pause()}>
      if study.is_playing {
        <Icon name={icons.pause}/>"Pause"
      } else {
        <Icon name={icons.play}/>
        if study.days == study.total_days { "Replay" } else { "Play" }
      }
    </button>
  </div>
}
