import icons { Icon }
import ../rules/people { Returning }
import ../sample/stories { Story }
import ../state/study

// No story has this name, though a file might have any.
const log_option = "log"

fn choose(option: Str) {
  if Story.from_name(option) is some(story) {
    study.choose_story(story)
  } else {
    study.choose_log()
  }
}

pub view StoryPicker() {
  live chosen: Text = if study.shown_log is none { study.story.name } else { log_option }

  <select aria-label="Story" value={@chosen} on.change={choose(value)}>
    for story in Story.all { <option value={story.name}>{story.label}</option> }
    if study.listed_log is some(log) { <option value={log_option}>{log.name}</option> }
  </select>
}

pub view NewSample() {
  <button on.click={study.draw_new_sample()}><Icon name={icons.dices}/>"New sample"</button>
}

pub view ReturningPicker() {
  <div class="control">
    <span id="returning-label" class="caption">"Returning means"</span>
    <div class="segmented" role="group" aria-labelledby="returning-label">
      for choice in Returning.all {
        <button aria-pressed={choice == study.returning} on.click={study.choose_returning(choice)}>
          {choice.label}
        </button>
      }
    </div>
  </div>
}
