import icons { Icon }
import ../rules/people { Returning }
import ../sample/stories { Story }
import ../state/study

pub view StoryPicker() {
  <select aria-label="Story" value={study.story} on.change={study.choose_story(value)}>
    for story in Story.all { <option value={story.name}>{story.label}</option> }
  </select>
  <button on.click={study.draw_new_sample()}><Icon name={icons.dices}/>"New sample"</button>
}

pub view ReturningPicker() {
  <div class="control">
    <span id="returning-label" class="caption">"Returning means"</span>
    <div class="segmented" role="group" aria-labelledby="returning-label">
      for choice in Returning.all {
        <button aria-pressed={choice == study.returning} on.click={study.choose_returning(choice)}>
          {choice.label}
        </button>
      }
    </div>
  </div>
}
