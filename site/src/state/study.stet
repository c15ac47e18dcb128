// Which activity is being studied, how it's counted, and what that shows.
import ../rules/audience { Group }
import ../rules/dips { diagnose }
import ../rules/grid { Spot }
import ../rules/people { Returning }
import ../rules/so_far
import ../rules/trend { Trend }
import ../rules/triangle { Triangle }
import ../sample/simulate { history_of }
import ../sample/stories { Story }
import ./address

// A replay begins on the day when the first cell is finished.
const replay_start = 14

pub var story = address.saved().story
pub var seed = address.saved().seed
pub var returning = address.saved().returning
pub var audience = address.saved().audience

// How many whole days of activity are known.
pub var days: Size = address.saved().days
pub var is_playing = false

// The age at which older and newer cohorts are compared.
pub var trend_age = address.saved().trend_age

pub live plot = @story.plot(@seed)

// These hold the whole story, with the weeks that haven't finished. They're private, so that other
// files can't make a rate from them, and only get a Triangle or a bare count so far.
live history = history_of(@plot, @seed)
live cohorts = @audience.among(@history.cohorts)

pub live first_monday = @history.first_monday
pub live total_days = @history.days
pub live total_weeks = @history.cohorts.size
pub live plans = @history.plans

pub live counts = Triangle(@cohorts, @returning, @days)
pub live findings = diagnose(@counts)
pub live comparison = Trend(@counts, @trend_age, @findings)
pub live answer = @comparison.answer()

// A chart follows the other chart's filter but not its own, so that its groups can be compared.
pub fn counts_for(group: Group) -> Triangle {
  Triangle(@audience.narrowed_to(group).among(@history.cohorts), @returning, @days)
}

pub fn joined_so_far(cohort: Int) -> Int { so_far.joined(@cohorts, cohort, @days) }

pub fn returned_so_far(spot: Spot) -> Int { so_far.returned(@cohorts, spot, @returning, @days) }

pub fn choose_story(chosen: Story) { @story = chosen }

pub fn draw_new_sample() { @seed = @seed +% 1 }

pub fn choose_returning(chosen: Returning) { @returning = chosen }

pub fn toggle_group(group: Group) { @audience = @audience.toggled(group) }

pub fn compare_at(age: Int) { @trend_age = age }

pub fn wind_to(chosen: Size) {
  @is_playing = false
  @days = chosen
}

pub fn play_or_pause() {
  if @days == @total_days { @days = replay_start }
  @is_playing = not @is_playing
}

task play {
  run while @is_playing

  while @days < @total_days {
    await sleep(110ms)
    @days += 1
  }

  @is_playing = false
}
