// Which activity is being studied, how it's counted, and what that shows.
import ../log/digest { Digest, LeftOut }
import ../rules/audience { Audience, Group }
import ../rules/dips { diagnose }
import ../rules/first_month { FirstMonths }
import ../rules/grid { Spot }
import ../rules/people { Returning }
import ../rules/places { Month }
import ../rules/small_cohorts { small_cohorts }
import ../rules/so_far
import ../rules/tally { Tally }
import ../rules/trend { Trend }
import ../rules/triangle { Triangle }
import ../sample/example { example_log }
import ../sample/simulate { history_of }
import ../sample/stories { Story }
import ./address
import ./picking

// A replay begins on the day when the first cell is finished, if there are any days after that.
const replay_start = 14

data OpenedLog { name: Text, digest: Digest }

// What other files may know of a log.
pub data LogFacts { name: Text, people: Int, left_out: LeftOut }

var log: OpenedLog? = none
var is_log_chosen = false

// While the log is shown, this is the story that was shown last.
pub var story = address.saved().story
pub var seed = address.saved().seed
pub var returning = address.saved().returning
pub var audience = address.saved().audience

// How many whole days of activity are known.
pub var days: Size = address.saved().days
pub var is_playing = false

// The age at which older and newer cohorts are compared.
pub var trend_age = address.saved().trend_age

pub live plot = @story.plot(@seed)

pub live listed_log = @log.map(opened => LogFacts {
  name: opened.name,
  people: opened.digest.history.cohorts.sum(cohort => cohort.size),
  left_out: opened.digest.left_out,
})

pub live shown_log = if @is_log_chosen { @listed_log } else { none }

// These hold the whole history, with the weeks that haven't finished. They're private, so that
// other files can't make a rate from them, and only get finished tallies or a bare count so far.
live history = if @is_log_chosen and @log is some(log) {
  log.digest.history
} else {
  history_of(@plot, @seed)
}

live cohorts = @audience.among(@history.cohorts)

pub live first_monday = @history.first_monday
pub live total_days = @history.days
pub live total_weeks = @history.cohorts.size
pub live plans = @history.plans

pub live counts = Triangle(@cohorts, @returning, @days)
pub live months = FirstMonths(@cohorts, @returning, @days)
pub live too_small = small_cohorts(@counts)
pub live findings = diagnose(@counts)
pub live trend = Trend(@counts, @trend_age, @findings)
pub live answer = @trend.answer()

// A chart follows the other chart's filter but not its own, so that its groups can be compared.
pub fn counts_for(group: Group) -> Triangle {
  Triangle(@audience.narrowed_to(group).among(@history.cohorts), @returning, @days)
}

// This is none while a cohort's figure is still to come.
pub fn month_tally(month: Month) -> Tally? {
  :cohort(cohort) = month else return @months.overall()

  // Once its week of joining is over, a cohort with nobody in it has nothing to wait for.
  if cohort < @counts.weeks() and @cohorts[cohort].is_empty() {
    return Tally { returned: 0, people: 0 }
  }

  @months.at(cohort)
}

pub fn joined_so_far(cohort: Int) -> Int { so_far.joined(@cohorts, cohort, @days) }

pub fn returned_so_far(spot: Spot) -> Int { so_far.returned(@cohorts, spot, @returning, @days) }

pub fn story_as_log() -> Text { example_log(history_of(@plot, @seed)) }

pub fn choose_story(chosen: Story) {
  @story = chosen
  if @is_log_chosen { move(to_log: false) }
}

pub fn choose_log() {
  if not @is_log_chosen { move(to_log: true) }
}

pub fn take_in_log(name: Str, take digest: Digest) {
  @log = OpenedLog { name, digest }
  move(to_log: true)
}

// A log has its own weeks and plans, so no choice among those carries over.
fn move(to_log: Bool) {
  @is_log_chosen = to_log
  @audience = Audience {}
  picking.start_over()
  wind_to(@total_days)
}

pub fn draw_new_sample() { @seed = @seed +% 1 }

pub fn choose_returning(chosen: Returning) { @returning = chosen }

pub fn toggle_group(group: Group) { @audience = @audience.toggled(group) }

pub fn compare_at(age: Int) { @trend_age = age }

pub fn wind_to(chosen: Size) {
  @is_playing = false
  @days = chosen
}

pub fn play_or_pause() {
  if @days == @total_days {
    @days = if replay_start < @total_days { replay_start } else { 1 }
  }

  @is_playing = not @is_playing
}

task play {
  run while @is_playing

  while @days < @total_days {
    await sleep(110ms)
    @days += 1
  }

  @is_playing = false
}
