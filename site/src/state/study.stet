// Which activity is being studied, how it's counted, and what that shows.
import ../rules/audience { Audience, Group }
import ../rules/dips { diagnose }
import ../rules/people { Returning }
import ../rules/trend { Trend }
import ../rules/triangle { Triangle }
import ../sample/simulate { simulate }
import ../sample/stories { Story, total_days }

pub var story = Story.busy
pub var seed = 1
pub var returning = Returning.opened
pub var audience = Audience {}
pub var days: Size = total_days

// The age at which older and newer cohorts are compared.
pub var trend_age = 4

pub live plot = @story.plot(@seed)
pub live everyone = simulate(@plot, @seed)
pub live cohorts = @audience.among(@everyone)
pub live counts = Triangle(@cohorts, @returning, @days)
pub live findings = diagnose(@counts)
pub live comparison = Trend(@counts, @trend_age, @findings)

pub fn choose_story(chosen: Story) { @story = chosen }

pub fn draw_new_sample() { @seed += 1 }

pub fn choose_returning(chosen: Returning) { @returning = chosen }

pub fn toggle_group(group: Group) { @audience = @audience.toggled(group) }
