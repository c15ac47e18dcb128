// Goes through the calendar weeks in order, to find those that weren't ordinary. README.md gives
// the rules under "Unusual weeks", and names the function here that holds each one.
import ./comparison { Comparison, total }
import ./grid { Line }
import ./same_ages { does_as_well, does_better, is_no_worse, share_an_age }
import ./same_cohorts { allowing_for_age, allowing_for_age_if_known, as_counted, has_a_lower_rate }
import ./thresholds { clear_change, deep_fall, several }
import ./triangle { Triangle }

// A week is set against this many before it, so that two good weeks can't be all of them.
const recent_count = 3

// A spell of up to this many weeks is believed however few ordinary ones came before it.
const brief_weeks = 3

// How many ordinary weeks it takes to judge an outage that isn't over, and to know what age does.
const fewest_weeks_to_judge_by = 3
const weeks_to_know_aging = 6

// Each of these lists calendar weeks by their numbers.
pub type Spells {
  // The weeks in which the cohorts fell below their own ordinary rates.
  pub readonly falls: List<Int> = [],
  // The weeks of each outage that lasted two or more.
  pub readonly outages: List<Int> = [],
  good: List<Int> = [],
}

pub fn Spells.new(triangle: Triangle) -> Spells {
  claim every week in result.falls { has_a_lower_rate(triangle, week) }
  claim result.falls.is_empty()
    or (triangle.first_cohort() is some(launch) and not always_keeps_up(triangle, launch))

  launch = triangle.first_cohort() else return Spells {}
  var past = Past(triangle, launch)
  while past.next_week < triangle.weeks() { past.take_in_next() }
  past.found
}

// The other weeks that can't say what's usual when this line is judged.
pub fn Spells.unusual_for(self, line: Line) -> List<Line> {
  // None of them crosses the line, so they never take away one of its own cells.
  claim every other in result { line.axis == :week and other.axis == :week and other != line }

  if line.axis != :week { return [] }
  (@outages + @good).filter(week => week != line.index).map(index => Line { axis: :week, index })
}

// What's known of the weeks before `next_week`, which is the one to judge.
type Past {
  triangle: read Triangle,
  // The first week that has rates. Nothing comes before it, so it's taken for ordinary.
  first_week: Int,
  next_week: Int,
  // The weeks that were in no outage or good weeks when they were reached. One that later turns out
  // to be mildly good stays here, since a young log has few others to show what age does, and an
  // outage needs enough weeks before it.
  ordinary: List<Int>,
  found: Spells = Spells {},
}
  claim @first_week < @next_week and every week in @ordinary { week < @next_week }
  claim every week in @found.falls { has_a_lower_rate(@triangle, week) }

fn Past.new(triangle: Triangle, launch: Int) -> Past {
  first_week = launch + 1  // The week of joining has no rate.
  Past { triangle, first_week, next_week: first_week + 1, ordinary: [first_week] }
}

fn Past.second_week(self) -> Int { @first_week + 1 }

fn Past.last_ordinary(self) -> Int { @ordinary[@ordinary.size - 1] }

// Takes in the outage or the good weeks that begin with the next week, or else that week alone.
fn Past.take_in_next(edit self) {
  week = @next_week
  course = @course_of(week)
  if course is :drops_back_to(since) { @found.good += @mild_good_weeks(since) }

  if course is :falls and @outage_from(week) is some(outage) {
    @found.falls += outage
    if outage.size > 1 { @found.outages += outage }
    @next_week += outage.size
  } else if @good_weeks_from(week) is some(good) {
    @found.good += good
    @next_week += good.size
  } else {
    if course is :falls { @found.falls.push(week) }
    @ordinary.push(week)
    @next_week += 1
  }
}

// Whether a week fell. One that's down may only have dropped back to an earlier week's rates, and
// it's taken to hold if it can't be judged.
type Course = holds | drops_back_to(Int) | falls

fn Past.course_of(self, week: Int) -> Course {
  if not @is_down(week) { return :holds }
  recent = @recent_weeks(week)
  if not @can_be_judged(recent) { return :holds }

  peers = recent.filter(earlier => not @found.falls.has(earlier)) + @weeks_before_steps_up()
  if @matched_week(week, peers) is some(since) { :drops_back_to(since) } else { :falls }
}

fn Past.is_down(self, week: Int) -> Bool {
  cohorts = allowing_for_age(@triangle, week, @last_ordinary(), @ordinary)
  if not cohorts.is_empty() { return are_down(cohorts) }

  // After a long outage, age alone may leave a week below the last ordinary one.
  are_down(as_counted(@triangle, week, @last_ordinary())) and not @clearly_rises(week)
}

// They're down in all, and so are several of the cohorts, or most of them.
fn are_down(cohorts: [Comparison]) -> Bool {
  claim if result {
    any change in cohorts { change.actual.returned < change.expected.returned }
  }

  down = cohorts.count(change => change.is_low())
  total(cohorts).is_low() and (down >= several or 2 * down > cohorts.size)
}

fn Past.clearly_rises(self, week: Int) -> Bool {
  total(as_counted(@triangle, week, week - 1)).exceeds_by(clear_change)
}

// The last weeks that share an age with this one. The first week shows only one cohort, so it's
// left out if the second is there.
fn Past.recent_weeks(self, week: Int) -> List<Int> {
  claim if keeps_up(@triangle, week, @first_week) {
    any since in result { is_no_worse(@triangle, week, since) }
  }

  var recent = List<Int>()
  for earlier in reverse @first_week..week {
    if recent.size == recent_count or recent.has(@second_week()) { break }
    if share_an_age(@triangle, week, earlier) { recent.push(earlier) }
  }

  recent
}

// One earlier week could be a good one, so it takes two to show a fall, or one of the first two.
fn Past.can_be_judged(self, recent: [Int]) -> Bool {
  recent.size > 1 or recent.any(earlier => earlier <= @second_week())
}

// The latest week that this one does as well as, of the `peers` and the last ordinary week that
// shares an age with it.
fn Past.matched_week(self, week: Int, peers: [Int]) -> Int? {
  claim if any since in peers { is_no_worse(@triangle, week, since) } { result is not none }

  var weeks: List<Int> = peers
  if @ordinary.last_where(since => share_an_age(@triangle, week, since)) is some(last) {
    weeks.push(last)
  }

  weeks.filter(since => does_as_well(@triangle, week, since)).max()
}

// The ordinary weeks that came just before a step up, if all those since could have been good ones.
fn Past.weeks_before_steps_up(self) -> List<Int> {
  var weeks = List<Int>()
  for at in 1..@ordinary.size {
    (before, first, length) = (@ordinary[at - 1], @ordinary[at], @ordinary.size - at)
    if not does_better(@triangle, first, before) { continue }

    // Good weeks don't just make up for a fall, outnumber the weeks before them, or go on rising as
    // better cohorts do.
    is_recovery =
      at > 1 and @found.falls.has(before) and not does_better(@triangle, first, @ordinary[at - 2])
    is_too_long = length > first - @first_week
    is_still_rising = length > 2 and does_better(@triangle, @last_ordinary(), first)
    if not (is_recovery or is_too_long or is_still_rising) { weeks.push(before) }
  }

  weeks
}

// Good weeks that are mild or early pass for ordinary, until returns drop back to the week `since`.
fn Past.mild_good_weeks(self, since: Int) -> List<Int> {
  @ordinary.filter(week => week > since and does_better(@triangle, week, since))
}

// The weeks of the outage that begins with this fallen week, if one does.
fn Past.outage_from(self, first: Int) -> List<Int>? {
  proved require every earlier in @ordinary { earlier < first }
  claim if result is some(outage) {
    every week in outage { has_a_lower_rate(@triangle, week) }
  }

  if not @outage_begins(first) { return none }
  before_steps = @weeks_before_steps_up()
  var outage: List<Int> = [first]
  for week in first + 1..@triangle.weeks() {
    if @outage_is_over(week, before_steps) { break }
    outage.push(week)
  }

  if @outage_is_believed(first, outage.size) { outage } else { none }
}

fn Past.outage_begins(self, week: Int) -> Bool {
  [.., earlier, last] = @ordinary else return false

  // A fall just after a rise may only be the end of it, unless it goes far below the week before.
  follows_a_rise = total(as_counted(@triangle, last, earlier)).is_high()
  if follows_a_rise and not @is_deep_fall(week, earlier) { return false }

  cohorts = allowing_for_age(@triangle, week, last, @ordinary)
  are_down(cohorts) and total(cohorts).falls_short_by(clear_change)
}

fn Past.is_deep_fall(self, week: Int, since: Int) -> Bool {
  total(allowing_for_age_if_known(@triangle, week, since, @ordinary)).falls_short_by(deep_fall)
}

fn Past.outage_is_over(self, week: Int, before_steps: [Int]) -> Bool {
  @clearly_rises(week)
    or not are_down(allowing_for_age_if_known(@triangle, week, @last_ordinary(), @ordinary))
    or @matched_week(week, before_steps) is not none
}

// Until it's known what age does, a long and shallow outage could be no more than that.
fn Past.outage_is_believed(self, first: Int, length: Int) -> Bool {
  has_ended = first + length < @triangle.weeks()
  if not has_ended and @ordinary.size < fewest_weeks_to_judge_by { return false }

  length <= brief_weeks
    or @knows_aging()
    or (has_ended and @clearly_rises(first + length))
    or @is_deep_fall(first, @last_ordinary())
}

// There are enough ordinary weeks, and the last two are in a row.
fn Past.knows_aging(self) -> Bool {
  @ordinary.size >= weeks_to_know_aging and @ordinary.has(@last_ordinary() - 1)
}

// The good weeks that begin with this one, if any do.
fn Past.good_weeks_from(self, first: Int) -> List<Int>? {
  if not @good_weeks_begin(first) { return none }
  var good: List<Int> = [first]
  for week in first + 1..@triangle.weeks() {
    if @good_weeks_are_over(week) { break }
    good.push(week)
  }

  if @is_rise_for_good(good.size) { none } else { good }
}

fn Past.good_weeks_begin(self, week: Int) -> Bool {
  cohorts = as_counted(@triangle, week, week - 1)
  up = cohorts.count(change => change.actual.returned > change.expected.returned)
  if 2 * up < cohorts.size { return false }

  rise = total(allowing_for_age_if_known(@triangle, week, @last_ordinary(), @ordinary))
  rise.exceeds_by(clear_change) and not @only_makes_up_for_a_fall(week)
}

fn Past.only_makes_up_for_a_fall(self, week: Int) -> Bool {
  [.., earlier, last] = @ordinary else return false

  // No cohort shows what age did in the second week, so there only a deep fall is taken for one.
  has_fallen = if last == @second_week() {
    total(as_counted(@triangle, last, earlier)).falls_short_by(deep_fall)
  } else {
    @found.falls.has(last)
  }

  has_fallen and not total(as_counted(@triangle, week, earlier)).is_high()
}

fn Past.good_weeks_are_over(self, week: Int) -> Bool {
  cohorts = allowing_for_age(@triangle, week, @last_ordinary(), @ordinary)
  if not cohorts.is_empty() and not total(cohorts).is_high() { return true }

  total(as_counted(@triangle, week, week - 1)).falls_short_by(clear_change)
    and not total(as_counted(@triangle, week, @last_ordinary())).is_high()
}

// Good weeks that outnumber the ordinary ones are ordinary themselves, unless they're brief.
fn Past.is_rise_for_good(self, length: Int) -> Bool { length > max(brief_weeks, @ordinary.size) }

// The second week with rates is no worse than the first. Any later one is no worse than one of the
// three before it, other than the first.
pub spec fn keeps_up(triangle: Triangle, week: Int, first_week: Int) -> Bool {
  second_week = first_week + 1
  if week == second_week { return is_no_worse(triangle, week, first_week) }
  any since in max(second_week, week - 3)..week { is_no_worse(triangle, week, since) }
}

spec fn always_keeps_up(triangle: Triangle, launch: Int) -> Bool {
  first_week = launch + 1
  every week in first_week + 1..triangle.days / 7 { keeps_up(triangle, week, first_week) }
}
