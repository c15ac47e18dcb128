// Makes up the people of a note-taking app, and what they do each day.
import random { Rng }
import ../rules/grid { Spot }
import ../rules/history { History }
import ../rules/people { Activity, Cohort, FirstWeek, Person }
import ./stories { Mishap, Plot, StoryPlan, first_monday, total_days, total_weeks }

pub fn history_of(plot: Plot, seed: Int) -> History {
  History {
    first_monday,
    days: total_days,
    plans: StoryPlan.all.map(plan => plan.label),
    cohorts: simulate(plot, seed),
  }
}

// The same plot and seed always give the same people.
pub fn simulate(plot: Plot, seed: Int) -> List<Cohort> {
  List.filled_by(total_weeks, cohort => simulate_cohort(plot, seed, cohort))
}

fn simulate_cohort(plot: Plot, seed: Int, cohort: Int) -> Cohort {
  var rng = random.stream(seed, cohort)
  size = 640 + 14 * cohort + rng.below(120)
  keenness = 1.0 + plot.drift.sign * 0.8 * (F64(cohort) / F64(total_weeks) - 0.5)
  var joined = Cohort()
  for _ in 0..size {
    joined.push(simulate_person(edit rng, plot, cohort, keenness))
  }

  if plot.mishaps.has(:giveaway(cohort)) {
    for _ in 0..size { joined.push(simulate_person(edit rng, plot, cohort, 0.1)) }
  }

  joined
}

// A typical person's keenness is 1. A keener one does more in their first week, and stays longer.
fn simulate_person(edit rng: Rng, plot: Plot, cohort: Int, keenness: F64) -> Person {
  first_week =
    FirstWeek.all[pick(edit rng, [0.36 / keenness, 0.34, 0.17 * keenness, 0.13 * keenness])]
  plan = StoryPlan.all[pick(edit rng, plan_weights(first_week))]
  risk = first_week_risk(first_week) * plan_risk(plan) / keenness.sqrt()
  habit = 0.16 + 0.5 * rng.float()

  var later_weeks = List<Activity>()
  for age in 1..total_weeks - cohort {
    // The longer someone has stayed, the less likely they are to leave.
    if rng.chance(min(0.93, risk / (1.8 * F64(age) - 0.8))) { break }
    spot = Spot { cohort, age }
    is_kept_away = rng.chance(plot.mishaps.sum(mishap => share_kept_away(mishap, spot, plan)))
    can_share = not plot.mishaps.has(:broken_sharing(spot.week()))
    sharing = if can_share { sharing_habit(plan) } else { 0.02 }
    later_weeks.push(
      if is_kept_away { Activity {} } else { simulate_week(edit rng, habit, sharing) }
    )
  }

  Person { plan: plan.label, first_week, weekday_joined: rng.below(7), later_weeks }
}

// `habit` is the chance of a visit on each day, and `sharing` the chance that a visit has a share.
fn simulate_week(edit rng: Rng, habit: F64, sharing: F64) -> Activity {
  var activity = Activity {}
  for weekday in 0..7 {
    (day, roll) = (u8(1 << weekday), rng.float())
    if roll < habit { activity.opened |= day }
    if roll < habit * 0.5 { activity.wrote |= day }
    if roll < habit * sharing { activity.shared |= day }
  }

  activity
}

fn share_kept_away(mishap: Mishap, spot: Spot, plan: StoryPlan) -> F64 {
  match mishap {
    :paywall(age) if spot.age == age and plan == :free => 0.65
    :outage(week) if spot.week() == week => 0.42
    :holiday(week) if spot.week() == week => if plan == :team { 0.8 } else { 0.25 }
    :bad_build(week, first) if spot.week() == week and first <= spot.cohort <= first + 1 => 0.6
    else => 0.0
  }
}

fn pick(edit rng: Rng, weights: [F64]) -> Int {
  rng.weighted(weights) else panic("the weights are all positive")
}

// The chances of Free, Plus and Team.
table plan_weights(first_week: FirstWeek) -> List<F64> {
  :browsed  => [0.88, 0.09, 0.03]
  :wrote    => [0.68, 0.25, 0.07]
  :imported => [0.48, 0.40, 0.12]
  :invited  => [0.36, 0.20, 0.44]
}

// The chance of never coming back after the week of joining.
table first_week_risk(first_week: FirstWeek) -> F64 {
  :browsed  => 0.62
  :wrote    => 0.36
  :imported => 0.26
  :invited  => 0.22
}

table plan_risk(plan: StoryPlan) -> F64 {
  :free => 1.1
  :plus => 0.75
  :team => 0.55
}

table sharing_habit(plan: StoryPlan) -> F64 {
  :free => 0.15
  :plus => 0.22
  :team => 0.4
}
