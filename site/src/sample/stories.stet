// What happens to the made-up app. Only the simulation reads a plot. The analysis never sees one,
// so it has to find each mishap from the counts.
import random
import time

// Each story covers 18 whole weeks, and then Monday to Thursday of one more.
pub const total_weeks = 19
pub const total_days = 130
pub const first_monday = time.Date { year: 2026, month: 8, day: 31 }.day_number()

pub table StoryPlan | label: Str {
  free              | "Free"
  plus              | "Plus"
  team              | "Team"
}

pub table Story | label: Str {
  busy          | "A busy autumn"
  slide         | "A slow slide"
  false_alarm   | "A false alarm"
  calm          | "Calm waters"
  mystery       | "A mystery"
}

pub type Mishap =
  | giveaway(cohort: Int)
  | paywall(age: Int)
  | outage(week: Int)
  | holiday(week: Int)
  | broken_sharing(week: Int)
  // This reaches two cohorts, `first_cohort` and the next.
  | bad_build(week: Int, first_cohort: Int)

// How well each cohort takes to the app, beside the one before it.
pub table Drift | sign: F64 {
  better        | 1.0
  level         | 0.0
  worse         | -1.0
}

pub data Plot { drift: Drift, mishaps: List<Mishap> }

pub fn Story.plot(self, seed: Int) -> Plot {
  match self {
    :busy => Plot {
      drift: :better,
      mishaps: [:giveaway(4), :paywall(6), :outage(12), :broken_sharing(15)],
    }
    :slide => Plot { drift: :worse, mishaps: [:holiday(16), :holiday(17)] }
    :false_alarm => Plot { drift: :level, mishaps: [:bad_build(11, 7)] }
    :calm => Plot { drift: :level, mishaps: [] }
    :mystery => random_plot(seed)
  }
}

fn random_plot(seed: Int) -> Plot {
  var rng = random.new(seed)
  candidates: List<Mishap> = [
    :giveaway(rng.between(1, 12)), :paywall(rng.between(3, 9)), :outage(rng.between(5, 17)),
  ]
  count = rng.between(1, 2)
  Plot { drift: Drift.all[rng.below(Drift.all.size)], mishaps: rng.sample(candidates, count) }
}
