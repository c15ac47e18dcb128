import random
import ../rules/audience { Audience }
import ../rules/grid { Spot }
import ../rules/people { Activity, FirstWeek, Person, Returning }
import ../rules/triangle { Triangle }
import ./fixtures { date, days_after, headings, log_of, longer_march, march, mondays }
import ./parse { parse_log }

fn read(text: Str) -> Digest { digest(parse_log(text)) }

fn refusal_of(text: Str) -> BadDates? {
  log = parse_log(text)
  _ = digest(log) catch refusal { return refusal }
  none
}

test "march.csv has three people, and ends the day before its latest date" {
  Digest { history, left_out } = read(march)
  expect history.first_monday == date("2026-03-02").day_number() and history.days == 20
  expect history.plans == ["Basic", "Pro"]
  expect history.cohorts.map(cohort => cohort.size) == [2, 1, 0]
  expect history.cohorts[0][0] == Person {
    plan: "Pro",
    first_week: :invited,
    weekday_joined: 2,
    later_weeks: [Activity { opened: 0b1000101, wrote: 0b100, shared: 0b1000000 }],
  }

  expect left_out == LeftOut { on_latest_date: 1, never_joined: 1, before_joining: 1 }
}

test "reversing the rows and giving each twice makes the same history" {
  doubled = log_of(longer_march.lines()[1..].reversed().map(line => "{line}\n{line}"))
  expect read(doubled).history == read(longer_march).history
}

test "someone who joins on the latest date is left out, with their plan and their earlier rows" {
  Digest { history, left_out } = read("{march}u4,2026-03-22,joined,Gold")
  expect history == read(march).history
  expect left_out == LeftOut { on_latest_date: 2, never_joined: 0, before_joining: 2 }
}

test "somebody has to join before the latest date" {
  text = each(
    headings,
    "{headings}\nu1,2026-03-04,joined,Pro",
    "{headings}\nu1,2026-03-04,wrote,\nu1,2026-03-05,wrote,",
    "{headings}\nu1,2020-01-01,wrote,\nu1,2026-03-05,joined,Pro",
  )
  expect refusal_of(text) == :nobody_joined
}

test "the first week with no rows is named, however long the log would be" {
  stray = each("2026-03-30", "2026-04-20", "9999-12-31")
  expect refusal_of("{march}u1,{stray},opened,") == :empty_week(date("2026-03-23").day_number())
}

test "a row that's left out still fills its week, and weeks before the first joining need none" {
  expect refusal_of("{longer_march}u1,2026-03-30,opened,") is none
  expect read("{march}u1,0001-01-01,opened,").history == read(march).history
}

test "53 cohorts are allowed, and no more" {
  expect read(mondays(54)).history.cohorts.map(cohort => cohort.size) == List.filled(53, 1)
  expect refusal_of("{mondays(54)}u1,2026-01-13,opened,") == :too_many_cohorts(54)
}

// The rest is a slow, plain model, from README.md's rules. Day 0 is a Monday, and the days run
// through the start of 1970, where day numbers change sign.
const day_zero = "1969-12-15"
const events = ["opened", "wrote", "imported", "invited", "shared"]

data Deed { user: Int, day: Int, event: Text }

fn plan_of(user: Int) -> Text { "Plan {user % 2}" }

fn random_deeds(seed: Int) -> List<Deed> {
  var rng = random.new(seed)
  span = rng.between(1, 36)
  var deeds =
    List.filled_by(rng.below(7), user => Deed { user, day: rng.below(span), event: "joined" })
  for _ in 0..rng.below([4, 200][rng.below(2)]) {
    deeds.push(Deed { user: rng.below(7), day: rng.below(span), event: events[rng.below(5)] })
  }

  var repeated = deeds + rng.sample(deeds, deeds.size / 3)
  rng.shuffle(edit repeated)
  repeated
}

// On how many days, from `first` to `last`, the user did `event`, or else anything.
fn days_active(deeds: [Deed], user: Int, first: Int, last: Int, event: Str? = none) -> Int {
  theirs = deeds.filter(deed => deed.user == user and (event is none or event == deed.event))
  Set.of(theirs.map(deed => deed.day)).count(day => first <= day <= last)
}

fn came_back(deeds: [Deed], user: Int, monday: Int, returning: Returning) -> Bool {
  match returning {
    :opened => days_active(deeds, user, monday, monday + 6) > 0
    :regular => days_active(deeds, user, monday, monday + 6) > 2
    else => days_active(deeds, user, monday, monday + 6, event: returning.name) > 0
  }
}

fn furthest(deeds: [Deed], joined: Deed) -> FirstWeek {
  sunday = joined.day / 7 * 7 + 6
  FirstWeek.all.last_where(
    step => days_active(deeds, joined.user, joined.day, sunday, event: step.name) > 0
  ) else :browsed
}

test "a shuffled log with repeats agrees with a plain count of its rows" (seed: u32) {
  deeds = random_deeds(seed)
  text = log_of(
    deeds.map(
      deed => "u{deed.user},{days_after(day_zero, deed.day)},{deed.event},{plan_of(deed.user)}"
    )
  )
  latest = deeds.map(deed => deed.day).max() else 0
  joinings = Set.of(deeds.filter(deed => deed.event == "joined")).into_list()
  people = joinings.filter(joined => joined.day < latest)
  first = people.map(joined => joined.day / 7).min() else {
    expect refusal_of(text) == :nobody_joined
    return
  }

  for week in first..=latest / 7 {
    if deeds.any(deed => deed.day / 7 == week) { continue }
    expect refusal_of(text) == :empty_week(days_after(day_zero, 7 * week).day_number())
    return
  }

  Digest { history, left_out } = read(text)
  expect history.cohorts.sum(cohort => cohort.size) == people.size
  expect history.cohorts.size == (latest - 1) / 7 - first + 1
  earlier = deeds.filter(deed => deed.day < latest)
  expect left_out == LeftOut {
    on_latest_date: deeds.size - earlier.size,
    never_joined: earlier.count(deed => joinings.all(joined => joined.user != deed.user)),
    before_joining: earlier.count(
      deed => joinings.any(joined => joined.user == deed.user and deed.day < joined.day)
    ),
  }

  audiences = [Audience {}, Audience { plan: "Plan 1" }]
  for audience in FirstWeek.all.map(first_week => Audience { first_week }) + audiences {
    members = people.filter(
      joined => (audience.plan is none or audience.plan == plan_of(joined.user))
        and (audience.first_week is none or audience.first_week == furthest(deeds, joined))
    )
    for returning in Returning.all {
      triangle = Triangle(audience.among(history.cohorts), returning, history.days)
      for cohort in 0..6 {
        joiners = members.filter(joined => joined.day / 7 == first + cohort)
        for age in 1..6 {
          monday = 7 * (first + cohort + age)
          cell = triangle.at(Spot { cohort, age })
          expect (cell is not none) == (latest > monday + 6)
          tally = cell else continue
          expect tally.people == joiners.size
          expect tally.returned
            == joiners.count(one => came_back(deeds, one.user, monday, returning))
        }
      }
    }
  }
}
