// A slow, plain count of the made-up people, to check the page against. It's kept apart from the
// code in rules/ on purpose, so that one slip can't change both.
import ./rules/people { Cohort, Person, Returning }
import ./sample/simulate { simulate }
import ./sample/stories { Story }

pub data Census { cohorts: List<Cohort>, returning: Returning = :opened, days: Int = 130 }

pub fn census_of(story: Story = :busy, seed: Int = 1) -> Census {
  Census { cohorts: simulate(story.plot(seed), seed) }
}

fn came_back(person: Person, age: Int, returning: Returning) -> Bool {
  if age > person.later_weeks.size { return false }
  week = person.later_weeks[age - 1]
  match returning {
    :opened => week.opened > 0
    :regular => week.opened.count_ones() > 2
    :wrote => week.wrote > 0
    :shared => week.shared > 0
  }
}

// The returns, and the chances to return, in the finished cells that `is_chosen(cohort, age)`
// picks.
pub fn Census.count(self, is_chosen: fn(Int, Int) -> Bool) -> (Int, Int) {
  var returns = 0, chances = 0
  for cohort, members in @cohorts {
    for age in 1..30 {
      sunday = 7 * (cohort + age) + 6
      if sunday >= @days or not is_chosen(cohort, age) { continue }
      chances += members.size
      returns += members.count(person => came_back(person, age, @returning))
    }
  }

  (returns, chances)
}

pub fn Census.percent(self, is_chosen: fn(Int, Int) -> Bool) -> F64 {
  (returns, chances) = @count(is_chosen)
  100.0 * F64(returns) / F64(chances)
}

// The number in each finished cell, a row at a time.
pub fn Census.cells(self) -> List<Text> {
  var cells = List<Text>()
  for cohort in 0..@days / 7 {
    for age in 1..@days / 7 - cohort {
      percent = @percent((row, column) => row == cohort and column == age)
      cells.push(if 0.0 < percent < 0.5 { "<1" } else { percent.to_fixed(0) })
    }
  }

  cells
}

pub fn Census.rate(self, is_chosen: fn(Int, Int) -> Bool) -> Text {
  "{@percent(is_chosen).to_fixed(1)}%"
}

pub fn Census.only(self, is_kept: fn(Person) -> Bool) -> Census {
  Census { ..self, cohorts: @cohorts.map(members => members.filter(is_kept)) }
}

// Of the cohorts that `is_chosen` picks and whose week 4 is over, the people who came back in weeks
// 1 to 4, and all of their people.
pub fn Census.count_month(self, is_chosen: fn(Int) -> Bool) -> (Int, Int) {
  var returners = 0, people = 0
  for cohort, members in @cohorts {
    sunday = 7 * cohort + 34
    if sunday >= @days or not is_chosen(cohort) { continue }
    people += members.size
    returners += members.count(
      person => [1, 2, 3, 4].any(age => came_back(person, age, @returning))
    )
  }

  (returners, people)
}

// The "Month 1" column of a story in which every cohort has somebody, from "All cohorts" down.
pub fn Census.months(self) -> List<Text> {
  counts = [@count_month(_ => true)]
    + List.filled_by(@cohorts.size, row => @count_month(cohort => cohort == row))
  var figures = List<Text>()
  for index, (returners, people) in counts {
    if people == 0 {
      figures.push(if index == 0 { "–" } else { "" })
    } else {
      percent = 100.0 * F64(returners) / F64(people)
      figures.push(if 0.0 < percent < 0.5 { "<1" } else { percent.to_fixed(0) })
    }
  }

  figures
}
