// A slow, plain count of the made-up people, to check the page against. It's kept apart from the
// code in rules/ on purpose, so that one slip can't change both.
import ./rules/people { Cohort, Person, Returning }
import ./sample/simulate { simulate }
import ./sample/stories { Story }

pub data Census { cohorts: List<Cohort>, returning: Returning = :opened, days: Int = 130 }

pub fn census_of(story: Story = :busy, seed: Int = 1) -> Census {
  Census { cohorts: simulate(story.plot(seed), seed) }
}

fn came_back(person: Person, age: Int, returning: Returning) -> Bool {
  if age > person.later_weeks.size { return false }
  week = person.later_weeks[age - 1]
  match returning {
    :opened => week.opened > 0
    :regular => week.opened.count_ones() > 2
    :wrote => week.wrote > 0
    :shared => week.shared > 0
  }
}

// The returns, and the chances to return, in the finished cells that `is_chosen(cohort, age)`
// picks.
pub fn Census.count(self, is_chosen: fn(Int, Int) -> Bool) -> (Int, Int) {
  var returns = 0, chances = 0
  for cohort, members in @cohorts {
    for age in 1..30 {
      sunday = 7 * (cohort + age) + 6
      if sunday >= @days or not is_chosen(cohort, age) { continue }
      chances += members.size
      returns += members.count(person => came_back(person, age, @returning))
    }
  }

  (returns, chances)
}

pub fn Census.percent(self, is_chosen: fn(Int, Int) -> Bool) -> F64 {
  (returns, chances) = @count(is_chosen)
  100.0 * F64(returns) / F64(chances)
}

// The number in each finished cell, a row at a time.
pub fn Census.cells(self) -> List<Text> {
  var cells = List<Text>()
  for cohort in 0..@days / 7 {
    for age in 1..@days / 7 - cohort {
      percent = @percent((row, column) => row == cohort and column == age)
      cells.push(if 0.0 < percent < 0.5 { "<1" } else { percent.to_fixed(0) })
    }
  }

  cells
}

pub fn Census.rate(self, is_chosen: fn(Int, Int) -> Bool) -> Text {
  "{@percent(is_chosen).to_fixed(1)}%"
}

pub fn Census.only(self, is_kept: fn(Person) -> Bool) -> Census {
  Census { ..self, cohorts: @cohorts.map(members => members.filter(is_kept)) }
}
