// People and triangles whose counts are chosen by a test.
import ./grid { Line, Spot }
import ./people { Activity, Cohort, FirstWeek, Person, Plan }
import ./triangle { Triangle }

pub fn cohort(index: Int) -> Line { Line { axis: :cohort, index } }
pub fn age(index: Int) -> Line { Line { axis: :age, index } }
pub fn week(index: Int) -> Line { Line { axis: :week, index } }

// A cohort of `size` people, of whom `returned[0]` open the app at age 1, and so on.
pub fn cohort_of(
  size: Int,
  returned: [Int],
  plan: Plan = "Free",
  first_week: FirstWeek = :browsed,
) -> Cohort {
  List.filled_by(size, number => Person {
    plan,
    first_week,
    weekday_joined: number % 7,
    later_weeks: returned.map(count => Activity { opened: if number < count { 1 } else { 0 } }),
  })
}

// A triangle of `weeks` finished weeks, whose cohorts all have `size` people.
pub fn triangle_of(weeks: Int, size: Int, returned: fn(Spot) -> Int) -> Triangle {
  cohorts = List.filled_by(weeks, cohort => {
    cohort_of(size, List.filled_by(weeks - cohort, index => returned(Spot {
      cohort,
      age: index + 1,
    })))
  })

  Triangle(cohorts, :opened, 7 * weeks)
}
