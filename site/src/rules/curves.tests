// What age does to the returns of cohorts that are all alike, for tests of calendar weeks.

// Each curve has its own size of cohort.
pub table Curve | people: Int {
  half          | 600
  fading        | 600
  level         | 1000
  settling      | 1000
  steep         | 1000
  rising        | 1000
}

// How many of a cohort return at this age, in a week that has `percent` of the ordinary returns.
pub fn Curve.returns_at(self, age: Int, percent: Int) -> F64 {
  until_week_5 = min(age, 5) - 1
  ordinary = match self {
    :half | :level => 300.0
    :fading => 300.0 * F64(age).pow(-0.3)
    :settling => [400.0, 300.0, 250.0, 220.0, 200.0][until_week_5]
    :steep => [400.0, 240.0, 180.0, 150.0, 130.0][until_week_5]
    :rising => [200.0, 300.0, 330.0, 300.0, 280.0][until_week_5]
  }

  ordinary * F64(percent) / 100.0
}
