import ./dips { diagnose }
import ./fixtures { cohort_of }

fn small_among(sizes: [Int]) -> List<Int> {
  small_cohorts(Triangle(sizes.map(size => cohort_of(size, [])), :opened, 7 * sizes.size))
}

// The last cohort of each has no rate yet.
test small_among {
  [19, 191, 0]       => [0]
  [19, 190, 0]       => []
  [20, 1000, 0]      => []
  [1000, 0, 1, 5, 5] => [2, 3]
  [5, 5, 1000]       => []
  []                 => []
}

// Each cohort keeps 50% at every age, but the first that's launched keeps `percent`.
fn blames_launch(testers: [Int], percent: Int) -> Bool {
  launched =
    List.filled_by(10, index => cohort_of(1000, [if index == 0 { 10 * percent } else { 500 }; 10]))
  cohorts = testers.map(size => cohort_of(size, [])) + launched
  findings = diagnose(Triangle(cohorts, :opened, 7 * cohorts.size))
  expect findings.first_cohort == testers.size and findings.strays == []
  findings.dips.any(dip => dip.line.axis == :cohort and dip.line.index == testers.size)
}

test "the first cohort that's left has the first cohort's allowance" {
  testers: List<Int> = each([], [0], [1], [19, 0, 3])
  expect blames_launch(testers, 32) and not blames_launch(testers, 33)
}
