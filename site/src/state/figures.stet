// The figures for whatever is selected.
import locale
import ../rules/audience { Group }
import ../rules/people { FirstWeek, Plan }
import ../rules/selection { Selection }
import ../rules/summary { Summary }
import ../rules/triangle { Triangle }
import ./picking
import ./study

pub data GroupFigures { group: Group, selected: Summary, overall: Summary }

pub live selected = Summary(study.counts, picking.selected)

// Counting is the slow part, so it's kept apart from the selection, which changes during a drag.
live plan_counts = alphabetical(study.plans).map(plan => count_group(:plan(plan)))
live first_week_counts = FirstWeek.all.map(first_week => count_group(:first_week(first_week)))

pub live by_plan = @plan_counts.map(((group, counts)) => figures_for(group, counts))
pub live by_first_week = @first_week_counts.map(((group, counts)) => figures_for(group, counts))

fn alphabetical(take plans: List<Plan>) -> List<Plan> {
  locale.sort_by(edit plans, plan => plan)
  plans
}

fn count_group(group: Group) -> (Group, Triangle) { (group, study.counts_for(group)) }

fn figures_for(group: Group, counts: Triangle) -> GroupFigures {
  GroupFigures {
    group,
    selected: Summary(counts, picking.selected),
    overall: Summary(counts, Selection {}),
  }
}
