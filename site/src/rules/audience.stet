// Narrows the study to the people on one plan, with one kind of first week, or both.
import ./people { Cohort, FirstWeek, Person, Plan }

pub type Group = plan(Plan) | first_week(FirstWeek)

pub fn Group.label(self) -> Text {
  match self {
    :plan(plan) => plan
    :first_week(first_week) => first_week.label
  }
}

pub data Audience { plan: Plan? = none, first_week: FirstWeek? = none }

pub fn Audience.groups(self) -> List<Group> {
  var groups = List<Group>()
  if @plan is some(plan) { groups.push(:plan(plan)) }
  if @first_week is some(first_week) { groups.push(:first_week(first_week)) }
  groups
}

// The group takes the place of any other of its kind.
pub fn Audience.narrowed_to(self, group: Group) -> Audience {
  match group {
    :plan(plan) => Audience { ..self, plan }
    :first_week(first_week) => Audience { ..self, first_week }
  }
}

pub fn Audience.toggled(self, group: Group) -> Audience {
  if not @groups().has(group) { return @narrowed_to(group) }
  match group {
    :plan(_) => Audience { ..self, plan: none }
    :first_week(_) => Audience { ..self, first_week: none }
  }
}

fn Audience.includes(self, person: Person) -> Bool {
  (@plan is none or @plan == person.plan)
    and (@first_week is none or @first_week == person.first_week)
}

pub fn Audience.among(self, cohorts: [Cohort]) -> List<Cohort> {
  // Each cohort keeps its place, and exactly those of its people who are in every chosen group.
  claim result.size == cohorts.size
  claim every index, cohort in cohorts {
    result[index] == cohort.filter(person => is_in(person, self))
  }

  cohorts.map(cohort => cohort.filter(person => @includes(person)))
}

pub spec fn is_in(person: Person, audience: Audience) -> Bool {
  (audience.plan else person.plan) == person.plan
    and (audience.first_week else person.first_week) == person.first_week
}
