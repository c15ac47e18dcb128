// The triangle's geometry. Calendar weeks are numbered from 0, and a cohort has the number of the
// week in which its people joined. An age is a number of weeks since then.

pub data Spot { cohort: Int, age: Int }

pub fn Spot.week(self) -> Int { @cohort + @age }

// A row at a time from the oldest cohort, and so with no spot twice.
pub spec fn are_in_order(spots: [Spot]) -> Bool {
  every later in 0..spots.size {
    every earlier in 0..later {
      spots[earlier].cohort < spots[later].cohort
        or (spots[earlier].cohort == spots[later].cohort and spots[earlier].age < spots[later].age)
    }
  }
}

// A cohort is a row, an age is a column, and a calendar week is a diagonal.
pub type Axis = cohort | age | week

pub data Line { axis: Axis, index: Int }

// The row, the column or the diagonal that goes through this spot.
pub fn Spot.line(self, axis: Axis) -> Line {
  index = match axis {
    :cohort => @cohort
    :age => @age
    :week => @week()
  }

  Line { axis, index }
}

pub fn Line.has(self, spot: Spot) -> Bool {
  claim if @axis == :cohort { result == (spot.cohort == @index) }
  claim if @axis == :age { result == (spot.age == @index) }
  claim if @axis == :week { result == (spot.cohort + spot.age == @index) }

  spot.line(@axis).index == @index
}

pub fn Spot.is_on_any(self, lines: [Line]) -> Bool {
  claim result == lies_on_any(@cohort, @age, lines)

  lines.any(line => line.has(self))
}

pub spec fn lies_on(cohort: Int, age: Int, line: Line) -> Bool {
  match line.axis {
    :cohort => cohort == line.index
    :age => age == line.index
    :week => cohort + age == line.index
  }
}

pub spec fn lies_on_any(cohort: Int, age: Int, lines: [Line]) -> Bool {
  any line in lines { lies_on(cohort, age, line) }
}

// A position along a cohort is an age. Along an age or a week, it's a cohort.
pub fn Line.spot_at(self, position: Int) -> Spot {
  claim @has(result)

  match @axis {
    :cohort => Spot { cohort: @index, age: position }
    :age => Spot { cohort: position, age: @index }
    :week => Spot { cohort: position, age: @index - position }
  }
}
