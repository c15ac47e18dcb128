// A rate is kept as two whole counts, and is only divided to be shown. So there are no percentages
// lying about that could be averaged by mistake.

pub data Tally { returned: Int, people: Int } where 0 <= returned <= people

// Combines tallies by adding up their counts, so that each person weighs the same.
pub fn pool(tallies: [Tally]) -> Tally {
  claim result.returned == tallies.sum(tally => tally.returned)
  claim result.people == tallies.sum(tally => tally.people)

  var total = Tally { returned: 0, people: 0 }
  for tally in tallies {
    total = Tally { returned: total.returned + tally.returned, people: total.people + tally.people }
  }

  total
}

// A tally of nobody has no rate, which isn't the same as a rate of zero.
pub fn Tally.percent(self) -> F64? {
  claim (result is none) == (@people == 0)

  // It's the returns out of the people, to within a billionth of a point.
  claim if result is some(percent) {
    (percent - 100.0 * (F64(@returned) / F64(@people))).abs() <= 1e-9
  }

  if @people == 0 { return none }
  100.0 * F64(@returned) / F64(@people)
}

// How a group of another size would do at this rate, to the nearest whole person.
pub fn Tally.scaled_to(self, people: Int) -> Tally {
  require @people > 0 and people >= 0
  claim result.people == people
  claim result.returned == nearest_whole(@returned * people, @people)
  claim 2 * (result.returned * @people - @returned * people).abs() <= @people

  Tally { returned: (2 * @returned * people + @people) / (2 * @people), people }
}

// A fraction, with a half rounded up.
pub spec fn nearest_whole(numerator: Int, denominator: Int) -> Int {
  require denominator > 0

  (2 * numerator + denominator) / (2 * denominator)
}

pub proof fn below_the_nearest_is_below(whole: Int, numerator: Int, denominator: Int) {
  require denominator > 0 and 0 <= whole < nearest_whole(numerator, denominator)
  claim whole * denominator < numerator
}

// How many standard errors this rate is above the other, by the usual test of two proportions.
// Chance alone seldom gives more than two or three.
pub fn Tally.errors_above(self, other: Tally) -> F64 {
  claim result.is_finite()
  claim if result > 0.0 { @is_above(other) }
  claim if result < 0.0 { other.is_above(self) }

  both = pool([self, other])
  if @people == 0 or other.people == 0 or both.returned is 0 or both.returned == both.people {
    return 0.0
  }

  (share, rest) =
    (fraction(both.returned, both.people), fraction(both.people - both.returned, both.people))
  variance = share * rest * (fraction(1, @people) + fraction(1, other.people))
  prove variance > 0.0  // So dividing by its root keeps the gap's sign.
  (F64(@returned) / F64(@people) - F64(other.returned) / F64(other.people)) / variance.sqrt()
}

// Rounding never takes this to zero, so a variance that's made of these can be divided by.
fn fraction(part: Int, whole: Int) -> F64 {
  require 1 <= part <= whole
  claim 1e-19 <= result <= 1.001

  F64(part) / F64(whole)
}

// Both have a rate, and this one's is the higher.
pub spec fn Tally.is_above(self, other: Tally) -> Bool {
  @people > 0
    and other.people > 0
    and F64(@returned) / F64(@people) > F64(other.returned) / F64(other.people)
}
