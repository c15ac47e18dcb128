// Sets some returns against what was expected of the same number of people. A cell is set against
// its neighbors in this way, and so is a calendar week against an earlier one.
import ./tally { Tally, pool }

pub data Comparison { actual: Tally, expected: Tally }

// A gap has to be this many percent of the higher count, and this many standard errors.
pub data Margin { percent: Int, errors: F64 }

// It's over a tenth below what was expected.
pub fn Comparison.is_low(self) -> Bool { 10 * @actual.returned < 9 * @expected.returned }

// What was expected is over a tenth below it.
pub fn Comparison.is_high(self) -> Bool { @reversed().is_low() }

pub fn Comparison.falls_short_by(self, margin: Margin) -> Bool {
  100 * @actual.returned <= (100 - margin.percent) * @expected.returned
    and @errors_short() >= margin.errors
}

pub fn Comparison.exceeds_by(self, margin: Margin) -> Bool { @reversed().falls_short_by(margin) }

// How many standard errors it's below what was expected.
pub fn Comparison.errors_short(self) -> F64 { @expected.errors_above(@actual) }

fn Comparison.reversed(self) -> Comparison { Comparison { actual: @expected, expected: @actual } }

pub fn total(parts: [Comparison]) -> Comparison {
  Comparison {
    actual: pool(parts.map(part => part.actual)),
    expected: pool(parts.map(part => part.expected)),
  }
}
