// How wide and how deep a fall has to be before it counts.
import ./comparison { Margin }

// The fewest low cells that a line needs. On a diagonal, each is a different cohort.
pub const several = 3

// How far short of the usual returns a blamed line is.
pub const line_margin = Margin { percent: 15, errors: 3.0 }

// A week without two of its cohorts needs fewer standard errors, since the rest only have to bear
// those two out.
pub const rest_margin = Margin { ..line_margin, errors: 1.5 }

// A cell by itself needs more, because there are so many more cells to be unlucky.
pub const cell_margin = Margin { percent: 25, errors: 3.5 }

// The first cohort has neighbors on one side only, so at the foot of a steady rise it looks low.
// It has to be this many percent further below them.
pub const first_cohort_allowance = 20

// How far the same people's returns move from one week to another.
pub const clear_change = Margin { percent: 15, errors: 3.0 }
pub const deep_fall = Margin { ..clear_change, percent: 35 }
pub const cell_slump = Margin { ..clear_change, percent: cell_margin.percent }
