// Spreads a whole amount, such as a fee in cents, over periods of any lengths. It rounds the
// running total at each boundary and takes the differences, so the shares always add up to the
// amount.

pub module

import ./plan { Plan }
import ./terms

pub type Span = terms.Span
pub type Weight = terms.Weight
pub type Stretch = terms.Stretch
pub type Terms = terms.Terms
pub type Problem = terms.Problem

pub data Period { span: Span, share: Int }

pub type Schedule { plan: Plan, pub readonly periods: List<Period> }

// Spreads an amount over the periods between `boundaries`, which have to rise and to cover its
// span.
pub fn Schedule.new(take terms: Terms, boundaries: [Int]) -> Schedule fails Problem {
  check_boundaries(boundaries)
  plan = Plan.new(terms)
  span = plan.curve.terms.span
  if span.start < boundaries[0] or span.end > boundaries[boundaries.size - 1] {
    fail :span_not_covered
  }

  var periods = List<Period>(), total = 0
  for i in 1..boundaries.size {
    due = plan.due_by(boundaries[i])
    periods.push(Period {
      span: Span { start: boundaries[i - 1], end: boundaries[i] },
      share: due - total,
    })

    total = due
  }

  Schedule { plan, periods }
}

pub fn Schedule.terms(self) -> read Terms { @plan.curve.terms }

// Returns what each period receives, in order.
pub fn Schedule.shares(self) -> List<Int> { @periods.map(period => period.share) }

fn check_boundaries(boundaries: [Int]) fails Problem {
  if boundaries.size < 2 { fail :too_few_boundaries }
  for i in 1..boundaries.size {
    if boundaries[i] <= boundaries[i - 1] { fail :boundary_out_of_order(boundaries[i]) }
  }
}
