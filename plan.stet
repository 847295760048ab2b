// Says how much of an amount is due by any time. A plan knows nothing about periods, which is why
// dividing one period can't affect another.

import json { Json }
import ./curve { Curve }
import ./terms {
  Problem, Span, Terms, equivalent_terms_weigh_the_same, weight_is_at_most_the_whole,
}

// The point from which a plan spreads what's left: a time, and the running total at that time.
pub data Origin is Json { time: Int, total: Int }

// Returns the origin at the span's start, with nothing given.
pub fn Origin.at_start_of(span: Span) -> Origin { Origin { time: span.start, total: 0 } }

pub type Plan { pub readonly curve: Curve, pub readonly origin: Origin, skipped_weight: i128 }
  claim @skipped_weight == @curve.terms.weight_before(@origin.time)
  claim can_spread(@curve.terms, @origin)

// Says that some weight is left after the origin, or that no amount is.
pub spec fn can_spread(terms: Terms, origin: Origin) -> Bool {
  terms.weight_before(origin.time) < terms.weight_before(terms.span.end)
    or origin.total == terms.amount
}

// Says that the plan spreads the whole amount over the whole span.
pub spec fn Plan.spec_is_whole(self) -> Bool {
  @origin == (Origin { time: @curve.terms.span.start, total: 0 })
}

pub spec fn Plan.spec_knows(self, time: Int) -> Bool { @spec_is_whole() or time >= @origin.time }

pub spec fn Plan.spec_due_by(self, time: Int) -> Int { due(@curve.terms, @origin, time) }

// The running total at `time`, by the rule that `Plan.due_by` has to follow.
pub spec fn due(terms: Terms, origin: Origin, time: Int) -> Int {
  elapsed = terms.weight_before(time) - terms.weight_before(origin.time)
  whole = terms.weight_before(terms.span.end) - terms.weight_before(origin.time)
  if elapsed <= 0 or whole <= 0 { return origin.total }
  origin.total + nearest((terms.amount - origin.total) * elapsed, whole)
}

// The whole number that's nearest to a fraction. A half goes away from zero.
spec fn nearest(numerator: Int, denominator: Int) -> Int {
  if denominator <= 0 { return 0 }
  if numerator >= 0 {
    (2 * numerator + denominator) / (2 * denominator)
  } else {
    -((denominator - 2 * numerator) / (2 * denominator))
  }
}

proof fn nearest_is_unique(numerator: Int, denominator: Int, rounded: Int) {
  require denominator > 0
  require if numerator >= 0 {
    -denominator < 2 * (rounded * denominator - numerator) <= denominator
  } else {
    -denominator <= 2 * (rounded * denominator - numerator) < denominator
  }

  claim rounded == nearest(numerator, denominator)
}

// Returns a plan that spreads the whole amount over the whole span.
pub fn Plan.whole(take curve: Curve) -> Plan fails Problem {
  origin = Origin.at_start_of(curve.terms.span)
  Plan.from(origin, curve)
}

// Returns a plan that spreads the rest of the amount over the part of the span after `origin`.
pub fn Plan.from(origin: Origin, take curve: Curve) -> Plan fails Problem {
  claim succeeds == can_spread(curve.terms, origin)
  claim if succeeds {
    result.curve.terms == curve.terms and result.origin == origin
  }

  skipped_weight = curve.weight_before(origin.time)
  if skipped_weight == curve.total and origin.total != curve.terms.amount { fail :no_weight }
  Plan { curve, origin, skipped_weight }
}

// Returns the same plan, with its terms listed as `curve` has them.
pub fn Plan.restated(self, take curve: Curve) -> Plan {
  proved require curve.terms.is_equivalent_to(@curve.terms)
  claim result.curve.terms == curve.terms and result.origin == @origin
  claim every time: Int { result.spec_due_by(time) == @spec_due_by(time) }

  proof equivalent_terms_weigh_the_same(curve.terms, @curve.terms, @origin.time)

  Plan { curve, origin: @origin, skipped_weight: @skipped_weight }
}

pub fn Plan.is_whole(self) -> Bool {
  claim result == @spec_is_whole()

  @origin == Origin.at_start_of(@curve.terms.span)
}

// Says whether the plan can tell what was due by `time`. One that spreads forward knows the total
// at its origin, and not how that came about.
pub fn Plan.knows(self, time: Int) -> Bool {
  claim result == @spec_knows(time)

  time >= @origin.time or @is_whole()
}

// Returns the running total at `time`, rounded to the nearest whole number.
pub fn Plan.due_by(self, time: Int) -> Int {
  claim never panics
  claim result == due(@curve.terms, @origin, time)
  claim if time >= @curve.terms.span.end { result == @curve.terms.amount }
  claim min(@origin.total, @curve.terms.amount) <= result <= max(@origin.total, @curve.terms.amount)

  proof weight_is_at_most_the_whole(@curve.terms, time)
  elapsed = @curve.weight_before(time) - @skipped_weight
  if elapsed <= 0 { return @origin.total }

  rest = i128(@curve.terms.amount) - @origin.total

  // The distance between two Ints fits in a u64, and that keeps the sum below inside an i128.
  size = u64(rest.abs().mul_div(elapsed, @curve.total - @skipped_weight, :half_up) else never)
  part = if rest < 0 { -i128(size) } else { i128(size) }
  proof nearest_is_unique(rest * elapsed, @curve.total - @skipped_weight, part)
  Int(part + @origin.total)
}

pub proof fn equivalent_terms_are_due_alike(a: Terms, b: Terms, origin: Origin, time: Int) {
  require a.is_equivalent_to(b)
  claim due(a, origin, time) == due(b, origin, time)

  equivalent_terms_weigh_the_same(a, b, origin.time)  // The weight that's skipped.
  equivalent_terms_weigh_the_same(a, b, time)         // The weight so far.
  equivalent_terms_weigh_the_same(a, b, a.span.end)   // The whole weight.
}

pub proof fn all_is_due_by_the_end(plan: Plan, time: Int) {
  require time >= plan.curve.terms.span.end
  claim plan.spec_due_by(time) == plan.curve.terms.amount

  weight_is_at_most_the_whole(plan.curve.terms, time)
}

pub proof fn due_stays_in_range(terms: Terms, origin: Origin, time: Int) {
  claim min(origin.total, terms.amount)
    <= due(terms, origin, time)
    <= max(origin.total, terms.amount)

  weight_is_at_most_the_whole(terms, time)
}

// The running total goes from the origin's to the amount, and never turns back.
pub proof fn due_moves_one_way(plan: Plan, early: Int, late: Int) {
  require early <= late
  claim if plan.origin.total <= plan.curve.terms.amount {
    plan.origin.total
      <= plan.spec_due_by(early)
      <= plan.spec_due_by(late)
      <= plan.curve.terms.amount
  } else {
    plan.origin.total
      >= plan.spec_due_by(early)
      >= plan.spec_due_by(late)
      >= plan.curve.terms.amount
  }

  terms = plan.curve.terms
  rest = terms.amount - plan.origin.total
  whole = plan.curve.total - plan.skipped_weight
  first = terms.weight_before(early) - plan.skipped_weight
  second = terms.weight_before(late) - plan.skipped_weight
  if second > 0 { nearest_keeps_order(rest, max(first, 0), second, whole) }
}

proof fn nearest_keeps_order(rest: Int, first: Int, second: Int, whole: Int) {
  require 0 <= first <= second <= whole, whole > 0
  claim if rest >= 0 {
    0 <= nearest(rest * first, whole) <= nearest(rest * second, whole) <= rest
  } else {
    0 >= nearest(rest * first, whole) >= nearest(rest * second, whole) >= rest
  }
}
