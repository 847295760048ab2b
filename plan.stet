// Says how much of an amount is due by any time. A plan knows nothing about periods, which is why
// dividing one period can't affect another.

import json { Json }
import ./curve { Curve }
import ./terms { Problem, Terms }

// The point from which a plan spreads what's left: a time, and the running total at that time.
pub data Origin is Json { time: Int, total: Int }

pub type Plan { pub readonly curve: Curve, pub readonly origin: Origin, skipped_weight: i128 }

// Returns a plan that spreads the whole amount over the whole span.
pub fn Plan.whole(take terms: Terms) -> Plan fails Problem {
  origin = Origin { time: terms.span.start, total: 0 }
  Plan.from(origin, terms)
}

// Returns a plan that spreads the rest of the amount over the part of the span after `origin`.
pub fn Plan.from(origin: Origin, take terms: Terms) -> Plan fails Problem {
  curve = Curve.new(terms)
  skipped_weight = curve.weight_before(origin.time)
  if skipped_weight == curve.total and origin.total != curve.terms.amount { fail :no_weight }
  Plan { curve, origin, skipped_weight }
}

// Returns the running total at `time`, rounded to the nearest whole number.
pub fn Plan.due_by(self, time: Int) -> Int {
  elapsed = @curve.weight_before(time) - @skipped_weight
  if elapsed <= 0 { return @origin.total }

  rest = i128(@curve.terms.amount) - @origin.total
  part = rest.mul_div(elapsed, @curve.total - @skipped_weight, :half_up)
    else panic("a part of the rest is no larger than the rest")
  Int(part + @origin.total)
}
