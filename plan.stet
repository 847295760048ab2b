// Says how much of an amount is due by any time. A plan knows nothing about periods, which is why
// dividing one period can't affect another.

import ./terms { Problem, Terms }

pub type Plan { pub readonly terms: Terms }

pub fn Plan.new(take terms: Terms) -> Plan fails Problem {
  if terms.span.end < terms.span.start { fail :backward_span(terms.span) }
  if terms.span.end == terms.span.start and terms.amount != 0 { fail :no_weight }
  Plan { terms }
}

// Returns the running total at `time`, rounded to the nearest whole number.
pub fn Plan.due_by(self, time: Int) -> Int {
  span = @terms.span
  whole = i128(span.end) - span.start
  if whole == 0 { return 0 }

  elapsed = i128(time.clamp(span.start, span.end)) - span.start
  due = i128(@terms.amount).mul_div(elapsed, whole, :half_up)
    else panic("a part of the amount is no larger than the amount")
  Int(due)
}
