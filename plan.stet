// Says how much of an amount is due by any time. A plan knows nothing about periods, which is why
// dividing one period can't affect another.

import ./curve { Curve }
import ./terms { Problem, Terms }

pub type Plan { pub readonly curve: Curve }

pub fn Plan.new(take terms: Terms) -> Plan fails Problem {
  curve = Curve.new(terms)
  if curve.total == 0 and curve.terms.amount != 0 { fail :no_weight }
  Plan { curve }
}

// Returns the running total at `time`, rounded to the nearest whole number.
pub fn Plan.due_by(self, time: Int) -> Int {
  if @curve.total == 0 { return 0 }

  due = i128(@curve.terms.amount).mul_div(@curve.weight_before(time), @curve.total, :half_up)
    else panic("a part of the amount is no larger than the amount")
  Int(due)
}
