// Changing a contract from a date.

import prorate { Change, Schedule, Terms, days, month_boundaries }
import ./helpers {
  change_dates, changed, corrections, date, earnings, even, half_closed, plain, span, stretch,
}

test "an annual fee rises in the middle of July" {
  (first, last) = (date("2027-01-01"), date("2027-12-31"))
  terms = Terms { amount: 120_000, span: days(first, last) }
  schedule = Schedule.new(terms, month_boundaries(first, last))
  closed = schedule.closed_through(date("2027-07-01").day_number())
  from = date("2027-07-16").day_number()
  raised = closed.changed_from(from, Terms { ..terms, amount: 150_000 })
  expect raised.shares()
    == [10192, 9205, 10192, 9863, 10192, 9863, 13032, 15694, 15189, 15695, 15188, 15695]
  expect corrections(raised).all(correction => correction == 0)
  expect closed.earned_by(from) == 64_438 and raised.earned_by(from) == 64_438
}

test "changes build on each other, and closing, dividing and extending keep them" {
  expect changed().shares() == [100, 150, 150, 101] and changed().terms() == even(501, 0, 40)
  expect changed().divided_at(22).shares() == [100, 150, 40, 110, 101]

  schedule = each(
    changed(),
    changed().closed_through(30),
    changed().divided_at(22),
    changed().extended([50]),
  )
  expect earnings(schedule, [-5, 15, 25, 27, 99]) == [0, 150, 350, 370, 501]
  expect schedule.changes()
    == [Change { date: 15, terms: even(650, 0, 40) }, Change { date: 25, terms: even(501, 0, 40) }]
}

test "a change drops those that are dated on or after its own date" {
  earlier = changed().changed_from(5, even(750, 0, 40))
  expect earlier.shares() == [150, 200, 200, 200] and change_dates(earlier) == [5]

  replaced = changed().changed_from(25, even(800, 0, 40))
  expect replaced.shares() == [100, 150, 250, 300] and change_dates(replaced) == [15, 25]
}

test "a change in closed time makes a correction, which goes when it's withdrawn" {
  late = half_closed().changed_from(15, even(650, 0, 40))
  expect late.shares() == [100, 100, 250, 200] and corrections(late) == [0, 0, 50, 0]

  again = late.changed_from(35, even(700, 0, 40))
  expect again.shares() == [100, 100, 250, 250] and corrections(again) == [0, 0, 50, 0]

  withdrawn = again.changed_from(15, even(400, 0, 40))
  expect withdrawn.periods == plain().periods and withdrawn.changes().is_empty()
}

test "new pauses and stretches count only from the date on" {
  terms = even(400, 0, 40)
  paused = plain().changed_from(15, Terms { ..terms, pauses: [span(0, 30)] })
  expect paused.shares() == [100, 50, 0, 250]
  expect paused.changed_from(25, terms).shares() == [100, 50, 83, 167]
  expect plain().changed_from(15, Terms { ..terms, pauses: [span(15, 40)] }) fails :no_weight

  busy = plain().changed_from(15, Terms { ..terms, stretches: [stretch(0, 20, 600)] })
  expect busy.shares() == [100, 200, 50, 50]
}

test "only terms that differ from those in force are rounded afresh" {
  terms = even(101, 0, 30)
  schedule = Schedule.new(terms, [0, 10, 20, 30])
  relisted = each(terms, Terms { ..terms, stretches: [stretch(3, 12, 100)] })
  same = schedule.changed_from(10, relisted)
  expect schedule.shares() == [34, 33, 34] and same.periods == schedule.periods
  expect same.terms() == relisted and same.changes().is_empty()
  expect schedule.changed_from(10, Terms { ..terms, pauses: [span(0, 1)] }).shares() == [34, 34, 33]
}

test "the rest may be negative, and its halves round away from zero" {
  expect plain().changed_from(20, even(99, 0, 40)).shares() == [100, 100, -51, -50]
}

test "a change may be dated before the first period or after the last" {
  backdated = plain().changed_from(-10, even(500, -20, 40))
  expect backdated.shares() == [200, 100, 100, 100] and corrections(backdated) == [100, 0, 0, 0]

  shortened = plain().changed_from(99, even(400, 0, 30))
  expect shortened.periods == plain().periods and change_dates(shortened) == [99]
  expect plain().changed_from(99, even(401, 0, 40)) fails :no_weight
}

test "a revision drops the changes, unless it changes nothing" {
  closed = changed().closed_through(10)
  same = closed.revised(even(501, 0, 40), :spread_forward)
  expect same.periods == closed.periods and same.changes() == closed.changes()

  caught_up = closed.revised(even(501, 0, 40), :catch_up)
  expect caught_up.shares() == [100, 151, 125, 125] and corrections(caught_up) == [0, 25, 0, 0]

  spread = closed.revised(even(502, 0, 40), :spread_forward)
  expect spread.shares() == [100, 134, 134, 134]
  expect caught_up.changes().is_empty() and spread.changes().is_empty()
  expect spread.changed_from(9, even(502, 0, 40)) fails :no_history(9, 10)
  expect spread.changed_from(10, even(700, 0, 40)).shares() == [100, 200, 200, 200]
}

test "spreading a change's correction forward drops the change" {
  late = half_closed().changed_from(15, even(650, 0, 40))
  spread = late.revised(even(650, 0, 40), :spread_forward)
  expect spread.shares() == [100, 100, 225, 225] and spread.changes().is_empty()
}

test "a change can't alter the amount once every period is closed" {
  closed = plain().closed_through(40)
  expect closed.changed_from(15, even(650, 0, 40)) fails :all_closed
  expect closed.changed_from(15, even(400, 0, 20)).periods == closed.periods
  expect changed().closed_through(40).changed_from(15, even(400, 0, 40)) fails :all_closed
}

test "a share or a correction that doesn't fit is refused after a change" {
  high = Int.max_value()
  schedule = Schedule.new(even(high, 0, 1), [0, 1, 2]).closed_through(each(0, 1))
  expect schedule.changed_from(1, even(-1, 0, 2)).shares() == [high, Int.min_value()]
  expect schedule.changed_from(1, even(-2, 0, 2)) fails :too_large
  expect schedule.closed_through(1).changed_from(0, even(-2, 0, 1)) fails :too_large
}

// What's earned falls to the smallest Int at 10, and then rises to the largest. A revision never
// lets it turn back inside a period.
test "dividing is refused if changes have made a part too large" {
  (low, high) = (Int.min_value(), Int.max_value())
  dip = Schedule.new(even(low, 0, 10), [0, 30]).changed_from(10, even(high, 0, 30))
  expect dip.shares() == [high] and dip.divided_at(20).shares() == [0, high]
  expect dip.divided_at(10) fails :too_large
}
