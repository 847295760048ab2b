// Cancelling a contract from a date.

import json
import prorate { Method, Schedule, Terms }
import ./helpers { change_dates, changed, corrections, even, plain, reloaded, span, stretch }
import ./save_texts { spread_forward_save }

test "a cancellation in closed time takes back what wasn't earned" {
  cancelled = changed().closed_through(30).cancelled_from(22)
  expect cancelled.terms() == even(290, 0, 22) and change_dates(cancelled) == [15, 22]
  expect cancelled.shares() == [100, 150, 150, -110] and corrections(cancelled) == [0, 0, 0, -110]
  expect reloaded(cancelled).periods == cancelled.periods
}

test "a cancellation needs an open period for what it takes back" {
  closed = changed().closed_through(40)
  expect closed.cancelled_from(22) fails :all_closed
  expect closed.extended([50]).cancelled_from(22).shares() == [100, 150, 150, 101, -211]
}

test "a later change reinstates a cancelled contract" {
  cancelled = plain().cancelled_from(15)
  expect cancelled.shares() == [100, 50, 0, 0]
  expect cancelled.changed_from(30, even(270, 0, 40)).shares() == [100, 50, 0, 120]
  expect cancelled.changed_from(15, even(400, 0, 40)).periods == plain().periods
}

test "a cancellation keeps the weights of the terms in force" {
  terms = Terms {
    ..even(400, 0, 40),
    stretches: [stretch(20, 35, 14)],
    pauses: [span(10, 20)],
    usual_weight: 7,
  }

  schedule = plain().changed_from(5, terms).changed_from(30, even(999, 0, 40))
  expect schedule.cancelled_from(30).terms() == Terms { ..terms, amount: 269, span: span(0, 30) }
}

test "a cancellation never lengthens the span" {
  expect plain().cancelled_from(each(40, 99)).changes().is_empty()
  expect plain().cancelled_from(99).terms() == even(400, 0, 40)

  again = plain().cancelled_from(15).cancelled_from(15)
  expect again.terms() == even(150, 0, 15) and change_dates(again) == [15]
}

test "a span that hadn't started is left empty" {
  never_started = changed().cancelled_from(each(Int.min_value(), -5, 0))
  expect never_started.terms() == even(0, 0, 0) and never_started.shares() == [0, 0, 0, 0]

  // What was earned under earlier terms still stands.
  postponed = plain().changed_from(15, even(650, 30, 40)).cancelled_from(20)
  expect postponed.terms() == even(150, 30, 30) and postponed.shares() == [100, 50, 0, 0]
}

test "a cancellation can't be dated before spreading forward" {
  spread = changed().closed_through(10).revised(even(502, 0, 40), :spread_forward)
  expect spread.cancelled_from(9) fails :no_history(9, 10)
  expect spread.cancelled_from(10).shares() == [100, 0, 0, 0]
}

test "a save from before there were changes can be cancelled" {
  schedule = json.decode<Schedule>(spread_forward_save)
  expect schedule.shares() == [100, 200, 200, 200]

  cancelled = schedule.cancelled_from(15)
  expect cancelled.shares() == [100, 200, -100, 0] and corrections(cancelled) == [0, 0, -100, 0]
  expect reloaded(cancelled).periods == cancelled.periods
}

test "late news of a change can't charge for time after a cancellation" {
  cancelled = each(plain().cancelled_from(25), plain().changed_from(25, even(250, 0, 25)))
  schedule = each(cancelled, reloaded(cancelled))
  terms = each(even(650, 0, 40), even(400, 0, 40), even(350, 0, 26))
  expect schedule.changed_from(15, terms) fails :later_cancellation(25)
}

test "an earlier change that holds no time after a cancellation takes its place" {
  cancelled = plain().cancelled_from(25)
  shorter = cancelled.changed_from(15, even(350, 0, 25))
  expect shorter.shares() == [100, 150, 100, 0] and change_dates(shorter) == [15]
  expect cancelled.cancelled_from(15).shares() == [100, 50, 0, 0]
  expect cancelled.changed_from(15, even(150, 30, 30)).shares() == [100, 50, 0, 0]
}

test "a cancellation that an earlier change has dropped is no longer protected" {
  dropped = plain().cancelled_from(25).changed_from(15, even(350, 0, 25))
  schedule = dropped.changed_from(10, even(700, 0, 40))
  expect schedule.shares() == [100, 200, 200, 200] and change_dates(schedule) == [10]
}

test "late news is recorded by withdrawing the cancellation, changing and cancelling again" {
  schedule = plain()
    .cancelled_from(25)
    .closed_through(30)
    .changed_from(25, even(400, 0, 40))
    .changed_from(15, even(650, 0, 40))
    .cancelled_from(25)
  expect schedule.shares() == [100, 100, 50, 100] and corrections(schedule) == [0, 0, 0, 100]
  expect change_dates(schedule) == [15, 25]
}

test "a cancellation stands after reinstating, and the earliest in the way is reported" {
  reinstated = plain().cancelled_from(15).changed_from(30, even(270, 0, 40))
  twice = reinstated.cancelled_from(35)
  expect twice.shares() == [100, 50, 0, 60]
  expect each(reinstated, twice).changed_from(5, even(750, 0, 40)) fails :later_cancellation(15)
  expect twice.changed_from(15, even(750, 0, 40)) fails :later_cancellation(35)
  expect changed().cancelled_from(35).changed_from(5, even(750, 0, 40)) fails :later_cancellation(
    35
  )
}

test "a cancellation from before the span's start stands too" {
  never_started = Schedule.new(even(400, 30, 40), plain().boundaries).cancelled_from(20)
  expect never_started.changed_from(5, even(500, 30, 40)) fails :later_cancellation(20)
}

test "a revision drops a cancellation" {
  revised = plain().cancelled_from(25).revised(even(800, 0, 40), each(Method.all))
  expect revised.shares() == [200, 200, 200, 200] and revised.changes().is_empty()
}

test "a cancellation can't be moved later without withdrawing it" {
  cancelled = each(plain().cancelled_from(15), plain().changed_from(15, even(150, 0, 12)))
  schedule = each(cancelled, reloaded(cancelled), cancelled.trimmed())
  expect schedule.cancelled_from(each(16, 25, 30, 99)) fails :already_cancelled(15)
  expect schedule.changed_from(25, even(each(150, 250), 0, 25)) fails :already_cancelled(15)

  withdrawn = cancelled.changed_from(15, even(400, 0, 40))
  expect withdrawn.cancelled_from(25).shares() == [100, 100, 50, 0]
}

test "cancelling again from the same date or an earlier one replaces the cancellation" {
  expect plain().cancelled_from(15).cancelled_from(15).shares() == [100, 50, 0, 0]
  expect plain().cancelled_from(15).cancelled_from(12).shares() == [100, 20, 0, 0]
}

test "a span that has just run out isn't a cancellation" {
  expect plain().cancelled_from(50).cancelled_from(60).changes().is_empty()
  expect change_dates(plain().changed_from(15, even(350, 0, 25)).cancelled_from(30)) == [15]
  expect Schedule.new(even(0, 0, 0), [0, 40]).cancelled_from(25).changes().is_empty()
}

test "a reinstatement is withdrawn by going back to the cancellation's terms" {
  cancelled = plain().cancelled_from(15)
  reinstated = cancelled.changed_from(30, even(270, 0, 40))
  expect reinstated.cancelled_from(each(20, 30)) fails :already_cancelled(15)

  withdrawn = reinstated.changed_from(30, cancelled.terms())
  expect withdrawn.periods == cancelled.periods and change_dates(withdrawn) == [15]
}
