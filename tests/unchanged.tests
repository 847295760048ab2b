// Spreading forward with the terms that a schedule already has.

import prorate { Schedule, Terms }
import ./helpers {
  change_dates, corrections, even, fee, fee_closed_through_february, half_closed, plain, reloaded,
  span, stretch,
}

test "applying the same terms after each close moves no share" {
  terms = even(20, 0, 364)
  original = Schedule.new(terms, List.filled_by(53, week => 7 * week))
  var schedule = copy original
  for week in 1..=51 {
    schedule = schedule.closed_through(7 * week).revised(terms, :spread_forward)
  }

  expect schedule.shares().chunks(13).map(quarter => quarter.sum()) == [5, 5, 5, 5]
  expect schedule.periods == original.periods
}

fn paused(pauses: [(Int, Int)]) -> Terms {
  Terms { ..even(101, 0, 50), pauses: pauses.map(((start, end)) => span(start, end)) }
}

// Rounding what's left of this afresh gives [34, 34, 0, 33, 0].
fn first_closed() -> Schedule {
  Schedule.new(paused([(20, 30), (40, 50)]), [0, 10, 20, 30, 40, 50]).closed_through(10)
}

test "terms are unchanged however their weights are listed" {
  terms = each(
    paused([(40, 50), (20, 25), (25, 30)]),
    paused([(20, 28), (5, 5), (22, 30), (40, 99), (-9, 0)]),
    Terms { ..paused([(40, 50)]), stretches: [stretch(20, 30, 0), stretch(3, 3, 7)] },
    Terms { ..paused([(20, 30), (40, 50)]), stretches: [stretch(41, 60, 7), stretch(2, 9, 100)] },
    Terms { ..paused([]), stretches: [stretch(30, 40, 100), stretch(0, 20, 100)], usual_weight: 0 },
  )
  again = first_closed().revised(terms, :spread_forward)
  expect first_closed().shares() == [34, 33, 0, 34, 0]
  expect again.periods == first_closed().periods and again.terms() == terms
}

test "terms that differ at all are rounded afresh" {
  terms = each(
    paused([(40, 50), (20, 30), (0, 1)]),  // Only closed time differs.
    Terms { ..paused([(20, 30), (40, 50)]), usual_weight: 200 },  // The ratios are the same.
    Terms { ..paused([(20, 30)]), span: span(0, 40) },  // The span loses only paused time.
    Terms { ..paused([(20, 30), (40, 50), (-5, 0)]), span: span(-5, 50) },  // It gains some.

    // The weight before each boundary is the same.
    Terms {
      ..paused([(20, 30), (40, 50)]),
      stretches: [stretch(38, 39, 99), stretch(39, 40, 101)],
    },
  )
  expect first_closed().revised(terms, :spread_forward).shares() == [34, 34, 0, 33, 0]
}

test "malformed terms are refused even if no weight differs" {
  backward = paused([(20, 30), (40, 50), (9, 8)])
  expect first_closed().revised(backward, :spread_forward) fails :backward_span(_)

  twice = Terms { ..first_closed().terms(), stretches: [stretch(0, 5, 100), stretch(4, 9, 100)] }
  expect first_closed().revised(twice, :spread_forward) fails :stretches_overlap(_, _)
}

test "unchanged terms keep an earlier spreading, after it's saved and read back" {
  schedule = plain().closed_through(10)
  spread = schedule.revised(even(501, 0, 40), :spread_forward)
  expect spread.shares() == [100, 134, 133, 134]

  again = reloaded(spread.closed_through(20)).revised(even(501, 0, 40), :spread_forward)
  expect again.periods == spread.periods
}

test "unchanged terms don't affect a later division" {
  schedule = Schedule.new(even(4, 0, 30), [0, 10, 30]).closed_through(10)
  again = schedule.revised(even(4, 0, 30), :spread_forward)
  time = each(10..=30)
  expect again.divided_at(time).periods == schedule.divided_at(time).periods
}

test "unchanged terms still spread an open correction, and leave a closed one" {
  caught_up = fee_closed_through_february().revised(fee(130_000), :catch_up)
  expect caught_up.shares() == [33_696, 0, 53_913, 42_391]
  expect corrections(caught_up) == [0, 0, 10_108, 0]

  spread = caught_up.revised(fee(130_000), :spread_forward)
  expect spread.shares() == [33_696, 0, 48_941, 47_363] and corrections(spread) == [0, 0, 0, 0]
  expect caught_up.closed_through(90).revised(fee(130_000), :spread_forward).periods
    == caught_up.periods
}

test "terms are unchanged if the latest change has them, even where it doesn't apply yet" {
  terms = Terms { ..even(400, 0, 40), pauses: [span(10, 20)] }
  expect plain().revised(terms, :spread_forward).shares() == [133, 0, 134, 133]

  again = plain().changed_from(25, terms).revised(terms, :spread_forward)
  expect again.shares() == [100, 100, 100, 100] and change_dates(again) == [25]
}

// This has a correction of 20 in its first open period, which starts at 20.
fn corrected() -> Schedule { half_closed().changed_from(15, even(500, 0, 40)) }

fn rising() -> Schedule { corrected().changed_from(35, even(700, 0, 40)) }

test "unchanged terms can't bring a future change forward to spread a correction" {
  expect rising().shares() == [100, 100, 160, 340] and corrections(rising()) == [0, 0, 20, 0]

  terms = each(even(700, 0, 40), Terms { ..even(700, 0, 40), stretches: [stretch(3, 9, 100)] })
  expect each(rising(), reloaded(rising())).revised(terms, :spread_forward) fails :future_change(35)
}

test "the earliest change after the closed time is reported, even if it's a cancellation" {
  twice = corrected().changed_from(21, even(600, 0, 40)).changed_from(35, even(700, 0, 40))
  expect twice.revised(twice.terms(), :spread_forward) fails :future_change(21)

  cancelled = corrected().cancelled_from(35)
  expect cancelled.revised(cancelled.terms(), :spread_forward) fails :future_change(35)
}

test "other revisions drop a future change" {
  expect rising().revised(even(702, 0, 40), :spread_forward).shares() == [100, 100, 251, 251]
  expect rising().revised(even(700, 0, 40), :catch_up).shares() == [100, 100, 325, 175]
}

test "a correction can be spread if no change is later than the closed time" {
  risen = corrected().changed_from(20, even(700, 0, 40))
  expect risen.revised(even(700, 0, 40), :spread_forward).shares() == [100, 100, 250, 250]

  spread = corrected().revised(even(500, 0, 40), :spread_forward)
  expect spread.changed_from(35, even(700, 0, 40)).shares() == [100, 100, 150, 350]
}
