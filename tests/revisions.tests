import prorate { Method, Schedule, Terms }
import ./helpers { corrections, even, half_closed, plain, span }

test "a period closes once it has ended, and never reopens" {
  schedule = half_closed()
  expect schedule.closed_count == 2 and schedule.closed_until() == 20
  expect schedule.closed_total() == 200 and schedule.shares() == [100, 100, 100, 100]
  expect schedule.closed_through(29).closed_count == 2
  expect schedule.closed_through(30).closed_count == 3
  expect schedule.closed_through(999).closed_count == 4
  expect schedule.closed_through(-5).closed_count == 2
}

test "catching up corrects the closed periods in the first open one" {
  raised = half_closed().revised(even(600, 0, 40), :catch_up)
  expect raised.shares() == [100, 100, 250, 150] and corrections(raised) == [0, 0, 100, 0]

  shortened = half_closed().revised(even(150, 0, 15), :catch_up)
  expect shortened.shares() == [100, 100, -50, 0] and corrections(shortened) == [0, 0, -50, 0]
}

test "a paused period gets the correction and nothing else" {
  terms = Terms { ..even(600, 0, 40), pauses: [span(20, 30)] }
  revised = half_closed().revised(terms, :catch_up)
  expect revised.shares() == [100, 100, 200, 200] and corrections(revised) == [0, 0, 200, 0]
}

test "a later revision replaces an open correction, and keeps a closed one" {
  raised = half_closed().revised(even(600, 0, 40), :catch_up)
  expect raised.revised(even(400, 0, 40), :catch_up).periods == half_closed().periods

  lowered = raised.closed_through(30).revised(even(400, 0, 40), :catch_up)
  expect lowered.shares() == [100, 100, 250, -50] and corrections(lowered) == [0, 0, 100, -150]
}

test "a span can be backdated to before the first period, but can't end after the last" {
  revised = half_closed().revised(even(500, -10, 40), :catch_up)
  expect revised.shares() == [100, 100, 200, 100] and corrections(revised) == [0, 0, 100, 0]
  expect half_closed().revised(even(400, 0, 41), each(Method.all)) fails :span_not_covered
}

test "the amount can't change once every period is closed" {
  closed = half_closed().closed_through(40)
  expect closed.revised(even(401, 0, 40), :catch_up) fails :all_closed
  expect closed.revised(even(401, 0, 40), :spread_forward) fails :no_weight
  expect closed.revised(even(400, 0, 30), each(Method.all)).periods == closed.periods
}

test "a share or a correction that doesn't fit is refused" {
  high = Int.max_value()
  schedule = Schedule.new(even(high, 0, 1), [0, 1, 2]).closed_through(1)
  expect schedule.revised(even(-1, 0, 1), :catch_up).shares() == [high, Int.min_value()]
  expect schedule.revised(even(-2, 0, 1), :catch_up) fails :too_large
  expect schedule.revised(even(-2, 1, 2), :catch_up) fails :too_large
}

test "spreading forward divides what's left among the open periods" {
  raised = half_closed().revised(even(601, 0, 40), :spread_forward)
  expect raised.shares() == [100, 100, 201, 200] and corrections(raised) == [0, 0, 0, 0]
  expect half_closed().revised(even(350, 0, 35), :spread_forward).shares() == [100, 100, 100, 50]
  expect half_closed().revised(even(100, 0, 40), :spread_forward).shares() == [100, 100, -50, -50]
}

test "spreading forward passes over a paused period" {
  terms = Terms { ..even(600, 0, 40), pauses: [span(20, 30)] }
  expect half_closed().revised(terms, :spread_forward).shares() == [100, 100, 0, 400]
}

test "spreading forward needs weight in an open period, unless nothing is left" {
  paused = Terms { ..even(400, 0, 40), pauses: [span(20, 40)] }
  expect half_closed().revised(paused, :spread_forward) fails :no_weight
  expect half_closed().revised(even(400, 0, 15), :spread_forward) fails :no_weight
  expect half_closed().revised(even(200, 0, 15), :spread_forward).shares() == [100, 100, 0, 0]
}

test "each method can take over from the other" {
  terms = even(600, 0, 40)
  caught_up = half_closed().revised(terms, :catch_up)
  spread = half_closed().revised(terms, :spread_forward)
  expect caught_up.revised(terms, :spread_forward).periods == spread.periods
  expect spread.revised(terms, :catch_up).periods == caught_up.periods
}

test "what's left can be too large for an Int, if the shares fit" {
  high = Int.max_value()
  schedule = Schedule.new(even(high, 0, 1), [0, 1, 2, 3]).closed_through(1)
  expect schedule.revised(even(-high, 0, 3), :spread_forward).shares() == [high, -high, -high]
}

// README.md warns of this.
test "spreading forward rounds afresh each time that the terms differ" {
  terms = even(100, 0, 365)
  var schedule = Schedule.new(terms, List.filled_by(366, day => day))
  expect schedule.closed_through(165).closed_total() == 45

  for day in 1..=165 {
    rescaled = Terms { ..terms, usual_weight: 100 + day }
    schedule = schedule.closed_through(day).revised(rescaled, :spread_forward)
  }

  expect schedule.closed_total() == 0 and schedule.shares().sum() == 100
}

test "backdating makes a correction even if no period has closed" {
  terms = Terms { ..even(400, -10, 40), pauses: [span(0, 10)] }
  revised = plain().revised(terms, :catch_up)
  expect revised.shares() == [100, 100, 100, 100] and corrections(revised) == [100, 0, 0, 0]
  expect Schedule.new(terms, revised.boundaries) fails :span_not_covered
}
