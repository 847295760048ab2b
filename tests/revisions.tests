import prorate { Schedule, Terms }
import ./helpers { corrections, even, half_closed, span }

test "a period closes once it has ended, and never reopens" {
  schedule = half_closed()
  expect schedule.closed_count == 2 and schedule.closed_until() == 20
  expect schedule.closed_total() == 200 and schedule.shares() == [100, 100, 100, 100]
  expect schedule.closed_through(29).closed_count == 2
  expect schedule.closed_through(30).closed_count == 3
  expect schedule.closed_through(999).closed_count == 4
  expect schedule.closed_through(-5).closed_count == 2
}

test "catching up corrects the closed periods in the first open one" {
  raised = half_closed().revised(even(600, 0, 40))
  expect raised.shares() == [100, 100, 250, 150] and corrections(raised) == [0, 0, 100, 0]

  shortened = half_closed().revised(even(150, 0, 15))
  expect shortened.shares() == [100, 100, -50, 0] and corrections(shortened) == [0, 0, -50, 0]
}

test "a paused period gets the correction and nothing else" {
  revised = half_closed().revised(Terms { ..even(600, 0, 40), pauses: [span(20, 30)] })
  expect revised.shares() == [100, 100, 200, 200] and corrections(revised) == [0, 0, 200, 0]
}

test "a later revision replaces an open correction, and keeps a closed one" {
  raised = half_closed().revised(even(600, 0, 40))
  expect raised.revised(even(400, 0, 40)).periods == half_closed().periods

  lowered = raised.closed_through(30).revised(even(400, 0, 40))
  expect lowered.shares() == [100, 100, 250, -50] and corrections(lowered) == [0, 0, 100, -150]
}

test "a span can be backdated to before the first period, but can't end after the last" {
  revised = half_closed().revised(even(500, -10, 40))
  expect revised.shares() == [100, 100, 200, 100] and corrections(revised) == [0, 0, 100, 0]
  expect half_closed().revised(even(400, 0, 41)) fails :span_not_covered
}

test "the amount can't change once every period is closed" {
  closed = half_closed().closed_through(40)
  expect closed.revised(even(401, 0, 40)) fails :all_closed
  expect closed.revised(even(400, 0, 30)).periods == closed.periods
}

test "a share or a correction that doesn't fit is refused" {
  high = Int.max_value()
  schedule = Schedule.new(even(high, 0, 1), [0, 1, 2]).closed_through(1)
  expect schedule.revised(even(-1, 0, 1)).shares() == [high, Int.min_value()]
  expect schedule.revised(even(-2, 0, 1)) fails :too_large
  expect schedule.revised(even(-2, 1, 2)) fails :too_large
}
