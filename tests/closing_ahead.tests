// Closing through a time that's past the last period.

import json
import prorate { Method, Schedule }
import ./helpers { even, plain, reloaded }
import ./save_texts { closed_ahead_save }

test "a customer who returns is charged nothing in time that was closed" {
  closed = plain().cancelled_from(15).trimmed().closed_through(40)
  extended = each(closed, reloaded(closed)).extended([30, 40, 50, 60])
  expect extended.shares() == [100, 50, 0, 0, 0, 0] and extended.closed_count == 4
  expect extended.revised(even(450, 0, 60), :spread_forward).shares() == [100, 50, 0, 0, 150, 150]
}

test "the latest time is remembered, over several extensions" {
  once = plain().closed_through(65).closed_through(45).extended([50])
  expect once.closed_count == 5

  twice = once.extended([60, 70])
  expect twice.closed_count == 6
  expect twice.revised(even(700, 0, 70), :spread_forward).shares()
    == [100, 100, 100, 100, 0, 0, 300]
  expect plain().closed_through(40).extended([50]).closed_count == 4
  expect plain().closed_through(Int.max_value()).extended([50, Int.max_value()]).closed_count == 6
}

test "the time survives every other call" {
  closed = plain().closed_through(55)
  schedule = each(
    closed.revised(even(400, 0, each(30, 40)), each(Method.all)),
    closed.changed_from(15, even(400, 0, each(30, 40))),
    closed.cancelled_from(40),
    closed.divided_at(20),
    closed.extended([]),
    closed.trimmed(),
  )
  expect reloaded(schedule).extended([50, 60]).closed_count == 5
}

test "the time is forgotten once the periods reach it" {
  reached = plain().closed_through(45).extended([each(45, 50)])
  expect not json.encode(reached).contains("closed_ahead")
  expect plain().closed_through(45).extended([50]).trimmed().extended([45]).closed_count == 4
}

test "a time inside an open period isn't remembered, even if trimming removes that period" {
  cancelled = plain().cancelled_from(15)
  closed_first = cancelled.closed_through(25).trimmed().extended([25])
  expect closed_first.shares() == [100, 50, 0] and closed_first.closed_count == 2

  trimmed_first = cancelled.trimmed().closed_through(25).extended([25])
  expect trimmed_first.shares() == [100, 50, 0] and trimmed_first.closed_count == 3
}

test "the format is fixed for the time, and an earlier save remembers none" {
  expect json.encode(Schedule.new(even(30, 0, 2), [0, 2]).closed_through(3)) == closed_ahead_save
  expect json.decode<Schedule>(closed_ahead_save).extended([3, 4]).closed_count == 2

  earlier = closed_ahead_save.replace(`,"closed_ahead":3`, "")
  expect json.decode<Schedule>(earlier).extended([3, 4]).closed_count == 1
}

test "a time that no close could have left is refused" {
  (good, bad) =
    each((`"closed_ahead":3`, `"closed_ahead":2`), (`"closed_count":1`, `"closed_count":0`))
  expect json.decode<Schedule>(closed_ahead_save.replace(good, bad)) fails json.Error { .. }
}
