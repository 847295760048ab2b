// What a schedule has earned by a date.

import prorate { Schedule }
import ./helpers { earnings, even, fee_closed_through_february, half_closed, plain, reloaded }

test "what's earned starts at 0 and ends at the amount" {
  dates = [Int.min_value(), 0, 1, 15, 40, Int.max_value()]
  expect earnings(each(plain(), half_closed()), dates) == [0, 0, 10, 150, 400, 400]
}

test "what's earned is rounded, and stands still in a pause" {
  expect earnings(fee_closed_through_february(), [1, 31, 45, 59, 60])
    == [1_087, 33_696, 33_696, 33_696, 34_783]
}

test "catching up restates what's earned from the start" {
  raised = half_closed().revised(even(600, 0, 40), :catch_up)
  expect earnings(raised, [0, 10, 20, 25, 40]) == [0, 150, 300, 375, 600]
}

test "spreading forward keeps no earlier history, until the next catch-up" {
  spread = half_closed().revised(even(600, 0, 40), :spread_forward)
  schedule = each(copy spread, spread.closed_through(40), reloaded(spread))
  expect earnings(schedule, [20, 25, 99]) == [200, 300, 600]
  expect schedule.earned_by(19) fails :no_history(19, 20)
  expect schedule.earned_by(-5) fails :no_history(-5, 20)
  expect schedule.revised(even(600, 0, 40), :catch_up).earned_by(19) == 285
}

test "no history is lost by spreading from the span's start with nothing given, or by restating" {
  expect plain().revised(even(600, 0, 40), :spread_forward).earned_by(-5) == 0
  expect half_closed().revised(even(400, 0, 40), :spread_forward).earned_by(5) == 50

  late = Schedule.new(even(200, 20, 40), [0, 10, 20, 30, 40]).closed_through(20)
  expect late.revised(even(600, 20, 40), :spread_forward).earned_by(5) == 0
  expect late.revised(even(600, 25, 40), :spread_forward).earned_by(5) fails :no_history(5, 20)
  expect half_closed().revised(even(600, 20, 40), :spread_forward).earned_by(5) fails :no_history(
    5,
    20,
  )
}
