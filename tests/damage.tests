// Edits to a saved schedule's closed periods that leave it adding up.

import json
import prorate { Schedule, Terms }
import ./helpers {
  corrections, even, fee, fee_closed_through_february, half_closed, is_read_as, reloaded, span,
}
import ./save_texts { old_open_correction_save }

test "every period of a schedule that was never revised has to follow its terms" {
  closed = fee_closed_through_february()
  schedule = each(closed, closed.revised(fee(100_000), :spread_forward), reloaded(closed))
  expect is_read_as(schedule, [33_696, 0, 33_695, 32_609], [0, 0, 0, 0])
  expect not is_read_as(schedule, [28_696, 5_000, 33_695, 32_609], [0, 0, 0, 0])
  expect not is_read_as(schedule, [3_369, 0, 64_022, 32_609], [0, 0, 30_327, 0])
}

test "a period that closed after catching up has to keep its correction" {
  schedule = fee_closed_through_february().revised(fee(130_000), :catch_up).closed_through(90)
  expect reloaded(schedule).periods == schedule.periods
  expect not is_read_as(schedule, [33_696, 0, 53_913, 42_391], [0, 0, 0, 0])
}

test "a correction can't be resized to hide a change to an earlier period" {
  caught_up = fee_closed_through_february().revised(fee(130_000), :catch_up)
  schedule = caught_up.closed_through(each(59, 90, 120))
  expect not is_read_as(schedule, [33_000, 0, 54_609, 42_391], [0, 0, 10_804, 0])
}

test "the parts of a divided period and added periods are checked once they close" {
  caught_up = half_closed().revised(even(600, 0, 40), :catch_up)
  schedule = caught_up.divided_at(24).extended([50]).closed_through(50)
  expect is_read_as(schedule, [100, 100, 160, 90, 150, 0], [0, 0, 100, 0, 0, 0])
  expect not is_read_as(schedule, [100, 100, 161, 89, 150, 0], [0, 0, 100, 0, 0, 0])
  expect not is_read_as(schedule, [100, 100, 60, 190, 150, 0], [0, 0, 0, 100, 0, 0])
  expect not is_read_as(schedule, [100, 100, 160, 90, 149, 1], [0, 0, 100, 0, 0, 0])
}

test "a period that closed before its time was paused still reads back" {
  paused = Terms { ..fee(100_000), pauses: [span(0, 31), span(31, 59)] }
  schedule = reloaded(fee_closed_through_february().revised(paused, :catch_up))
  expect schedule.shares() == [33_696, 0, 17_124, 49_180]
  expect corrections(schedule) == [0, 0, -33_696, 0]
}

test "an old save is checked from the periods that were open when it was read" {
  expect json.decode<Schedule>(old_open_correction_save).shares() == [100, 300, 200]

  schedule = json.decode<Schedule>(old_open_correction_save).closed_through(20)
  expect reloaded(schedule).periods == schedule.periods
  expect not is_read_as(schedule, [100, 300, 200], [0, 0, 0])
}
