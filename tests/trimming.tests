// Trimming the periods after a contract's end.

import json
import prorate { Method, Schedule, Terms, days, month_boundaries }
import ./helpers {
  change_dates, corrections, date, earnings, even, half_closed, is_read_with_move, plain, reloaded,
  span,
}

fn short() -> Schedule { plain().cancelled_from(15).trimmed() }

fn has_nothing_to_trim(schedule: Schedule) -> Bool {
  json.encode(schedule.trimmed()) == json.encode(schedule)
}

test "three years that are cancelled in the third month trim to three whole months" {
  (first, last) = (date("2027-01-01"), date("2029-12-31"))
  march = days(date("2027-03-01"), date("2027-03-31"))
  terms = Terms { amount: 360_000, span: days(first, last) }
  trimmed = Schedule.new(terms, month_boundaries(first, last))
    .closed_through(march.start)
    .cancelled_from(date("2027-03-16").day_number())
    .trimmed()
  expect trimmed.shares() == [10_182, 9_198, 4_927] and trimmed.closed_count == 2
  expect trimmed.periods[2].span == march
}

test "trimming keeps the terms, the changes and what's earned" {
  expect short().shares() == [100, 50] and short().boundaries == [0, 10, 20]
  expect short().terms() == even(150, 0, 15) and change_dates(short()) == [15]
  expect earnings(short(), [12, 99]) == [120, 150]
  expect has_nothing_to_trim(short())
}

test "the period in which the span ends stays, and so does the first" {
  expect plain().cancelled_from(20).trimmed().shares() == [100, 100]
  expect plain().cancelled_from(21).trimmed().shares() == [100, 100, 10]

  never_started = plain().cancelled_from(0).trimmed()
  expect never_started.shares() == [0] and never_started.boundaries == [0, 10]
}

test "periods before the span stay, and so do paused ones within it" {
  expect has_nothing_to_trim(plain())

  paused = Schedule.new(Terms { ..even(300, 10, 40), pauses: [span(30, 40)] }, plain().boundaries)
  expect paused.shares() == [0, 150, 150, 0] and has_nothing_to_trim(paused)
  expect Schedule.new(even(0, 30, 30), plain().boundaries).trimmed().shares() == [0, 0, 0]
}

test "the span may come from making the schedule, a revision or a change" {
  expect Schedule.new(even(400, 0, 20), plain().boundaries).trimmed().shares() == [200, 200]

  spread = plain().closed_through(10).revised(even(400, 0, 25), :spread_forward)
  expect spread.trimmed().shares() == [100, 200, 100]
  expect spread.trimmed().earned_by(9) fails :no_history(9, 10)
  expect plain().changed_from(10, even(400, 0, 25)).trimmed().shares() == [100, 200, 100]
}

test "a span past the new last period is refused until the schedule is extended" {
  expect short().changed_from(15, even(400, 0, 40)) fails :span_not_covered
  expect short().revised(even(400, 0, 21), each(Method.all)) fails :span_not_covered

  extended = short().extended([30, 40])
  expect extended.shares() == [100, 50, 0, 0]

  reinstated = extended.changed_from(15, even(400, 0, 40))
  expect reinstated.shares() == [100, 100, 100, 100] and reinstated.changes().is_empty()
}

test "so is a cancellation that goes back to such a span" {
  late = Schedule.new(even(400, 30, 40), plain().boundaries)
  brought_forward = late.changed_from(5, even(100, 0, 10)).trimmed()
  expect brought_forward.cancelled_from(3) fails :span_not_covered
  expect brought_forward.extended([30]).cancelled_from(3).terms() == even(0, 30, 30)
}

test "a trimmed schedule can be divided, cancelled, changed and saved" {
  expect short().divided_at(13).shares() == [100, 30, 20]
  expect short().cancelled_from(12).shares() == [100, 20]
  expect short().changed_from(17, even(180, 0, 20)).shares() == [100, 80]

  read_back = reloaded(short())
  expect read_back.terms() == short().terms() and read_back.changes() == short().changes()
  expect read_back.periods == short().periods
}

test "trimming isn't a revision, so reading still checks the periods that had closed" {
  trimmed = plain().cancelled_from(15).closed_through(20).trimmed()
  expect reloaded(trimmed).periods == trimmed.periods
  expect not is_read_with_move(trimmed, from: 0, to: 1)
}

test "a closed period stays, even after the span" {
  trimmed = plain().cancelled_from(15).closed_through(30).trimmed()
  expect trimmed.shares() == [100, 50, 0] and trimmed.closed_until() == 30
  expect trimmed.cancelled_from(12) fails :all_closed
  expect trimmed.extended([35]).cancelled_from(12).shares() == [100, 50, 0, -30]
}

test "a period that holds a correction stays, even after the span" {
  trimmed = half_closed().cancelled_from(15).trimmed()
  expect trimmed.shares() == [100, 100, -50] and corrections(trimmed) == [0, 0, -50]
  expect has_nothing_to_trim(trimmed)
  expect half_closed().revised(even(400, 0, 5), :catch_up).trimmed().shares() == [100, 100, 200]
}

test "a period in which something was earned stays, even after the span" {
  expect plain().changed_from(25, even(250, 0, 5)).trimmed().shares() == [100, 100, 50]

  paused = Schedule.new(Terms { ..even(300, 0, 40), pauses: [span(10, 20)] }, plain().boundaries)
  expect paused.changed_from(25, even(150, 0, 5)).trimmed().shares() == [100, 0, 50]
}

// Without it, an extension to 25 would get a share.
test "that period stays even if all that it earned was taken back" {
  schedule = plain().changed_from(25, even(200, 0, 30)).changed_from(30, even(200, 0, 20))
  expect schedule.trimmed().shares() == [100, 100, 0]
  expect schedule.trimmed().divided_at(25).shares() == [100, 100, 50, -50]
}

test "a change's date keeps no period in which nothing was earned" {
  paused = Schedule.new(Terms { ..even(150, 0, 40), pauses: [span(15, 40)] }, plain().boundaries)
  trimmed = reloaded(paused.changed_from(35, even(150, 0, 15)).trimmed())
  expect trimmed.shares() == [100, 50] and change_dates(trimmed) == [35]
}
