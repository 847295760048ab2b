// Saving a schedule that has had dated changes.

import json
import prorate { Schedule, Terms }
import ./helpers { changed, corrections, even, is_read_with_move, plain, reloaded, span }
import ./save_texts { as_old_save, full_save_ending, twice_changed_save, with_changes }

test "a save keeps the changes, and checks the periods that have closed since" {
  closed = changed().closed_through(30)
  read_back = reloaded(closed)
  expect read_back.changes() == changed().changes() and read_back.earned_by(27) == 370
  expect read_back.periods == closed.periods and read_back.terms() == closed.terms()
  expect not is_read_with_move(closed, from: 1, to: 0)
}

test "adding or dropping a change counts as a revision, and restating the terms doesn't" {
  closed = changed().closed_through(20)
  expect not is_read_with_move(closed.changed_from(26, even(501, 0, 40)), from: 0, to: 1)

  schedule = closed.changed_from(each(5, 25, 30), even(each(400, 650), 0, 40)).closed_through(40)
  expect reloaded(schedule).periods == schedule.periods
  expect is_read_with_move(schedule, from: 0, to: 1)

  from = each(1, 2)
  expect not is_read_with_move(schedule, from, to: from + 1)
}

// This spread forward from 10, and was closed through 30.
fn spread() -> Schedule {
  plain().closed_through(10).revised(even(700, 0, 40), :spread_forward).closed_through(30)
}

test "the format is fixed for changes" {
  schedule = spread().changed_from(15, even(450, 0, 39)).changed_from(27, even(450, 0, 35))
  expect json.encode(schedule) == twice_changed_save
  expect json.encode(json.decode<Schedule>(twice_changed_save)) == twice_changed_save
  expect json.decode<Schedule>(twice_changed_save).earned_by(9) fails :no_history(9, 10)
}

test "a damaged change is refused" {
  (good, bad) = each(
    (`"amount":700`, `"amount":750`),
    (`"time":15`, `"time":16`),
    (`"total":325`, `"total":326`),
    (`"end":39`, `"end":38`),
    (`"end":39`, `"end":-1`),
    (`"origin_count":1`, `"origin_count":2`),
    (`"origin_count":1`, `"origin_count":4`),
    (`,"origin_count":1`, ""),
    (`"changes"`, `"lost"`),
  )
  expect json.decode<Schedule>(twice_changed_save.replace(good, bad)) fails json.Error { .. }
}

// In each of these the totals agree, and the periods are right.
test "changes that no calls could have left are refused" {
  text = json.encode(spread())
  terms = even(700, 0, 40)
  scaled = Terms { ..terms, usual_weight: 7 }
  overlong = Terms { ..even(700, 0, 45), pauses: [span(40, 45)] }
  expect json.decode<Schedule>(with_changes(text, [(scaled, 15, 200), (terms, 25, 400)])).periods
    == spread().periods

  damaged = each(
    with_changes(text, [(terms, 15, 200)]),                     // The terms are unchanged.
    with_changes(text, [(scaled, 15, 200), (terms, 15, 200)]),  // Two have the same date.
    with_changes(text, [(scaled, 25, 400), (terms, 30, 500), (scaled, 27, 500)]),
    with_changes(text, [(even(700, 10, 40), 9, 100)]),  // It's before the origin.
    with_changes(text, [(overlong, 15, 200)]),          // The current span isn't covered.

    // Something is earned after the last period, and then taken back.
    with_changes(text, [
      (even(800, 0, 45), 40, 700),
      (even(700, 0, 50), 45, 800),
      (terms, 50, 700),
    ]),
    with_changes(as_old_save(text), [(scaled, 15, 200)]),
  )
  expect json.decode<Schedule>(damaged) fails json.Error { .. }
}

test "a replaced span may run past the last period, since trimming leaves it so" {
  (longer, terms) = (even(800, 0, 45), even(700, 0, 40))
  text = with_changes(json.encode(spread()), [(longer, 15, 200), (terms, 20, 300)])
  expect json.decode<Schedule>(text).periods == spread().periods

  extended = plain().closed_through(10).revised(terms, :spread_forward).extended([45])
  trimmed = extended.changed_from(15, longer).changed_from(20, terms).trimmed()
  expect json.encode(trimmed.closed_through(30)) == text
}

test "an earlier save may list one cancellation straight after another" {
  cancellations = [(even(200, 0, 20), 20, 200), (even(200, 0, 25), 25, 200)]
  text = json.encode(plain().cancelled_from(20)).cut_text(`,"changes"`).0 + `}`
  schedule = json.decode<Schedule>(with_changes(text, cancellations))
  expect schedule.shares() == [100, 100, 0, 0] and schedule.changes().size == 2
  expect schedule.cancelled_from(30) fails :already_cancelled(25)
}

test "a change that's withdrawn after spreading forward still reads back" {
  mistaken = plain()
    .closed_through(10)
    .revised(even(700, 0, 40), :spread_forward)
    .changed_from(15, even(950, 0, 40))
  schedule = mistaken.closed_through(30).changed_from(15, even(700, 0, 40))
  expect schedule.shares() == [100, 250, 300, 50] and schedule.changes().is_empty()
  expect reloaded(schedule).periods == schedule.periods
  expect reloaded(schedule).earned_by(9) fails :no_history(9, 10)
}

test "a save keeps both counts, a cancellation and a remembered time together" {
  schedule = plain()
    .closed_through(10)
    .revised(even(700, 0, 40), :spread_forward)
    .closed_through(20)
    .cancelled_from(25)
    .closed_through(55)
  expect schedule.shares() == [100, 200, 100, 0]
  expect json.encode(schedule).ends_with(full_save_ending)

  extended = reloaded(schedule).extended([50, 60])
  expect extended.closed_count == 5

  reinstated = extended.changed_from(25, even(900, 0, 60))
  expect reinstated.shares() == [100, 200, 100, 0, 0, 500]
  expect corrections(reinstated) == [0, 0, 0, 0, 0, 357]
}
