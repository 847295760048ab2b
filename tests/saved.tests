import json
import prorate { Method, Schedule, Terms }
import ./helpers { even, half_closed, plain, reloaded, span, stretch }
import ./save_texts { as_old_save, old_caught_up_save, old_weighted_save, with_settled, written }

test "the format is fixed" {
  schedule = Schedule.new(even(20, 0, 2), [0, 1, 2]).closed_through(1)
  revised = schedule.revised(even(30, 0, 2), :catch_up)
  current = with_settled(old_caught_up_save, 1, 10)
  expect json.encode(revised) == current
  expect json.decode<Schedule>(each(old_caught_up_save, current[..])).periods == revised.periods
}

test "the format is fixed for stretches, pauses and a half that's rounded" {
  terms = Terms {
    ..even(5, -1, 5),
    stretches: [stretch(3, 9, 7)],
    pauses: [span(2, 4)],
    usual_weight: 7,
  }

  first_closed = Schedule.new(even(50, 0, 5), [0, 1, 3, 5]).closed_through(1)
  schedule = first_closed.revised(terms, :spread_forward).closed_through(3)
  current = with_settled(old_weighted_save, 1, 10)
  expect json.encode(schedule) == current

  read_back = json.decode<Schedule>(each(old_weighted_save, current[..]))
  expect read_back.terms() == terms and read_back.periods == schedule.periods
}

test "a schedule that's read back carries on as the original would" {
  terms = Terms { ..even(777, 3, 38), stretches: [stretch(25, 33, 250)], pauses: [span(34, 36)] }
  schedule = half_closed().revised(terms, each(Method.all)).closed_through(each(20, 30, 40))
  read_back = reloaded(schedule)
  expect read_back.terms() == terms and read_back.closed_count == schedule.closed_count
  expect read_back.extended([50]).periods == schedule.extended([50]).periods
  if schedule.closed_count < 4 {
    expect read_back.divided_at(32).periods == schedule.divided_at(32).periods
  }
}

test "fields that could have been left out are read, and left out when it's saved again" {
  text = json.encode(half_closed().revised(even(600, 0, 40), :catch_up))
  padded = text.trim_suffix(`}}`) + `,"origin_count":2},"changes":[],"closed_ahead":null}`
  expect json.encode(json.decode<Schedule>(padded)) == text
}

test "a damaged schedule is refused" {
  (good, bad) = each(
    (`"amount":30`, `"amount":31`),
    (`"share":10`, `"share":11`),
    (`"share":20`, `"share":21`),
    (`"correction":5`, `"correction":0`),
    (`"start":1`, `"start":0`),
    (`"total":0`, `"total":8`),
    (`"usual_weight":100`, `"usual_weight":-1`),
    (`"closed_count":1`, `"closed_count":0`),
    (`"closed_count":1`, `"closed_count":3`),
  )
  expect json.decode<Schedule>(old_caught_up_save.replace(good, bad)) fails json.Error { .. }

  current = with_settled(old_caught_up_save, 1, 10)
  expect json.decode<Schedule>(current.replace(good, bad)) fails json.Error { .. }
}

test "a damaged record of the settled periods is refused" {
  (count, total) = each((1, 11), (0, 0), (0, 10), (2, 30), (3, 30), (-1, 0))
  text = with_settled(old_caught_up_save, count, total)
  expect json.decode<Schedule>(text) fails json.Error { .. }

  // These periods are closed and hold that much, but the origin is before the second.
  expect json.decode<Schedule>(with_settled(old_weighted_save, 2, 7)) fails json.Error { .. }
}

test "closed shares that overflow are refused" {
  huge = old_caught_up_save
    .replace(`"share":10`, `"share":9223372036854775807`)
    .replace(`"closed_count":1`, `"closed_count":2`)
  expect json.decode<Schedule>(huge) fails json.Error { .. }
}

test "the format is fixed after spreading forward, and after closing more" {
  count = each(2, 3, 4)
  spread = half_closed().revised(even(600, 0, 40), :spread_forward).closed_through(10 * count)
  text = written(600, (20, 200), [100, 100, 200, 200], count)
  expect json.encode(spread) == with_settled(text, 2, 200)
  expect json.encode(json.decode<Schedule>(text)) == json.encode(spread)
}

// Each of these adds up, and has the open periods that its origin gives.
test "an origin that no revision could have left is refused" {
  text = each(
    written(400, (30, 300), [300, 0, 0, 100], 0, correction: 300),  // It's in the open periods.
    written(400, (30, 200), [100, 100, 0, 200], 2),  // So is this, with no correction to show it.
    written(400, (15, 150), [100, 100, 100, 100], 2),  // It isn't at a boundary.
    written(400, (-10, 0), [100, 100, 100, 100], 0),  // It's before the first one.
    written(400, (0, 40), [130, 90, 90, 90], 0, correction: 40),  // Nothing had been given by then.
    written(400, (10, 160), [100, 140, 80, 80], 2),  // Only 100 had been given by then.
    written(400, (10, 100), [100, 90, 110, 100], 2, correction: 10),  // Spreading never corrects.
  )
  expect json.decode<Schedule>(text) fails json.Error { .. }
}

test "a schedule with no periods, or with too few for its span, is refused" {
  text = each(written(0, (0, 0), [], 0), written(400, (0, 0), [100, 100, 200], 2))
  expect json.decode<Schedule>(text) fails json.Error { .. }
}

// Each of these adds up, and its open period is right.
test "a period that closed after spreading forward has to hold what that gave it" {
  paused = Terms { ..even(701, 0, 40), pauses: [span(20, 30)] }
  first_closed = plain().closed_through(10)
  text = json.encode(first_closed.revised(paused, :spread_forward).closed_through(30))
  expect json.decode<Schedule>(text).shares() == [100, 301, 0, 300]

  // An old save shows by its origin which periods those are.
  form = each(copy text, as_old_save(text))
  damaged = each(
    form.replace(`"share":301`, `"share":1`).replace(`"share":0`, `"share":300`),  // Into a pause.
    form.replace(`"share":0,"correction":0`, `"share":0,"correction":77`),
    form.replace(`"share":301,"correction":0`, `"share":301,"correction":1`),
  )
  expect json.decode<Schedule>(damaged) fails json.Error { .. }
}

// The closed total is right, but a caller who added up the shares in order would overflow.
test "closed shares that overflow on the way to their total are refused" {
  (high, low) = (Int.max_value(), Int.min_value())
  text = each(
    written(400, (0, 0), [high, 1, 299 - high, 100], 3),
    written(-400, (0, 0), [low, -1, -299 - low, -100], 3),
    written(400, (30, 300), [high, 1, 299 - high, 100], 3),
  )
  expect json.decode<Schedule>(text) fails json.Error { .. }
}

test "a running total can reach either end of an Int, and still read back" {
  limit = each(Int.min_value(), Int.max_value())
  first_closed = Schedule.new(even(limit, 0, 10), [0, 10, 20, 30, 40]).closed_through(10)
  schedule = first_closed.revised(even(0, 0, 40), :spread_forward).closed_through(40)
  expect reloaded(schedule).periods == schedule.periods and reloaded(schedule).shares().sum() == 0
}
