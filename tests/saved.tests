import json
import prorate { Method, Schedule, Terms }
import ./helpers { even, half_closed, reloaded, span, stretch }

// Callers have this in their databases, so later versions have to go on reading it.
const saved = `{"terms":{"amount":30,"span":{"start":0,"end":2},"stretches":[],"pauses":[],`
  + `"usual_weight":100},"origin":{"time":0,"total":0},"periods":[`
  + `{"span":{"start":0,"end":1},"share":10,"correction":0},`
  + `{"span":{"start":1,"end":2},"share":20,"correction":5}],"closed_count":1}`

test "the format is fixed" {
  schedule = Schedule.new(even(20, 0, 2), [0, 1, 2]).closed_through(1)
  revised = schedule.revised(even(30, 0, 2), :catch_up)
  expect json.encode(revised) == saved
  expect json.decode<Schedule>(saved).periods == revised.periods
}

test "a schedule that's read back carries on as the original would" {
  terms = Terms { ..even(777, 3, 38), stretches: [stretch(25, 33, 250)], pauses: [span(34, 36)] }
  schedule = half_closed().revised(terms, each(Method.all)).closed_through(each(20, 30, 40))
  read_back = reloaded(schedule)
  expect read_back.terms() == terms and read_back.closed_count == schedule.closed_count
  expect read_back.extended([50]).periods == schedule.extended([50]).periods
  if schedule.closed_count < 4 {
    expect read_back.divided_at(32).periods == schedule.divided_at(32).periods
  }
}

test "a damaged schedule is refused" {
  (good, bad) = each(
    (`"amount":30`, `"amount":31`),
    (`"share":10`, `"share":11`),
    (`"share":20`, `"share":21`),
    (`"correction":5`, `"correction":0`),
    (`"start":1`, `"start":0`),
    (`"total":0`, `"total":8`),
    (`"usual_weight":100`, `"usual_weight":-1`),
    (`"closed_count":1`, `"closed_count":0`),
    (`"closed_count":1`, `"closed_count":3`),
  )
  expect json.decode<Schedule>(saved.replace(good, bad)) fails json.Error { .. }
}

test "closed shares that overflow are refused" {
  huge = saved
    .replace(`"share":10`, `"share":9223372036854775807`)
    .replace(`"closed_count":1`, `"closed_count":2`)
  expect json.decode<Schedule>(huge) fails json.Error { .. }
}
