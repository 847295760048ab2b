import json
import prorate { Schedule, Span, Stretch, Terms, Weight }
import time { Date }

pub fn date(text: Str) -> Date { Date.read(text) else panic("that isn't a date") }

pub fn span(start: Int, end: Int) -> Span { Span { start, end } }

pub fn holds(within: Span, time: Int) -> Bool { within.start <= time < within.end }

// Returns terms that spread an amount evenly from `start` to `end`.
pub fn even(amount: Int, start: Int, end: Int) -> Terms { Terms { amount, span: span(start, end) } }

pub fn stretch(start: Int, end: Int, weight: Weight) -> Stretch {
  Stretch { span: span(start, end), weight }
}

// Returns four periods of 10 units and 100 each.
pub fn plain() -> Schedule { Schedule.new(even(400, 0, 40), [0, 10, 20, 30, 40]) }

pub fn half_closed() -> Schedule { plain().closed_through(20) }

// Returns the plain schedule, changed to 650 from 15 and then to 501 from 25.
pub fn changed() -> Schedule {
  plain().changed_from(15, even(650, 0, 40)).changed_from(25, even(501, 0, 40))
}

// Returns README.md's terms for an amount: January to April, with February paused. Days count from
// the first of January.
pub fn fee(amount: Int) -> Terms { Terms { ..even(amount, 0, 120), pauses: [span(31, 59)] } }

// Returns README.md's schedule, closed through February.
pub fn fee_closed_through_february() -> Schedule {
  Schedule.new(fee(100_000), [0, 31, 59, 90, 120]).closed_through(59)
}

pub fn corrections(schedule: Schedule) -> List<Int> {
  schedule.periods.map(period => period.correction)
}

pub fn change_dates(schedule: Schedule) -> List<Int> {
  schedule.changes().map(change => change.date)
}

pub fn earnings(schedule: Schedule, dates: [Int]) -> List<Int> {
  dates.map(date => schedule.earned_by(date))
}

pub fn reloaded(schedule: Schedule) -> Schedule { json.decode<Schedule>(json.encode(schedule)) }

// Saves a schedule, gives its periods these shares and corrections in the text, and says whether
// it's still read.
pub fn is_read_as(schedule: Schedule, shares: [Int], corrections: [Int]) -> Bool {
  var periods = copy schedule.periods
  for i, edit period in periods {
    period.share = shares[i]
    period.correction = corrections[i]
  }

  text = json.encode(schedule).replace(json.encode(schedule.periods), json.encode(periods))
  json.try_decode<Schedule>(text) is not none
}

// Says whether a save is still read with a unit moved from one period to another, either plainly or
// as a correction.
pub fn is_read_with_move(
  schedule: Schedule,
  from: Int,
  to: Int,
  as_correction: Bool = false,
) -> Bool {
  var shares = schedule.shares(), marked = corrections(schedule)
  shares[from] -= 1
  shares[to] += 1
  if as_correction { marked[to] += 1 }
  is_read_as(schedule, shares, marked)
}
