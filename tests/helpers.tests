import json
import prorate { Period, Schedule, Span, Stretch, Terms, Weight }

pub fn span(start: Int, end: Int) -> Span { Span { start, end } }

// Returns terms that spread an amount evenly from `start` to `end`.
pub fn even(amount: Int, start: Int, end: Int) -> Terms { Terms { amount, span: span(start, end) } }

pub fn stretch(start: Int, end: Int, weight: Weight) -> Stretch {
  Stretch { span: span(start, end), weight }
}

// Returns four periods of 10 units and 100 each.
pub fn plain() -> Schedule { Schedule.new(even(400, 0, 40), [0, 10, 20, 30, 40]) }

pub fn half_closed() -> Schedule { plain().closed_through(20) }

// Returns the plain schedule, changed to 650 from 15 and then to 501 from 25.
pub fn changed() -> Schedule {
  plain().changed_from(15, even(650, 0, 40)).changed_from(25, even(501, 0, 40))
}

// Returns README.md's terms for an amount: January to April, with February paused. Days count from
// the first of January.
pub fn fee(amount: Int) -> Terms { Terms { ..even(amount, 0, 120), pauses: [span(31, 59)] } }

// Returns README.md's schedule, closed through February.
pub fn fee_closed_through_february() -> Schedule {
  Schedule.new(fee(100_000), [0, 31, 59, 90, 120]).closed_through(59)
}

pub fn corrections(schedule: Schedule) -> List<Int> {
  schedule.periods.map(period => period.correction)
}

pub fn change_dates(schedule: Schedule) -> List<Int> {
  schedule.changes().map(change => change.date)
}

pub fn earnings(schedule: Schedule, dates: [Int]) -> List<Int> {
  dates.map(date => schedule.earned_by(date))
}

pub fn reloaded(schedule: Schedule) -> Schedule { json.decode<Schedule>(json.encode(schedule)) }

// Returns a save as it was written before it had the field `settled`.
pub fn as_old_save(text: Str) -> Text { text.cut_text(`,"settled"`).0 + `}` }

// Saves a schedule, puts other periods in the text, and says whether it's still read.
pub fn is_read_with(schedule: Schedule, periods: List<Period>) -> Bool {
  text = json.encode(schedule).replace(json.encode(schedule.periods), json.encode(periods))
  json.try_decode<Schedule>(text) is not none
}
