// The steps that a generated history is made of, and how a real schedule takes each.

import json { Json }
import prorate { Method, Schedule, Terms }
import ./helpers { reloaded, span, stretch }
import ./model { weight }
import ./save_texts { as_old_save }

// The world is small, so that spans, pauses and boundaries often meet.
pub type Time = Int where -4 <= it <= 32
pub type Cut = Int where 0 <= it <= 24
pub type Length = Int where 0 <= it <= 8
pub type Small = Int where 0 <= it <= 3
pub type Amount = Int where -1_000_000 <= it <= 1_000_000

pub data Draft {
  amount: Amount,
  start: Length,
  cut_short: Length,
  stretches: [(Time, Length, Small)?; 3],
  pauses: [(Time, Length)?; 3],
  usual_weight: Small,
}

// Moves a revised span's start to before the first period, or its end to near the last boundary,
// wherever extending has put that.
pub type Overrun = Int where -6 <= it <= 2
pub data Reach { before_first: Length? = none, past_last: Overrun? = none }

pub type Step =
  | close(Time)
  | revise(Draft, Reach, Method)
  | restate(Time?, Method)
  | change(Time, Draft, Reach)
  | restate_from(Time, Time?)
  | cancel(Time)
  | divide(Time)
  | extend([Length?; 2])
  | trim
  | save
  | save_in_old_form

// Returns terms whose span is inside 0..20.
pub fn Draft.terms(self) -> Terms {
  Terms {
    amount: @amount,
    span: span(@start, 20 - @cut_short),
    stretches: @stretches.filter_map(s => s).map(((at, n, weight)) => stretch(at, at + n, weight)),
    pauses: @pauses.filter_map(pause => pause).map(((at, n)) => span(at, at + n)),
    usual_weight: (@usual_weight + 1) % 4,
  }
}

pub fn Draft.reaching(self, reach: Reach, last: Int) -> Terms {
  var terms = @terms()
  if reach.before_first is some(length) { terms.span.start = -length }
  if reach.past_last is some(length) { terms.span.end = last + length }
  terms
}

// Returns the ends of periods with these lengths, the first of which starts at `last`.
pub fn ends_after(last: Int, lengths: [Length?]) -> List<Int> {
  var ends = List<Int>()
  for length in lengths.filter_map(length => length) { ends.push((ends.last() else last) + length) }
  ends
}

pub fn boundaries_at(cuts: [Cut]) -> List<Int> {
  var boundaries: List<Int> = [0, 20]
  for cut in cuts { boundaries.push_unique(cut) }
  boundaries.sorted()
}

// Returns the same terms with a stretch for each unit of time, last first, and no pauses. They're
// changed only if the span holds `busier`, which gets more weight.
pub fn restated(terms: Terms, busier: Time?) -> Terms {
  var listed = Terms { amount: terms.amount, span: terms.span, usual_weight: 9 }
  for time in reverse terms.span.start..terms.span.end {
    extra = if busier is some(at) and at == time { 1 } else { 0 }
    listed.stretches.push(stretch(time, time + 1, weight(terms, time, time + 1) + extra))
  }

  listed
}

// A schedule doesn't list the terms from before its changes, but it does save them.
fn in_force(schedule: Schedule, date: Int) -> Terms {
  if schedule.changes().last_where(it => it.date < date) is some(change) { return change.terms }
  json.decode<SavedTerms>(json.encode(schedule)).terms
}

data SavedTerms is Json { terms: Terms }

pub fn after(schedule: Schedule, step: Step) -> Schedule? {
  last = schedule.boundaries[schedule.periods.size]
  match step {
    :close(time) => schedule.closed_through(time)
    :revise(draft, reach, method) => schedule.revised(draft.reaching(reach, last), method)
    :restate(busier, method) => schedule.revised(restated(schedule.terms(), busier), method)
    :change(date, draft, reach) => schedule.changed_from(date, draft.reaching(reach, last))
    :restate_from(date, busier) =>
      schedule.changed_from(date, restated(in_force(schedule, date), busier))
    :cancel(date) => schedule.cancelled_from(date)
    :divide(time) => schedule.divided_at(time)
    :extend(lengths) => schedule.extended(ends_after(last, lengths))
    :trim => schedule.trimmed()
    :save => reloaded(schedule)
    :save_in_old_form => {
      text = json.encode(schedule)
      if text.contains("changes") or text.contains("origin_count") { return none }
      json.decode<Schedule>(as_old_save(text))
    }
  } catch _ {
    return none
  }
}
