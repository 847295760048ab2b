// Runs generated histories against a slow model, which weighs each unit of time by itself and calls
// none of the package's code.

import prorate { Method, Period, Schedule, Span, Terms }
import ./helpers { span, stretch }

// The world is small, so that spans, pauses and boundaries often meet.
type Time = Int where 0 <= it <= 24
type Length = Int where 0 <= it <= 8
type Small = Int where 0 <= it <= 3
type Amount = Int where -1_000_000 <= it <= 1_000_000

data Draft {
  amount: Amount,
  start: Length,
  cut_short: Length,
  stretches: [(Time, Length, Small)?; 3],
  pauses: [(Time, Length)?; 3],
  usual_weight: Small,
}

type Step = close(Time) | revise(Draft, Method) | divide(Time) | extend(Length)

// Returns terms whose span is inside 0..20.
fn Draft.terms(self) -> Terms {
  Terms {
    amount: @amount,
    span: span(@start, 20 - @cut_short),
    stretches: @stretches.filter_map(s => s).map(((at, n, weight)) => stretch(at, at + n, weight)),
    pauses: @pauses.filter_map(pause => pause).map(((at, n)) => span(at, at + n)),
    usual_weight: (@usual_weight + 1) % 4,
  }
}

fn boundaries_at(cuts: [Time]) -> List<Int> {
  var boundaries: List<Int> = [0, 20]
  for cut in cuts { boundaries.push_unique(cut) }
  boundaries.sorted()
}

fn holds(within: Span, time: Int) -> Bool { within.start <= time < within.end }

fn weight(terms: Terms, from: Int, to: Int) -> Int {
  var total = 0
  for time in from..to {
    if not holds(terms.span, time) or terms.pauses.any(pause => holds(pause, time)) { continue }
    total += terms.stretches.first_where(it => holds(it.span, time))?.weight else terms.usual_weight
  }

  total
}

fn has_overlap(terms: Terms) -> Bool {
  for time in 0..40 {
    if terms.stretches.count(it => holds(it.span, time)) > 1 { return true }
  }

  false
}

// Whatever wasn't given out before `since` is spread over the time after it.
data Model { terms: Terms, boundaries: List<Int>, closed: List<Period> = [], since: Int = 0 }

fn Model.due_by(self, time: Int) -> Int {
  given = @closed.filter(period => period.span.end <= @since).sum(period => period.share)
  rest = @terms.amount - given
  whole = weight(@terms, @since, 20)
  if whole == 0 { return given }
  given + rest.sign() * ((2 * rest.abs() * weight(@terms, @since, time) + whole) / (2 * whole))
}

fn Model.periods(self) -> List<Period> {
  var periods = copy @closed
  for i in @closed.size..@boundaries.size - 1 {
    (start, end) = (@boundaries[i], @boundaries[i + 1])
    correction = @due_by(start) - periods.sum(period => period.share)
    share = @due_by(end) - @due_by(start) + correction
    periods.push(Period { span: span(start, end), share, correction })
  }

  periods
}

// A model is refused if its weights are ambiguous, or the amount has nowhere to go.
fn Model.is_possible(self) -> Bool {
  not has_overlap(@terms)
    and @due_by(20) == @terms.amount
    and @periods().sum(period => period.share) == @terms.amount
}

fn Model.after(self, step: Step) -> Model? {
  open_from = @boundaries[@closed.size]
  last = @boundaries[@boundaries.size - 1]
  next = match step {
    :close(time) => {
      Model { ..self, closed: @periods().filter(it => it.span.end <= max(time, open_from)) }
    }
    :revise(draft, :catch_up) => Model { ..self, terms: draft.terms(), since: 0 }
    :revise(draft, :spread_forward) => Model { ..self, terms: draft.terms(), since: open_from }
    :divide(time) if @boundaries.has(time) => self
    :divide(time) if time < open_from or time > last => return none
    :divide(time) => Model { ..self, boundaries: (@boundaries + [Int(time)]).sorted() }
    :extend(0) => return none
    :extend(length) => Model { ..self, boundaries: @boundaries + [last + length] }
  }

  if next.is_possible() { next } else { none }
}

fn after(schedule: Schedule, step: Step) -> Schedule? {
  last = schedule.boundaries[schedule.periods.size]
  match step {
    :close(time) => schedule.closed_through(time)
    :revise(draft, method) => schedule.revised(draft.terms(), method)
    :divide(time) => schedule.divided_at(time)
    :extend(length) => schedule.extended([last + length])
  } catch _ {
    return none
  }
}

test "every history agrees with the model" (draft: Draft, cuts: [Time], steps: [Step]) {
  var model = Model { terms: draft.terms(), boundaries: boundaries_at(cuts) }
  var schedule = Schedule.new(model.terms, model.boundaries) catch _ {
    expect not model.is_possible()
    return
  }

  expect model.is_possible() and schedule.periods == model.periods()
  for step in steps {
    next = after(schedule, step)
    next_model = model.after(step)
    expect (next is none) == (next_model is none)
    schedule = next else continue
    model = next_model else continue
    expect schedule.periods == model.periods() and schedule.closed_periods() == model.closed
    expect schedule.terms() == model.terms
  }
}

test "a period that was divided from the start changes no other, in any history" (
  draft: Draft,
  cuts: [Time],
  extra_cut: Time,
  steps: [Step],
) {
  var whole = Schedule.new(draft.terms(), boundaries_at(cuts + [24])) catch _ { return }
  var divided = Schedule.new(draft.terms(), boundaries_at(cuts + [24, extra_cut]))
  for step in steps {
    whole = after(whole, step) else continue

    // Both have to close at the same time, or a revision would find different books.
    divided = if step is :close(_) {
      divided.closed_through(whole.closed_until())
    } else {
      after(divided, step) else panic("the divided schedule refused a step")
    }

    for period in whole.periods {
      parts = divided.periods.filter(part => holds(period.span, part.span.start))
      expect parts.sum(part => part.share) == period.share
      expect parts.sum(part => part.correction) == period.correction
    }
  }
}

// The model can't count this high, so this looks only for a panic or a wrong total.
test "numbers of any size add up or are refused" (
  first: Terms,
  second: Terms,
  cuts: [Int],
  time: Int,
  method: Method,
) {
  var boundaries = (cuts + [Int.min_value(), Int.max_value()]).sorted()
  boundaries.dedup()
  schedule = Schedule.new(first, boundaries) catch _ { return }
  expect schedule.periods.sum(period => i128(period.share)) == first.amount

  revised = schedule.closed_through(time).revised(second, method) catch _ { return }
  expect revised.periods.sum(period => i128(period.share)) == second.amount
}
