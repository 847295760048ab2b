// Runs generated histories against a slow model, which weighs each unit of time by itself and calls
// none of the package's code.

import json { Json }
import prorate { Change, Method, Period, Schedule, Span, Terms }
import ./helpers { corrections, is_read_as, is_read_with_move, reloaded, span, stretch }
import ./save_texts { as_old_save }

// The world is small, so that spans, pauses and boundaries often meet.
type Time = Int where -4 <= it <= 32
type Cut = Int where 0 <= it <= 24
type Length = Int where 0 <= it <= 8
type Small = Int where 0 <= it <= 3
type Amount = Int where -1_000_000 <= it <= 1_000_000

data Draft {
  amount: Amount,
  start: Length,
  cut_short: Length,
  stretches: [(Time, Length, Small)?; 3],
  pauses: [(Time, Length)?; 3],
  usual_weight: Small,
}

// Moves a revised span's start to before the first period, or its end to near the last boundary,
// wherever extending has put that.
type Overrun = Int where -6 <= it <= 2
data Reach { before_first: Length? = none, past_last: Overrun? = none }

type Step =
  | close(Time)
  | revise(Draft, Reach, Method)
  | restate(Time?, Method)
  | change(Time, Draft, Reach)
  | restate_from(Time, Time?)
  | cancel(Time)
  | divide(Time)
  | extend([Length?; 2])
  | trim
  | save
  | save_in_old_form

// Returns terms whose span is inside 0..20.
fn Draft.terms(self) -> Terms {
  Terms {
    amount: @amount,
    span: span(@start, 20 - @cut_short),
    stretches: @stretches.filter_map(s => s).map(((at, n, weight)) => stretch(at, at + n, weight)),
    pauses: @pauses.filter_map(pause => pause).map(((at, n)) => span(at, at + n)),
    usual_weight: (@usual_weight + 1) % 4,
  }
}

fn Draft.reaching(self, reach: Reach, last: Int) -> Terms {
  var terms = @terms()
  if reach.before_first is some(length) { terms.span.start = -length }
  if reach.past_last is some(length) { terms.span.end = last + length }
  terms
}

// Returns the ends of periods with these lengths, the first of which starts at `last`.
fn ends_after(last: Int, lengths: [Length?]) -> List<Int> {
  var ends = List<Int>()
  for length in lengths.filter_map(length => length) { ends.push((ends.last() else last) + length) }
  ends
}

fn boundaries_at(cuts: [Cut]) -> List<Int> {
  var boundaries: List<Int> = [0, 20]
  for cut in cuts { boundaries.push_unique(cut) }
  boundaries.sorted()
}

fn holds(within: Span, time: Int) -> Bool { within.start <= time < within.end }

fn holds_time_from(within: Span, date: Int) -> Bool {
  for time in within.start..within.end {
    if time >= date { return true }
  }

  false
}

fn is_cancellation(change: Change) -> Bool { not holds_time_from(change.terms.span, change.date) }

fn weight(terms: Terms, from: Int, to: Int) -> Int {
  var total = 0
  for time in from..to {
    if not holds(terms.span, time) or terms.pauses.any(pause => holds(pause, time)) { continue }
    total += terms.stretches.first_where(it => holds(it.span, time))?.weight else terms.usual_weight
  }

  total
}

fn has_overlap(terms: Terms) -> Bool {
  for time in -4..40 {
    if terms.stretches.count(it => holds(it.span, time)) > 1 { return true }
  }

  false
}

// Returns the same terms with a stretch for each unit of time, last first, and no pauses. They're
// changed only if the span holds `busier`, which gets more weight.
fn restated(terms: Terms, busier: Time?) -> Terms {
  var listed = Terms { amount: terms.amount, span: terms.span, usual_weight: 9 }
  for time in reverse terms.span.start..terms.span.end {
    extra = if busier is some(at) and at == time { 1 } else { 0 }
    listed.stretches.push(stretch(time, time + 1, weight(terms, time, time + 1) + extra))
  }

  listed
}

fn are_unchanged(before: Terms, after: Terms) -> Bool {
  for time in before.span.start..before.span.end {
    if weight(before, time, time + 1) != weight(after, time, time + 1) { return false }
  }

  before.amount == after.amount and before.span == after.span
}

const long_ago = -9  // This is before any span starts.

const after_every_date = 33

// Whatever wasn't given out before `since` is spread by `terms` over the time after it, until the
// first change. Reading has to notice damage to any period from the position `checked_from` on.
// `revised_from` is what that was at the last revision, before any change moved it.
// `closed_ahead` is the latest time that it was closed through and that its periods haven't
// reached.
data Model {
  terms: Terms,
  changes: List<Change> = [],
  boundaries: List<Int>,
  closed: List<Period> = [],
  since: Int = long_ago,
  checked_from: Int = 0,
  revised_from: Int = 0,
  closed_ahead: Int? = none,
}

fn spread(terms: Terms, since: Int, given: Int, time: Int) -> Int {
  rest = terms.amount - given
  whole = weight(terms, since, terms.span.end)
  if whole == 0 { return given }
  given + rest.sign() * ((2 * rest.abs() * weight(terms, since, time) + whole) / (2 * whole))
}

fn Model.due_by(self, time: Int) -> Int {
  if @changes.last_where(change => change.date < time) is some(change) {
    return spread(change.terms, change.date, @due_by(change.date), time)
  }

  given = @closed.filter(period => period.span.end <= @since).sum(period => period.share)
  spread(@terms, @since, given, time)
}

fn Model.has_all_history(self) -> Bool {
  @since == long_ago or (@since == @terms.span.start and @due_by(@since) == 0)
}

fn Model.earned_by(self, date: Int) -> Int? {
  if date >= @since or @has_all_history() { @due_by(date) } else { none }
}

fn Model.in_force(self, date: Int) -> Terms {
  change = @changes.last_where(it => it.date < date) else return @terms
  change.terms
}

fn Model.is_cancelled_before(self, date: Int) -> Bool {
  @changes.last_where(it => it.date < date) is some(change) and is_cancellation(change)
}

fn Model.current(self) -> Terms { @in_force(after_every_date) }

fn Model.relisted(self, terms: Terms) -> Model {
  latest = @changes.last() else return Model { ..self, terms }
  Model { ..self, changes: @changes[..@changes.size - 1] + [Change { date: latest.date, terms }] }
}

fn Model.periods(self) -> List<Period> {
  var periods = copy @closed
  for i in @closed.size..@boundaries.size - 1 {
    (start, end) = (@boundaries[i], @boundaries[i + 1])
    correction = @due_by(start) - periods.sum(period => period.share)
    share = @due_by(end) - @due_by(start) + correction
    periods.push(Period { span: span(start, end), share, correction })
  }

  periods
}

fn Model.last(self) -> Int { @boundaries[@boundaries.size - 1] }

// A model is refused if its weights are ambiguous, its span runs backward, or the amount or the
// span has nowhere to go.
fn Model.is_possible(self) -> Bool {
  terms = @current()
  not has_overlap(terms)
    and terms.span.start <= terms.span.end <= @last()
    and @due_by(max(@last(), after_every_date)) == terms.amount
    and @periods().sum(period => period.share) == terms.amount
}

fn Model.closed_through(self, time: Int) -> Model {
  latest = max(time, @closed_ahead else @boundaries[@closed.size])
  Model {
    ..self,
    closed: @periods().filter(period => period.span.end <= latest),
    closed_ahead: if latest > @last() { latest } else { none },
  }
}

fn Model.extended(self, ends: [Int]) -> Model {
  longer = Model { ..self, boundaries: @boundaries + ends }
  if @closed_ahead is some(time) { longer.closed_through(time) } else { longer }
}

fn Model.revised(self, terms: Terms, method: Method) -> Model? {
  has_correction = @periods()[@closed.size..].any(period => period.correction != 0)
  if method == :spread_forward and are_unchanged(@current(), terms) {
    if not has_correction { return @relisted(terms) }
    if @changes.any(change => change.date > @boundaries[@closed.size]) { return none }
  }

  since = if method == :catch_up { long_ago } else { @boundaries[@closed.size] }
  Model {
    ..self,
    terms,
    changes: [],
    since,
    checked_from: @closed.size,
    revised_from: @closed.size,
  }
}

fn Model.changed(self, date: Int, terms: Terms) -> Model? {
  _ = try @earned_by(date)
  later_cancellations = @changes.filter(change => change.date > date and is_cancellation(change))
  if later_cancellations.any(it => holds_time_from(terms.span, it.date)) { return none }

  earlier = @changes.filter(change => change.date < date)
  if not are_unchanged(@in_force(date), terms) {
    if is_cancellation(Change { date, terms }) and @is_cancelled_before(date) { return none }
    return Model { ..self, changes: earlier + [Change { date, terms }], checked_from: @closed.size }
  }

  checked_from = if earlier == @changes { @checked_from } else { @closed.size }
  Model { ..self, changes: earlier, checked_from }.relisted(terms)
}

fn Model.cancelled(self, date: Int) -> Model? {
  if @is_cancelled_before(date) { return none }
  var terms = @in_force(date)
  terms.amount = try @earned_by(date)
  if date < terms.span.end { terms.span.end = date }
  if date < terms.span.start { terms.span.end = terms.span.start }
  @changed(date, terms)
}

// Takes one period at a time off the end, until the last one has a reason to stay.
fn Model.trimmed(self) -> Model {
  var boundaries = copy @boundaries
  for i, period in reverse @periods() {
    Span { start, end } = period.span
    totals = List.filled_by(end - start + 1, elapsed => @due_by(start + elapsed))
    if i == 0 or start < @current().span.end { break }
    if i < @closed.size or period.correction != 0 or totals.min() != totals.max() { break }
    _ = boundaries.pop()
  }

  Model { ..self, boundaries }
}

fn Model.after(self, step: Step) -> Model? {
  open_from = @boundaries[@closed.size]
  last = @last()
  next = match step {
    :close(time) => @closed_through(time)
    :revise(draft, reach, method) => try @revised(draft.reaching(reach, last), method)
    :restate(busier, method) => try @revised(restated(@current(), busier), method)
    :change(date, draft, reach) => try @changed(date, draft.reaching(reach, last))
    :restate_from(date, busier) => try @changed(date, restated(@in_force(date), busier))
    :cancel(date) => try @cancelled(date)
    :divide(time) if @boundaries.has(time) => self
    :divide(time) if time < open_from or time > last => return none
    :divide(time) => Model { ..self, boundaries: (@boundaries + [Int(time)]).sorted() }
    :extend(lengths) if lengths.any(length => length == 0) => return none
    :extend(lengths) => @extended(ends_after(last, lengths))
    :trim => @trimmed()
    :save => self

    // The old form had no changes or remembered time, and shows only a spreading forward that
    // didn't start from nothing.
    :save_in_old_form if @changes.size > 0 or @revised_from < @checked_from => return none
    :save_in_old_form if @has_all_history() => {
      Model { ..self, checked_from: @closed.size, revised_from: @closed.size, closed_ahead: none }
    }
    :save_in_old_form => Model { ..self, closed_ahead: none }
  }

  if next.is_possible() { next } else { none }
}

fn earned(schedule: Schedule, date: Int) -> Int? {
  schedule.earned_by(date) catch _ { return none }
}

// A schedule doesn't list the terms from before its changes, but it does save them.
fn in_force(schedule: Schedule, date: Int) -> Terms {
  if schedule.changes().last_where(it => it.date < date) is some(change) { return change.terms }
  json.decode<SavedTerms>(json.encode(schedule)).terms
}

data SavedTerms is Json { terms: Terms }

fn after(schedule: Schedule, step: Step) -> Schedule? {
  last = schedule.boundaries[schedule.periods.size]
  match step {
    :close(time) => schedule.closed_through(time)
    :revise(draft, reach, method) => schedule.revised(draft.reaching(reach, last), method)
    :restate(busier, method) => schedule.revised(restated(schedule.terms(), busier), method)
    :change(date, draft, reach) => schedule.changed_from(date, draft.reaching(reach, last))
    :restate_from(date, busier) =>
      schedule.changed_from(date, restated(in_force(schedule, date), busier))
    :cancel(date) => schedule.cancelled_from(date)
    :divide(time) => schedule.divided_at(time)
    :extend(lengths) => schedule.extended(ends_after(last, lengths))
    :trim => schedule.trimmed()
    :save => reloaded(schedule)
    :save_in_old_form => {
      text = json.encode(schedule)
      if text.contains("changes") or text.contains("origin_count") { return none }
      json.decode<Schedule>(as_old_save(text))
    }
  } catch _ {
    return none
  }
}

// Damages each period in ways that keep the sum. That may go unnoticed only if it's all in periods
// that had closed by the last revision, and doesn't cross the point that spreading started from.
fn try_damage(schedule: Schedule, model: Model) {
  for i in 0..schedule.periods.size {
    var marked = corrections(schedule)
    marked[i] += 1
    expect is_read_as(schedule, schedule.shares(), marked) == (i < model.checked_from)
    if i == 0 { continue }

    // A unit comes from the period before, either plainly or as a correction.
    is_at_origin = model.boundaries[i] == model.since and not model.has_all_history()
    for as_correction in [false, true] {
      expect is_read_with_move(schedule, from: i - 1, to: i, as_correction: as_correction)
        == (i < model.checked_from and not is_at_origin)
    }
  }
}

// Takes a step in both, and returns them if it was accepted.
fn after_both(schedule: Schedule, model: Model, step: Step) -> (Schedule, Model)? {
  next = after(schedule, step)
  next_model = model.after(step)
  expect (next is none) == (next_model is none)

  (actual, expected) = (try next, try next_model)
  expect actual.periods == expected.periods() and actual.closed_periods() == expected.closed
  expect actual.terms() == expected.current() and actual.boundaries == expected.boundaries
  expect actual.changes() == expected.changes
  if step is :save | :save_in_old_form { try_damage(actual, expected) }
  (actual, expected)
}

test "every history agrees with the model" (draft: Draft, cuts: [Cut], steps: [Step]) {
  var model = Model { terms: draft.terms(), boundaries: boundaries_at(cuts) }
  var schedule = Schedule.new(model.terms, model.boundaries) catch _ {
    expect not model.is_possible()
    return
  }

  expect model.is_possible() and schedule.periods == model.periods()
  for step in steps {
    (schedule, model) = after_both(schedule, model, step) else continue
    for date in -5..=after_every_date { expect earned(schedule, date) == model.earned_by(date) }
  }
}

// Tries every series of `count` steps, and passes over those that follow a refusal.
fn explore(schedule: Schedule, model: Model, steps: [Step], count: Int) {
  if count == 0 { return }
  for step in steps {
    (next, next_model) = after_both(schedule, model, step) else continue
    explore(next, next_model, steps, count - 1)
  }
}

fn uneven_draft() -> Draft {
  Draft {
    amount: 1_001,
    start: 2,
    cut_short: 1,
    stretches: [(-2, 6, 3), (18, 5, 2), none],
    pauses: [(7, 6), none, none],
    usual_weight: 0,
  }
}

// Generated steps seldom line up, as in extending, revising into the new period, closing and
// saving.
test "every short history of chosen steps agrees with the model" {
  draft = uneven_draft()
  var steps: List<Step> = [:close(7), :close(20), :divide(15), :extend([4, none]), :save]
  steps.extend([:restate(none, :spread_forward), :save_in_old_form])
  for method in Method.all {
    steps.push(:revise(Draft { ..draft, amount: 77 }, Reach { before_first: 3 }, method))
    steps.push(:revise(Draft { ..draft, amount: -503 }, Reach { past_last: -1 }, method))
    steps.push(:revise(draft, Reach { past_last: 1 }, method))
  }

  model = Model { terms: draft.terms(), boundaries: boundaries_at([7, 13]) }
  explore(Schedule.new(model.terms, model.boundaries), model, steps, 4)
}

test "every short history of changes agrees with the model" {
  draft = uneven_draft()
  unpaused = Draft { ..draft, amount: -503, pauses: [none; 3] }
  var steps: List<Step> = [:close(13), :close(20), :divide(15), :extend([4, none]), :save]
  steps.extend([:change(9, unpaused, Reach {}), :change(15, draft, Reach { past_last: -1 })])
  steps.extend([:restate_from(9, none), :cancel(5), :cancel(15), :restate(none, :spread_forward)])

  model = Model { terms: draft.terms(), boundaries: boundaries_at([7, 13]) }.after(:close(7))
    else panic("closing is never refused")
  schedule = Schedule.new(model.terms, model.boundaries).closed_through(7)
  first: Step = each(:save, :revise(Draft { ..draft, amount: 77 }, Reach {}, :spread_forward))
  (start, start_model) = after_both(schedule, model, first) else panic("the first step was refused")
  explore(start, start_model, steps, 4)
}

test "every short history with trimming agrees with the model" {
  draft = uneven_draft()
  var steps: List<Step> = [:trim, :close(7), :close(16), :divide(15), :extend([4, 8]), :save]
  steps.extend([:cancel(1), :cancel(5), :cancel(14), :restate_from(5, none)])
  for method in Method.all { steps.push(:revise(draft, Reach { past_last: -4 }, method)) }

  // This ends the span at 12, with all that was earned by 15.
  model = Model { terms: draft.terms(), boundaries: boundaries_at([7, 13, 16]) }
  steps.push(:change(15, Draft { ..draft, amount: model.due_by(15), cut_short: 8 }, Reach {}))
  explore(Schedule.new(model.terms, model.boundaries), model, steps, 4)
}

test "every short history of cancellations agrees with the model" {
  draft = uneven_draft()
  model = Model { terms: draft.terms(), boundaries: boundaries_at([7, 13]) }
  var steps: List<Step> = [:close(7), :cancel(1), :cancel(5), :cancel(14), :cancel(16), :save]
  steps.extend([:change(3, draft, Reach {}), :change(15, draft, Reach {}), :restate_from(15, none)])

  // After a cancellation from 5, these are cancellations that `changed_from` makes.
  for cut_short in [6, 8] {
    steps.push(:change(14, Draft { ..draft, amount: model.due_by(5), cut_short }, Reach {}))
  }

  explore(Schedule.new(model.terms, model.boundaries), model, steps, 4)
}

test "every short history of closing past the last period agrees with the model" {
  draft = uneven_draft()
  var steps: List<Step> = [:close(22), :close(28), :extend([4, none]), :extend([2, 8]), :trim]
  steps.extend([:divide(27), :cancel(19), :restate_from(5, 3), :save, :save_in_old_form])
  for method in Method.all { steps.push(:revise(draft, Reach { past_last: 0 }, method)) }

  model = Model { terms: draft.terms(), boundaries: boundaries_at([7, 13]) }
  explore(Schedule.new(model.terms, model.boundaries), model, steps, 4)
}

test "a period that was divided from the start changes no other, in any history" (
  draft: Draft,
  cuts: [Cut],
  extra_cut: Cut,
  steps: [Step],
) {
  var whole = Schedule.new(draft.terms(), boundaries_at(cuts + [24])) catch _ { return }
  var divided = Schedule.new(draft.terms(), boundaries_at(cuts + [24, extra_cut]))
  for step in steps {
    whole = after(whole, step) else continue

    // Both have to close at the same time, or a revision would find different books.
    divided = if step is :close(time) {
      divided.closed_through(
        if whole.closed_count < whole.periods.size { whole.closed_until() } else { time }
      )
    } else if step is :trim {
      // It may lose the second part of the last period, and later steps need both to end together.
      trimmed = divided.trimmed()
      trimmed.extended(whole.boundaries.filter(time => not trimmed.boundaries.has(time)))
    } else {
      after(divided, step) else panic("the divided schedule refused a step")
    }

    for period in whole.periods {
      parts = divided.periods.filter(part => holds(period.span, part.span.start))
      expect parts.sum(part => part.share) == period.share
      expect parts.sum(part => part.correction) == period.correction
    }
  }
}

// The model can't count this high, so this looks only for a panic, a wrong total or a bad save.
test "numbers of any size add up or are refused" (
  first: Terms,
  second: Terms,
  cuts: [Int],
  time: Int,
  method: Method,
) {
  var boundaries = (cuts + [Int.min_value(), Int.max_value()]).sorted()
  boundaries.dedup()
  schedule = Schedule.new(first, boundaries) catch _ { return }
  expect schedule.periods.sum(period => i128(period.share)) == first.amount

  revised = schedule.closed_through(time).revised(second, method) catch _ { return }
  expect revised.periods.sum(period => i128(period.share)) == second.amount
  expect reloaded(revised).periods == revised.periods and reloaded(revised).terms() == second
}

test "changes of any size add up or are refused, and leave what was earned" (
  first: Terms,
  changes: [(Int, Terms?)],
  cuts: [Int],
  time: Int,
) {
  var boundaries = (cuts + [Int.min_value(), Int.max_value()]).sorted()
  boundaries.dedup()
  var schedule = Schedule.new(first, boundaries).closed_through(time) catch _ { return }
  for (date, given) in changes {
    next = (if given is some(terms) {
      schedule.changed_from(date, terms)
    } else {
      schedule.cancelled_from(date)
    }) catch _ {
      continue
    }

    expect next.periods.sum(period => i128(period.share)) == next.terms().amount
    for earlier in [date, min(date, time)] {
      expect next.earned_by(earlier) == schedule.earned_by(earlier)
    }

    expect reloaded(next).periods == next.periods and reloaded(next).changes() == next.changes()

    trimmed = reloaded(next.trimmed())
    expect trimmed.extended(next.boundaries[trimmed.boundaries.size..]).periods == next.periods
    schedule = next
  }
}
