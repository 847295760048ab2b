// A slow model of a schedule, which weighs each unit of time by itself and calls none of the
// package's code. histories.tests compares the two.

import prorate { Change, Method, Period, Span, Terms }
import ./helpers { holds, span }

fn holds_time_from(within: Span, date: Int) -> Bool {
  for time in within.start..within.end {
    if time >= date { return true }
  }

  false
}

fn is_cancellation(change: Change) -> Bool { not holds_time_from(change.terms.span, change.date) }

pub fn weight(terms: Terms, from: Int, to: Int) -> Int {
  var total = 0
  for time in from..to {
    if not holds(terms.span, time) or terms.pauses.any(pause => holds(pause, time)) { continue }
    total += terms.stretches.first_where(it => holds(it.span, time))?.weight else terms.usual_weight
  }

  total
}

fn has_overlap(terms: Terms) -> Bool {
  for time in -4..40 {
    if terms.stretches.count(it => holds(it.span, time)) > 1 { return true }
  }

  false
}

fn are_unchanged(before: Terms, after: Terms) -> Bool {
  for time in before.span.start..before.span.end {
    if weight(before, time, time + 1) != weight(after, time, time + 1) { return false }
  }

  before.amount == after.amount and before.span == after.span
}

const long_ago = -9  // This is before any span starts.

pub const after_every_date = 33

// Whatever wasn't given out before `since` is spread by `terms` over the time after it, until the
// first change. Reading has to notice damage to any period from the position `checked_from` on.
// `revised_from` is what that was at the last revision, before any change moved it.
// `closed_ahead` is the latest time that it was closed through and that its periods haven't
// reached.
pub data Model {
  terms: Terms,
  changes: List<Change> = [],
  boundaries: List<Int>,
  closed: List<Period> = [],
  since: Int = long_ago,
  checked_from: Int = 0,
  revised_from: Int = 0,
  closed_ahead: Int? = none,
}

fn spread(terms: Terms, since: Int, given: Int, time: Int) -> Int {
  rest = terms.amount - given
  whole = weight(terms, since, terms.span.end)
  if whole == 0 { return given }
  given + rest.sign() * ((2 * rest.abs() * weight(terms, since, time) + whole) / (2 * whole))
}

pub fn Model.due_by(self, time: Int) -> Int {
  if @changes.last_where(change => change.date < time) is some(change) {
    return spread(change.terms, change.date, @due_by(change.date), time)
  }

  given = @closed.filter(period => period.span.end <= @since).sum(period => period.share)
  spread(@terms, @since, given, time)
}

pub fn Model.has_all_history(self) -> Bool {
  @since == long_ago or (@since == @terms.span.start and @due_by(@since) == 0)
}

pub fn Model.earned_by(self, date: Int) -> Int? {
  if date >= @since or @has_all_history() { @due_by(date) } else { none }
}

pub fn Model.in_force(self, date: Int) -> Terms {
  change = @changes.last_where(it => it.date < date) else return @terms
  change.terms
}

fn Model.is_cancelled_before(self, date: Int) -> Bool {
  @changes.last_where(it => it.date < date) is some(change) and is_cancellation(change)
}

pub fn Model.current(self) -> Terms { @in_force(after_every_date) }

fn Model.relisted(self, terms: Terms) -> Model {
  latest = @changes.last() else return Model { ..self, terms }
  Model { ..self, changes: @changes[..@changes.size - 1] + [Change { date: latest.date, terms }] }
}

pub fn Model.periods(self) -> List<Period> {
  var periods = copy @closed
  for i in @closed.size..@boundaries.size - 1 {
    (start, end) = (@boundaries[i], @boundaries[i + 1])
    correction = @due_by(start) - periods.sum(period => period.share)
    share = @due_by(end) - @due_by(start) + correction
    periods.push(Period { span: span(start, end), share, correction })
  }

  periods
}

pub fn Model.last(self) -> Int { @boundaries[@boundaries.size - 1] }

// A model is refused if its weights are ambiguous, its span runs backward, or the amount or the
// span has nowhere to go.
pub fn Model.is_possible(self) -> Bool {
  terms = @current()
  not has_overlap(terms)
    and terms.span.start <= terms.span.end <= @last()
    and @due_by(max(@last(), after_every_date)) == terms.amount
    and @periods().sum(period => period.share) == terms.amount
}

pub fn Model.closed_through(self, time: Int) -> Model {
  latest = max(time, @closed_ahead else @boundaries[@closed.size])
  Model {
    ..self,
    closed: @periods().filter(period => period.span.end <= latest),
    closed_ahead: if latest > @last() { latest } else { none },
  }
}

pub fn Model.extended(self, ends: [Int]) -> Model {
  longer = Model { ..self, boundaries: @boundaries + ends }
  if @closed_ahead is some(time) { longer.closed_through(time) } else { longer }
}

pub fn Model.revised(self, terms: Terms, method: Method) -> Model? {
  has_correction = @periods()[@closed.size..].any(period => period.correction != 0)
  if method == :spread_forward and are_unchanged(@current(), terms) {
    if not has_correction { return @relisted(terms) }
    if @changes.any(change => change.date > @boundaries[@closed.size]) { return none }
  }

  since = if method == :catch_up { long_ago } else { @boundaries[@closed.size] }
  Model {
    ..self,
    terms,
    changes: [],
    since,
    checked_from: @closed.size,
    revised_from: @closed.size,
  }
}

pub fn Model.changed(self, date: Int, terms: Terms) -> Model? {
  _ = try @earned_by(date)
  later_cancellations = @changes.filter(change => change.date > date and is_cancellation(change))
  if later_cancellations.any(it => holds_time_from(terms.span, it.date)) { return none }

  earlier = @changes.filter(change => change.date < date)
  if not are_unchanged(@in_force(date), terms) {
    if is_cancellation(Change { date, terms }) and @is_cancelled_before(date) { return none }
    return Model { ..self, changes: earlier + [Change { date, terms }], checked_from: @closed.size }
  }

  checked_from = if earlier == @changes { @checked_from } else { @closed.size }
  Model { ..self, changes: earlier, checked_from }.relisted(terms)
}

pub fn Model.cancelled(self, date: Int) -> Model? {
  if @is_cancelled_before(date) { return none }
  var terms = @in_force(date)
  terms.amount = try @earned_by(date)
  if date < terms.span.end { terms.span.end = date }
  if date < terms.span.start { terms.span.end = terms.span.start }
  @changed(date, terms)
}

// Takes one period at a time off the end, until the last one has a reason to stay.
pub fn Model.trimmed(self) -> Model {
  var boundaries = copy @boundaries
  for i, period in reverse @periods() {
    Span { start, end } = period.span
    totals = List.filled_by(end - start + 1, elapsed => @due_by(start + elapsed))
    if i == 0 or start < @current().span.end { break }
    if i < @closed.size or period.correction != 0 or totals.min() != totals.max() { break }
    _ = boundaries.pop()
  }

  Model { ..self, boundaries }
}
