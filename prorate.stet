// Spreads a whole amount, such as a fee in cents, over periods of any lengths. It rounds the
// running total at each boundary and takes the differences, so the shares always add up to the
// amount.

pub module

must not panic
must terminate

part calendar, fitting, laws, saved

import json { Json }
import time { Date }
import ./curve { Curve }
import ./plan {
  Origin, Plan, all_is_due_by_the_end, can_spread, due, due_moves_one_way, due_stays_in_range,
  equivalent_terms_are_due_alike,
}
import ./terms { steady_weight_multiplies, weight_is_at_most_the_whole }

pub type Span = terms.Span
pub type Weight = terms.Weight
pub type Stretch = terms.Stretch
pub type Terms = terms.Terms
pub type Problem = terms.Problem

// `share` is all that the period receives. `correction` is the part of it that makes up for closed
// periods, after a revision that caught up.
pub data Period is Json { span: Span, share: Int, correction: Int = 0 }

// How a revision makes up for closed periods that the new terms would have given other shares.
// - `catch_up` corrects them at once, in the first open period, even if that one is paused.
// - `spread_forward` divides what's left of the amount by the weight that's left in the span.
pub type Method = catch_up | spread_forward

// The first `closed_count` periods are closed, and the rest are open. The first `settled_count` had
// already closed at the last revision, so the plan can't vouch for them.
pub type Schedule {
  plan: Plan,
  pub readonly boundaries: List<Int>,
  pub readonly periods: List<Period>,
  pub readonly closed_count: Size,
  settled_count: Size,
}
  claim @settled_count <= @closed_count <= @periods.size and @periods.size == @boundaries.size - 1
  claim are_rising(@boundaries) and are_between(@periods, @boundaries)
  claim @plan.curve.terms.span.end <= @boundaries[@periods.size]

  // Adding up the shares in order never overflows, in `closed_total` or in a caller's code.
  claim totals_fit(@periods)

  // The periods add up to the current amount.
  claim @periods.sum(period => period.share) == @plan.curve.terms.amount

  // Every period after the settled ones, closed or open, holds what the plan gave it.
  claim are_planned(@plan, @boundaries, @periods, @settled_count)

  // The plan starts where a revision could have started it, even in a schedule that was read back.
  claim is_anchored(@plan, @boundaries, @periods[..@settled_count])

// Says that the running total at the end of each period from `first` on is the plan's, and that
// only the first of them can have a correction. Apart from that, a period's share depends only on
// the plan and its own span.
spec fn are_planned(plan: Plan, boundaries: [Int], periods: [Period], first: Int) -> Bool {
  0 <= first <= periods.size < boundaries.size and every i in first..periods.size {
    periods[..i + 1].sum(period => period.share) == plan.due_at(boundaries[i + 1])
      and follows(plan, periods[i])
      and (i == first or periods[i].correction == 0)
  }
}

// Says that the plan spreads the whole amount over the whole span, or else that it spreads forward
// from the running total at the end of the settled periods.
spec fn is_anchored(plan: Plan, boundaries: [Int], settled: [Period]) -> Bool {
  if plan.origin == (Origin { time: plan.curve.terms.span.start, total: 0 }) { return true }
  settled.size < boundaries.size
    and plan.origin.time == boundaries[settled.size]
    and plan.origin.total == settled.sum(period => period.share)
}

// Says that a call of `revised` has nothing to do: the terms are unchanged, and there's no
// correction to spread.
spec fn Schedule.is_restated_by(self, terms: Terms, method: Method) -> Bool {
  method == :spread_forward
    and terms.is_equivalent_to(@plan.curve.terms)
    and every i in @closed_count..@periods.size { @periods[i].correction == 0 }
}

spec fn origin_for(schedule: Schedule, terms: Terms, method: Method) -> Origin {
  match method {
    :catch_up => Origin { time: terms.span.start, total: 0 }
    :spread_forward => Origin { time: schedule.closed_until(), total: schedule.closed_total() }
  }
}

// Says that the correction and each open share would fit in an Int. `open` has the boundaries of
// the open periods, and `given` is what the closed ones hold.
spec fn shares_fit(terms: Terms, origin: Origin, open: [Int], given: Int) -> Bool {
  open.size > 0 and fits(due(terms, origin, open[0]) - given) and every i in 1..open.size {
    fits(due(terms, origin, open[i]) - if i == 1 { given } else { due(terms, origin, open[i - 1]) })
  }
}

spec fn fits(number: Int) -> Bool { Int.min_value() <= number <= Int.max_value() }

spec fn totals_fit(periods: [Period]) -> Bool {
  every count in 0..=periods.size { fits(periods[..count].sum(period => period.share)) }
}

spec fn are_rising(boundaries: [Int]) -> Bool {
  boundaries.size >= 2 and every i in 1..boundaries.size { boundaries[i - 1] < boundaries[i] }
}

spec fn are_between(periods: [Period], boundaries: [Int]) -> Bool {
  periods.size < boundaries.size and every i in 0..periods.size {
    periods[i].span.start == boundaries[i] and periods[i].span.end == boundaries[i + 1]
  }
}

spec fn follows(plan: Plan, period: Period) -> Bool {
  period.share - period.correction == plan.due_at(period.span.end) - plan.due_at(period.span.start)
}

// Spreads an amount over the periods between `boundaries`, which have to rise and cover its span.
pub fn Schedule.new(take terms: Terms, boundaries: [Int]) -> Schedule fails Problem {
  claim if succeeds {
    result.terms() == terms and result.boundaries == boundaries and result.closed_count == 0
  }

  claim if succeeds {
    result.plan.origin == (Origin { time: terms.span.start, total: 0 })
      and result.settled_count == 0
  }

  // Nothing is refused without one of these reasons.
  claim succeeds
    == (terms.is_well_formed()
      and are_rising(boundaries)
      and boundaries[0] <= terms.span.start
      and terms.span.end <= boundaries[boundaries.size - 1]
      and (terms.amount == 0 or terms.weight_before(terms.span.end) > 0))

  schedule = lay_out(Plan.whole(Curve.new(terms)), boundaries, [], 0)
  if schedule.terms().span.start < boundaries[0] { fail :span_not_covered }
  schedule
}

// Returns the schedule with every period closed that has ended by `time`. It never reopens one.
pub fn Schedule.closed_through(take self, time: Int) -> Schedule {
  claim identical(result, Schedule { ..self, closed_count: result.closed_count })
  claim every i in 0..@periods.size {
    (i < result.closed_count) == (i < @closed_count or @periods[i].span.end <= time)
  }

  var count = @closed_count
  while count < @periods.size and @periods[count].span.end <= time { count += 1 }

  // The new closed total is one of the plan's running totals, so it fits in an Int.
  proof if count > @closed_count {
    due_moves_one_way(@plan, @boundaries[count], @boundaries[count])
  }

  Schedule { ..self, closed_count: count }
}

// Returns a schedule for new terms, with the same closed periods. Spreading forward changes no
// period if the amount, the span and the weights are unchanged, and no open period has a
// correction.
pub fn Schedule.revised(self, take terms: Terms, method: Method) -> Schedule fails Problem {
  claim if succeeds {
    result.closed_periods() == @closed_periods() and result.terms() == terms
  }

  claim if succeeds { result.boundaries == @boundaries }

  spec is_restated = @is_restated_by(old terms, method)
  claim if succeeds {
    result.plan.origin == if is_restated { @plan.origin } else { origin_for(self, terms, method) }
  }

  claim if succeeds and not is_restated { result.settled_count == @closed_count }
  claim if succeeds and is_restated { identical(result, Schedule { ..self, plan: result.plan }) }

  // Nothing is refused without one of these reasons.
  claim if is_restated { succeeds == terms.is_well_formed() }
  claim if not is_restated {
    succeeds
      == (terms.is_well_formed()
        and can_spread(terms, origin_for(self, terms, method))
        and terms.span.end <= @boundaries[@periods.size]
        and (@closed_count < @periods.size or terms.amount == @closed_total())
        and shares_fit(
          terms,
          origin_for(self, terms, method),
          @boundaries[@closed_count..],
          @closed_total(),
        ))
  }

  curve = Curve.new(terms)

  // A new origin would round what's left afresh, and that moves shares.
  if method == :spread_forward
      and not @has_open_correction()
      and curve.is_equivalent_to(@plan.curve) {
    return Schedule { ..copy self, plan: @plan.restated(curve) }
  }

  plan = match method {
    :catch_up => Plan.whole(curve)
    :spread_forward => Plan.from(Origin { time: @closed_until(), total: @closed_total() }, curve)
  }

  lay_out(plan, @boundaries, @closed_periods(), @closed_count)
}

// Returns the schedule with an open period divided in two at `time`. The first part keeps any
// correction. If `time` is already a boundary, there's nothing to divide and nothing changes.
pub fn Schedule.divided_at(self, time: Int) -> Schedule fails Problem {
  claim if succeeds {
    result.closed_periods() == @closed_periods() and result.terms() == @terms()
  }

  // Any time in an open period is accepted, however large the shares are.
  claim succeeds
    == (@boundaries.has(time) or @boundaries[@closed_count] < time < @boundaries[@periods.size])

  claim if succeeds {
    identical(result.plan, @plan) and result.settled_count == @settled_count
  }

  claim if succeeds and @boundaries.has(time) { identical(result, self) }
  claim if succeeds and not @boundaries.has(time) {
    any i in @closed_count + 1..@boundaries.size {
      @boundaries[i - 1] < time < @boundaries[i]
        and result.boundaries == @boundaries[..i] + [time] + @boundaries[i..]
    }
  }

  index = @boundaries.partition_point(boundary => boundary < time)
  if @boundaries.get(index) == time { return self }

  // The boundaries rise, so that was the only one that could be at `time`.
  prove not @boundaries.has(time) by {
    prove every i in index..@boundaries.size { @boundaries[i] > time } by {
      // Each one is at least the one at `index`, which is past `time`.
      boundaries_keep_order(@boundaries, index, i)
    }
  }

  if index <= @closed_count or index == @boundaries.size { fail :not_in_open_period(time) }

  var boundaries = copy @boundaries
  boundaries.insert(index, time)
  proof divided_shares_fit(self, index, time, boundaries)
  lay_out(copy @plan, boundaries, @closed_periods(), @settled_count)
}

// Returns the schedule with more periods after its last, which end at `ends`. They get nothing
// until a revision lengthens the span or needs an open period for its correction.
pub fn Schedule.extended(self, ends: [Int]) -> Schedule fails Problem {
  claim if succeeds {
    result.closed_periods() == @closed_periods() and result.terms() == @terms()
  }

  claim if succeeds { result.boundaries == @boundaries + ends }
  claim if succeeds {
    identical(result.plan, @plan) and result.settled_count == @settled_count
  }

  claim succeeds == are_rising(@boundaries + ends)

  proof extended_shares_fit(self, ends)
  lay_out(copy @plan, @boundaries + ends, @closed_periods(), @settled_count)
}

pub fn Schedule.terms(self) -> read Terms { @plan.curve.terms }

// Returns the rounded running total that a boundary at `date` would have, before any correction. It
// refuses a date before the point that the schedule last spread forward from.
pub fn Schedule.earned_by(self, date: Int) -> Int fails Problem {
  claim succeeds == (@plan.is_whole() or date >= @plan.origin.time)
  claim if succeeds { result == @plan.due_at(date) }

  if not @plan.reaches(date) { fail :no_history(date, @plan.origin.time) }
  @plan.due_by(date)
}

// Returns what each period receives, in order.
pub fn Schedule.shares(self) -> List<Int> {
  claim result.size == @periods.size
    and every i in 0..result.size { result[i] == @periods[i].share }
  claim result.sum() == @terms().amount

  @periods.map(period => period.share)
}

pub fn Schedule.closed_periods(self) -> [Period] {
  claim result.size == @closed_count and every i in 0..@closed_count { result[i] == @periods[i] }

  @periods[..@closed_count]
}

// Returns the time at which the closed periods end, and the open ones start.
pub fn Schedule.closed_until(self) -> Int {
  claim if @closed_count > 0 { result == @periods[@closed_count - 1].span.end }
  claim if @closed_count < @periods.size { result == @periods[@closed_count].span.start }

  @boundaries[@closed_count]
}

// Returns what the closed periods have received.
pub fn Schedule.closed_total(self) -> Int {
  claim result == @running_total(@closed_count)

  total_of(@closed_periods())
}

fn Schedule.has_open_correction(self) -> Bool {
  @closed_count < @periods.size and @periods[@closed_count].correction != 0
}

// Every share is worked out here. It keeps the closed periods, and gives each open one what it
// takes to bring the running total up to the plan's.
fn lay_out(take plan: Plan, boundaries: [Int], closed: [Period], settled_count: Size) -> Schedule
    fails Problem {
  proved require totals_fit(closed)
  proved require are_between(closed, boundaries) or closed.size == 0
  proved require settled_count <= closed.size
  proved require closed.size == 0 or are_planned(plan, boundaries, closed, settled_count)
  proved require is_anchored(plan, boundaries, closed[..settled_count])
  spec given = closed.sum(period => period.share)
  claim succeeds
    == (are_rising(boundaries)
      and plan.curve.terms.span.end <= boundaries[boundaries.size - 1]
      and (closed.size < boundaries.size - 1 or given == plan.curve.terms.amount)
      and shares_fit(plan.curve.terms, plan.origin, boundaries[closed.size..], given))

  claim if succeeds {
    identical(result.plan, plan)
      and result.boundaries == boundaries
      and result.settled_count == settled_count
  }

  claim if succeeds {
    result.closed_count == closed.size and result.closed_periods() == closed
  }

  check_boundaries(boundaries)
  if plan.curve.terms.span.end > boundaries[boundaries.size - 1] { fail :span_not_covered }

  var periods = copy closed, total = total_of(closed)
  if closed.size == boundaries.size - 1 and total != plan.curve.terms.amount { fail :all_closed }

  var correction = difference(plan.due_by(boundaries[closed.size]), total)
  for i in closed.size..boundaries.size - 1 {
    invariant periods.size == i
      and periods[..closed.size] == closed
      and are_between(periods, boundaries)
    invariant are_planned(plan, boundaries, periods, settled_count)

    // The total falls short of the plan by just the correction that hasn't been placed yet.
    invariant total == periods.sum(period => period.share)
    invariant total + correction == plan.due_at(boundaries[i])
    invariant total == if i == closed.size { given } else { plan.due_at(boundaries[i]) }

    span = Span { start: boundaries[i], end: boundaries[i + 1] }
    due_by_end = plan.due_by(span.end)
    proof due_moves_one_way(plan, span.start, span.end)
    periods.push(Period { span, share: difference(due_by_end, total), correction })
    total = due_by_end
    correction = 0
  }

  Schedule { plan, boundaries, periods, closed_count: closed.size, settled_count }
}

fn total_of(periods: [Period]) -> Int {
  proved require Int.min_value() <= periods.sum(period => period.share) <= Int.max_value()

  Int(wide_total_of(periods))
}

fn wide_total_of(periods: [Period]) -> i128 { periods.sum(period => i128(period.share)) }

// This can only overflow after a revision, between huge totals of opposite signs.
fn difference(owed: Int, total: Int) -> Int fails Problem {
  owed.checked_sub(total) else fail :too_large
}

fn check_boundaries(boundaries: [Int]) fails Problem {
  if boundaries.size < 2 { fail :too_few_boundaries }
  for i in 1..boundaries.size {
    if boundaries[i] <= boundaries[i - 1] { fail :boundary_out_of_order(boundaries[i]) }
  }
}
