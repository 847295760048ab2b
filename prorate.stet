// Spreads a whole amount, such as a fee in cents, over periods of any lengths. It rounds the
// running total at each boundary and takes the differences, so the shares always add up to the
// amount.

pub module

must not panic
must terminate

part calendar, lemmas, saved, specs

// The laws are what a schedule promises over several calls. None of them runs.
part laws/changes, laws/closing, laws/dividing, laws/extending, laws/in_step, laws/pauses
part laws/revising, laws/rounding, laws/saving, laws/trimming, laws/unchanged_terms

import json { Json }
import time { Date }
import ./curve { Curve }
import ./plan {
  Origin, Plan, can_spread, due, due_moves_one_way, due_stays_in_range,
  equivalent_terms_are_due_alike,
}
import ./terms { steady_weight_multiplies, weight_is_at_most_the_whole }
import ./timeline {
  Changed, Timeline, are_chained, change_follows_its_rule, change_within_the_end_keeps_it,
  ended_timeline_stays_ended, equivalent_timelines_are_due_alike, idle_time_earns_nothing,
}

pub type Span = terms.Span
pub type Weight = terms.Weight
pub type Stretch = terms.Stretch
pub type Terms = terms.Terms
pub type Problem = terms.Problem

// `share` is all that the period receives. `correction` is the part of it that makes up for closed
// periods, after a revision that caught up or a change that's dated in closed time.
pub data Period is Json { span: Span, share: Int, correction: Int = 0 }

// How a revision makes up for closed periods that the new terms would have given other shares.
// - `catch_up` corrects them at once, in the first open period, even if that one is paused.
// - `spread_forward` divides what's left of the amount by the weight that's left in the span.
pub type Method = catch_up | spread_forward

// Terms that apply from a date on. Their amount is the total for the whole contract.
pub data Change { date: Int, terms: Terms }

// The first `closed_count` periods are closed, and the rest are open.
pub type Schedule {
  timeline: Timeline,
  pub readonly boundaries: List<Int>,
  pub readonly periods: List<Period>,
  pub readonly closed_count: Size,
  closing: Closing,
}
  claim @closing.settled_count <= @closed_count <= @periods.size
  claim @periods.size == @boundaries.size - 1
  claim are_rising(@boundaries) and are_between(@periods, @boundaries)
  claim @timeline.ends_by(@boundaries[@periods.size])
  claim if @closing.closed_ahead is some(time) {
    @closed_count == @periods.size and @boundaries[@periods.size] < time
  }

  // Adding up the shares in order never overflows, in `closed_total` or in a caller's code.
  claim spec_totals_fit(@periods)

  // The periods add up to the current amount.
  claim @periods.sum(period => period.share) == @timeline.last().curve.terms.amount

  // Every period after the settled ones, closed or open, holds what the timeline gave it.
  claim are_planned(@timeline, @boundaries, @periods, @closing.settled_count)

  // The timeline starts where a revision could have started it, even in a schedule that was read
  // back.
  claim spec_is_anchored(@timeline.first(), @boundaries, @periods[..@closing.origin_count])

// What a schedule records about closing, besides how many periods are closed.
type Closing {
  // How many periods had closed when the timeline's first plan was made.
  origin_count: Size = 0,
  // How many had closed at the last revision, or when a change was last added or dropped. The
  // timeline can't vouch for those.
  settled_count: Size = 0,
  // The latest time that the schedule was closed through and that no period has reached.
  closed_ahead: Int? = none,
}
  claim @origin_count <= @settled_count

// Spreads an amount over the periods between `boundaries`, which have to rise and cover its span.
pub fn Schedule.new(take terms: Terms, boundaries: [Int]) -> Schedule fails Problem {
  claim if succeeds {
    result.terms() == terms and result.boundaries == boundaries and result.closed_count == 0
  }

  claim if succeeds {
    result.timeline.plans.size == 1
      and result.timeline.first().spec_is_whole()
      and result.closing.settled_count == 0
  }

  // Nothing is refused without one of these reasons.
  claim succeeds
    == (terms.is_well_formed()
      and are_rising(boundaries)
      and boundaries[0] <= terms.span.start
      and terms.span.end <= boundaries[boundaries.size - 1]
      and (terms.amount == 0 or terms.weight_before(terms.span.end) > 0))

  timeline = Timeline.of(Plan.whole(Curve.new(terms)))
  proof new_shares_fit(timeline, boundaries)
  schedule = lay_out(timeline, boundaries, [], Closing {})
  if schedule.terms().span.start < boundaries[0] { fail :span_not_covered }
  schedule
}

// Returns the schedule with every period closed that has ended by `time`. It never reopens one. A
// time past the last period is remembered, and closes any added period that has ended by then.
pub fn Schedule.closed_through(take self, time: Int) -> Schedule {
  claim result.has_history_of(self)
  claim result.boundaries == @boundaries and result.periods == @periods
  claim if time > (@closing.closed_ahead else @boundaries[@periods.size]) {
    result.closing.closed_ahead == time
  } else {
    result.closing.closed_ahead == @closing.closed_ahead
  }

  claim every i in 0..@periods.size {
    (i < result.closed_count) == (i < @closed_count or @periods[i].span.end <= time)
  }

  var count = @closed_count
  while count < @periods.size and @periods[count].span.end <= time { count += 1 }

  latest = max(time, @closing.closed_ahead else time)
  closed_ahead = if latest > @boundaries[@periods.size] { latest } else { none }
  Schedule { ..self, closed_count: count, closing: Closing { ..@closing, closed_ahead } }
}

// Returns a schedule for new terms, with the same closed periods and no dated changes. Spreading
// forward changes no period and drops no change if the amount, the span and the weights are
// unchanged, and no open period has a correction. If one has, those terms are refused while a
// change is dated after the closed time.
pub fn Schedule.revised(self, take terms: Terms, method: Method) -> Schedule fails Problem {
  claim if succeeds {
    result.closed_periods() == @closed_periods() and result.terms() == terms
  }

  claim if succeeds {
    result.boundaries == @boundaries and result.closing.closed_ahead == @closing.closed_ahead
  }

  spec is_restated = @is_restated_by(old terms, method)
  claim if succeeds and not is_restated {
    result.timeline.plans.size == 1
      and result.timeline.first().origin == origin_for(self, terms, method)
      and result.closing.settled_count == @closed_count
      and result.closing.origin_count == @closed_count
  }

  claim if succeeds and is_restated {
    result.timeline.is_equivalent_to(@timeline)
      and identical(result, Schedule { ..self, timeline: result.timeline })
  }

  // Nothing is refused without one of these reasons.
  claim if is_restated { succeeds == terms.is_well_formed() }
  claim if not is_restated {
    succeeds
      == (terms.is_well_formed()
        and not @loses_future_change(terms, method)
        and can_spread(terms, origin_for(self, terms, method))
        and terms.span.end <= @boundaries[@periods.size]
        and (@closed_count < @periods.size or terms.amount == @closed_total())
        and shares_fit(
          @boundaries[@closed_count..].map(
            time => due(terms, origin_for(self, terms, method), time)
          ),
          @closed_total(),
        ))
  }

  curve = Curve.new(terms)

  if method == :spread_forward and curve.is_equivalent_to(@timeline.last().curve) {
    // A new origin would round what's left afresh, and that moves shares.
    if not @has_open_correction() {
      timeline = @timeline.restated(curve)
      proof equivalent_timelines_are_due_alike(timeline, @timeline)
      return Schedule { ..copy self, timeline }
    }

    // Spreading the correction drops every change, so a later one would take effect early.
    if @timeline.next_change(@closed_until()) is some(date) { fail :future_change(date) }
  }

  plan = match method {
    :catch_up => Plan.whole(curve)
    :spread_forward => Plan.from(Origin { time: @closed_until(), total: @closed_total() }, curve)
  }

  closing = Closing { ..@closing, settled_count: @closed_count, origin_count: @closed_count }
  lay_out(Timeline.of(plan), @boundaries, @closed_periods(), closing)
}

// Returns a schedule in which what was earned by `date` stands, and the rest of the new amount is
// spread by the new terms' weight from then on. It drops any changes that are dated on or after
// `date`, and adds none if the terms are unchanged from those in force. It's refused if the new
// span holds any time from a later cancellation's date on, or if it would cancel a contract that's
// already cancelled.
pub fn Schedule.changed_from(self, date: Int, take terms: Terms) -> Schedule fails Problem {
  claim if succeeds {
    result.closed_periods() == @closed_periods() and result.terms() == terms
  }

  claim if succeeds {
    result.boundaries == @boundaries and result.closing.origin_count == @closing.origin_count
  }

  claim if succeeds { result.closing.closed_ahead == @closing.closed_ahead }
  claim if succeeds { @timeline.changes_to(result.timeline, date, terms) }

  spec restates = @timeline.is_restated_from(date, old terms)
  claim if succeeds and not restates { result.closing.settled_count == @closed_count }
  claim if succeeds and restates { are_alike(self, result) }

  // Nothing is refused without one of these reasons.
  claim succeeds
    == (terms.is_well_formed()
      and @timeline.first().spec_knows(date)
      and not @timeline.undoes_cancellation(date, terms.span)
      and not @timeline.repeats_cancellation(date, terms)
      and (restates or @has_room_for(date, terms)))

  Changed { timeline, is_restated } = @timeline.changed_from(date, Curve.new(terms))
  proof change_follows_its_rule(@timeline, timeline, date, old terms)
  proof change_within_the_end_keeps_it(
    @timeline,
    timeline,
    date,
    old terms,
    @boundaries[@periods.size],
  )

  // So only the new span can fail to be covered, however far the replaced ones run.
  prove timeline.ends_by(@boundaries[@periods.size])
    == ((old terms).span.end <= @boundaries[@periods.size])

  // If no change was dropped or added, this isn't a revision.
  if is_restated {
    proof equivalent_timelines_are_due_alike(timeline, @timeline)
    return Schedule { ..copy self, timeline }
  }

  closing = Closing { ..@closing, settled_count: @closed_count }
  lay_out(timeline, @boundaries, @closed_periods(), closing)
}

// Returns the schedule changed from `date` to the terms in force, with their amount cut to what was
// earned by then, and their span cut to end there. It's refused if those terms are a
// cancellation's.
pub fn Schedule.cancelled_from(self, date: Int) -> Schedule fails Problem {
  spec cut = @terms_cut_at(date)
  claim if succeeds {
    result.closed_periods() == @closed_periods() and result.terms() == cut
  }

  claim if succeeds {
    result.boundaries == @boundaries and @timeline.changes_to(result.timeline, date, cut)
  }

  claim succeeds
    == (@timeline.first().spec_knows(date)
      and not @timeline.is_cancelled_before(date)
      and (@timeline.is_restated_from(date, cut) or @has_room_for(date, cut)))

  @timeline.check_not_cancelled(date)
  terms = @timeline.plans[@timeline.position_at(date)].curve.terms
  span = Span { ..terms.span, end: date.clamp(terms.span.start, terms.span.end) }
  @changed_from(date, Terms { ..terms, amount: @earned_by(date), span })
}

// Returns the schedule with an open period divided in two at `time`. The first part keeps any
// correction. If `time` is already a boundary, there's nothing to divide and nothing changes.
pub fn Schedule.divided_at(self, time: Int) -> Schedule fails Problem {
  claim if succeeds {
    result.closed_periods() == @closed_periods() and result.terms() == @terms()
  }

  // With no changes, any time in an open period is accepted, however large the shares are.
  spec is_open = @boundaries[@closed_count] < time < @boundaries[@periods.size]
  claim succeeds == (@boundaries.has(time) or (is_open and @parts_fit(time)))
  claim if is_open and @has_no_trace_of_changes() { succeeds }

  claim if succeeds { result.has_history_of(self) }
  claim if succeeds and @boundaries.has(time) { identical(result, self) }
  claim if succeeds and not @boundaries.has(time) {
    any i in @closed_count + 1..@boundaries.size {
      @boundaries[i - 1] < time < @boundaries[i]
        and result.boundaries == @boundaries[..i] + [time] + @boundaries[i..]
    }
  }

  index = @boundaries.partition_point(boundary => boundary < time)
  if @boundaries.get(index) == time { return self }

  // The boundaries rise, so that was the only one that could be at `time`.
  prove not @boundaries.has(time) by {
    prove every i in index..@boundaries.size { @boundaries[i] > time } by {
      // Each one is at least the one at `index`, which is past `time`.
      boundaries_keep_order(@boundaries, index, i)
    }
  }

  if index <= @closed_count or index == @boundaries.size { fail :not_in_open_period(time) }

  var boundaries = copy @boundaries
  boundaries.insert(index, time)
  proof divided_shares_fit(self, index, time, boundaries)
  proof if @has_no_trace_of_changes() { one_plan_divides_anywhere(self, index, time) }
  prove every i in 0..@boundaries.size { (@boundaries[i] < time) == (i < index) }
  prove @parts_fit(time) == @parts_fit_in(index - 1, time)
  lay_out(copy @timeline, boundaries, @closed_periods(), @closing)
}

// Returns the schedule with more periods after its last, which end at `ends`. They get nothing
// until a revision or a change lengthens the span, or needs an open period for its correction.
// Those that have ended by a time that it was already closed through are closed at once.
pub fn Schedule.extended(self, ends: [Int]) -> Schedule fails Problem {
  claim if succeeds {
    result.periods[..@closed_count] == @closed_periods() and result.terms() == @terms()
  }

  claim if succeeds and @closing.closed_ahead is none {
    result.closed_count == @closed_count and result.closing.closed_ahead is none
  }

  claim if succeeds and @closing.closed_ahead is some(time) {
    result.closed_count >= @closed_count
      and (every i in 0..result.periods.size {
        (i < result.closed_count) == (result.periods[i].span.end <= time)
      })
      and result.closing.closed_ahead
        == if time > result.boundaries[result.periods.size] { time } else { none }
  }

  claim if succeeds { result.boundaries == @boundaries + ends }
  claim if succeeds { result.has_history_of(self) }
  claim succeeds == are_rising(@boundaries + ends)

  proof extended_shares_fit(self, ends)
  lay_out(copy @timeline, @boundaries + ends, @closed_periods(), @closing)
}

// Returns the schedule without the periods that start at or after the end of its span. It stops at
// one that's the first, is closed, holds a correction or has anything earned in it.
pub fn Schedule.trimmed(take self) -> Schedule {
  // Every period that remains is as it was, and this isn't a revision.
  claim result.periods.size <= @periods.size and result.periods == @periods[..result.periods.size]
  claim result.boundaries == @boundaries[..result.boundaries.size]
  claim result.closed_count == @closed_count and result.has_history_of(self)

  // Only spare periods go, and none is left at the end.
  claim every i in result.periods.size..@periods.size { @can_spare(i) }
  claim not @can_spare(result.periods.size - 1)

  needed = if @has_open_correction() { @closed_count + 1 } else { max(@closed_count, 1) }
  running = @periods.partition_point(period => not @timeline.ends_by(period.span.start))
  count = max(needed, running)
  prove @timeline.ends_by(@boundaries[running])
  prove running == 0 or not @timeline.ends_by(@boundaries[running - 1])
  proof boundaries_keep_order(@boundaries, running, count)
  proof ended_timeline_stays_ended(@timeline, @boundaries[running], @boundaries[count])
  proof periods_after_the_end_are_spare(self, count)
  Schedule { ..self, boundaries: @boundaries[..count + 1], periods: @periods[..count] }
}

pub fn Schedule.terms(self) -> read Terms { @timeline.last().curve.terms }

// Returns the dated changes that stand, in order.
pub fn Schedule.changes(self) -> List<Change> {
  claim result.size == @timeline.plans.size - 1 and every i in 0..result.size {
    result[i].date == @timeline.plans[i + 1].origin.time
      and result[i].terms == @timeline.plans[i + 1].curve.terms
  }

  @timeline.plans[1..].map(plan => Change { date: plan.origin.time, terms: plan.curve.terms })
}

// Returns the rounded running total that a boundary at `date` would have, before any correction. It
// refuses a date before the point that the schedule last spread forward from.
pub fn Schedule.earned_by(self, date: Int) -> Int fails Problem {
  claim succeeds == @timeline.first().spec_knows(date)
  claim if succeeds { result == @timeline.spec_due_by(date) }

  @timeline.earned_by(date)
}

// Returns what each period receives, in order.
pub fn Schedule.shares(self) -> List<Int> {
  claim result.size == @periods.size
    and every i in 0..result.size { result[i] == @periods[i].share }
  claim result.sum() == @terms().amount

  @periods.map(period => period.share)
}

pub fn Schedule.closed_periods(self) -> [Period] {
  claim result.size == @closed_count and every i in 0..@closed_count { result[i] == @periods[i] }

  @periods[..@closed_count]
}

// Returns the time at which the closed periods end, and the open ones start.
pub fn Schedule.closed_until(self) -> Int {
  claim if @closed_count > 0 { result == @periods[@closed_count - 1].span.end }
  claim if @closed_count < @periods.size { result == @periods[@closed_count].span.start }

  @boundaries[@closed_count]
}

// Returns what the closed periods have received.
pub fn Schedule.closed_total(self) -> Int {
  claim result == @running_total(@closed_count)

  total_of(@closed_periods())
}

fn Schedule.has_open_correction(self) -> Bool {
  @closed_count < @periods.size and @periods[@closed_count].correction != 0
}

// Every share is worked out here. It keeps the closed periods, and gives each open one what it
// takes to bring the running total up to the timeline's. If `closing` remembers a time, it then
// closes those that have ended by that time.
fn lay_out(
  take timeline: Timeline,
  boundaries: [Int],
  closed: [Period],
  closing: Closing,
) -> Schedule fails Problem {
  proved require spec_totals_fit(closed)
  proved require are_between(closed, boundaries) or closed.size == 0
  proved require closing.settled_count <= closed.size
  proved require closed.size == 0
    or are_planned(timeline, boundaries, closed, closing.settled_count)
  proved require spec_is_anchored(timeline.first(), boundaries, closed[..closing.origin_count])
  spec given = closed.sum(period => period.share)
  claim succeeds
    == (are_rising(boundaries)
      and timeline.ends_by(boundaries[boundaries.size - 1])
      and (closed.size < boundaries.size - 1 or given == timeline.last().curve.terms.amount)
      and shares_fit(timeline.totals_at(boundaries[closed.size..]), given))

  claim if succeeds {
    identical(result.timeline, timeline)
      and result.boundaries == boundaries
      and result.closing.settled_count == closing.settled_count
      and result.closing.origin_count == closing.origin_count
  }

  claim if succeeds {
    result.closed_count >= closed.size and result.periods[..closed.size] == closed
  }

  claim if succeeds and closing.closed_ahead is none {
    result.closed_count == closed.size and result.closing.closed_ahead is none
  }

  claim if succeeds and closing.closed_ahead is some(time) {
    (every i in closed.size..result.periods.size {
      (i < result.closed_count) == (result.periods[i].span.end <= time)
    })
      and result.closing.closed_ahead
        == if time > boundaries[boundaries.size - 1] { time } else { none }
  }

  check_boundaries(boundaries)
  if not timeline.ends_by(boundaries[boundaries.size - 1]) { fail :span_not_covered }

  var periods = copy closed, total = total_of(closed)
  if closed.size == boundaries.size - 1 and total != timeline.last().curve.terms.amount {
    fail :all_closed
  }

  var correction = difference(timeline.due_by(boundaries[closed.size]), total)
  for i in closed.size..boundaries.size - 1 {
    // The closed periods stay at the front, and each pass adds the next open one.
    invariant periods.size == i
      and periods[..closed.size] == closed
      and are_between(periods, boundaries)
    invariant are_planned(timeline, boundaries, periods, closing.settled_count)

    // The total falls short of the timeline by just the correction that hasn't been placed yet.
    invariant total == periods.sum(period => period.share)
    invariant total + correction == timeline.spec_due_by(boundaries[i])
    invariant total == if i == closed.size { given } else { timeline.spec_due_by(boundaries[i]) }

    span = Span { start: boundaries[i], end: boundaries[i + 1] }
    due_by_end = timeline.due_by(span.end)
    periods.push(Period { span, share: difference(due_by_end, total), correction })
    total = due_by_end
    correction = 0
  }

  // A schedule can't remember a time while it has open periods, so closing puts that back.
  schedule = Schedule {
    timeline,
    boundaries,
    periods,
    closed_count: closed.size,
    closing: Closing { ..closing, closed_ahead: none },
  }

  if closing.closed_ahead is some(time) { schedule.closed_through(time) } else { schedule }
}

// Only the total has to fit in an Int, since an i128 holds every sum on the way to it.
fn total_of(periods: [Period]) -> Int {
  proved require Int.min_value() <= periods.sum(period => period.share) <= Int.max_value()

  Int(periods.sum(period => i128(period.share)))
}

// This can only overflow after a revision or a change, between huge totals of opposite signs.
fn difference(owed: Int, total: Int) -> Int fails Problem {
  owed.checked_sub(total) else fail :too_large
}

fn check_boundaries(boundaries: [Int]) fails Problem {
  claim succeeds == are_rising(boundaries)

  if boundaries.size < 2 { fail :too_few_boundaries }
  for i in 1..boundaries.size {
    if boundaries[i] <= boundaries[i - 1] { fail :boundary_out_of_order(boundaries[i]) }
  }
}
