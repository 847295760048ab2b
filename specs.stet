// The spec functions that the claims on a schedule and its calls are written in. None of it runs.
//
// In every file, a function `f` runs, and `spec_f` says what its answer has to be. The two share no
// code, so that one slip can't change both. The spec functions of `Terms` and `Span` are public and
// have no prefix. What runs for those has the same name, on `Curve` or in timeline.stet.
//
// Five words say how close two things are:
// - Two terms are *equivalent* if they have the same amount and span, and the same weight for each
//   unit of time in it, however that's listed. Two timelines are equivalent if their plans have the
//   same origins and equivalent terms.
// - The terms that are passed to a call are *unchanged* if they're equivalent to those in force.
//   It's the only one of these words that README.md uses.
// - A call *restates* a schedule if its terms are unchanged, and it has no correction to spread and
//   no change to drop. It replaces only the listing of the terms. Catching up never restates.
// - Two schedules are *in step* if their timelines are equivalent, and their closed periods end at
//   the same time with the same total. Their boundaries may differ.
// - Two schedules are *alike* if they're in step and also have the same periods and record of
//   closing. They differ at most in how their terms are listed, as after restating.

part of prorate

// --- What's true of every schedule ---

// What the first `count` periods receive.
spec fn Schedule.running_total(self, count: Int) -> Int {
  if 0 <= count <= @periods.size { @periods[..count].sum(period => period.share) } else { 0 }
}

spec fn fits(number: Int) -> Bool { Int.min_value() <= number <= Int.max_value() }

spec fn spec_totals_fit(periods: [Period]) -> Bool {
  every count in 0..=periods.size { fits(periods[..count].sum(period => period.share)) }
}

spec fn are_rising(boundaries: [Int]) -> Bool {
  boundaries.size >= 2 and every i in 1..boundaries.size { boundaries[i - 1] < boundaries[i] }
}

spec fn are_between(periods: [Period], boundaries: [Int]) -> Bool {
  periods.size < boundaries.size and every i in 0..periods.size {
    periods[i].span.start == boundaries[i] and periods[i].span.end == boundaries[i + 1]
  }
}

spec fn follows(timeline: Timeline, period: Period) -> Bool {
  period.share - period.correction
    == timeline.spec_due_by(period.span.end) - timeline.spec_due_by(period.span.start)
}

// Says that the running total at the end of each period from `first` on is the timeline's, and that
// only the first of them can have a correction. Apart from that, a period's share depends only on
// the timeline and its own span.
spec fn are_planned(timeline: Timeline, boundaries: [Int], periods: [Period], first: Int) -> Bool {
  0 <= first <= periods.size < boundaries.size and every i in first..periods.size {
    periods[..i + 1].sum(period => period.share) == timeline.spec_due_by(boundaries[i + 1])
      and follows(timeline, periods[i])
      and (i == first or periods[i].correction == 0)
  }
}

// Says that the plan spreads the whole amount over the whole span, or else that it spreads forward
// from the running total at the end of the periods before its origin.
spec fn spec_is_anchored(plan: Plan, boundaries: [Int], before_origin: [Period]) -> Bool {
  if plan.spec_is_whole() { return true }
  before_origin.size < boundaries.size
    and plan.origin.time == boundaries[before_origin.size]
    and plan.origin.total == before_origin.sum(period => period.share)
}

// --- Histories, and comparing two schedules ---

// Says that no change stands, and that none was withdrawn after more periods had closed. It's true
// of a new or newly revised schedule, and only `changed_from` can make it false.
spec fn Schedule.has_no_trace_of_changes(self) -> Bool {
  @timeline.plans.size == 1 and @closing.origin_count == @closing.settled_count
}

// Says that two schedules have had the same revisions and changes.
spec fn Schedule.has_history_of(self, other: Schedule) -> Bool {
  identical(@timeline, other.timeline)
    and @closing.settled_count == other.closing.settled_count
    and @closing.origin_count == other.closing.origin_count
}

// Says that two schedules have equivalent terms and the same books, whatever their other
// boundaries.
spec fn are_in_step(a: Schedule, b: Schedule) -> Bool {
  a.timeline.is_equivalent_to(b.timeline)
    and a.closed_until() == b.closed_until()
    and a.running_total(a.closed_count) == b.running_total(b.closed_count)
}

// Says that two schedules differ at most in how their terms are listed.
spec fn are_alike(a: Schedule, b: Schedule) -> Bool {
  are_in_step(a, b)
    and a.periods == b.periods
    and a.boundaries == b.boundaries
    and a.closed_count == b.closed_count
    and a.closing == b.closing
}

// --- What each call accepts and does ---

// Says that the correction and each open share would fit in an Int. `totals` has what's due at each
// boundary of the open periods, and `given` is what the closed ones hold.
spec fn shares_fit(totals: [Int], given: Int) -> Bool {
  totals.size > 0 and fits(totals[0] - given) and every i in 1..totals.size {
    fits(totals[i] - if i == 1 { given } else { totals[i - 1] })
  }
}

spec fn origin_for(schedule: Schedule, terms: Terms, method: Method) -> Origin {
  match method {
    :catch_up => Origin { time: terms.span.start, total: 0 }
    :spread_forward => Origin { time: schedule.closed_until(), total: schedule.closed_total() }
  }
}

// Says that a call of `revised` has nothing to do: the terms are unchanged, and there's no
// correction to spread.
spec fn Schedule.is_restated_by(self, terms: Terms, method: Method) -> Bool {
  method == :spread_forward
    and terms.is_equivalent_to(@timeline.last().curve.terms)
    and every i in @closed_count..@periods.size { @periods[i].correction == 0 }
}

// Says that a call of `revised` has only a correction to spread, and would drop a change that's
// dated after the closed time to do it.
spec fn Schedule.loses_future_change(self, terms: Terms, method: Method) -> Bool {
  method == :spread_forward
    and terms.is_equivalent_to(@timeline.last().curve.terms)
    and (any i in @closed_count..@periods.size { @periods[i].correction != 0 })
    and any i in 1..@timeline.plans.size {
      @timeline.plans[i].origin.time > @boundaries[@closed_count]
    }
}

// Says that a change has weight, periods and large enough numbers for what it would spread.
spec fn Schedule.has_room_for(self, date: Int, terms: Terms) -> Bool {
  given = @running_total(@closed_count)
  @timeline.can_change(date, terms)
    and terms.span.end <= @boundaries[@periods.size]
    and (@closed_count < @periods.size or terms.amount == given)
    and shares_fit(
      @boundaries[@closed_count..].map(time => @timeline.due_after(date, terms, time)),
      given,
    )
}

// The terms that a cancellation from `date` has to change to.
spec fn Schedule.terms_cut_at(self, date: Int) -> Terms {
  terms = @timeline.terms_at(date)
  end = max(terms.span.start, min(terms.span.end, date))
  Terms {
    ..terms,
    amount: @timeline.spec_due_by(date),
    span: Span { start: terms.span.start, end },
  }
}

// Says that both parts of the open period that holds `time` would fit in an Int. They may not if a
// change turns the running total back inside it.
spec fn Schedule.parts_fit(self, time: Int) -> Bool {
  every i in @closed_count..@periods.size {
    if @boundaries[i] < time < @boundaries[i + 1] { @parts_fit_in(i, time) }
  }
}

spec fn Schedule.parts_fit_in(self, i: Int, time: Int) -> Bool {
  fits(@timeline.spec_due_by(time) - @running_total(i))
    and fits(@running_total(i + 1) - @timeline.spec_due_by(time))
}

// Says that trimming has no reason to keep period `i`, unless it keeps a later one.
spec fn Schedule.can_spare(self, i: Int) -> Bool {
  max(@closed_count, 1) <= i < @periods.size
    and @boundaries[i] >= @timeline.last().curve.terms.span.end
    and @periods[i].correction == 0
    and every time in @boundaries[i]..=@boundaries[i + 1] {
      @timeline.spec_due_by(time) == @timeline.spec_due_by(@boundaries[i + 1])
    }
}
