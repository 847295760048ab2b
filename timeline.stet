// Says how much is due by any time under a contract that has changed, with a plan for each change.
// Like a plan, it knows nothing about periods.

import ./curve { Curve }
import ./plan {
  Origin, Plan, all_is_due_by_the_end, can_spread, due, due_moves_one_way, due_stays_in_range,
  equivalent_terms_are_due_alike,
}
import ./terms { Problem, Span, Terms, weight_is_at_most_the_whole }

// The first plan is the one that the schedule was made or last revised with. Each of the others is
// a change, which spreads forward from its date and from what was earned by then.
pub type Timeline { pub readonly plans: List<Plan> }
  claim are_chained(@plans)

// What a dated change leaves. `is_restated` is true if it added no plan and dropped none.
pub data Changed { timeline: Timeline, is_restated: Bool }

pub spec fn are_chained(plans: [Plan]) -> Bool {
  plans.size > 0 and every j in 1..plans.size {
    plans[0].spec_knows(plans[j].origin.time)
      and (every i in 1..j { plans[i].origin.time < plans[j].origin.time })
      and plans[j].origin.total == plans[j - 1].spec_due_by(plans[j].origin.time)
      and not plans[j].curve.terms.is_equivalent_to(plans[j - 1].curve.terms)
  }
}

// The position of the plan in force for a date: the latest that's dated earlier, or else the first.
pub spec fn Timeline.spec_position_at(self, date: Int) -> Int {
  claim 0 <= result < @plans.size
  claim every i in 1..@plans.size { (i <= result) == (@plans[i].origin.time < date) }

  @plans.find_last_where(plan => plan.origin.time < date) else 0
}

pub spec fn Timeline.terms_at(self, date: Int) -> Terms {
  @plans[@spec_position_at(date)].curve.terms
}

// Says that plan `i` is a change whose span holds no time from its own date on.
pub spec fn Timeline.spec_is_cancellation(self, i: Int) -> Bool {
  1 <= i < @plans.size and not @plans[i].curve.terms.span.holds_time_from(@plans[i].origin.time)
}

pub spec fn Timeline.is_cancelled_before(self, date: Int) -> Bool {
  @spec_is_cancellation(@spec_position_at(date))
}

// Says that a change to `terms` would list a cancellation straight after another.
pub spec fn Timeline.repeats_cancellation(self, date: Int, terms: Terms) -> Bool {
  @is_cancelled_before(date)
    and not terms.span.holds_time_from(date)
    and not terms.is_equivalent_to(@terms_at(date))
}

// Says that `span` holds time on or after the date of a cancellation that's later than `date`.
pub spec fn Timeline.undoes_cancellation(self, date: Int, span: Span) -> Bool {
  any i in 1..@plans.size {
    @spec_is_cancellation(i)
      and date < @plans[i].origin.time
      and span.holds_time_from(@plans[i].origin.time)
  }
}

pub spec fn Timeline.spec_due_by(self, time: Int) -> Int {
  claim Int.min_value() <= result <= Int.max_value() by {
    due_stays_in_range(@terms_at(time), @plans[@spec_position_at(time)].origin, time)
  }

  @plans[@spec_position_at(time)].spec_due_by(time)
}

// Says that the running total stays at the current amount from `time` on.
pub spec fn Timeline.is_all_earned_by(self, time: Int) -> Bool {
  every later: Int {
    later < time or @spec_due_by(later) == @last().curve.terms.amount
  }
}

// The running total at `time`, by the rule that a change to `terms` from `date` has to follow.
pub spec fn Timeline.due_after(self, date: Int, terms: Terms, time: Int) -> Int {
  if time <= date { return @spec_due_by(time) }
  if terms.is_equivalent_to(@terms_at(date)) {
    return @plans[@spec_position_at(date)].spec_due_by(time)
  }

  due(terms, Origin { time: date, total: @spec_due_by(date) }, time)
}

// Says that a call of `changed_from` has no change to add or to drop.
pub spec fn Timeline.is_restated_from(self, date: Int, terms: Terms) -> Bool {
  (every i in 1..@plans.size { @plans[i].origin.time < date })
    and terms.is_equivalent_to(@last().curve.terms)
}

// Says that the terms are unchanged, or that they have weight after `date` for whatever is left.
pub spec fn Timeline.can_change(self, date: Int, terms: Terms) -> Bool {
  terms.is_equivalent_to(@terms_at(date))
    or can_spread(terms, Origin { time: date, total: @spec_due_by(date) })
}

// Says that `later` has the plans that are dated before `date`, and then one for `terms` unless
// they're unchanged. The last plan lists them as they were given.
pub spec fn Timeline.changes_to(self, later: Timeline, date: Int, terms: Terms) -> Bool {
  is_unchanged = terms.is_equivalent_to(@terms_at(date))
  count = @spec_position_at(date) + if is_unchanged { 0 } else { 1 }
  origin = if is_unchanged {
    @plans[count].origin
  } else {
    Origin { time: date, total: @spec_due_by(date) }
  }

  later.plans.size == count + 1
    and (every i in 0..count { identical(later.plans[i], @plans[i]) })
    and later.plans[count].curve.terms == terms
    and later.plans[count].origin == origin
}

pub spec fn Timeline.totals_at(self, times: [Int]) -> [Int] {
  times.map(time => @spec_due_by(time))
}

// Says that two timelines differ at most in how their terms are listed.
pub spec fn Timeline.is_equivalent_to(self, other: Timeline) -> Bool {
  @plans.size == other.plans.size and every i in 0..@plans.size {
    @plans[i].origin == other.plans[i].origin
      and @plans[i].curve.terms.is_equivalent_to(other.plans[i].curve.terms)
  }
}

// Returns a timeline with no changes.
pub fn Timeline.of(take plan: Plan) -> Timeline {
  claim result.plans.size == 1 and identical(result.plans[0], plan)
  claim every time: Int { result.spec_due_by(time) == plan.spec_due_by(time) }
  claim result.is_all_earned_by(plan.curve.terms.span.end)

  prove every time: Int {
    time < plan.curve.terms.span.end or plan.spec_due_by(time) == plan.curve.terms.amount
  } by {
    if time >= plan.curve.terms.span.end { all_is_due_by_the_end(plan, time) }
  }

  Timeline { plans: [plan] }
}

// Returns none unless a series of changes could have left these plans.
pub fn Timeline.chained(take plans: List<Plan>) -> Timeline? {
  claim (result is not none) == are_chained(plans)
  claim if result is some(timeline) { identical(timeline.plans, plans) }

  if plans.is_empty() { return none }
  for i in 1..plans.size {
    Origin { time, total } = plans[i].origin
    if not plans[0].knows(time) or (i > 1 and time <= plans[i - 1].origin.time) { return none }
    if total != plans[i - 1].due_by(time) { return none }
    if plans[i].curve.is_equivalent_to(plans[i - 1].curve) { return none }
  }

  Timeline { plans }
}

pub fn Timeline.first(self) -> read Plan { @plans[0] }

pub fn Timeline.last(self) -> read Plan { @plans[@plans.size - 1] }

// Returns the position of the plan in force, which is how many changes are dated before `date`.
pub fn Timeline.position_at(self, date: Int) -> Int {
  claim 0 <= result < @plans.size
  claim result == @spec_position_at(date)

  @plans[1..].partition_point(plan => plan.origin.time < date)
}

// Returns the date of the first change that's later than `time`.
pub fn Timeline.next_change(self, time: Int) -> Int? {
  claim (result is not none) == any i in 1..@plans.size { @plans[i].origin.time > time }

  @plans[1..].first_where(plan => plan.origin.time > time)?.origin.time
}

// Says whether the current span has ended by `time`, and nothing is earned after it. The spans of
// earlier plans may run on.
pub fn Timeline.ends_by(self, time: Int) -> Bool {
  claim result == (@last().curve.terms.span.end <= time and @is_all_earned_by(time))

  // Each plan moves the total one way, so it's enough to look at where the later ones start.
  terms = @last().curve.terms
  position = @position_at(time)
  proof later_origins_show_what_is_earned(self, time)
  terms.span.end <= time
    and @plans[position].due_by(time) == terms.amount
    and @plans[position + 1..].all(plan => plan.origin.total == terms.amount)
}

// Returns the running total at `time`, rounded to the nearest whole number.
pub fn Timeline.due_by(self, time: Int) -> Int {
  claim result == @spec_due_by(time)
  claim if @ends_by(time) { result == @last().curve.terms.amount }

  @plans[@position_at(time)].due_by(time)
}

// This is `due_by` for a date that a caller chose, which may be before the history that's kept.
pub fn Timeline.earned_by(self, date: Int) -> Int fails Problem {
  claim succeeds == @first().spec_knows(date)
  claim if succeeds { result == @spec_due_by(date) }

  if not @first().knows(date) { fail :no_history(date, @first().origin.time) }
  @due_by(date)
}

// Returns the same timeline, with its last terms listed as `curve` has them.
pub fn Timeline.restated(self, take curve: Curve) -> Timeline {
  proved require curve.terms.is_equivalent_to(@last().curve.terms)
  claim result.is_equivalent_to(self) and result.last().curve.terms == curve.terms
  claim every i in 0..@plans.size - 1 { identical(result.plans[i], @plans[i]) }

  Timeline { plans: @plans[..@plans.size - 1] + [@last().restated(curve)] }
}

// Returns the timeline with `curve` in force from `date`, in place of any changes from then on.
pub fn Timeline.changed_from(self, date: Int, take curve: Curve) -> Changed fails Problem {
  claim succeeds
    == (@first().spec_knows(date)
      and not @undoes_cancellation(date, curve.terms.span)
      and not @repeats_cancellation(date, curve.terms)
      and @can_change(date, curve.terms))
  claim if succeeds { @changes_to(result.timeline, date, curve.terms) }
  claim if succeeds { result.is_restated == @is_restated_from(date, curve.terms) }

  origin = Origin { time: date, total: @earned_by(date) }
  @check_later_cancellations(date, curve.terms.span)
  position = @position_at(date)
  in_force = @plans[position]

  // A new origin would round what's left afresh, and that moves shares.
  if curve.is_equivalent_to(in_force.curve) {
    timeline = Timeline { plans: @plans[..position] + [in_force.restated(curve)] }
    return Changed { timeline, is_restated: position == @plans.size - 1 }
  }

  // With no time left in its span, this change would be listed as a cancellation.
  if not holds_time_from(curve.terms.span, date) { @check_not_cancelled(date) }
  timeline = Timeline { plans: @plans[..position + 1] + [Plan.from(origin, curve)] }
  Changed { timeline, is_restated: false }
}

// Nothing is earned under a cancellation's terms, so a second one couldn't move the end later.
pub fn Timeline.check_not_cancelled(self, date: Int) fails Problem {
  claim fails == @is_cancelled_before(date)

  position = @position_at(date)
  if @is_cancellation(position) { fail :already_cancelled(@plans[position].origin.time) }
}

// A change drops the later ones. That mustn't bring back a customer who has left.
fn Timeline.check_later_cancellations(self, date: Int, span: Span) fails Problem {
  claim fails == @undoes_cancellation(date, span)

  for i in @position_at(date) + 1..@plans.size {
    from = @plans[i].origin.time
    if date < from and @is_cancellation(i) and holds_time_from(span, from) {
      fail :later_cancellation(from)
    }
  }
}

fn Timeline.is_cancellation(self, i: Int) -> Bool {
  require 0 <= i < @plans.size
  claim result == @spec_is_cancellation(i)

  i > 0 and not holds_time_from(@plans[i].curve.terms.span, @plans[i].origin.time)
}

fn holds_time_from(span: Span, date: Int) -> Bool {
  claim result == span.holds_time_from(date)

  date < span.end and span.start < span.end
}

pub proof fn ended_timeline_stays_ended(timeline: Timeline, time: Int, later: Int) {
  require timeline.ends_by(time), time <= later
  claim timeline.ends_by(later)
}

proof fn later_origins_show_what_is_earned(timeline: Timeline, time: Int) {
  spec amount = timeline.last().curve.terms.amount
  spec next = timeline.spec_position_at(time) + 1
  spec is_level = timeline.spec_due_by(time) == amount
    and every i in next..timeline.plans.size { timeline.plans[i].origin.total == amount }
  claim timeline.is_all_earned_by(time) == is_level

  plans = timeline.plans
  prove every i in next..plans.size {
    timeline.spec_due_by(plans[i].origin.time) == plans[i].origin.total
  } by {
    prove timeline.spec_position_at(plans[i].origin.time) == i - 1
  }

  if is_level {
    prove every later: Int { later < time or timeline.spec_due_by(later) == amount } by {
      if later >= time {
        i = timeline.spec_position_at(later)
        due_moves_one_way(plans[i], time, later)
        if i + 1 < plans.size { due_moves_one_way(plans[i], later, plans[i + 1].origin.time) }
      }
    }
  }
}

pub proof fn equivalent_timelines_are_due_alike(a: Timeline, b: Timeline) {
  require a.is_equivalent_to(b)
  claim every time: Int { a.spec_due_by(time) == b.spec_due_by(time) } by {
    i = a.spec_position_at(time)
    equivalent_terms_are_due_alike(
      a.plans[i].curve.terms,
      b.plans[i].curve.terms,
      a.plans[i].origin,
      time,
    )
  }
}

pub proof fn change_follows_its_rule(earlier: Timeline, later: Timeline, date: Int, terms: Terms) {
  require earlier.changes_to(later, date, terms)
  claim every time: Int {
    later.spec_due_by(time) == earlier.due_after(date, terms, time)
  } by {
    // The same plan is in force up to the date, and the last one after it.
    prove later.spec_position_at(time)
      == if time <= date { earlier.spec_position_at(time) } else { later.plans.size - 1 }
    if terms.is_equivalent_to(earlier.terms_at(date)) {
      equivalent_terms_are_due_alike(terms, earlier.terms_at(date), later.last().origin, time)
    }
  }
}

pub proof fn change_within_the_end_keeps_it(
  earlier: Timeline,
  later: Timeline,
  date: Int,
  terms: Terms,
  end: Int,
) {
  require earlier.changes_to(later, date, terms), earlier.is_all_earned_by(end)
  claim if terms.span.end <= end { later.is_all_earned_by(end) }

  change_follows_its_rule(earlier, later, date, terms)
  if terms.span.end <= end {
    prove every time: Int { time < end or later.spec_due_by(time) == terms.amount } by {
      // A change that's dated after its own span can't have had anything to spread.
      if time >= end { all_is_due_by_the_end(later.last(), max(time, date)) }
    }
  }
}

// The unit of time that starts at `time` is governed by the changes that are dated up to its start.
pub proof fn idle_time_earns_nothing(timeline: Timeline, start: Int, end: Int) {
  require start <= end, every time in start..end { timeline.terms_at(time + 1).is_idle_at(time) }
  claim timeline.spec_due_by(end) == timeline.spec_due_by(start)
  decreases end - start

  if start < end {
    idle_time_earns_nothing(timeline, start, end - 1)
    plan = timeline.plans[timeline.spec_position_at(end)]

    // If that plan takes over at `end - 1`, it starts from the total that the one before it had.
    prove plan.spec_due_by(end - 1) == timeline.spec_due_by(end - 1)
  }
}
