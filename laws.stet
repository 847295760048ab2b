// What a schedule promises, stated in terms of what a caller gives and gets. None of it runs.

part of prorate

// Says that `rounded` is within a half of `amount` times the fraction of the weight after `from`
// that comes before `to`.
spec fn is_fair(rounded: Int, amount: Int, terms: Terms, from: Int, to: Int) -> Bool {
  part = terms.weight_before(to) - terms.weight_before(from)
  whole = terms.weight_before(terms.span.end) - terms.weight_before(from)
  if whole == 0 { rounded == 0 } else { -whole <= 2 * (rounded * whole - amount * part) <= whole }
}

proof fn due_is_fair(plan: Plan, time: Int) {
  require plan.curve.terms.weight_before(plan.origin.time) <= plan.curve.terms.weight_before(time)
  claim is_fair(
    plan.due_at(time) - plan.origin.total,
    plan.curve.terms.amount - plan.origin.total,
    plan.curve.terms,
    plan.origin.time,
    time,
  )

  weight_is_at_most_the_whole(plan.curve.terms, time)
}

// The period may be covered by one pause or by several. Time outside the span counts as paused. It
// may have closed since the last revision, even in a schedule that was read back. Each unit of time
// goes by the terms that are in force at its end.
pub proof fn paused_period_gets_only_its_correction(schedule: Schedule, i: Int) {
  require schedule.settled_count <= i < schedule.periods.size
  require every time in schedule.periods[i].span.start..schedule.periods[i].span.end {
    schedule.timeline.terms_at(time + 1).is_idle_at(time)
  }

  claim schedule.periods[i].share == schedule.periods[i].correction

  span = schedule.periods[i].span
  idle_time_earns_nothing(schedule.timeline, span.start, span.end)
}

// After spreading forward, it has no correction either. An origin at the start of the span with a
// total of 0 could also be a catch-up's.
pub proof fn pause_stays_empty_after_spreading_forward(schedule: Schedule, i: Int) {
  require schedule.has_no_trace_of_changes(), not schedule.timeline.first().is_whole()
  require 0 <= i < schedule.closed_count,
    schedule.boundaries[i] >= schedule.timeline.first().origin.time
  require every time in schedule.periods[i].span.start..schedule.periods[i].span.end {
    schedule.terms().is_idle_at(time)
  }

  claim schedule.periods[i].share == 0 and schedule.periods[i].correction == 0

  span = schedule.periods[i].span
  steady_weight_multiplies(schedule.terms(), span.start, span.end, 0)
}

pub proof fn new_schedule_never_drifts(terms: Terms, boundaries: [Int], i: Int) {
  require 0 <= i < boundaries.size - 1
  claim if Schedule.new(terms, boundaries) returns schedule {
    schedule.periods[i].correction == 0
      and is_fair(
        schedule.running_total(i + 1),
        terms.amount,
        terms,
        terms.span.start,
        boundaries[i + 1],
      )
  }

  if Schedule.new(terms, boundaries) returns schedule {
    due_is_fair(schedule.timeline.first(), boundaries[i + 1])
  }
}

pub proof fn charge_never_becomes_a_credit(terms: Terms, boundaries: [Int], i: Int) {
  require 0 <= i < boundaries.size - 1
  claim if Schedule.new(terms, boundaries) returns schedule {
    min(terms.amount, 0) <= schedule.periods[i].share <= max(terms.amount, 0)
  }

  if Schedule.new(terms, boundaries) returns schedule {
    due_moves_one_way(schedule.timeline.first(), boundaries[i], boundaries[i + 1])
  }
}

// Says that every period, closed or open, has what the whole plan gives it.
spec fn Schedule.is_unrevised(self) -> Bool {
  @timeline.plans.size == 1
    and @timeline.first().is_whole()
    and @timeline.first().curve.terms.span.start >= @boundaries[0]
    and every i in 0..@periods.size {
      @periods[i].correction == 0 and follows(@timeline, @periods[i])
    }
}

// The next four laws show that both of those still hold after closing, dividing, extending and
// restating the terms.
pub proof fn new_schedule_is_unrevised(terms: Terms, boundaries: [Int]) {
  claim if Schedule.new(terms, boundaries) returns schedule { schedule.is_unrevised() }
}

pub proof fn other_calls_leave_it_unrevised(schedule: Schedule, time: Int, ends: [Int]) {
  require schedule.is_unrevised()
  claim if schedule.closed_through(time) returns closed { closed.is_unrevised() }
  claim if schedule.divided_at(time) returns divided { divided.is_unrevised() }
  claim if schedule.extended(ends) returns extended { extended.is_unrevised() }

  if schedule.divided_at(time) returns divided { relaying_leaves_it_unrevised(schedule, divided) }
  if schedule.extended(ends) returns extended {
    prove every i in 0..extended.periods.size {
      extended.periods[i].correction == 0 and follows(extended.timeline, extended.periods[i])
    } by {
      if i < schedule.periods.size {
        extending_changes_no_period(schedule, ends, i)
      } else {
        added_periods_get_nothing(schedule, ends, i)
      }
    }
  }
}

pub proof fn unchanged_terms_leave_it_unrevised(schedule: Schedule, terms: Terms) {
  require schedule.is_unrevised(), terms.is_equivalent_to(schedule.terms())
  claim if schedule.revised(terms, :spread_forward) returns again { again.is_unrevised() }

  prove every time: Int {
    due(terms, schedule.timeline.first().origin, time) == schedule.timeline.due_at(time)
  } by {
    equivalent_terms_are_due_alike(terms, schedule.terms(), schedule.timeline.first().origin, time)
  }
}

pub proof fn unrevised_schedule_is_fair(schedule: Schedule, i: Int) {
  require schedule.is_unrevised(), 0 <= i < schedule.periods.size

  spec terms = schedule.terms()
  claim schedule.periods[i].correction == 0
  claim min(terms.amount, 0) <= schedule.periods[i].share <= max(terms.amount, 0)
  claim is_fair(
    schedule.running_total(i + 1),
    terms.amount,
    terms,
    terms.span.start,
    schedule.boundaries[i + 1],
  )

  unrevised_total_is_due(schedule, i + 1)
  due_moves_one_way(schedule.timeline.first(), schedule.boundaries[i], schedule.boundaries[i + 1])
}

proof fn unrevised_total_is_due(schedule: Schedule, count: Int) {
  require schedule.is_unrevised(), 0 <= count <= schedule.periods.size
  claim schedule.running_total(count) == schedule.timeline.due_at(schedule.boundaries[count])
  decreases count

  if count > 0 { unrevised_total_is_due(schedule, count - 1) }
}

proof fn relaying_leaves_it_unrevised(earlier: Schedule, later: Schedule) {
  require earlier.is_unrevised(), identical(later.timeline, earlier.timeline)
  require later.closed_periods() == earlier.closed_periods(),
    later.boundaries[0] == earlier.boundaries[0]
  claim later.is_unrevised()

  unrevised_total_is_due(earlier, earlier.closed_count)

  // The open periods start at the same time, from the same books, so there's nothing to correct.
  prove later.boundaries[later.closed_count] == earlier.boundaries[earlier.closed_count]
  prove every i in 0..later.closed_count { later.periods[i] == earlier.periods[i] }
  prove if later.closed_count < later.periods.size {
    later.periods[later.closed_count].correction == 0
  }
}

pub proof fn refund_mirrors_its_charge(charge: Terms, refund: Terms, boundaries: [Int], i: Int) {
  require refund.amount == -charge.amount, refund == Terms { ..charge, amount: refund.amount }
  require 0 <= i < boundaries.size - 1
  claim if Schedule.new(charge, boundaries) returns a
      and Schedule.new(refund, boundaries) returns b {
    b.periods[i].share == -a.periods[i].share
  }

  due_mirrors(charge, refund, boundaries[i])
  due_mirrors(charge, refund, boundaries[i + 1])
  if Schedule.new(charge, boundaries) returns a and Schedule.new(refund, boundaries) returns b {
    new_schedule_is_unrevised(charge, boundaries)
    new_schedule_is_unrevised(refund, boundaries)
    prove a.periods[i].share
      == a.timeline.due_at(boundaries[i + 1]) - a.timeline.due_at(boundaries[i])
    prove b.periods[i].share
      == b.timeline.due_at(boundaries[i + 1]) - b.timeline.due_at(boundaries[i])
  }
}

proof fn due_mirrors(charge: Terms, refund: Terms, time: Int) {
  require refund.amount == -charge.amount, refund == Terms { ..charge, amount: refund.amount }

  spec origin = Origin { time: charge.span.start, total: 0 }
  claim due(refund, origin, time) == -due(charge, origin, time)
}

// A correction is no more than what the closed periods missed, so none can hide a share in a pause.
pub proof fn correction_is_what_the_closed_periods_missed(schedule: Schedule) {
  require schedule.has_no_trace_of_changes(), schedule.closed_count < schedule.periods.size

  spec terms = schedule.terms()
  spec correction = schedule.periods[schedule.closed_count].correction
  claim correction == 0
    or is_fair(
      schedule.running_total(schedule.closed_count) + correction,
      terms.amount,
      terms,
      terms.span.start,
      schedule.boundaries[schedule.closed_count],
    )

  if schedule.timeline.first().is_whole() {
    due_is_fair(schedule.timeline.first(), schedule.boundaries[schedule.closed_count])
  }
}

pub proof fn catching_up_is_as_if_from_the_start(schedule: Schedule, terms: Terms, i: Int) {
  require schedule.closed_count <= i < schedule.periods.size
  claim if schedule.revised(terms, :catch_up) returns revised {
    is_fair(
      revised.running_total(i + 1),
      terms.amount,
      terms,
      terms.span.start,
      schedule.boundaries[i + 1],
    )
  }

  if schedule.revised(terms, :catch_up) returns revised {
    due_is_fair(revised.timeline.first(), schedule.boundaries[i + 1])
  }
}

pub proof fn spreading_forward_divides_what_is_left(schedule: Schedule, terms: Terms, i: Int) {
  require not schedule.is_restated_by(terms, :spread_forward)
  require schedule.closed_count <= i < schedule.periods.size
  claim if schedule.revised(terms, :spread_forward) returns revised {
    given = schedule.closed_total()
    revised.periods[i].correction == 0
      and is_fair(
        revised.running_total(i + 1) - given,
        terms.amount - given,
        terms,
        schedule.closed_until(),
        schedule.boundaries[i + 1],
      )
  }

  if schedule.revised(terms, :spread_forward) returns revised {
    due_is_fair(revised.timeline.first(), schedule.boundaries[i + 1])
  }
}

// The result meets the same conditions, so this holds however often it's done.
pub proof fn unchanged_terms_change_no_period(schedule: Schedule, terms: Terms) {
  require terms.is_well_formed(), schedule.is_restated_by(terms, :spread_forward)
  claim not (schedule.revised(terms, :spread_forward) fails _)
  claim if schedule.revised(terms, :spread_forward) returns again {
    are_alike(schedule, again) and again.is_restated_by(terms, :spread_forward)
  }
}

// So later calls give what they would have given if the terms hadn't been restated.
pub proof fn alike_schedules_stay_alike(a: Schedule, b: Schedule, time: Int, ends: [Int]) {
  require are_alike(a, b)
  claim if a.closed_through(time) returns new_a and b.closed_through(time) returns new_b {
    are_alike(new_a, new_b)
  }

  claim if a.divided_at(time) returns new_a and b.divided_at(time) returns new_b {
    are_alike(new_a, new_b)
  }

  claim if a.extended(ends) returns new_a and b.extended(ends) returns new_b {
    are_alike(new_a, new_b)
  }

  if a.divided_at(time) returns new_a and b.divided_at(time) returns new_b {
    dividing_stays_in_step(a, time)
    dividing_stays_in_step(b, time)
    prove new_a.boundaries == new_b.boundaries by {
      // Only one period can hold `time`, so both gain a boundary in the same place.
      if a.periods.find_where(period => period.span.start < time < period.span.end) is some(i) {
        dividing_inserts_one_boundary(a, time, i)
        dividing_inserts_one_boundary(b, time, i)
      }
    }

    same_books_give_the_same_periods(new_a, new_b)
  }

  if a.extended(ends) returns new_a and b.extended(ends) returns new_b {
    same_periods_extend_alike(a, b, ends)
    prove every i in 0..new_a.periods.size { (i < new_a.closed_count) == (i < new_b.closed_count) }
    prove new_a.closed_count == new_b.closed_count
  }
}

proof fn same_books_give_the_same_periods(a: Schedule, b: Schedule) {
  require are_in_step(a, b), a.boundaries == b.boundaries, a.closed_periods() == b.closed_periods()
  claim a.periods == b.periods

  prove every i in a.closed_count..a.periods.size { a.periods[i] == b.periods[i] } by {
    schedules_in_step_agree(a, b, i, i)
  }
}

// The exact claim on `revised` depends on the rounding rule. This one needs only what a caller
// knows: the terms make sense, no future change is in the way, some open `time` has weight, and
// neither total is near the limits of an Int.
pub proof fn ordinary_revision_is_accepted(
  schedule: Schedule,
  terms: Terms,
  method: Method,
  time: Int,
) {
  require terms.is_well_formed(), terms.span.end <= schedule.boundaries[schedule.periods.size]
  require not schedule.loses_future_change(terms, method)
  require time >= schedule.boundaries[schedule.closed_count], terms.weight_at(time) > 0
  require terms.amount.abs() < 1 << 62,
    schedule.running_total(schedule.closed_count).abs() < 1 << 62
  claim not (schedule.revised(terms, method) fails _)

  origin = origin_for(schedule, terms, method)
  prove terms.weight_before(origin.time) <= terms.weight_before(time)
  weight_is_at_most_the_whole(terms, time + 1)
  prove every boundary in schedule.boundaries {
    min(origin.total, terms.amount)
      <= due(terms, origin, boundary)
      <= max(origin.total, terms.amount)
  } by {
    due_stays_in_range(terms, origin, boundary)
  }
}

// The next seven laws show that dividing a period changes no other, whenever it's done. Schedules
// that are in step agree on each open period that both have. They're in step if they differ only in
// their inner boundaries, and stay so as they're divided, extended, revised and closed.
pub proof fn schedules_in_step_agree(a: Schedule, b: Schedule, i: Int, j: Int) {
  require are_in_step(a, b)
  require a.closed_count <= i < a.periods.size, b.closed_count <= j < b.periods.size
  require a.periods[i].span == b.periods[j].span
  claim a.periods[i] == b.periods[j]

  equivalent_timelines_are_due_alike(a.timeline, b.timeline)
}

pub proof fn new_schedules_are_in_step(terms: Terms, coarse: [Int], fine: [Int]) {
  require coarse.first() == fine.first()
  claim if Schedule.new(terms, coarse) returns a and Schedule.new(terms, fine) returns b {
    are_in_step(a, b)
  }
}

pub proof fn dividing_stays_in_step(schedule: Schedule, time: Int) {
  claim if schedule.divided_at(time) returns divided { are_in_step(schedule, divided) }
}

pub proof fn extending_stays_in_step(schedule: Schedule, ends: [Int]) {
  claim if schedule.extended(ends) returns extended {
    if extended.closed_count == schedule.closed_count { are_in_step(schedule, extended) }
  }
}

// An extension may close periods, and then it's like closing.
pub proof fn extending_both_stays_in_step(a: Schedule, b: Schedule, a_ends: [Int], b_ends: [Int]) {
  require are_in_step(a, b)
  claim if a.extended(a_ends) returns new_a and b.extended(b_ends) returns new_b {
    if new_a.closed_until() == new_b.closed_until() { are_in_step(new_a, new_b) }
  }
}

pub proof fn revising_stays_in_step(a: Schedule, b: Schedule, terms: Terms, method: Method) {
  require are_in_step(a, b)
  claim if a.revised(terms, method) returns new_a and b.revised(terms, method) returns new_b {
    are_in_step(new_a, new_b)
  }

  // Both have a correction to spread, or neither has.
  equivalent_timelines_are_due_alike(a.timeline, b.timeline)
  open_correction_is_the_shortfall(a)
  open_correction_is_the_shortfall(b)  // Its shortfall is the same as a's.
  prove a.is_restated_by(terms, method) == b.is_restated_by(terms, method)
}

proof fn open_correction_is_the_shortfall(schedule: Schedule) {
  claim schedule.has_open_correction()
    == (schedule.running_total(schedule.closed_count)
      != schedule.timeline.due_at(schedule.closed_until()))
}

pub proof fn closing_stays_in_step(a: Schedule, b: Schedule, a_time: Int, b_time: Int) {
  require are_in_step(a, b)
  claim if a.closed_through(a_time) returns new_a and b.closed_through(b_time) returns new_b {
    if new_a.closed_until() == new_b.closed_until() { are_in_step(new_a, new_b) }
  }

  if a.closed_through(a_time) returns new_a and b.closed_through(b_time) returns new_b {
    boundaries_keep_order(a.boundaries, a.closed_count, new_a.closed_count)
    boundaries_keep_order(b.boundaries, b.closed_count, new_b.closed_count)
    equivalent_timelines_are_due_alike(a.timeline, b.timeline)
  }
}

// The same rule for one call, by position: period `i` is divided, and `other` is any other one.
pub proof fn dividing_changes_no_other_period(schedule: Schedule, time: Int, i: Int, other: Int) {
  require 0 <= i < schedule.periods.size, 0 <= other < schedule.periods.size, other != i
  require schedule.boundaries[i] < time < schedule.boundaries[i + 1]
  claim if schedule.divided_at(time) returns divided {
    divided.periods.size == schedule.periods.size + 1
      and divided.boundaries[i + 1] == time
      and divided.periods[if other < i { other } else { other + 1 }] == schedule.periods[other]
  }

  dividing_inserts_one_boundary(schedule, time, i)
  if schedule.divided_at(time) returns divided and other >= schedule.closed_count {
    dividing_stays_in_step(schedule, time)
    schedules_in_step_agree(schedule, divided, other, if other < i { other } else { other + 1 })
  }
}

pub proof fn parts_add_up_to_the_divided_period(schedule: Schedule, time: Int, i: Int) {
  require 0 <= i < schedule.periods.size
  require schedule.boundaries[i] < time < schedule.boundaries[i + 1]
  claim if schedule.divided_at(time) returns divided {
    divided.periods[i].share + divided.periods[i + 1].share == schedule.periods[i].share
      and divided.periods[i].correction == schedule.periods[i].correction
      and divided.periods[i + 1].correction == 0
  }

  dividing_inserts_one_boundary(schedule, time, i)
  if schedule.divided_at(time) returns divided {
    dividing_stays_in_step(schedule, time)
    prove i >= schedule.closed_count
    prove divided.boundaries[i] == schedule.boundaries[i]
      and divided.boundaries[i + 2] == schedule.boundaries[i + 1]
  }
}

proof fn dividing_inserts_one_boundary(schedule: Schedule, time: Int, i: Int) {
  require 0 <= i < schedule.periods.size
  require schedule.boundaries[i] < time < schedule.boundaries[i + 1]
  claim if schedule.divided_at(time) returns divided {
    i >= schedule.closed_count
      and divided.boundaries == schedule.boundaries[..i + 1] + [time] + schedule.boundaries[i + 1..]
  }

  prove every j in 0..schedule.boundaries.size {
    (schedule.boundaries[j] < time) == (j <= i) and schedule.boundaries[j] != time
  }
}

// That covers the open periods as well as the closed ones, with any correction.
pub proof fn extending_changes_no_period(schedule: Schedule, ends: [Int], i: Int) {
  require 0 <= i < schedule.periods.size
  claim if schedule.extended(ends) returns extended {
    extended.periods.size == schedule.periods.size + ends.size
      and extended.periods[i] == schedule.periods[i]
  }

  if schedule.extended(ends) returns extended and i >= schedule.closed_count {
    extending_stays_in_step(schedule, ends)
    schedules_in_step_agree(schedule, extended, i, i)
  }
}

pub proof fn added_periods_get_nothing(schedule: Schedule, ends: [Int], i: Int) {
  require schedule.periods.size <= i < schedule.periods.size + ends.size
  claim if schedule.extended(ends) returns extended {
    extended.periods[i].share == 0 and extended.periods[i].correction == 0
  }

  if schedule.extended(ends) returns extended {
    extending_stays_in_step(schedule, ends)
    boundaries_keep_order(extended.boundaries, schedule.periods.size, i)
  }
}

proof fn same_periods_extend_alike(a: Schedule, b: Schedule, ends: [Int]) {
  require a.periods == b.periods, a.boundaries == b.boundaries
  claim if a.extended(ends) returns new_a and b.extended(ends) returns new_b {
    new_a.periods == new_b.periods
  }

  if a.extended(ends) returns new_a and b.extended(ends) returns new_b {
    prove every i in 0..new_a.periods.size { new_a.periods[i] == new_b.periods[i] } by {
      if i < a.periods.size {
        extending_changes_no_period(a, ends, i)
        extending_changes_no_period(b, ends, i)
      } else {
        added_periods_get_nothing(a, ends, i)
        added_periods_get_nothing(b, ends, i)
      }
    }
  }
}

// No period is open just because it was added after its time had closed. The results are alike, so
// this holds for any number of extensions.
pub proof fn closing_and_extending_go_in_either_order(schedule: Schedule, time: Int, ends: [Int]) {
  claim if schedule.closed_through(time) returns closed
      and closed.extended(ends) returns closed_first
      and schedule.extended(ends) returns extended
      and extended.closed_through(time) returns extended_first {
    are_alike(closed_first, extended_first)
  }

  if schedule.closed_through(time) returns closed
      and closed.extended(ends) returns closed_first
      and schedule.extended(ends) returns extended
      and extended.closed_through(time) returns extended_first {
    same_periods_extend_alike(closed, schedule, ends)
    prove closed_first.periods == extended_first.periods
    prove closed_first.closed_ahead == extended_first.closed_ahead
    prove every i in 0..extended.periods.size {
      (i < closed_first.closed_count) == (i < extended_first.closed_count)
    } by {
      if i >= schedule.periods.size {
        boundaries_keep_order(extended.boundaries, schedule.periods.size, i + 1)
      }
    }

    prove closed_first.closed_count == extended_first.closed_count
  }
}

// So it makes no difference what's done between the close and the extension.
pub proof fn other_calls_keep_the_closed_time(
  schedule: Schedule,
  time: Int,
  terms: Terms,
  method: Method,
) {
  spec ahead = schedule.closed_ahead
  claim if schedule.revised(terms, method) returns revised { revised.closed_ahead == ahead }
  claim if schedule.changed_from(time, terms) returns changed { changed.closed_ahead == ahead }
  claim if schedule.cancelled_from(time) returns cancelled { cancelled.closed_ahead == ahead }
  claim if schedule.divided_at(time) returns divided { divided.closed_ahead == ahead }
  claim if schedule.trimmed() returns trimmed { trimmed.closed_ahead == ahead }
}
