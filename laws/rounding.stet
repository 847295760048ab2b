// Until a revision or a change, rounding never drifts and a charge never becomes a credit. A new
// schedule is unrevised, the other calls leave it so, and an unrevised schedule is fair.

part of prorate

// Says that `rounded` is within a half of `amount` times the fraction of the weight after `from`
// that comes before `to`.
spec fn is_fair(rounded: Int, amount: Int, terms: Terms, from: Int, to: Int) -> Bool {
  part = terms.weight_before(to) - terms.weight_before(from)
  whole = terms.weight_before(terms.span.end) - terms.weight_before(from)
  if whole == 0 { rounded == 0 } else { -whole <= 2 * (rounded * whole - amount * part) <= whole }
}

// Says that every period, closed or open, has what the whole plan gives it.
spec fn Schedule.is_unrevised(self) -> Bool {
  @timeline.plans.size == 1
    and @timeline.first().spec_is_whole()
    and @timeline.first().curve.terms.span.start >= @boundaries[0]
    and every i in 0..@periods.size {
      @periods[i].correction == 0 and follows(@timeline, @periods[i])
    }
}

pub proof fn new_schedule_is_unrevised(terms: Terms, boundaries: [Int]) {
  claim if Schedule.new(terms, boundaries) returns schedule { schedule.is_unrevised() }
}

pub proof fn other_calls_leave_it_unrevised(schedule: Schedule, time: Int, ends: [Int]) {
  require schedule.is_unrevised()
  claim if schedule.closed_through(time) returns closed { closed.is_unrevised() }
  claim if schedule.divided_at(time) returns divided { divided.is_unrevised() }
  claim if schedule.extended(ends) returns extended { extended.is_unrevised() }

  if schedule.divided_at(time) returns divided { relaying_leaves_it_unrevised(schedule, divided) }
  if schedule.extended(ends) returns extended {
    prove every i in 0..extended.periods.size {
      extended.periods[i].correction == 0 and follows(extended.timeline, extended.periods[i])
    } by {
      if i < schedule.periods.size {
        extending_changes_no_period(schedule, ends, i)
      } else {
        added_periods_get_nothing(schedule, ends, i)
      }
    }
  }
}

pub proof fn unchanged_terms_leave_it_unrevised(schedule: Schedule, terms: Terms) {
  require schedule.is_unrevised(), terms.is_equivalent_to(schedule.terms())
  claim if schedule.revised(terms, :spread_forward) returns again { again.is_unrevised() }

  prove every time: Int {
    due(terms, schedule.timeline.first().origin, time) == schedule.timeline.spec_due_by(time)
  } by {
    equivalent_terms_are_due_alike(terms, schedule.terms(), schedule.timeline.first().origin, time)
  }
}

pub proof fn trimming_leaves_it_unrevised(schedule: Schedule) {
  require schedule.is_unrevised()
  claim if schedule.trimmed() returns trimmed { trimmed.is_unrevised() }
}

pub proof fn unrevised_schedule_is_fair(schedule: Schedule, i: Int) {
  require schedule.is_unrevised(), 0 <= i < schedule.periods.size

  spec terms = schedule.terms()
  claim schedule.periods[i].correction == 0
  claim min(terms.amount, 0) <= schedule.periods[i].share <= max(terms.amount, 0)
  claim is_fair(
    schedule.running_total(i + 1),
    terms.amount,
    terms,
    terms.span.start,
    schedule.boundaries[i + 1],
  )

  unrevised_total_is_due(schedule, i + 1)
  due_moves_one_way(schedule.timeline.first(), schedule.boundaries[i], schedule.boundaries[i + 1])
}

// This only joins `new_schedule_is_unrevised` to `unrevised_schedule_is_fair`, as a shortcut that a
// caller's proof may cite.
pub proof fn new_schedule_never_drifts(terms: Terms, boundaries: [Int], i: Int) {
  require 0 <= i < boundaries.size - 1
  claim if Schedule.new(terms, boundaries) returns schedule {
    schedule.periods[i].correction == 0
      and is_fair(
        schedule.running_total(i + 1),
        terms.amount,
        terms,
        terms.span.start,
        boundaries[i + 1],
      )
  }

  new_schedule_is_unrevised(terms, boundaries)
  if Schedule.new(terms, boundaries) returns schedule { unrevised_schedule_is_fair(schedule, i) }
}

// Like `new_schedule_never_drifts`, this is a shortcut that a caller's proof may cite.
pub proof fn charge_never_becomes_a_credit(terms: Terms, boundaries: [Int], i: Int) {
  require 0 <= i < boundaries.size - 1
  claim if Schedule.new(terms, boundaries) returns schedule {
    min(terms.amount, 0) <= schedule.periods[i].share <= max(terms.amount, 0)
  }

  new_schedule_is_unrevised(terms, boundaries)
  if Schedule.new(terms, boundaries) returns schedule { unrevised_schedule_is_fair(schedule, i) }
}

pub proof fn refund_mirrors_its_charge(charge: Terms, refund: Terms, boundaries: [Int], i: Int) {
  require refund.amount == -charge.amount, refund == Terms { ..charge, amount: refund.amount }
  require 0 <= i < boundaries.size - 1
  claim if Schedule.new(charge, boundaries) returns a
      and Schedule.new(refund, boundaries) returns b {
    b.periods[i].share == -a.periods[i].share
  }

  due_mirrors(charge, refund, boundaries[i])
  due_mirrors(charge, refund, boundaries[i + 1])
  if Schedule.new(charge, boundaries) returns a and Schedule.new(refund, boundaries) returns b {
    new_schedule_is_unrevised(charge, boundaries)
    new_schedule_is_unrevised(refund, boundaries)
    prove a.periods[i].share
      == a.timeline.spec_due_by(boundaries[i + 1]) - a.timeline.spec_due_by(boundaries[i])
    prove b.periods[i].share
      == b.timeline.spec_due_by(boundaries[i + 1]) - b.timeline.spec_due_by(boundaries[i])
  }
}

proof fn due_is_fair(plan: Plan, time: Int) {
  require plan.curve.terms.weight_before(plan.origin.time) <= plan.curve.terms.weight_before(time)
  claim is_fair(
    plan.spec_due_by(time) - plan.origin.total,
    plan.curve.terms.amount - plan.origin.total,
    plan.curve.terms,
    plan.origin.time,
    time,
  )

  weight_is_at_most_the_whole(plan.curve.terms, time)
}

proof fn unrevised_total_is_due(schedule: Schedule, count: Int) {
  require schedule.is_unrevised(), 0 <= count <= schedule.periods.size
  claim schedule.running_total(count) == schedule.timeline.spec_due_by(schedule.boundaries[count])
  decreases count

  if count > 0 { unrevised_total_is_due(schedule, count - 1) }
}

proof fn relaying_leaves_it_unrevised(earlier: Schedule, later: Schedule) {
  require earlier.is_unrevised(), identical(later.timeline, earlier.timeline)
  require later.closed_periods() == earlier.closed_periods(),
    later.boundaries[0] == earlier.boundaries[0]
  claim later.is_unrevised()

  unrevised_total_is_due(earlier, earlier.closed_count)

  // The open periods start at the same time, from the same books, so there's nothing to correct.
  prove later.boundaries[later.closed_count] == earlier.boundaries[earlier.closed_count]
  prove every i in 0..later.closed_count { later.periods[i] == earlier.periods[i] }
  prove if later.closed_count < later.periods.size {
    later.periods[later.closed_count].correction == 0
  }
}

proof fn due_mirrors(charge: Terms, refund: Terms, time: Int) {
  require refund.amount == -charge.amount, refund == Terms { ..charge, amount: refund.amount }

  spec origin = Origin { time: charge.span.start, total: 0 }
  claim due(refund, origin, time) == -due(charge, origin, time)
}
