// What a schedule promises, stated in terms of what a caller gives and gets. None of it runs.

part of prorate

// What the first `count` periods receive.
spec fn Schedule.running_total(self, count: Int) -> Int {
  if 0 <= count <= @periods.size { @periods[..count].sum(period => period.share) } else { 0 }
}

// Says that `rounded` is within a half of `amount` times the fraction of the weight after `from`
// that comes before `to`.
spec fn is_fair(rounded: Int, amount: Int, terms: Terms, from: Int, to: Int) -> Bool {
  part = terms.weight_before(to) - terms.weight_before(from)
  whole = terms.weight_before(terms.span.end) - terms.weight_before(from)
  if whole == 0 { rounded == 0 } else { -whole <= 2 * (rounded * whole - amount * part) <= whole }
}

proof fn due_is_fair(plan: Plan, time: Int) {
  require plan.curve.terms.weight_before(plan.origin.time) <= plan.curve.terms.weight_before(time)
  claim is_fair(
    plan.due_at(time) - plan.origin.total,
    plan.curve.terms.amount - plan.origin.total,
    plan.curve.terms,
    plan.origin.time,
    time,
  )

  weight_is_at_most_the_whole(plan.curve.terms, time)
}

// It takes one pause or several to cover the period. Time outside the span counts as paused.
pub proof fn paused_period_gets_only_its_correction(schedule: Schedule, i: Int) {
  require schedule.closed_count <= i < schedule.periods.size
  require every time in schedule.periods[i].span.start..schedule.periods[i].span.end {
    schedule.terms().is_idle_at(time)
  }

  claim schedule.periods[i].share == schedule.periods[i].correction

  span = schedule.periods[i].span
  steady_weight_multiplies(schedule.terms(), span.start, span.end, 0)
}

pub proof fn new_schedule_never_drifts(terms: Terms, boundaries: [Int], i: Int) {
  require 0 <= i < boundaries.size - 1
  claim if Schedule.new(terms, boundaries) returns schedule {
    schedule.periods[i].correction == 0
      and is_fair(
        schedule.running_total(i + 1),
        terms.amount,
        terms,
        terms.span.start,
        boundaries[i + 1],
      )
  }

  if Schedule.new(terms, boundaries) returns schedule {
    due_is_fair(schedule.plan, boundaries[i + 1])
  }
}

pub proof fn charge_never_becomes_a_credit(terms: Terms, boundaries: [Int], i: Int) {
  require 0 <= i < boundaries.size - 1
  claim if Schedule.new(terms, boundaries) returns schedule {
    min(terms.amount, 0) <= schedule.periods[i].share <= max(terms.amount, 0)
  }

  if Schedule.new(terms, boundaries) returns schedule {
    due_moves_one_way(schedule.plan, boundaries[i], boundaries[i + 1])
  }
}

pub proof fn catching_up_is_as_if_from_the_start(schedule: Schedule, terms: Terms, i: Int) {
  require schedule.closed_count <= i < schedule.periods.size
  claim if schedule.revised(terms, :catch_up) returns revised {
    is_fair(
      revised.running_total(i + 1),
      terms.amount,
      terms,
      terms.span.start,
      schedule.boundaries[i + 1],
    )
  }

  if schedule.revised(terms, :catch_up) returns revised {
    due_is_fair(revised.plan, schedule.boundaries[i + 1])
  }
}

pub proof fn spreading_forward_divides_what_is_left(schedule: Schedule, terms: Terms, i: Int) {
  require schedule.closed_count <= i < schedule.periods.size
  claim if schedule.revised(terms, :spread_forward) returns revised {
    given = schedule.closed_total()
    revised.periods[i].correction == 0
      and is_fair(
        revised.running_total(i + 1) - given,
        terms.amount - given,
        terms,
        schedule.closed_until(),
        schedule.boundaries[i + 1],
      )
  }

  if schedule.revised(terms, :spread_forward) returns revised {
    prove schedule.closed_until() <= schedule.boundaries[i + 1]
    weight_only_grows(terms, schedule.closed_until(), schedule.boundaries[i + 1])
    due_is_fair(revised.plan, schedule.boundaries[i + 1])
  }
}
