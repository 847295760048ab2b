// Dividing, extending or trimming changes no other period, whatever calls follow. Schedules that
// are in step agree on each open period that both have. They start in step if they differ only in
// their later boundaries, and stay so while they're closed, revised and changed in the same way.

part of prorate

pub proof fn schedules_in_step_agree(a: Schedule, b: Schedule, i: Int, j: Int) {
  require are_in_step(a, b)
  require a.closed_count <= i < a.periods.size, b.closed_count <= j < b.periods.size
  require a.periods[i].span == b.periods[j].span
  claim a.periods[i] == b.periods[j]

  equivalent_timelines_are_due_alike(a.timeline, b.timeline)
}

pub proof fn new_schedules_are_in_step(terms: Terms, coarse: [Int], fine: [Int]) {
  require coarse.first() == fine.first()
  claim if Schedule.new(terms, coarse) returns a and Schedule.new(terms, fine) returns b {
    are_in_step(a, b)
  }
}

pub proof fn dividing_stays_in_step(schedule: Schedule, time: Int) {
  claim if schedule.divided_at(time) returns divided { are_in_step(schedule, divided) }
}

pub proof fn extending_stays_in_step(schedule: Schedule, ends: [Int]) {
  claim if schedule.extended(ends) returns extended {
    if extended.closed_count == schedule.closed_count { are_in_step(schedule, extended) }
  }
}

// An extension may close periods, and then it's like closing.
pub proof fn extending_both_stays_in_step(a: Schedule, b: Schedule, a_ends: [Int], b_ends: [Int]) {
  require are_in_step(a, b)
  claim if a.extended(a_ends) returns new_a and b.extended(b_ends) returns new_b {
    if new_a.closed_until() == new_b.closed_until() { are_in_step(new_a, new_b) }
  }

  extending_keeps_the_closed_total(a, a_ends)
  extending_keeps_the_closed_total(b, b_ends)  // So the two totals are still equal.
}

pub proof fn trimming_stays_in_step(schedule: Schedule) {
  claim if schedule.trimmed() returns trimmed { are_in_step(schedule, trimmed) }
}

pub proof fn closing_stays_in_step(a: Schedule, b: Schedule, a_time: Int, b_time: Int) {
  require are_in_step(a, b)
  claim if a.closed_through(a_time) returns new_a and b.closed_through(b_time) returns new_b {
    if new_a.closed_until() == new_b.closed_until() { are_in_step(new_a, new_b) }
  }

  if a.closed_through(a_time) returns new_a and b.closed_through(b_time) returns new_b {
    boundaries_keep_order(a.boundaries, a.closed_count, new_a.closed_count)
    boundaries_keep_order(b.boundaries, b.closed_count, new_b.closed_count)
    equivalent_timelines_are_due_alike(a.timeline, b.timeline)
  }
}

pub proof fn revising_stays_in_step(a: Schedule, b: Schedule, terms: Terms, method: Method) {
  require are_in_step(a, b)
  claim if a.revised(terms, method) returns new_a and b.revised(terms, method) returns new_b {
    are_in_step(new_a, new_b)
  }

  // Both have a correction to spread, or neither has.
  equivalent_timelines_are_due_alike(a.timeline, b.timeline)
  open_correction_is_the_shortfall(a)
  open_correction_is_the_shortfall(b)  // Its shortfall is the same as a's.
  prove a.is_restated_by(terms, method) == b.is_restated_by(terms, method)
}

pub proof fn changing_stays_in_step(a: Schedule, b: Schedule, date: Int, terms: Terms) {
  require are_in_step(a, b)
  claim if a.changed_from(date, terms) returns new_a and b.changed_from(date, terms) returns new_b {
    are_in_step(new_a, new_b)
  }

  equivalent_timelines_are_due_alike(a.timeline, b.timeline)
  prove a.timeline.spec_position_at(date) == b.timeline.spec_position_at(date)
  prove terms.is_equivalent_to(a.timeline.terms_at(date))
    == terms.is_equivalent_to(b.timeline.terms_at(date))
}

pub proof fn cancelling_stays_in_step(a: Schedule, b: Schedule, date: Int) {
  require are_in_step(a, b)
  claim if a.cancelled_from(date) returns new_a and b.cancelled_from(date) returns new_b {
    are_in_step(new_a, new_b)
  }

  equivalent_timelines_are_due_alike(a.timeline, b.timeline)
  prove a.timeline.spec_position_at(date) == b.timeline.spec_position_at(date)
  (cut_a, cut_b) = (a.terms_cut_at(date), b.terms_cut_at(date))
  prove every time in cut_a.span.start..cut_a.span.end {
    cut_a.weight_at(time) == a.timeline.terms_at(date).weight_at(time)
      and cut_b.weight_at(time) == b.timeline.terms_at(date).weight_at(time)
  }

  prove cut_a.is_equivalent_to(cut_b)
  prove cut_a.is_equivalent_to(a.timeline.terms_at(date))
    == cut_b.is_equivalent_to(b.timeline.terms_at(date))
}

proof fn open_correction_is_the_shortfall(schedule: Schedule) {
  claim schedule.has_open_correction()
    == (schedule.running_total(schedule.closed_count)
      != schedule.timeline.spec_due_by(schedule.closed_until()))
}

proof fn same_books_give_the_same_periods(a: Schedule, b: Schedule) {
  require are_in_step(a, b), a.boundaries == b.boundaries, a.closed_periods() == b.closed_periods()
  claim a.periods == b.periods

  prove every i in a.closed_count..a.periods.size { a.periods[i] == b.periods[i] } by {
    schedules_in_step_agree(a, b, i, i)
  }
}
