// What one extension does to the periods. in_step.stet covers the calls that follow it.

part of prorate

// Period `i` may be open or closed, and may have a correction.
pub proof fn extending_changes_no_period(schedule: Schedule, ends: [Int], i: Int) {
  require 0 <= i < schedule.periods.size
  claim if schedule.extended(ends) returns extended {
    extended.periods.size == schedule.periods.size + ends.size
      and extended.periods[i] == schedule.periods[i]
  }

  if schedule.extended(ends) returns extended and i >= schedule.closed_count {
    extending_stays_in_step(schedule, ends)
    schedules_in_step_agree(schedule, extended, i, i)
  }
}

pub proof fn added_periods_get_nothing(schedule: Schedule, ends: [Int], i: Int) {
  require schedule.periods.size <= i < schedule.periods.size + ends.size
  claim if schedule.extended(ends) returns extended {
    extended.periods[i].share == 0 and extended.periods[i].correction == 0
  }

  if schedule.extended(ends) returns extended {
    extending_stays_in_step(schedule, ends)
    boundaries_keep_order(extended.boundaries, schedule.periods.size, i)
  }
}

// It closes periods only if the whole amount has been given.
proof fn extending_keeps_the_closed_total(schedule: Schedule, ends: [Int]) {
  claim if schedule.extended(ends) returns extended {
    extended.running_total(extended.closed_count) == schedule.running_total(schedule.closed_count)
  }

  if schedule.extended(ends) returns extended and extended.closed_count > schedule.closed_count {
    boundaries_keep_order(extended.boundaries, schedule.periods.size, extended.closed_count)

    // The closed total was the whole amount, and it still is.
    amount_is_due_after_the_last_period(schedule, extended.boundaries[extended.closed_count])
  }
}

proof fn same_periods_extend_alike(a: Schedule, b: Schedule, ends: [Int]) {
  require a.periods == b.periods, a.boundaries == b.boundaries
  claim if a.extended(ends) returns new_a and b.extended(ends) returns new_b {
    new_a.periods == new_b.periods
  }

  if a.extended(ends) returns new_a and b.extended(ends) returns new_b {
    prove every i in 0..new_a.periods.size { new_a.periods[i] == new_b.periods[i] } by {
      if i < a.periods.size {
        extending_changes_no_period(a, ends, i)
        extending_changes_no_period(b, ends, i)
      } else {
        added_periods_get_nothing(a, ends, i)
        added_periods_get_nothing(b, ends, i)
      }
    }
  }
}
