// Closing through a time that's past the last period.

part of prorate

// No period is open just because it was added after its time had closed. The results are alike, so
// this holds for any number of extensions.
pub proof fn closing_and_extending_go_in_either_order(schedule: Schedule, time: Int, ends: [Int]) {
  claim if schedule.closed_through(time) returns closed
      and closed.extended(ends) returns closed_first
      and schedule.extended(ends) returns extended
      and extended.closed_through(time) returns extended_first {
    are_alike(closed_first, extended_first)
  }

  if schedule.closed_through(time) returns closed
      and closed.extended(ends) returns closed_first
      and schedule.extended(ends) returns extended
      and extended.closed_through(time) returns extended_first {
    same_periods_extend_alike(closed, schedule, ends)
    prove closed_first.periods == extended_first.periods
    prove every i in 0..extended.periods.size {
      (i < closed_first.closed_count) == (i < extended_first.closed_count)
    } by {
      if i >= schedule.periods.size {
        boundaries_keep_order(extended.boundaries, schedule.periods.size, i + 1)
      }
    }

    prove closed_first.closed_count == extended_first.closed_count
  }
}

// It makes no difference what's done between a close and an extension.
pub proof fn other_calls_keep_the_closed_time(
  schedule: Schedule,
  time: Int,
  terms: Terms,
  method: Method,
) {
  spec ahead = schedule.closing.closed_ahead
  claim if schedule.revised(terms, method) returns revised { revised.closing.closed_ahead == ahead }
  claim if schedule.changed_from(time, terms) returns changed {
    changed.closing.closed_ahead == ahead
  }

  claim if schedule.cancelled_from(time) returns cancelled {
    cancelled.closing.closed_ahead == ahead
  }

  claim if schedule.divided_at(time) returns divided { divided.closing.closed_ahead == ahead }
  claim if schedule.trimmed() returns trimmed { trimmed.closing.closed_ahead == ahead }
}
