// What a schedule promises about trimming.

part of prorate

pub proof fn trimming_keeps_what_is_earned(schedule: Schedule, date: Int) {
  claim if schedule.trimmed() returns trimmed {
    earn_alike(schedule, trimmed, date)
      and trimmed.terms() == schedule.terms()
      and trimmed.changes() == schedule.changes()
  }
}

// No statement loses a period that was closed, or that had any money in it.
pub proof fn trimming_removes_only_empty_open_periods(schedule: Schedule, i: Int) {
  require 0 <= i < schedule.periods.size

  spec period = schedule.periods[i]
  claim if schedule.trimmed() returns trimmed {
    if i < trimmed.periods.size {
      trimmed.periods[i] == period
    } else {
      i >= schedule.closed_count and period.share == 0 and period.correction == 0
    }
  }
}

pub proof fn nothing_to_trim_changes_nothing(schedule: Schedule) {
  require not schedule.can_spare(schedule.periods.size - 1)
  claim if schedule.trimmed() returns trimmed { identical(trimmed, schedule) }
}

pub proof fn trimming_twice_is_trimming_once(schedule: Schedule) {
  claim if schedule.trimmed() returns once and once.trimmed() returns twice {
    identical(twice, once)
  }

  if schedule.trimmed() returns once {
    nothing_to_trim_changes_nothing(once)  // The first call left no spare period at the end.
  }
}

// Says that not even a span that a change has replaced runs past the last period.
spec fn Schedule.covers_every_span(self) -> Bool {
  every i in 0..@timeline.plans.size {
    @timeline.plans[i].curve.terms.span.end <= @boundaries[@periods.size]
  }
}

pub proof fn new_schedule_covers_every_span(terms: Terms, boundaries: [Int]) {
  claim if Schedule.new(terms, boundaries) returns schedule { schedule.covers_every_span() }
}

pub proof fn only_trimming_uncovers_a_span(
  schedule: Schedule,
  time: Int,
  ends: [Int],
  terms: Terms,
  method: Method,
) {
  require schedule.covers_every_span()
  claim if schedule.closed_through(time) returns closed { closed.covers_every_span() }
  claim if schedule.divided_at(time) returns divided { divided.covers_every_span() }
  claim if schedule.extended(ends) returns extended { extended.covers_every_span() }
  claim if schedule.revised(terms, method) returns revised { revised.covers_every_span() }
  claim if schedule.changed_from(time, terms) returns changed { changed.covers_every_span() }
  claim if schedule.cancelled_from(time) returns cancelled { cancelled.covers_every_span() }
}
