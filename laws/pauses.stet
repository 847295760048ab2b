// A fully paused period gets nothing, except a correction.

part of prorate

// The period may be covered by one pause or by several. Time outside the span counts as paused. It
// may have closed since the last revision, even in a schedule that was read back. Each unit of time
// goes by the terms that are in force at its end.
pub proof fn paused_period_gets_only_its_correction(schedule: Schedule, i: Int) {
  require schedule.closing.settled_count <= i < schedule.periods.size
  require every time in schedule.periods[i].span.start..schedule.periods[i].span.end {
    schedule.timeline.terms_at(time + 1).is_idle_at(time)
  }

  claim schedule.periods[i].share == schedule.periods[i].correction

  span = schedule.periods[i].span
  idle_time_earns_nothing(schedule.timeline, span.start, span.end)
}

// After spreading forward, a paused period has no correction either. An origin at the start of the
// span with a total of 0 could also be a catch-up's.
pub proof fn pause_stays_empty_after_spreading_forward(schedule: Schedule, i: Int) {
  require schedule.has_no_trace_of_changes(), not schedule.timeline.first().spec_is_whole()
  require 0 <= i < schedule.closed_count,
    schedule.boundaries[i] >= schedule.timeline.first().origin.time
  require every time in schedule.periods[i].span.start..schedule.periods[i].span.end {
    schedule.terms().is_idle_at(time)
  }

  claim schedule.periods[i].share == 0 and schedule.periods[i].correction == 0

  span = schedule.periods[i].span
  steady_weight_multiplies(schedule.terms(), span.start, span.end, 0)
}
