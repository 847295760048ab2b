// What catching up and spreading forward give, and when they're accepted.

part of prorate

pub proof fn catching_up_is_as_if_from_the_start(schedule: Schedule, terms: Terms, i: Int) {
  require schedule.closed_count <= i < schedule.periods.size
  claim if schedule.revised(terms, :catch_up) returns revised {
    is_fair(
      revised.running_total(i + 1),
      terms.amount,
      terms,
      terms.span.start,
      schedule.boundaries[i + 1],
    )
  }

  if schedule.revised(terms, :catch_up) returns revised {
    due_is_fair(revised.timeline.first(), schedule.boundaries[i + 1])
  }
}

pub proof fn spreading_forward_divides_what_is_left(schedule: Schedule, terms: Terms, i: Int) {
  require not schedule.is_restated_by(terms, :spread_forward)
  require schedule.closed_count <= i < schedule.periods.size
  claim if schedule.revised(terms, :spread_forward) returns revised {
    given = schedule.closed_total()
    revised.periods[i].correction == 0
      and is_fair(
        revised.running_total(i + 1) - given,
        terms.amount - given,
        terms,
        schedule.closed_until(),
        schedule.boundaries[i + 1],
      )
  }

  if schedule.revised(terms, :spread_forward) returns revised {
    due_is_fair(revised.timeline.first(), schedule.boundaries[i + 1])
  }
}

// A correction is no more than what the closed periods missed, so none can hide a share in a pause.
pub proof fn correction_is_what_the_closed_periods_missed(schedule: Schedule) {
  require schedule.has_no_trace_of_changes(), schedule.closed_count < schedule.periods.size

  spec terms = schedule.terms()
  spec correction = schedule.periods[schedule.closed_count].correction
  claim correction == 0
    or is_fair(
      schedule.running_total(schedule.closed_count) + correction,
      terms.amount,
      terms,
      terms.span.start,
      schedule.boundaries[schedule.closed_count],
    )

  if schedule.timeline.first().spec_is_whole() {
    due_is_fair(schedule.timeline.first(), schedule.boundaries[schedule.closed_count])
  }
}

// The exact claim on `revised` depends on the rounding rule. This one needs only what a caller
// knows: the terms make sense, no future change is in the way, some open `time` has weight, and
// neither total is near the limits of an Int.
pub proof fn ordinary_revision_is_accepted(
  schedule: Schedule,
  terms: Terms,
  method: Method,
  time: Int,
) {
  require terms.is_well_formed(), terms.span.end <= schedule.boundaries[schedule.periods.size]
  require not schedule.loses_future_change(terms, method)
  require time >= schedule.boundaries[schedule.closed_count], terms.weight_at(time) > 0
  require terms.amount.abs() < 1 << 62,
    schedule.running_total(schedule.closed_count).abs() < 1 << 62
  claim not (schedule.revised(terms, method) fails _)

  origin = origin_for(schedule, terms, method)
  prove terms.weight_before(origin.time) <= terms.weight_before(time)
  weight_is_at_most_the_whole(terms, time + 1)
  prove every boundary in schedule.boundaries {
    min(origin.total, terms.amount)
      <= due(terms, origin, boundary)
      <= max(origin.total, terms.amount)
  } by {
    due_stays_in_range(terms, origin, boundary)
  }
}
