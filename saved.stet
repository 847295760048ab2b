// Writes a schedule as JSON and reads it back, so that it can be revised in a later run.

part of prorate

internal data Saved is Json {
  terms: Terms,
  origin: Origin,
  periods: List<Period>,
  closed_count: Size,
}

pub Schedule is StandIn {
  rejection = "must be a schedule whose periods follow from its terms"

  fn stand_in(self) -> Saved {
    Saved { terms: @terms(), origin: @plan.origin, periods: @periods, closed_count: @closed_count }
  }

  fn from_stand_in(take saved: Saved) -> Schedule? { restore(saved) }
}

// The open periods are worked out again and compared, so that damage isn't mistaken for a revision.
fn restore(saved: Saved) -> Schedule? {
  first = try saved.periods.first()
  boundaries = [first.span.start] + saved.periods.map(period => period.span.end)
  for i, period in saved.periods {
    if period.span.start != boundaries[i] { return none }
  }

  if saved.closed_count > saved.periods.size { return none }
  closed = saved.periods[..saved.closed_count]
  if Int.of(closed.sum(period => i128(period.share))) is none { return none }

  schedule = lay_out(Plan.from(saved.origin, saved.terms), boundaries, closed) catch _ {
    return none
  }

  if schedule.periods == saved.periods { schedule } else { none }
}
