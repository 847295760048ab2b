// Writes a schedule as JSON and reads it back, so that it can be revised in a later run.

part of prorate

internal data Saved is Json {
  terms: Terms,
  origin: Origin,
  periods: List<Period>,
  closed_count: Size,
}

pub Schedule is StandIn {
  rejection = "must be a schedule whose periods follow from its terms"

  fn stand_in(self) -> Saved {
    Saved { terms: @terms(), origin: @plan.origin, periods: @periods, closed_count: @closed_count }
  }

  fn from_stand_in(take saved: Saved) -> Schedule? { restore(saved) }
}

// The open periods are worked out again and compared, so that damage isn't mistaken for a revision.
fn restore(saved: Saved) -> Schedule? {
  first = try saved.periods.first()
  boundaries = [first.span.start] + saved.periods.map(period => period.span.end)
  for i, period in saved.periods {
    if period.span.start != boundaries[i] { return none }
  }

  if saved.closed_count > saved.periods.size { return none }
  closed = saved.periods[..saved.closed_count]
  if Int.of(wide_total_of(closed)) is none { return none }

  plan = Plan.from(saved.origin, saved.terms) catch _ { return none }
  if not has_real_origin(plan, boundaries, closed) { return none }

  schedule = lay_out(plan, boundaries, closed) catch _ { return none }
  if schedule.periods == saved.periods { schedule } else { none }
}

// Any other origin would move money between the open periods, and still add up.
fn has_real_origin(plan: Plan, boundaries: [Int], closed: [Period]) -> Bool {
  proved require closed.size < boundaries.size
  claim if result { is_anchored(plan, boundaries, closed) }

  if plan.origin == (Origin { time: plan.curve.terms.span.start, total: 0 }) { return true }
  count = boundaries[..closed.size + 1].find(plan.origin.time) else return false
  wide_total_of(closed[..count]) == plan.origin.total
    and wide_total_of(closed) == plan.due_by(boundaries[closed.size])
}
