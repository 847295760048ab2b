// Writes a schedule as JSON and reads it back, so that it can be revised in a later run.

part of prorate

internal data Saved is Json {
  terms: Terms,
  origin: Origin,
  periods: List<Period>,
  closed_count: Size,
}

pub Schedule is StandIn {
  rejection = "must be a schedule whose periods follow from its terms"

  fn stand_in(self) -> Saved {
    Saved { terms: @terms(), origin: @plan.origin, periods: @periods, closed_count: @closed_count }
  }

  fn from_stand_in(take saved: Saved) -> Schedule? { restore(saved) }
}

// The periods that the plan is known to have laid out are worked out again and compared, so that
// damage isn't mistaken for a revision.
fn restore(saved: Saved) -> Schedule? {
  // Nothing is repaired: a schedule is read as it was written, or not at all.
  claim if result is some(schedule) { is_saved_as(schedule, saved) }

  boundaries = try boundaries_of(saved.periods)
  if saved.closed_count > saved.periods.size { return none }
  closed = saved.periods[..saved.closed_count]
  if not can_add_up(closed) { return none }

  plan = Plan.from(saved.origin, Curve.new(saved.terms)) catch _ { return none }
  if not has_real_origin(plan, boundaries, closed) { return none }

  schedule = lay_out(plan, boundaries, closed) catch _ { return none }
  if schedule.periods == saved.periods { schedule } else { none }
}

// Returns none unless there's a period, and each starts where the one before it ends.
fn boundaries_of(periods: [Period]) -> List<Int>? {
  claim if result is some(boundaries) {
    boundaries.size == periods.size + 1 and are_between(periods, boundaries)
  }

  claim (result is not none)
    == (periods.size > 0
      and every i in 1..periods.size { periods[i].span.start == periods[i - 1].span.end })

  first = try periods.first()
  for i in 1..periods.size {
    if periods[i].span.start != periods[i - 1].span.end { return none }
  }

  [first.span.start] + periods.map(period => period.span.end)
}

fn can_add_up(periods: [Period]) -> Bool {
  claim result == totals_fit(periods)

  var total = 0
  for period in periods { total = total.checked_add(period.share) else return false }

  true
}

// Any other origin would move money between the periods after it, and still add up.
fn has_real_origin(plan: Plan, boundaries: [Int], closed: [Period]) -> Bool {
  proved require closed.size < boundaries.size
  claim if result { is_anchored(plan, boundaries, closed) }
  claim if are_rising(boundaries) and is_anchored(plan, boundaries, closed) { result }

  if plan.origin == (Origin { time: plan.curve.terms.span.start, total: 0 }) { return true }
  count = boundaries[..closed.size + 1].find(plan.origin.time) else return false
  wide_total_of(closed[..count]) == plan.origin.total
    and wide_total_of(closed) == plan.due_by(boundaries[closed.size])
    and closed.all(period => period.span.start < plan.origin.time or is_as_planned(plan, period))
}

fn is_as_planned(plan: Plan, period: Period) -> Bool {
  period.correction == 0
    and period.share == i128(plan.due_by(period.span.end)) - plan.due_by(period.span.start)
}

spec fn is_saved_as(schedule: Schedule, saved: Saved) -> Bool {
  schedule.plan.curve.terms == saved.terms
    and schedule.plan.origin == saved.origin
    and schedule.periods == saved.periods
    and schedule.closed_count == saved.closed_count
}

// The checks never turn away a real schedule.
pub proof fn saved_schedule_reads_back(schedule: Schedule) {
  claim if schedule.stand_in() returns saved and Schedule.from_stand_in(saved) returns read_back {
    read_back is some(it)
      and it.terms() == schedule.terms()
      and it.periods == schedule.periods
      and it.boundaries == schedule.boundaries
      and it.closed_count == schedule.closed_count
      and are_in_step(schedule, it)
  }

  own_shares_fit(schedule)
  closed = schedule.periods[..schedule.closed_count]
  if boundaries_of(schedule.periods) returns some(boundaries) {
    prove boundaries == schedule.boundaries
    if Curve.new(schedule.terms()) returns curve
        and Plan.from(schedule.plan.origin, curve) returns plan {
      if lay_out(plan, boundaries, closed) returns again {
        prove are_in_step(schedule, again)
        prove every i in schedule.closed_count..schedule.periods.size {
          again.periods[i] == schedule.periods[i]
        } by {
          schedules_in_step_agree(schedule, again, i, i)
        }

        prove again.periods == schedule.periods
      }
    }
  }
}

// The JSON text loses none of those fields. That `json` joins the two steps is only tested.
pub proof fn saved_fields_survive_json(schedule: Schedule) {
  claim if schedule.stand_in() returns saved { json.try_decode<Saved>(json.encode(saved)) == saved }
}
