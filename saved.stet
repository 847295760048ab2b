// Writes a schedule as JSON and reads it back, so that it can be revised in a later run.

part of prorate

// How many periods had closed at the last revision, and what they hold. Without the total, a change
// to one of them could be hidden in the correction that follows. `origin_count` is there only if
// fewer had closed when the origin was set, since a change was added or dropped later.
internal data Settled is Json { count: Size, total: Int, origin_count: Size? = none }

// The origin has the change's date, and what was earned by then. Without that total, damage to
// earlier terms could go unnoticed.
internal data SavedChange is Json { terms: Terms, origin: Origin }

internal data Saved is Json {
  terms: Terms,  // These are the terms before any changes.
  origin: Origin,
  periods: List<Period>,
  closed_count: Size,
  settled: Settled? = none,            // Only old saves lack this.
  changes: List<SavedChange>? = none,  // This is left out if there are none.
}

pub Schedule is StandIn {
  rejection = "must be a schedule whose periods follow from its terms"

  fn stand_in(self) -> Saved {
    settled = Settled {
      count: @settled_count,
      total: total_of(@periods[..@settled_count]),
      origin_count: if @origin_count < @settled_count { @origin_count } else { none },
    }

    changes =
      @timeline.plans[1..].map(plan => SavedChange { terms: plan.curve.terms, origin: plan.origin })
    Saved {
      terms: @timeline.first().curve.terms,
      origin: @timeline.first().origin,
      periods: @periods,
      closed_count: @closed_count,
      settled,
      changes: if changes.is_empty() { none } else { changes },
    }
  }

  fn from_stand_in(take saved: Saved) -> Schedule? { restore(saved) }
}

// The periods after the settled ones are worked out again and compared, so that damage isn't
// mistaken for a revision.
fn restore(saved: Saved) -> Schedule? {
  // Nothing is repaired: a schedule is read as it was written, or not at all.
  claim if result is some(schedule) { is_saved_as(schedule, saved) }

  boundaries = try boundaries_of(saved.periods)
  count = try settled_count_of(saved, boundaries)
  if count > saved.closed_count or saved.closed_count > saved.periods.size { return none }
  settled = saved.periods[..count]
  if not can_add_up(settled) { return none }
  if saved.settled is some(it) and it.total != total_of(settled) { return none }

  timeline = try timeline_of(saved)
  origin_count = saved.settled?.origin_count else count
  if origin_count > count { return none }
  if not has_real_origin(timeline.first(), boundaries, settled[..origin_count]) { return none }

  schedule = lay_out(timeline, boundaries, settled, count, origin_count) catch _ { return none }
  if schedule.periods != saved.periods { return none }
  Schedule { ..schedule, closed_count: saved.closed_count }
}

fn timeline_of(saved: Saved) -> Timeline? {
  var plans: List<Plan> = [try plan_of(saved.terms, saved.origin)]
  if saved.changes is some(changes) {
    // No save in the old form has changes.
    if saved.settled is none { return none }
    for change in changes { plans.push(try plan_of(change.terms, change.origin)) }
  }

  Timeline.chained(plans)
}

fn plan_of(terms: Terms, origin: Origin) -> Plan? {
  Plan.from(origin, Curve.new(terms)) catch _ { return none }
}

// An old save doesn't say when it was last revised. If it spread forward, its origin shows that.
// Otherwise it may have caught up just before it was saved.
fn settled_count_of(saved: Saved, boundaries: [Int]) -> Size? {
  if saved.settled is some(settled) { return settled.count }
  if saved.origin == (Origin { time: saved.terms.span.start, total: 0 }) {
    return saved.closed_count
  }

  try boundaries.find(saved.origin.time)
}

// Returns none unless there's a period, and each starts where the one before it ends.
fn boundaries_of(periods: [Period]) -> List<Int>? {
  claim if result is some(boundaries) {
    boundaries.size == periods.size + 1 and are_between(periods, boundaries)
  }

  claim (result is not none)
    == (periods.size > 0
      and every i in 1..periods.size { periods[i].span.start == periods[i - 1].span.end })

  first = try periods.first()
  for i in 1..periods.size {
    if periods[i].span.start != periods[i - 1].span.end { return none }
  }

  [first.span.start] + periods.map(period => period.span.end)
}

fn can_add_up(periods: [Period]) -> Bool {
  claim result == totals_fit(periods)

  var total = 0
  for period in periods { total = total.checked_add(period.share) else return false }

  true
}

// Any other origin would move money between the periods after it, and still add up.
fn has_real_origin(plan: Plan, boundaries: [Int], settled: [Period]) -> Bool {
  proved require settled.size < boundaries.size
  claim result == is_anchored(plan, boundaries, settled)

  if plan.origin == (Origin { time: plan.curve.terms.span.start, total: 0 }) { return true }
  plan.origin.time == boundaries[settled.size] and plan.origin.total == wide_total_of(settled)
}

spec fn is_saved_as(schedule: Schedule, saved: Saved) -> Bool {
  schedule.timeline.first().curve.terms == saved.terms
    and schedule.timeline.first().origin == saved.origin
    and schedule.periods == saved.periods
    and schedule.closed_count == saved.closed_count
    and if saved.settled is some(settled) {
      schedule.settled_count == settled.count
        and schedule.running_total(settled.count) == settled.total
    }
}

// The checks never turn away a real schedule.
pub proof fn saved_schedule_reads_back(schedule: Schedule) {
  claim if schedule.stand_in() returns saved and Schedule.from_stand_in(saved) returns read_back {
    read_back is some(it) and it.terms() == schedule.terms() and are_alike(schedule, it)
  }

  if schedule.stand_in() returns saved {
    real_fields_are_restored(schedule, saved, schedule.settled_count)
  }
}

// Nor do they turn one away if it was saved in the old form.
pub proof fn old_save_reads_back(schedule: Schedule) {
  claim if schedule.stand_in() returns saved
      and Schedule.from_stand_in(Saved { ..saved, settled: none }) returns read_back {
    read_back is some(it)
      and it.terms() == schedule.terms()
      and it.periods == schedule.periods
      and it.closed_count == schedule.closed_count
  }

  is_whole =
    schedule.timeline.first().origin == (Origin { time: schedule.terms().span.start, total: 0 })
  count = if is_whole { schedule.closed_count } else { schedule.settled_count }

  if schedule.stand_in() returns saved {
    real_fields_are_restored(schedule, Saved { ..saved, settled: none }, count)
  }
}

// Whatever is done to a save's periods and its closed count, no period that was open at the last
// revision is read with another share or correction.
pub proof fn damage_never_changes_a_period(
  schedule: Schedule,
  periods: List<Period>,
  closed_count: Size,
  i: Int,
) {
  require schedule.settled_count <= i < min(schedule.periods.size, periods.size)
  require periods[i].span == schedule.periods[i].span
  claim if schedule.stand_in() returns saved
      and Schedule.from_stand_in(Saved { ..saved, periods, closed_count }) returns some(it) {
    it.periods[i] == schedule.periods[i]
  }
}

proof fn real_fields_are_restored(schedule: Schedule, saved: Saved, count: Size) {
  require is_saved_as(schedule, saved), settled_count_of(saved, schedule.boundaries) == count
  require schedule.settled_count <= count <= schedule.closed_count
  require is_anchored(schedule.timeline.first(), schedule.boundaries, schedule.periods[..count])
  claim if restore(saved) returns read_back {
    read_back is some(it) and it.boundaries == schedule.boundaries
  }

  own_shares_fit(schedule, count)
  if boundaries_of(schedule.periods) returns some(boundaries) {
    prove boundaries == schedule.boundaries
    if Curve.new(schedule.terms()) returns curve
        and Plan.from(schedule.timeline.first().origin, curve) returns plan {
      if lay_out(
        Timeline.of(plan),
        boundaries,
        schedule.periods[..count],
        count,
        count,
      ) returns again {
        prove every i in count..schedule.periods.size { again.periods[i] == schedule.periods[i] }
        prove again.periods == schedule.periods
      }
    }
  }
}

// The JSON text loses none of those fields. That `json` joins the two steps is only tested.
pub proof fn saved_fields_survive_json(schedule: Schedule) {
  claim if schedule.stand_in() returns saved { json.try_decode<Saved>(json.encode(saved)) == saved }
}
