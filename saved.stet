// Writes a schedule as JSON and reads it back, so that it can be revised in a later run.

part of prorate

// How many periods had closed at the last revision, and what they hold. Without the total, a change
// to one of them could be hidden in the correction that follows. `origin_count` is there only if
// fewer had closed when the origin was set, since a change was added or dropped later.
internal data Settled is Json { count: Size, total: Int, origin_count: Size? = none }

// The origin has the change's date, and what was earned by then. Without that total, damage to
// earlier terms could go unnoticed.
internal data SavedChange is Json { terms: Terms, origin: Origin }

internal data Saved is Json {
  terms: Terms,  // These are the terms before any changes.
  origin: Origin,
  periods: List<Period>,
  closed_count: Size,
  settled: Settled? = none,            // Only old saves lack this.
  changes: List<SavedChange>? = none,  // This is left out if there are none.
  closed_ahead: Int? = none,           // So is this, if no time is remembered.
}

pub Schedule is StandIn {
  rejection = "must be a schedule whose periods follow from its terms"

  fn stand_in(self) -> Saved {
    claim is_saved_as(self, result)

    settled = Settled {
      count: @closing.settled_count,
      total: total_of(@periods[..@closing.settled_count]),
      origin_count: if @closing.origin_count < @closing.settled_count {
        @closing.origin_count
      } else {
        none
      },
    }

    changes =
      @timeline.plans[1..].map(plan => SavedChange { terms: plan.curve.terms, origin: plan.origin })
    Saved {
      terms: @timeline.first().curve.terms,
      origin: @timeline.first().origin,
      periods: @periods,
      closed_count: @closed_count,
      settled,
      changes: if changes.is_empty() { none } else { changes },
      closed_ahead: @closing.closed_ahead,
    }
  }

  fn from_stand_in(take saved: Saved) -> Schedule? { restore(saved) }
}

// Makes the checks that README.md lists under "What's checked when a save is read", in that order.
fn restore(saved: Saved) -> Schedule? {
  // Nothing is repaired: a schedule is read as it was written, or not at all.
  claim if result is some(schedule) { is_saved_as(schedule, saved) }

  boundaries = try boundaries_of(saved.periods)
  if not saved.could_have_closed(boundaries) { return none }
  closing = try closing_of(saved, boundaries)
  timeline = try Timeline.chained(try plans_of(saved))
  before_origin = saved.periods[..closing.origin_count]
  if not is_anchored(timeline.first(), boundaries, before_origin) { return none }

  // The periods after the settled ones are worked out again and compared, so that damage isn't
  // mistaken for a revision. Laying them out also checks that the timeline ends by the last one.
  settled = saved.periods[..closing.settled_count]
  schedule = lay_out(timeline, boundaries, settled, closing) catch _ { return none }
  if schedule.periods != saved.periods { return none }
  Schedule { ..schedule, closed_count: saved.closed_count }
}

// Returns none unless there's a period, and each starts where the one before it ends.
fn boundaries_of(periods: [Period]) -> List<Int>? {
  claim if result is some(boundaries) {
    boundaries.size == periods.size + 1 and are_between(periods, boundaries)
  }

  claim (result is not none)
    == (periods.size > 0
      and every i in 1..periods.size { periods[i].span.start == periods[i - 1].span.end })

  first = try periods.first()
  for i in 1..periods.size {
    if periods[i].span.start != periods[i - 1].span.end { return none }
  }

  [first.span.start] + periods.map(period => period.span.end)
}

// Says whether some close could have left the closed count and the remembered time. A time is
// remembered only if it's past the last period, so it has closed them all.
fn Saved.could_have_closed(self, boundaries: [Int]) -> Bool {
  proved require boundaries.size == @periods.size + 1

  time = @closed_ahead else return @closed_count <= @periods.size
  @closed_count == @periods.size and time > boundaries[@periods.size]
}

// Returns none unless the counts are in order, and the settled periods hold the total that's given.
fn closing_of(saved: Saved, boundaries: [Int]) -> Closing? {
  proved require saved.closed_count <= saved.periods.size

  settled = saved.settled else return closing_of_old_save(saved, boundaries)
  origin_count = settled.origin_count else settled.count
  if origin_count > settled.count or not saved.could_have_settled(settled.count) { return none }
  if settled.total != total_of(saved.periods[..settled.count]) { return none }
  Closing { origin_count, settled_count: settled.count, closed_ahead: saved.closed_ahead }
}

// An old save doesn't say when it was last revised. If it spread forward, its origin shows that.
// Otherwise it may have caught up just before it was saved.
fn closing_of_old_save(saved: Saved, boundaries: [Int]) -> Closing? {
  proved require saved.closed_count <= saved.periods.size

  // The old form is from before there were changes.
  if saved.changes is not none { return none }

  count = if saved.origin == Origin.at_start_of(saved.terms.span) {
    saved.closed_count
  } else {
    try boundaries.find(saved.origin.time)
  }

  if not saved.could_have_settled(count) { return none }
  Closing { origin_count: count, settled_count: count, closed_ahead: saved.closed_ahead }
}

fn Saved.could_have_settled(self, count: Size) -> Bool {
  proved require @closed_count <= @periods.size

  count <= @closed_count and totals_fit(@periods[..count])
}

// A save's shares may be anything, so this has to pass before `total_of` can add them up.
fn totals_fit(periods: [Period]) -> Bool {
  claim result == spec_totals_fit(periods)

  var total = 0
  for period in periods { total = total.checked_add(period.share) else return false }

  true
}

// Returns the first plan, and then each change's.
fn plans_of(saved: Saved) -> List<Plan>? {
  claim if result is some(plans) { are_saved_as(plans, saved) }
  claim (result is not none)
    == (is_plan(saved.terms, saved.origin)
      and every change in saved.listed_changes() { is_plan(change.terms, change.origin) })

  var plans: List<Plan> = [try plan_of(saved.terms, saved.origin)]
  for change in saved.listed_changes() { plans.push(try plan_of(change.terms, change.origin)) }
  plans
}

fn Saved.listed_changes(self) -> [SavedChange] {
  if @changes is some(changes) { changes } else { [] }
}

fn plan_of(terms: Terms, origin: Origin) -> Plan? {
  claim (result is not none) == is_plan(terms, origin)
  claim if result is some(plan) { plan.curve.terms == terms and plan.origin == origin }

  Plan.from(origin, Curve.new(terms)) catch _ { return none }
}

// Any other origin would move money between the periods after it, and still add up.
fn is_anchored(plan: Plan, boundaries: [Int], before_origin: [Period]) -> Bool {
  proved require before_origin.size < boundaries.size,
    fits(before_origin.sum(period => period.share))
  claim result == spec_is_anchored(plan, boundaries, before_origin)

  if plan.is_whole() { return true }
  plan.origin.time == boundaries[before_origin.size]
    and plan.origin.total == total_of(before_origin)
}

spec fn is_plan(terms: Terms, origin: Origin) -> Bool {
  terms.is_well_formed() and can_spread(terms, origin)
}

spec fn are_saved_as(plans: [Plan], saved: Saved) -> Bool {
  changes = saved.listed_changes()
  plans.size == changes.size + 1
    and plans[0].curve.terms == saved.terms
    and plans[0].origin == saved.origin
    and every i in 1..plans.size {
      plans[i].curve.terms == changes[i - 1].terms and plans[i].origin == changes[i - 1].origin
    }
}

spec fn is_saved_as(schedule: Schedule, saved: Saved) -> Bool {
  are_saved_as(schedule.timeline.plans, saved)
    and schedule.periods == saved.periods
    and schedule.closed_count == saved.closed_count
    and schedule.closing.closed_ahead == saved.closed_ahead
    and if saved.settled is some(settled) {
      schedule.closing.settled_count == settled.count
        and schedule.running_total(settled.count) == settled.total
        and schedule.closing.origin_count == (settled.origin_count else settled.count)
    }
}
