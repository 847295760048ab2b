// Says how much is due by any time under a contract that has changed, with a plan for each change.
// Like a plan, it knows nothing about periods.

import ./curve { Curve }
import ./plan { Origin, Plan }
import ./terms { Problem }

// The first plan is the one that the schedule was made or last revised with. Each of the others is
// a change, which spreads forward from its date and from what was earned by then.
pub type Timeline { pub readonly plans: List<Plan> }
  claim are_chained(@plans)

pub spec fn are_chained(plans: [Plan]) -> Bool {
  plans.size > 0 and every j in 1..plans.size {
    plans[0].knows(plans[j].origin.time)
      and (every i in 1..j { plans[i].origin.time < plans[j].origin.time })
      and plans[j].origin.total == plans[j - 1].due_at(plans[j].origin.time)
      and not plans[j].curve.terms.is_equivalent_to(plans[j - 1].curve.terms)
  }
}

// The position of the plan in force for a date: the latest that's dated earlier, or else the first.
pub spec fn Timeline.position_at(self, date: Int) -> Int {
  claim 0 <= result < @plans.size
  claim every i in 1..@plans.size { (i <= result) == (@plans[i].origin.time < date) }

  @plans.find_last_where(plan => plan.origin.time < date) else 0
}

pub spec fn Timeline.due_at(self, time: Int) -> Int { @plans[@position_at(time)].due_at(time) }

pub spec fn Timeline.totals_at(self, times: [Int]) -> [Int] { times.map(time => @due_at(time)) }

// Says that two timelines differ at most in how their terms are listed.
pub spec fn Timeline.is_equivalent_to(self, other: Timeline) -> Bool {
  @plans.size == other.plans.size and every i in 0..@plans.size {
    @plans[i].origin == other.plans[i].origin
      and @plans[i].curve.terms.is_equivalent_to(other.plans[i].curve.terms)
  }
}

// Returns a timeline with no changes.
pub fn Timeline.of(take plan: Plan) -> Timeline {
  claim result.plans.size == 1 and identical(result.plans[0], plan)
  claim every time: Int { result.due_at(time) == plan.due_at(time) }

  Timeline { plans: [plan] }
}

// Returns none unless a series of changes could have left these plans.
pub fn Timeline.chained(take plans: List<Plan>) -> Timeline? {
  claim (result is not none) == are_chained(plans)
  claim if result is some(timeline) { identical(timeline.plans, plans) }

  if plans.is_empty() { return none }
  for i in 1..plans.size {
    Origin { time, total } = plans[i].origin
    if not plans[0].reaches(time) or (i > 1 and time <= plans[i - 1].origin.time) { return none }
    if total != plans[i - 1].due_by(time) { return none }
    if plans[i].curve.is_equivalent_to(plans[i - 1].curve) { return none }
  }

  Timeline { plans }
}

pub fn Timeline.first(self) -> read Plan { @plans[0] }

pub fn Timeline.last(self) -> read Plan { @plans[@plans.size - 1] }

// Returns how many changes are dated before `date`, which is the position of the plan in force.
pub fn Timeline.count_before(self, date: Int) -> Int {
  claim result == @position_at(date)

  @plans[1..].partition_point(plan => plan.origin.time < date)
}

// Says whether every plan's span has ended by `time`.
pub fn Timeline.ends_by(self, time: Int) -> Bool {
  @plans.all(plan => plan.curve.terms.span.end <= time)
}

// Returns the running total at `time`, rounded to the nearest whole number.
pub fn Timeline.due_by(self, time: Int) -> Int {
  claim result == @due_at(time)

  @plans[@count_before(time)].due_by(time)
}

// This is `due_by` for a date that a caller chose, which may be before the history that's kept.
pub fn Timeline.earned_by(self, date: Int) -> Int fails Problem {
  claim succeeds == @first().knows(date)
  claim if succeeds { result == @due_at(date) }

  if not @first().reaches(date) { fail :no_history(date, @first().origin.time) }
  @due_by(date)
}

// Returns the same timeline, with its last terms listed as `curve` has them.
pub fn Timeline.restated(self, take curve: Curve) -> Timeline {
  proved require curve.terms.is_equivalent_to(@last().curve.terms)

  Timeline { plans: @plans[..@plans.size - 1] + [@last().restated(curve)] }
}

// Returns the timeline with `curve` in force from `date`, in place of any changes from then on.
pub fn Timeline.changed_from(self, date: Int, take curve: Curve) -> Timeline fails Problem {
  origin = Origin { time: date, total: @earned_by(date) }
  count = @count_before(date)
  in_force = @plans[count]

  // A new origin would round what's left afresh, and that moves shares.
  if curve.is_equivalent_to(in_force.curve) {
    return Timeline { plans: @plans[..count] + [in_force.restated(curve)] }
  }

  Timeline { plans: @plans[..count + 1] + [Plan.from(origin, curve)] }
}
