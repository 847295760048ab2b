// The lemmas that the calls' own proofs use. Most show that laying a schedule's own timeline out
// again never overflows. None of it runs.

part of prorate

// Says that the periods from `first` on would fit, if they were laid out between `boundaries`.
spec fn Schedule.fits_between(self, boundaries: [Int], first: Int) -> Bool {
  0 <= first < boundaries.size
    and first <= @periods.size
    and shares_fit(
      @timeline.totals_at(boundaries[first..]),
      @periods[..first].sum(period => period.share),
    )
}

// Every running total is between 0 and the amount.
proof fn new_shares_fit(timeline: Timeline, boundaries: [Int]) {
  require timeline.plans.size == 1, timeline.first().spec_is_whole()
  claim if are_rising(boundaries) { shares_fit(timeline.totals_at(boundaries), 0) }

  plan = timeline.first()
  if are_rising(boundaries) {
    prove every i in 1..boundaries.size {
      fits(timeline.spec_due_by(boundaries[i]) - timeline.spec_due_by(boundaries[i - 1]))
    } by {
      due_moves_one_way(plan, boundaries[i - 1], boundaries[i])
    }
  }
}

// The shares that it would work out are those that the schedule already holds.
proof fn own_shares_fit(schedule: Schedule, first: Int) {
  require schedule.closing.settled_count <= first <= schedule.periods.size
  claim schedule.fits_between(schedule.boundaries, first)

  given = schedule.periods[..first].sum(period => period.share)
  if first < schedule.periods.size {
    prove schedule.periods[..first + 1].sum(period => period.share)
      == given + schedule.periods[first].share
    prove every i in first + 1..schedule.periods.size {
      schedule.periods[i].share
        == schedule.timeline.spec_due_by(schedule.boundaries[i + 1])
          - schedule.timeline.spec_due_by(schedule.boundaries[i])
    }
  }
}

// Every other share is one that the schedule already holds.
proof fn divided_shares_fit(schedule: Schedule, index: Int, time: Int, divided: [Int]) {
  require schedule.closed_count < index < schedule.boundaries.size
  require schedule.boundaries[index - 1] < time < schedule.boundaries[index]
  require divided == schedule.boundaries[..index] + [time] + schedule.boundaries[index..]
  claim are_rising(divided)
  claim schedule.fits_between(divided, schedule.closed_count)
    == schedule.parts_fit_in(index - 1, time)

  own_shares_fit(schedule, schedule.closed_count)
  first = schedule.closed_count
  totals = schedule.timeline.totals_at(divided[first..])
  before = schedule.timeline.totals_at(schedule.boundaries[first..])
  at = index - first
  prove totals == before[..at] + [schedule.timeline.spec_due_by(time)] + before[at..]
  prove totals[at] == schedule.timeline.spec_due_by(time)
}

// With no changes, the running total at `time` is between those at its period's ends.
proof fn one_plan_divides_anywhere(schedule: Schedule, index: Int, time: Int) {
  require schedule.has_no_trace_of_changes(),
    schedule.closed_count < index < schedule.boundaries.size
  require schedule.boundaries[index - 1] < time < schedule.boundaries[index]
  claim schedule.parts_fit_in(index - 1, time)

  (start, end) = (schedule.boundaries[index - 1], schedule.boundaries[index])
  plan = schedule.timeline.first()
  prove schedule.running_total(index) == plan.spec_due_by(end)
  prove schedule.periods[index - 1].share
    == plan.spec_due_by(end) - schedule.running_total(index - 1)
  due_moves_one_way(plan, start, time)
  due_moves_one_way(plan, time, end)
}

// The whole amount is due by the last boundary, so the new periods have nothing to hold.
proof fn extended_shares_fit(schedule: Schedule, ends: [Int]) {
  claim if are_rising(schedule.boundaries + ends) {
    schedule.fits_between(schedule.boundaries + ends, schedule.closed_count)
  }

  own_shares_fit(schedule, schedule.closed_count)
  all = schedule.boundaries + ends
  if are_rising(all) {
    prove every i in schedule.periods.size..all.size {
      schedule.timeline.spec_due_by(all[i]) == schedule.timeline.last().curve.terms.amount
    } by {
      amount_is_due_after_the_last_period(schedule, all[i])
    }
  }
}

proof fn amount_is_due_after_the_last_period(schedule: Schedule, time: Int) {
  require time >= schedule.boundaries[schedule.periods.size]
  claim schedule.timeline.spec_due_by(time) == schedule.timeline.last().curve.terms.amount
}

proof fn boundaries_keep_order(boundaries: [Int], i: Int, j: Int) {
  require are_rising(boundaries), 0 <= i <= j < boundaries.size
  claim i == j or boundaries[i] < boundaries[j]
}

proof fn periods_after_the_end_are_spare(schedule: Schedule, count: Int) {
  require max(schedule.closed_count, 1) <= count <= schedule.periods.size
  require count > schedule.closed_count or not schedule.has_open_correction()
  require schedule.timeline.ends_by(schedule.boundaries[count])
  claim schedule.running_total(count) == schedule.terms().amount
  claim if schedule.can_spare(count - 1) {
    schedule.timeline.ends_by(schedule.boundaries[count - 1])
  }

  claim every i in count..schedule.periods.size { schedule.can_spare(i) } by {
    boundaries_keep_order(schedule.boundaries, count, i)
  }
}
