// Lemmas that show that laying a schedule's own timeline out again never overflows. None of it
// runs.

part of prorate

// Says that the periods from `first` on would fit, if they were laid out between `boundaries`.
spec fn Schedule.fits_between(self, boundaries: [Int], first: Int) -> Bool {
  0 <= first < boundaries.size
    and first <= @periods.size
    and shares_fit(
      @timeline.totals_at(boundaries[first..]),
      @periods[..first].sum(period => period.share),
    )
}

// The shares that it would work out are those that the schedule already holds.
proof fn own_shares_fit(schedule: Schedule, first: Int) {
  require schedule.settled_count <= first <= schedule.periods.size
  claim schedule.fits_between(schedule.boundaries, first)

  given = schedule.periods[..first].sum(period => period.share)
  if first < schedule.periods.size {
    prove schedule.periods[..first + 1].sum(period => period.share)
      == given + schedule.periods[first].share
    prove schedule.periods[first].correction
      == schedule.timeline.due_at(schedule.boundaries[first]) - given
    prove every i in first + 1..schedule.periods.size {
      schedule.periods[i].share
        == schedule.timeline.due_at(schedule.boundaries[i + 1])
          - schedule.timeline.due_at(schedule.boundaries[i])
    }
  } else {
    all_is_due_by_the_end(schedule.timeline.first(), schedule.boundaries[first])
  }
}

// The running total at `time` is between those at its period's ends.
proof fn divided_shares_fit(schedule: Schedule, index: Int, time: Int, divided: [Int]) {
  require schedule.closed_count < index < schedule.boundaries.size
  require schedule.boundaries[index - 1] < time < schedule.boundaries[index]
  require divided == schedule.boundaries[..index] + [time] + schedule.boundaries[index..]
  claim are_rising(divided) and schedule.fits_between(divided, schedule.closed_count)

  own_shares_fit(schedule, schedule.closed_count)
  due_moves_one_way(schedule.timeline.first(), schedule.boundaries[index - 1], time)
  due_moves_one_way(schedule.timeline.first(), time, schedule.boundaries[index])
}

// The whole amount is due by the last boundary, so the new periods have nothing to hold.
proof fn extended_shares_fit(schedule: Schedule, ends: [Int]) {
  claim if are_rising(schedule.boundaries + ends) {
    schedule.fits_between(schedule.boundaries + ends, schedule.closed_count)
  }

  own_shares_fit(schedule, schedule.closed_count)
  all = schedule.boundaries + ends
  if are_rising(all) {
    prove every i in schedule.periods.size..all.size {
      schedule.timeline.due_at(all[i]) == schedule.timeline.last().curve.terms.amount
    } by {
      all_is_due_by_the_end(schedule.timeline.first(), all[i])
    }
  }
}
