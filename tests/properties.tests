// Rules that are tested on generated input, with no model to compare with.

import prorate { Method, Schedule, Terms }
import ./helpers { holds, reloaded }
import ./steps { Cut, Draft, Step, after, boundaries_at }

test "a period that was divided from the start changes no other, in any history" (
  draft: Draft,
  cuts: [Cut],
  extra_cut: Cut,
  steps: [Step],
) {
  var whole = Schedule.new(draft.terms(), boundaries_at(cuts + [24])) catch _ { return }
  var divided = Schedule.new(draft.terms(), boundaries_at(cuts + [24, extra_cut]))
  for step in steps {
    whole = after(whole, step) else continue

    // Both have to close at the same time, or a revision would find different books.
    divided = if step is :close(time) {
      divided.closed_through(
        if whole.closed_count < whole.periods.size { whole.closed_until() } else { time }
      )
    } else if step is :trim {
      // It may lose the second part of the last period, and later steps need both to end together.
      trimmed = divided.trimmed()
      trimmed.extended(whole.boundaries.filter(time => not trimmed.boundaries.has(time)))
    } else {
      after(divided, step) else panic("the divided schedule refused a step")
    }

    for period in whole.periods {
      parts = divided.periods.filter(part => holds(period.span, part.span.start))
      expect parts.sum(part => part.share) == period.share
      expect parts.sum(part => part.correction) == period.correction
    }
  }
}

// The model can't count this high, so this looks only for a panic, a wrong total or a bad save.
test "numbers of any size add up or are refused" (
  first: Terms,
  second: Terms,
  cuts: [Int],
  time: Int,
  method: Method,
) {
  var boundaries = (cuts + [Int.min_value(), Int.max_value()]).sorted()
  boundaries.dedup()
  schedule = Schedule.new(first, boundaries) catch _ { return }
  expect schedule.periods.sum(period => i128(period.share)) == first.amount

  revised = schedule.closed_through(time).revised(second, method) catch _ { return }
  expect revised.periods.sum(period => i128(period.share)) == second.amount
  expect reloaded(revised).periods == revised.periods and reloaded(revised).terms() == second
}

test "changes of any size add up or are refused, and leave what was earned" (
  first: Terms,
  changes: [(Int, Terms?)],
  cuts: [Int],
  time: Int,
) {
  var boundaries = (cuts + [Int.min_value(), Int.max_value()]).sorted()
  boundaries.dedup()
  var schedule = Schedule.new(first, boundaries).closed_through(time) catch _ { return }
  for (date, given) in changes {
    next = (if given is some(terms) {
      schedule.changed_from(date, terms)
    } else {
      schedule.cancelled_from(date)
    }) catch _ {
      continue
    }

    expect next.periods.sum(period => i128(period.share)) == next.terms().amount
    for earlier in [date, min(date, time)] {
      expect next.earned_by(earlier) == schedule.earned_by(earlier)
    }

    expect reloaded(next).periods == next.periods and reloaded(next).changes() == next.changes()

    trimmed = reloaded(next.trimmed())
    expect trimmed.extended(next.boundaries[trimmed.boundaries.size..]).periods == next.periods
    schedule = next
  }
}
