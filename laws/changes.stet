// What a schedule promises about dated changes, and what's earned by a date.

part of prorate

pub proof fn shares_add_up_to_what_is_earned(schedule: Schedule, i: Int) {
  require schedule.closed_count <= i < schedule.periods.size
  claim schedule.earned_by(schedule.periods[i].span.end) == schedule.running_total(i + 1)
}

pub proof fn correction_is_what_is_earned_less_what_is_closed(schedule: Schedule) {
  require schedule.closed_count < schedule.periods.size
  claim schedule.periods[schedule.closed_count].correction
    == schedule.earned_by(schedule.closed_until()) - schedule.closed_total()
}

pub proof fn nothing_is_earned_before_any_span(schedule: Schedule, date: Int) {
  require schedule.timeline.first().spec_is_whole()
  require every plan in schedule.timeline.plans { date <= plan.curve.terms.span.start }
  claim schedule.earned_by(date) == 0

  timeline = schedule.timeline
  start = if timeline.plans.size > 1 { min(date, timeline.plans[1].origin.time) } else { date }
  idle_time_earns_nothing(timeline, start, date)
}

pub proof fn amount_is_earned_in_the_end(schedule: Schedule, date: Int) {
  require date >= schedule.boundaries[schedule.periods.size]
  claim schedule.earned_by(date) == schedule.terms().amount
}

// Says that two schedules have earned the same by `date`, or that both refuse it.
spec fn earn_alike(a: Schedule, b: Schedule, date: Int) -> Bool {
  a.timeline.first().spec_knows(date) == b.timeline.first().spec_knows(date)
    and a.timeline.spec_due_by(date) == b.timeline.spec_due_by(date)
}

pub proof fn what_was_earned_stands(schedule: Schedule, date: Int, terms: Terms, earlier: Int) {
  require earlier <= date
  claim if schedule.changed_from(date, terms) returns changed {
    earn_alike(schedule, changed, earlier)
  }

  claim if schedule.cancelled_from(date) returns cancelled {
    earn_alike(schedule, cancelled, earlier)
  }

  if schedule.changed_from(date, terms) returns changed {
    change_follows_its_rule(schedule.timeline, changed.timeline, date, terms)
  }

  if schedule.cancelled_from(date) returns cancelled {
    change_follows_its_rule(schedule.timeline, cancelled.timeline, date, cancelled.terms())
  }
}

pub proof fn change_divides_what_is_left(schedule: Schedule, date: Int, terms: Terms, later: Int) {
  require date <= later, not terms.is_equivalent_to(schedule.timeline.terms_at(date))
  claim if schedule.changed_from(date, terms) returns changed {
    earned = schedule.earned_by(date)
    is_fair(changed.earned_by(later) - earned, terms.amount - earned, terms, date, later)
  }

  if schedule.changed_from(date, terms) returns changed {
    due_is_fair(changed.timeline.last(), later)
  }
}

// Nobody is charged or credited for any time after they've cancelled.
pub proof fn nothing_is_earned_after_cancelling(schedule: Schedule, date: Int, later: Int) {
  require date <= later
  claim if schedule.cancelled_from(date) returns cancelled {
    cancelled.earned_by(later) == schedule.earned_by(date)
      and cancelled.terms().amount == schedule.earned_by(date)
  }

  if schedule.cancelled_from(date) returns cancelled {
    change_follows_its_rule(schedule.timeline, cancelled.timeline, date, cancelled.terms())
    idle_time_earns_nothing(cancelled.timeline, date, later)
  }
}

// While a cancellation stands, news that's dated earlier charges or credits nothing after it.
pub proof fn late_news_earns_nothing_after_a_cancellation(
  schedule: Schedule,
  i: Int,
  date: Int,
  terms: Terms,
  later: Int,
) {
  require schedule.timeline.spec_is_cancellation(i)
  require date < schedule.timeline.plans[i].origin.time <= later

  spec left = schedule.timeline.plans[i].origin.time
  claim if schedule.changed_from(date, terms) returns changed {
    changed.earned_by(later) == changed.earned_by(left)
  }

  if schedule.changed_from(date, terms) returns changed {
    idle_time_earns_nothing(changed.timeline, left, later)
  }
}

// Whoever is told that a contract is cancelled from a date can rely on that date. No earlier
// cancellation has stopped the earnings before it, whichever call made either.
pub proof fn accepted_cancellation_is_the_one_that_counts(
  schedule: Schedule,
  date: Int,
  terms: Terms,
) {
  claim if schedule.cancelled_from(date) returns cancelled {
    not cancelled.timeline.spec_is_cancellation(cancelled.timeline.spec_position_at(date))
  }

  claim if schedule.changed_from(date, terms) returns changed {
    in_force = changed.timeline.spec_position_at(date)
    if changed.timeline.spec_is_cancellation(in_force + 1) {
      not changed.timeline.spec_is_cancellation(in_force)
    }
  }
}

// Changing back to the terms that were in force leaves no trace in what's earned.
pub proof fn mistake_can_be_withdrawn(schedule: Schedule, date: Int, mistake: Terms, time: Int) {
  require schedule.timeline.is_restated_from(date, schedule.terms())
  claim if schedule.changed_from(date, mistake) returns mistaken {
    not (mistaken.changed_from(date, schedule.terms()) fails _)
  }

  claim if schedule.changed_from(date, mistake) returns mistaken
      and mistaken.changed_from(date, schedule.terms()) returns withdrawn {
    earn_alike(schedule, withdrawn, time) and withdrawn.periods == schedule.periods
  }

  last = schedule.timeline.plans.size - 1
  if schedule.changed_from(date, mistake) returns mistaken {
    own_shares_fit(schedule, schedule.closed_count)
    change_follows_its_rule(schedule.timeline, mistaken.timeline, date, mistake)
    prove schedule.timeline.spec_position_at(date) == last
      and mistaken.timeline.spec_position_at(date) == last
    prove schedule.terms().is_equivalent_to(mistaken.timeline.terms_at(date))
    prove every time_after: Int {
      mistaken.timeline.due_after(date, schedule.terms(), time_after)
        == schedule.timeline.spec_due_by(time_after)
    }

    prove mistaken.has_room_for(date, schedule.terms())
  }

  if schedule.changed_from(date, mistake) returns mistaken
      and mistaken.changed_from(date, schedule.terms()) returns withdrawn {
    prove schedule.timeline.spec_position_at(date) == last
      and mistaken.timeline.spec_position_at(date) == last
    equivalent_timelines_are_due_alike(withdrawn.timeline, schedule.timeline)
    same_books_give_the_same_periods(schedule, withdrawn)
  }
}

pub proof fn other_calls_keep_the_changes(schedule: Schedule, time: Int, ends: [Int], date: Int) {
  claim if schedule.closed_through(time) returns closed {
    closed.changes() == schedule.changes() and earn_alike(schedule, closed, date)
  }

  claim if schedule.divided_at(time) returns divided {
    divided.changes() == schedule.changes() and earn_alike(schedule, divided, date)
  }

  claim if schedule.extended(ends) returns extended {
    extended.changes() == schedule.changes() and earn_alike(schedule, extended, date)
  }
}

pub proof fn revision_drops_the_changes(
  schedule: Schedule,
  terms: Terms,
  method: Method,
  date: Int,
) {
  require not schedule.is_restated_by(terms, method)

  spec from = schedule.closed_until()
  claim if schedule.revised(terms, method) returns revised {
    revised.changes().is_empty() and revised.has_no_trace_of_changes()
  }

  // That's also the only way in which a date comes to be refused.
  claim if schedule.revised(terms, method) returns revised {
    (revised.earned_by(date) fails _)
      == (method == :spread_forward
        and date < from
        and (from != terms.span.start or schedule.closed_total() != 0))
  }
}

// The exact claim on `changed_from` depends on the rounding rule. This one needs only what a caller
// knows: the terms make sense and undo no cancellation, some `time` from the date on has weight, a
// period is open, and no total is near the limits of an Int.
pub proof fn ordinary_change_is_accepted(schedule: Schedule, date: Int, terms: Terms, time: Int) {
  require schedule.is_ordinary_at(date)
  require terms.is_well_formed(), terms.span.end <= schedule.boundaries[schedule.periods.size]
  require not schedule.timeline.undoes_cancellation(date, terms.span)
  require time >= date, terms.weight_at(time) > 0, terms.amount.abs() < 1 << 62
  claim not (schedule.changed_from(date, terms) fails _)

  prove terms.weight_before(date) <= terms.weight_before(time)

  weight_is_at_most_the_whole(terms, time + 1)
  small_totals_fit(schedule, date, terms)
}

pub proof fn ordinary_cancellation_is_accepted(schedule: Schedule, date: Int) {
  require schedule.is_ordinary_at(date), not schedule.timeline.is_cancelled_before(date)
  require schedule.covers_every_span()
    or schedule.terms_cut_at(date).span.end <= schedule.boundaries[schedule.periods.size]
  claim not (schedule.cancelled_from(date) fails _)

  small_totals_fit(schedule, date, schedule.terms_cut_at(date))
}

spec fn Schedule.is_ordinary_at(self, date: Int) -> Bool {
  @timeline.first().spec_knows(date)
    and @closed_count < @periods.size
    and @running_total(@closed_count).abs() < 1 << 62
    and every time: Int { @timeline.spec_due_by(time).abs() < 1 << 62 }
}

proof fn small_totals_fit(schedule: Schedule, date: Int, terms: Terms) {
  require schedule.is_ordinary_at(date), terms.amount.abs() < 1 << 62
  claim shares_fit(
    schedule.boundaries[schedule.closed_count..].map(
      time => schedule.timeline.due_after(date, terms, time)
    ),
    schedule.running_total(schedule.closed_count),
  )

  timeline = schedule.timeline
  in_force = timeline.plans[timeline.spec_position_at(date)]
  prove every time in schedule.boundaries {
    timeline.due_after(date, terms, time).abs() < 1 << 62
  } by {
    due_stays_in_range(terms, Origin { time: date, total: timeline.spec_due_by(date) }, time)
    if date < time { due_moves_one_way(in_force, date, time) }
  }
}
