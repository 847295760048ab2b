// Spreading forward with the terms that a schedule already has.

part of prorate

// The result meets the same conditions, so this holds however often it's done.
pub proof fn unchanged_terms_change_no_period(schedule: Schedule, terms: Terms) {
  require terms.is_well_formed(), schedule.is_restated_by(terms, :spread_forward)
  claim not (schedule.revised(terms, :spread_forward) fails _)
  claim if schedule.revised(terms, :spread_forward) returns again {
    are_alike(schedule, again) and again.is_restated_by(terms, :spread_forward)
  }
}

// Passing the current terms again never loses a change that's still to come, or moves its money.
pub proof fn unchanged_terms_keep_future_changes(schedule: Schedule, terms: Terms, i: Int) {
  require terms.is_equivalent_to(schedule.terms())
  require 1 <= i < schedule.timeline.plans.size
  require schedule.timeline.plans[i].origin.time > schedule.boundaries[schedule.closed_count]
  claim if schedule.revised(terms, :spread_forward) returns again { are_alike(schedule, again) }
}

// Later calls give what they would have given if the terms hadn't been restated.
pub proof fn alike_schedules_stay_alike(a: Schedule, b: Schedule, time: Int, ends: [Int]) {
  require are_alike(a, b)
  claim if a.closed_through(time) returns new_a and b.closed_through(time) returns new_b {
    are_alike(new_a, new_b)
  }

  claim if a.divided_at(time) returns new_a and b.divided_at(time) returns new_b {
    are_alike(new_a, new_b)
  }

  claim if a.extended(ends) returns new_a and b.extended(ends) returns new_b {
    are_alike(new_a, new_b)
  }

  if a.divided_at(time) returns new_a and b.divided_at(time) returns new_b {
    dividing_stays_in_step(a, time)
    dividing_stays_in_step(b, time)
    prove new_a.boundaries == new_b.boundaries by {
      // Only one period can hold `time`, so both gain a boundary in the same place.
      if a.periods.find_where(period => period.span.start < time < period.span.end) is some(i) {
        dividing_inserts_one_boundary(a, time, i)
        dividing_inserts_one_boundary(b, time, i)
      }
    }

    same_books_give_the_same_periods(new_a, new_b)
  }

  if a.extended(ends) returns new_a and b.extended(ends) returns new_b {
    same_periods_extend_alike(a, b, ends)
    prove every i in 0..new_a.periods.size { (i < new_a.closed_count) == (i < new_b.closed_count) }
    prove new_a.closed_count == new_b.closed_count
  }
}
