// Takes a schedule and the slow model through the same histories, and compares them.

import prorate { Method, Schedule }
import ./helpers { corrections, is_read_as, is_read_with_move }
import ./model { Model, after_every_date }
import ./steps { Cut, Draft, Reach, Step, after, boundaries_at, ends_after, restated }

fn model_after(model: Model, step: Step) -> Model? {
  open_from = model.boundaries[model.closed.size]
  last = model.last()
  next = match step {
    :close(time) => model.closed_through(time)
    :revise(draft, reach, method) => try model.revised(draft.reaching(reach, last), method)
    :restate(busier, method) => try model.revised(restated(model.current(), busier), method)
    :change(date, draft, reach) => try model.changed(date, draft.reaching(reach, last))
    :restate_from(date, busier) => try model.changed(date, restated(model.in_force(date), busier))
    :cancel(date) => try model.cancelled(date)
    :divide(time) if model.boundaries.has(time) => model
    :divide(time) if time < open_from or time > last => return none
    :divide(time) => Model { ..model, boundaries: (model.boundaries + [Int(time)]).sorted() }
    :extend(lengths) if lengths.any(length => length == 0) => return none
    :extend(lengths) => model.extended(ends_after(last, lengths))
    :trim => model.trimmed()
    :save => model

    // The old form had no changes or remembered time, and shows only a spreading forward that
    // didn't start from nothing.
    :save_in_old_form if model.changes.size > 0 or model.revised_from < model.checked_from =>
      return none
    :save_in_old_form if model.has_all_history() => {
      Model {
        ..model,
        checked_from: model.closed.size,
        revised_from: model.closed.size,
        closed_ahead: none,
      }
    }
    :save_in_old_form => Model { ..model, closed_ahead: none }
  }

  if next.is_possible() { next } else { none }
}

fn earned(schedule: Schedule, date: Int) -> Int? {
  schedule.earned_by(date) catch _ { return none }
}

// Damages each period in ways that keep the sum. That may go unnoticed only if it's all in periods
// that had closed by the last revision, and doesn't cross the point that spreading started from.
fn try_damage(schedule: Schedule, model: Model) {
  for i in 0..schedule.periods.size {
    var marked = corrections(schedule)
    marked[i] += 1
    expect is_read_as(schedule, schedule.shares(), marked) == (i < model.checked_from)
    if i == 0 { continue }

    // A unit comes from the period before, either plainly or as a correction.
    is_at_origin = model.boundaries[i] == model.since and not model.has_all_history()
    for as_correction in [false, true] {
      expect is_read_with_move(schedule, from: i - 1, to: i, as_correction: as_correction)
        == (i < model.checked_from and not is_at_origin)
    }
  }
}

// Takes a step in both, and returns them if it was accepted.
fn after_both(schedule: Schedule, model: Model, step: Step) -> (Schedule, Model)? {
  next = after(schedule, step)
  next_model = model_after(model, step)
  expect (next is none) == (next_model is none)

  (actual, expected) = (try next, try next_model)
  expect actual.periods == expected.periods() and actual.closed_periods() == expected.closed
  expect actual.terms() == expected.current() and actual.boundaries == expected.boundaries
  expect actual.changes() == expected.changes
  if step is :save | :save_in_old_form { try_damage(actual, expected) }
  (actual, expected)
}

test "every history agrees with the model" (draft: Draft, cuts: [Cut], steps: [Step]) {
  var model = Model { terms: draft.terms(), boundaries: boundaries_at(cuts) }
  var schedule = Schedule.new(model.terms, model.boundaries) catch _ {
    expect not model.is_possible()
    return
  }

  expect model.is_possible() and schedule.periods == model.periods()
  for step in steps {
    (schedule, model) = after_both(schedule, model, step) else continue
    for date in -5..=after_every_date { expect earned(schedule, date) == model.earned_by(date) }
  }
}

// Tries every series of `count` steps, and passes over those that follow a refusal.
fn explore(schedule: Schedule, model: Model, steps: [Step], count: Int) {
  if count == 0 { return }
  for step in steps {
    (next, next_model) = after_both(schedule, model, step) else continue
    explore(next, next_model, steps, count - 1)
  }
}

fn uneven_draft() -> Draft {
  Draft {
    amount: 1_001,
    start: 2,
    cut_short: 1,
    stretches: [(-2, 6, 3), (18, 5, 2), none],
    pauses: [(7, 6), none, none],
    usual_weight: 0,
  }
}

// Generated steps seldom line up, as in extending, revising into the new period, closing and
// saving.
test "every short history of chosen steps agrees with the model" {
  draft = uneven_draft()
  var steps: List<Step> = [:close(7), :close(20), :divide(15), :extend([4, none]), :save]
  steps.extend([:restate(none, :spread_forward), :save_in_old_form])
  for method in Method.all {
    steps.push(:revise(Draft { ..draft, amount: 77 }, Reach { before_first: 3 }, method))
    steps.push(:revise(Draft { ..draft, amount: -503 }, Reach { past_last: -1 }, method))
    steps.push(:revise(draft, Reach { past_last: 1 }, method))
  }

  model = Model { terms: draft.terms(), boundaries: boundaries_at([7, 13]) }
  explore(Schedule.new(model.terms, model.boundaries), model, steps, 4)
}

test "every short history of changes agrees with the model" {
  draft = uneven_draft()
  unpaused = Draft { ..draft, amount: -503, pauses: [none; 3] }
  var steps: List<Step> = [:close(13), :close(20), :divide(15), :extend([4, none]), :save]
  steps.extend([:change(9, unpaused, Reach {}), :change(15, draft, Reach { past_last: -1 })])
  steps.extend([:restate_from(9, none), :cancel(5), :cancel(15), :restate(none, :spread_forward)])

  model = Model { terms: draft.terms(), boundaries: boundaries_at([7, 13]) }.closed_through(7)
  schedule = Schedule.new(model.terms, model.boundaries).closed_through(7)
  first: Step = each(:save, :revise(Draft { ..draft, amount: 77 }, Reach {}, :spread_forward))
  (start, start_model) = after_both(schedule, model, first) else panic("the first step was refused")
  explore(start, start_model, steps, 4)
}

test "every short history with trimming agrees with the model" {
  draft = uneven_draft()
  var steps: List<Step> = [:trim, :close(7), :close(16), :divide(15), :extend([4, 8]), :save]
  steps.extend([:cancel(1), :cancel(5), :cancel(14), :restate_from(5, none)])
  for method in Method.all { steps.push(:revise(draft, Reach { past_last: -4 }, method)) }

  // This ends the span at 12, with all that was earned by 15.
  model = Model { terms: draft.terms(), boundaries: boundaries_at([7, 13, 16]) }
  steps.push(:change(15, Draft { ..draft, amount: model.due_by(15), cut_short: 8 }, Reach {}))
  explore(Schedule.new(model.terms, model.boundaries), model, steps, 4)
}

test "every short history of cancellations agrees with the model" {
  draft = uneven_draft()
  model = Model { terms: draft.terms(), boundaries: boundaries_at([7, 13]) }
  var steps: List<Step> = [:close(7), :cancel(1), :cancel(5), :cancel(14), :cancel(16), :save]
  steps.extend([:change(3, draft, Reach {}), :change(15, draft, Reach {}), :restate_from(15, none)])

  // After a cancellation from 5, these are cancellations that `changed_from` makes.
  for cut_short in [6, 8] {
    steps.push(:change(14, Draft { ..draft, amount: model.due_by(5), cut_short }, Reach {}))
  }

  explore(Schedule.new(model.terms, model.boundaries), model, steps, 4)
}

test "every short history of closing past the last period agrees with the model" {
  draft = uneven_draft()
  var steps: List<Step> = [:close(22), :close(28), :extend([4, none]), :extend([2, 8]), :trim]
  steps.extend([:divide(27), :cancel(19), :restate_from(5, 3), :save, :save_in_old_form])
  for method in Method.all { steps.push(:revise(draft, Reach { past_last: 0 }, method)) }

  model = Model { terms: draft.terms(), boundaries: boundaries_at([7, 13]) }
  explore(Schedule.new(model.terms, model.boundaries), model, steps, 4)
}
