// What a schedule promises about being saved and read back.

part of prorate

// The checks on reading never turn away a real schedule.
pub proof fn saved_schedule_reads_back(schedule: Schedule) {
  claim if schedule.stand_in() returns saved and Schedule.from_stand_in(saved) returns read_back {
    read_back is some(it)
      and it.terms() == schedule.terms()
      and it.changes() == schedule.changes()
      and are_alike(schedule, it)
  }

  if schedule.stand_in() returns saved {
    real_fields_are_restored(
      schedule, saved, schedule.closing.settled_count, schedule.closing.origin_count,
    )
  }
}

// The checks never turn away a real schedule that was saved in the old form, which was before there
// were changes or a remembered time.
pub proof fn old_save_reads_back(schedule: Schedule) {
  require schedule.has_no_trace_of_changes()
  claim if schedule.stand_in() returns saved
      and Schedule.from_stand_in(Saved {
        ..saved,
        settled: none,
        closed_ahead: none,
      }) returns read_back {
    read_back is some(it)
      and it.terms() == schedule.terms()
      and it.periods == schedule.periods
      and it.closed_count == schedule.closed_count
      and it.closing.closed_ahead is none
  }

  is_whole = schedule.timeline.first().spec_is_whole()
  count = if is_whole { schedule.closed_count } else { schedule.closing.settled_count }

  if schedule.stand_in() returns saved {
    real_fields_are_restored(
      Schedule { ..schedule, closing: Closing { ..schedule.closing, closed_ahead: none } },
      Saved { ..saved, settled: none, closed_ahead: none },
      count,
      count,
    )
  }
}

// Whatever is done to a save's periods and its closed count, no period that was open at the last
// revision is read with another share or correction.
pub proof fn damage_never_changes_a_period(
  schedule: Schedule,
  periods: List<Period>,
  closed_count: Size,
  i: Int,
) {
  require schedule.closing.settled_count <= i < min(schedule.periods.size, periods.size)
  require periods[i].span == schedule.periods[i].span
  claim if schedule.stand_in() returns saved
      and Schedule.from_stand_in(Saved { ..saved, periods, closed_count }) returns some(it) {
    it.periods[i] == schedule.periods[i]
  }

  if schedule.stand_in() returns saved
      and Schedule.from_stand_in(Saved { ..saved, periods, closed_count }) returns some(it) {
    equivalent_timelines_are_due_alike(it.timeline, schedule.timeline)
    prove it.closing.settled_count == schedule.closing.settled_count
    prove follows(it.timeline, it.periods[i]) and follows(schedule.timeline, schedule.periods[i])
    prove it.periods[i].correction == schedule.periods[i].correction by {
      // The first has what was due by its start, less the settled total, and both of those agree.
      if i == it.closing.settled_count {
        prove it.running_total(i) == schedule.running_total(i)
        prove it.running_total(i + 1) == schedule.running_total(i + 1)
        prove it.periods[i].share == schedule.periods[i].share
      }
    }
  }
}

// The JSON text loses no saved field. That `json` joins the two steps is only tested.
pub proof fn saved_fields_survive_json(schedule: Schedule) {
  claim if schedule.stand_in() returns saved { json.try_decode<Saved>(json.encode(saved)) == saved }
}

proof fn real_fields_are_restored(
  schedule: Schedule,
  saved: Saved,
  count: Size,
  origin_count: Size,
) {
  require is_saved_as(schedule, saved)
  require if saved.settled is some(settled) {
    count == settled.count
  } else if schedule.timeline.first().spec_is_whole() {
    count == schedule.closed_count
  } else {
    count == schedule.closing.origin_count
  }

  require schedule.closing.settled_count <= count <= schedule.closed_count
  require saved.settled is not none or saved.changes is none
  require origin_count == (saved.settled?.origin_count else count), origin_count <= count
  require spec_is_anchored(
    schedule.timeline.first(),
    schedule.boundaries,
    schedule.periods[..origin_count],
  )
  claim if restore(saved) returns read_back {
    read_back is some(it) and it.boundaries == schedule.boundaries
  }

  // The steps follow `restore`, and show that each of its checks passes.
  prove spec_totals_fit(saved.periods[..count])

  changes = saved.listed_changes()
  prove every i in 0..changes.size { is_plan(changes[i].terms, changes[i].origin) } by {
    prove changes[i].terms == schedule.timeline.plans[i + 1].curve.terms
    prove changes[i].origin == schedule.timeline.plans[i + 1].origin
  }

  if boundaries_of(saved.periods) returns some(boundaries) {
    prove boundaries == schedule.boundaries
    prove saved.could_have_closed(boundaries)
    if closing_of(saved, boundaries) returns checked {
      prove checked
        == Closing { origin_count, settled_count: count, closed_ahead: saved.closed_ahead }
      if checked is some(closing) and plans_of(saved) returns some(plans) {
        prove every i in 0..plans.size {
          plans[i].curve.terms == schedule.timeline.plans[i].curve.terms
            and plans[i].origin == schedule.timeline.plans[i].origin
        }

        prove are_chained(plans)
        if Timeline.chained(plans) returns some(timeline) {
          prove spec_is_anchored(
            timeline.first(),
            boundaries,
            saved.periods[..closing.origin_count],
          )
          periods = saved.periods[..closing.settled_count]
          same_periods_are_laid_out(schedule, timeline, boundaries, periods, closing)
          prove not (lay_out(timeline, boundaries, periods, closing) fails _)
          if lay_out(timeline, boundaries, periods, closing) returns again {
            prove again.periods == saved.periods and again.boundaries == boundaries
          }
        }
      }
    }
  }
}

proof fn same_periods_are_laid_out(
  schedule: Schedule,
  timeline: Timeline,
  boundaries: [Int],
  settled: [Period],
  closing: Closing,
) {
  require timeline.is_equivalent_to(schedule.timeline), boundaries == schedule.boundaries
  require schedule.closing.settled_count <= closing.settled_count <= schedule.closed_count
  require settled == schedule.periods[..closing.settled_count]
  require spec_totals_fit(settled)
  require spec_is_anchored(timeline.first(), boundaries, settled[..closing.origin_count])
  claim not (lay_out(timeline, boundaries, settled, closing) fails _)
  claim if lay_out(timeline, boundaries, settled, closing) returns again {
    again.periods == schedule.periods
  }

  count = settled.size
  own_shares_fit(schedule, count)
  equivalent_timelines_are_due_alike(timeline, schedule.timeline)
  if lay_out(timeline, boundaries, settled, closing) returns again {
    prove every i in count..schedule.periods.size { again.periods[i] == schedule.periods[i] } by {
      prove again.running_total(i) == schedule.running_total(i)
      prove again.running_total(i + 1) == schedule.running_total(i + 1)
      prove again.periods[i].share == schedule.periods[i].share
    }
  }
}
