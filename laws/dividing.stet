// What one division does to the periods. in_step.stet covers the calls that follow it.

part of prorate

// Period `i` is divided, and `other` is any other one.
pub proof fn dividing_changes_no_other_period(schedule: Schedule, time: Int, i: Int, other: Int) {
  require 0 <= i < schedule.periods.size, 0 <= other < schedule.periods.size, other != i
  require schedule.boundaries[i] < time < schedule.boundaries[i + 1]
  claim if schedule.divided_at(time) returns divided {
    divided.periods.size == schedule.periods.size + 1
      and divided.boundaries[i + 1] == time
      and divided.periods[if other < i { other } else { other + 1 }] == schedule.periods[other]
  }

  dividing_inserts_one_boundary(schedule, time, i)
  if schedule.divided_at(time) returns divided and other >= schedule.closed_count {
    dividing_stays_in_step(schedule, time)
    schedules_in_step_agree(schedule, divided, other, if other < i { other } else { other + 1 })
  }
}

pub proof fn parts_add_up_to_the_divided_period(schedule: Schedule, time: Int, i: Int) {
  require 0 <= i < schedule.periods.size
  require schedule.boundaries[i] < time < schedule.boundaries[i + 1]
  claim if schedule.divided_at(time) returns divided {
    divided.periods[i].share + divided.periods[i + 1].share == schedule.periods[i].share
      and divided.periods[i].correction == schedule.periods[i].correction
      and divided.periods[i + 1].correction == 0
  }

  dividing_inserts_one_boundary(schedule, time, i)
  if schedule.divided_at(time) returns divided {
    dividing_stays_in_step(schedule, time)
    prove i >= schedule.closed_count
    prove divided.boundaries[i] == schedule.boundaries[i]
      and divided.boundaries[i + 2] == schedule.boundaries[i + 1]
  }
}

proof fn dividing_inserts_one_boundary(schedule: Schedule, time: Int, i: Int) {
  require 0 <= i < schedule.periods.size
  require schedule.boundaries[i] < time < schedule.boundaries[i + 1]
  claim if schedule.divided_at(time) returns divided {
    i >= schedule.closed_count
      and divided.boundaries == schedule.boundaries[..i + 1] + [time] + schedule.boundaries[i + 1..]
  }

  prove every j in 0..schedule.boundaries.size {
    (schedule.boundaries[j] < time) == (j <= i) and schedule.boundaries[j] != time
  }
}
