import prorate { Schedule }
import ./helpers { corrections, even, half_closed, span }

test "dividing a period leaves the other shares alone" {
  divided = Schedule.new(even(100, 0, 30), [0, 10, 20, 30]).divided_at(15)
  expect divided.boundaries == [0, 10, 15, 20, 30] and divided.shares() == [33, 17, 17, 33]
}

test "the first part of a divided period keeps its correction" {
  divided = half_closed().revised(even(600, 0, 40), :catch_up).divided_at(22)
  expect divided.shares() == [100, 100, 130, 120, 150]
  expect corrections(divided) == [0, 0, 100, 0, 0]
}

test "dividing follows a revision that spread forward, even after more periods close" {
  spread = half_closed().revised(even(601, 0, 40), :spread_forward).closed_through(30)
  expect spread.divided_at(35).shares() == [100, 100, 201, 100, 100]
}

test "only an open period can be divided" {
  time = each(-1, 5, 19, 41)
  expect half_closed().divided_at(time) fails :not_in_open_period(time)
}

test "dividing at a boundary changes nothing" {
  expect half_closed().divided_at(each(0, 10, 20, 30, 40)).periods == half_closed().periods
}

test "new periods make room for a longer span" {
  extended = half_closed().extended([50, 60])
  expect extended.shares() == [100, 100, 100, 100, 0, 0]
  expect extended.periods[4].span == span(40, 50)
  expect extended.revised(even(400, 0, 60), :spread_forward).shares() == [100, 100, 50, 50, 50, 50]
  expect half_closed().extended([40]) fails :boundary_out_of_order(40)
}

test "a new period can take a correction after all the others have closed" {
  revised = half_closed().closed_through(40).extended([50]).revised(even(390, 0, 40), :catch_up)
  expect revised.shares() == [100, 100, 100, 100, -10] and revised.periods[4].correction == -10
}
