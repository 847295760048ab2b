// Closing through a time that's past the last period.

import ./helpers { even, plain }

test "a customer who returns is charged nothing in time that was closed" {
  closed = plain().cancelled_from(15).trimmed().closed_through(40)
  extended = closed.extended([30, 40, 50, 60])
  expect extended.revised(even(450, 0, 60), :spread_forward).shares() == [100, 50, 0, 0, 150, 150]
}
