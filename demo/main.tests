import system { FakeLog, FakeStdout }

test "the demo prints both revisions" {
  var stdout = FakeStdout.new()
  code = with Console = edit stdout, Log = FakeLog.new() { main() }
  expect code == 0
  expect stdout.out.utf8_lossy() == """
    Month    Original    Spread  Catch up
    2027-01    104.35    104.35    104.35  closed
    2027-02     94.25     94.25     94.25  closed
    2027-03    104.35    104.35    104.35  closed
    2027-04    151.47    151.47    151.47  closed
    2027-05    129.59    129.59    129.59  closed
    2027-06    100.98    100.98    100.98  closed
    2027-07    104.35    104.35    104.35  closed
    2027-08      0.00      0.00    197.34  includes a correction of 197.34
    2027-09    100.98    174.75    126.22
    2027-10    104.35    180.58    130.44
    2027-11    100.98    174.75    126.23
    2027-12    104.35    180.58    130.43
    Total     1200.00   1500.00   1500.00

    """
}
