import system { FakeLog, FakeStdout }

test "the demo finds the Z, the corner's logarithm and the rain's lead" {
  var stdout = FakeStdout.new()
  code = with Console = edit stdout, Log = FakeLog.new() { main() }
  expect code == 0
  expect stdout.out.utf8_lossy() == """
    squared distance to L: 1.015
    squared distance to 7: 1.584
    squared distance to Z: 0.016
    right, then up: [1, 1, 1/2, 1, 0, 1/2, 1/6, 1/2, 0, 1/2, 0, 0, 0, 1/6]
    without its beginning, it goes up: true
    there and back: [0, 0, 0, 0, 0, 0, 0, 0, 0, 0, 0, 0, 0, 0]
    logarithm at [0]: 1
    logarithm at [1]: 1
    logarithm at [0, 1]: 1/2
    logarithm at [0, 0, 1]: 1/12
    logarithm at [0, 1, 1]: 1/12
    rain leads river, with an area of 15

    """
}
