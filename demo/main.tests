import system { FakeLog, FakeStdout }

test "the demo finds the best path, and the next best when a relay goes down" {
  var stdout = FakeStdout.new()
  code = with Console = edit stdout, Log = FakeLog.new() { main() }
  expect code == 0
  expect stdout.out.utf8_lossy() == """
    The exploring set has 8 of the 30 paths.
    2000 requests, of which 174 explored
      best path: gateway-2 > relay-3 > backend-1
      estimated 66.2 ms, really 66 ms
    relay-3 goes down.
    2000 requests, of which 67 explored
      best path: gateway-2 > tunnel > far-backend
      estimated 69.9 ms, really 70 ms
    The totals can't tell apart: tunnel, far-backend

    """
}
