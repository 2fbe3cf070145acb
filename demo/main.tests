import system { FakeLog, FakeStdout }

test "the demo charges each order once while it's remembered" {
  var stdout = FakeStdout.new()
  code = with Console = edit stdout, Log = FakeLog.new() { main() }
  expect code == 0
  expect stdout.out.utf8_lossy() == """
    order-1, $20 -> 201 charge ch_1: $20
    order-1, $20 -> 201 charge ch_1: $20 (replayed)
    order-1, $25 -> 422 that key was used for something else
    order-2, $5 -> 409 still working on it
    The power fails.
    order-1, $20 -> 201 charge ch_1: $20 (replayed)
    order-2, $5 -> 503 we're finding out what happened
    Two days pass.
    order-1, $25 -> 201 charge ch_4: $25
    order-2, $5 -> 503 we're finding out what happened
    The books have no charge for order-2, so it's released.
    The books have the charge that order-3 noted, so it's finished.
    order-2, $5 -> 201 charge ch_5: $5
    order-2, $5 -> 201 charge ch_5: $5 (replayed)
    order-3, $8 -> 201 charge ch_3: $8 (replayed)

    """
}
