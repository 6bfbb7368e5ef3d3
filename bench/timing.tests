import system { FakeStdout }

test "a call is timed on average, and has to come in under its limit" {
  var stdout = FakeStdout.new()
  timing = with Console = edit stdout {
    time("a nap", () => { _ = Timer.sleep(2s) }, times: 3)
  }

  expect stdout.out.utf8_lossy() == "  a nap: 2000 ms\n"

  timing.check_under(3s)
  expect timing.check_under(2s) fails TooSlow { ms: 2000, limit_ms: 2000, .. }
}
