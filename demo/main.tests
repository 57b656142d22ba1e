import system { FakeLog, FakeStdout }

test "the demo's finger ends up moving by single photos" {
  var stdout = FakeStdout.new()
  code = with Console = edit stdout, Log = FakeLog.new() { main() }
  expect code == 0
  expect stdout.out.utf8_lossy().ends_with("""
    Moving to 202, 180 away from the rail, shows photo 23270.
    Moving to 210, 240 away from the rail, shows photo 23271.
    Its thumb is at 180.

    """)
}
