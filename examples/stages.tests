import system { FakeLog, FakeStdout }

test "it prints what README.md says" {
  var stdout = FakeStdout.new()
  code = with Console = edit stdout, Log = FakeLog.new() { main() }
  expect code == 0
  expect stdout.out.utf8_lossy() == """
    dimmed
    active false
    controls_hidden
    closing_soon 300
    signed_out

    """
}
