import system { FakeLog, FakeStdout }

test "Kit is displaced by Tom's extension, and gets the run that Rex leaves" {
  var stdout = FakeStdout.new()
  code = with Console = edit stdout, Log = FakeLog.new() { main() }
  expect code == 0
  choices = stdout.out.utf8_lossy().lines().filter(line => line.starts_with("Kit:")).join("\n")
  expect choices == "Kit: Iso 2\nKit: NO KENNEL, as there's no safe room\nKit: Run"
}
