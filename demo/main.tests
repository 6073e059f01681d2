import system { FakeLog, FakeStdout }

test "the demo gives the position while it's fresh, and adds its age once it's stale" {
  var stdout = FakeStdout.new()
  with Console = edit stdout, Log = FakeLog.new() { main() }

  printed = stdout.out.utf8_lossy()
  [fresh, stale] =
    printed.lines().filter(line => line.starts_with("Position")) else panic("{printed}")
  expect fresh.starts_with("Position five zero degrees") and fresh.ends_with("UTC")
  expect stale == "{fresh}, warning, this fix is three two minutes old"
}
