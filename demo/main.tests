import system { FakeLog, FakeStdout }

test "no money is lost, and the shop's account is the hottest" {
  set_time_limit(120s)
  var stdout = FakeStdout.new()
  code = with Console = edit stdout, Log = FakeLog.new() { main() }
  text = stdout.out.utf8_lossy()
  lines = text.lines()
  expect code == 0
  expect lines[0] == "The bank opens with 100,000,000."
  expect lines[1] == "The bank closes with 100,000,000."
  expect lines[2].starts_with("mutex accounts[42]: ")
}
