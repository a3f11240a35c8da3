import system { FakeLog, FakeStdout }

test "the router forwards its packets, and ends with every block given back" {
  var stdout = FakeStdout.new()
  code = with Console = edit stdout, Log = FakeLog.new() { main() }
  printed = stdout.out.utf8_lossy()
  expect code == 0
  expect printed.contains("14-17        ethernet  the stock of ethernet")
  expect printed.contains("65,841 packets forwarded") and printed.contains(" 0 blocks still held")
}
