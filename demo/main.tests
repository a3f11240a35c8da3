import system { FakeLog, FakeStdout }

test "the router forwards its packets, and ends with every block given back" {
  var stdout = FakeStdout.new()
  code = with Console = edit stdout, Log = FakeLog.new() { main() }
  printed = stdout.out.utf8_lossy()
  expect code == 0
  expect printed.contains("14-17        ethernet  the stock of ethernet")
  expect printed.contains("at first, the frame at 63840 has 5 shares")
  expect printed.contains("has 1 share\n  after wifi has run, the frame is free")
  expect printed.contains("61,967 packets forwarded") and printed.contains("3,330 broadcast frames")
  expect printed.contains(" 0 blocks still held, and 0 still shared")
}
