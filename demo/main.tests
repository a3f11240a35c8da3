import system { FakeLog, FakeStdout }

test "the router forwards its packets, and ends with every block given back" {
  var stdout = FakeStdout.new()
  code = with Console = edit stdout, Log = FakeLog.new() { main() }
  printed = stdout.out.utf8_lossy()
  expect code == 0
  expect printed.contains("14-17        ethernet  the stock of ethernet")
  expect printed.contains("at first, the frame at 63840 has 5 shares")
  expect printed.contains("has 1 share\n  after wifi has run, the frame is free")
  expect printed.contains("61,967 packets forwarded") and printed.contains("3,330 broadcast frames")
  expect printed.contains("in 10,271,761 steps") and printed.contains(" 1302 dropped")
  expect printed.contains(" 0 blocks still held, and 0 still shared")
}

test "the queue is emptied even when its packets have filled the heap" {
  var cpu = Processor.new(64 * 1024, config, Router {})
  size = each(8, 200)
  while cpu.allocate(size) is some(packet) { cpu.firmware.received.push_back(take packet) }
  queued = cpu.firmware.received.size
  expect not try_to_forward(edit cpu)

  empty_queue(edit cpu)
  cpu.interrupt(sent_level)
  expect cpu.firmware.forwarded + cpu.firmware.dropped == queued and cpu.firmware.forwarded > 0
  expect cpu.census().held.is_empty()
}
