import ./memory { Ram }

test "a wipe takes a slice for each 256 bytes, and zeros just the holder's words after the link" {
  (block, size) = (u32(16), u32(each(0..=800)))
  var ram = Ram(1024)
  ram.bytes.fill(0xa5)
  var expected = copy ram.bytes
  expected[block + 4..block + max(size, 8).round_up(4)].fill(0)

  begin(edit ram, block, size)
  var slices = 1
  while not wipe_slice(edit ram, block) { slices += 1 }
  expect ram.bytes == expected and slices == max(size.ceil_div(256), 1)
}
