// Adds and drops enough shares to take a 32-bit count all the way round, while two are held.
import nestalloc { Allocator, Config, Ram, bytes_of, shared_bytes }
import tasks

// Returns whether the kept share still reads its own bytes, once the other has been released.
fn survives_leak(leaked: Int) -> Bool {
  var ram = Ram(32 * 1024)
  allocator = Allocator(edit ram, Config { top_level: 2 }) catch _ { panic("32 KiB is enough") }
  block = allocator.allocate(edit ram, 0, 1500) else panic("the heap has room")
  bytes_of(edit ram, block).fill(0xa5)
  :shared(first) = allocator.share(edit ram, 0, take block) else panic("the heap has room")
  kept = allocator.add_share(edit ram, 0, first)
  for _ in 0..leaked { _ = allocator.add_share(edit ram, 0, first) }

  allocator.release(edit ram, 0, take first)
  next = allocator.allocate(edit ram, 0, 1500) else panic("the heap has room")
  bytes_of(edit ram, next).fill(0x11)
  shared_bytes(ram, kept).all(byte => byte == 0xa5)
}

fn main() {
  if not survives_leak((1 << 30) - 2) { panic("a block was freed under its holder") }
  _ = tasks.isolated(() => survives_leak(4_294_967_295)) catch tasks.StopReport(_) {
    return Console.print("the block survived a leak up to the limit, and a longer one panicked")
  }

  panic("a leak went past the limit")
}
