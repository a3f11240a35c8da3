// The word that says which levels are inside the allocator, in its low half, and whose stocks are
// reserved for a refill or a loan, in its high half.
//
// A call loads it, stores it with its own bit added, and puts the old value back when it leaves.
// That needs no atomic instruction. An interrupt that comes between the load and the store runs to
// its end first, and so leaves the word as it found it.

// A priority level. Ordinary code is level 0, and a level can interrupt only those below it.
pub type Level = Int where 0 <= it < 16

pub data Activity { word: u32 }

pub const quiet = Activity { word: 0 }

pub fn Activity.entered_by(self, level: Level) -> Activity {
  claim not result.is_idle(level)

  Activity { word: @word | call_bit(level) }
}

// Whether all the calls that are under way are at lower levels.
pub fn Activity.is_below(self, level: Level) -> Bool { (@word & 0xffff) < call_bit(level) }

pub fn Activity.reserving(self, level: Level) -> Activity {
  Activity { word: @word | reserved_bit(level) }
}

// Whether a level isn't in a call, and no other call is working on its stocks.
pub fn Activity.is_idle(self, level: Level) -> Bool {
  (@word & (call_bit(level) | reserved_bit(level))) == 0
}

fn call_bit(level: Level) -> u32 { 1 << level }
fn reserved_bit(level: Level) -> u32 { 1 << (16 + level) }

// A level stops being idle when it enters or is reserved, and nothing else changes that.
pub proof fn tells_who_is_idle(found: Activity, level: Level, other: Level) {
  claim quiet.is_idle(other)
  claim found.entered_by(level).is_idle(other) == (found.is_idle(other) and other != level)
  claim found.reserving(level).is_idle(other) == (found.is_idle(other) and other != level)

  // So a handler that cuts into a call knows that it's nested.
  claim found.entered_by(level) != quiet and found.reserving(level) != quiet
}
