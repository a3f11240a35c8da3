// Counts the shares of one block, and picks the one call that finds the last of them gone.
//
// A single count would lose the changes of a handler that came between its load and its store. So
// each level has a word that only it writes, with the shares that it added less those that it
// released. The words wrap around, since one level may do all the adding and another all the
// releasing, and their sum is the number of shares.
//
// A sum means nothing if a handler cut in while it was being read. So every call signs the tally
// with its level, and trusts a sum only if its signature is still there afterward. It needn't try
// again, since that handler had a share, and the question passes to whoever releases the last one.
//
// The sum mustn't go round, so each addition checks it against a limit, and has a second signature
// for that. Releases that cut in only lower the words, so what's read lies between the true sums at
// the start and the end. An addition that cuts in makes the check for both.

part tally_proof

import ./activity { Level }
import ./memory { Address, Memory, Ram, word_size }

// The most shares that a block can have at once.
pub const max_shares: u32 = 1 << 30

// Its memory has the signature, that of the last addition, and then a word for each level.
pub data Tally { address: Address, top_level: Level }

pub fn tally_size(top_level: Level) -> u32 { (3 + u32(top_level)) * word_size }

// Starts with one share.
pub fn Tally.start(self, edit memory: any Memory) {
  for level in 0..=@top_level {
    memory.store(@word_of(level), if level == 0 { 1 } else { 0 })
  }
}

// The caller of each of these three has to hold a share.

// Returns false if that makes too many shares. The caller then mustn't go on.
pub fn Tally.add(self, edit memory: any Memory, level: Level) -> Bool {
  @sign(edit memory, level)
  memory.store(@word_of(level), memory.load(@word_of(level)) +% 1)
  memory.store(@adder_word(), u32(level))
  sum = @sum(edit memory)
  memory.load(@adder_word()) != level or sum <= max_shares
}

// Returns whether this was the last share.
pub fn Tally.release(self, edit memory: any Memory, level: Level) -> Bool {
  own = memory.load(@word_of(level))
  memory.store(@word_of(level), own -% 1)
  if @undisturbed_sum(edit memory, level) != 0 { return false }

  // This call may have cut into a release that had given up its share, and had yet to sign. Putting
  // the last share back keeps that one from finding a sum of 0 too.
  memory.store(@word_of(level), own)
  true
}

// Returns whether the caller's share is the only one. It stays in the sum, for the same reason.
pub fn Tally.is_only_share(self, edit memory: any Memory, level: Level) -> Bool {
  @undisturbed_sum(edit memory, level) == 1
}

// The number of shares, for a census between calls.
pub fn Tally.shares(self, ram: Ram) -> u32 {
  var sum: u32 = 0
  for level in 0..=@top_level { sum = sum +% ram.word(@word_of(level)) }
  sum
}

// Returns none if a handler used the tally meanwhile.
fn Tally.undisturbed_sum(self, edit memory: any Memory, level: Level) -> u32? {
  @sign(edit memory, level)
  sum = @sum(edit memory)
  if memory.load(@address) == level { sum } else { none }
}

fn Tally.sum(self, edit memory: any Memory) -> u32 {
  var sum: u32 = 0
  for level in 0..=@top_level { sum = sum +% memory.load(@word_of(level)) }
  sum
}

fn Tally.sign(self, edit memory: any Memory, level: Level) { memory.store(@address, u32(level)) }
fn Tally.adder_word(self) -> Address { @address + word_size }
fn Tally.word_of(self, level: Level) -> Address { @address + (2 + u32(level)) * word_size }
