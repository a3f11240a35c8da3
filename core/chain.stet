// What it means for blocks to be linked through their first words. Only proofs use this.
import ./fenced { Fenced }
import ./memory { Address }

// Whether the word is that of a block, all of which come after `floor`.
pub spec fn can_link(memory: Fenced, floor: Int, block: Int) -> Bool {
  block % 4 == 0 and 0 < floor <= block < memory.cells.size and block != memory.fence
}

pub spec fn has_no_repeats(blocks: [Address]) -> Bool {
  every j in 0..blocks.size {
    every i in 0..j { blocks[i] != blocks[j] }
  }
}

// Whether following the links from `first` gives just `blocks`, of which `last` is the last.
pub spec fn is_chain(memory: Fenced, first: Address, last: Address, blocks: [Address]) -> Bool {
  first == (blocks.first() else 0)
    and (blocks.is_empty() or blocks.last() == last)
    and every i, block in blocks { memory.at(block) == (blocks.get(i + 1) else 0) }
}
