// All that the rig knows of the allocator's insides, beyond what a user can see. It's written out
// here, and not imported, so that a slip in the allocator doesn't change the checks too.
part of rig

const word_size: u32 = 4

// The first word of memory says which levels are in a call. It's 0 when none is.
fn activity_in(ram: Ram) -> u32 { ram.word(0) }
const no_activity: u32 = 0

// A call enters with one load of that word and one store.
const entering_steps = 2

// The outermost call reads the unsettled word to look for work, and clears it to start a batch.
fn is_look_for_work(step: Step, area: Area) -> Bool { area == :unsettled and step is :load(_) }
fn is_start_of_batch(step: Step, area: Area) -> Bool { area == :unsettled and step is :store(_, 0) }

// A block has a header before it. If the two take no more than `exact_room`, any hole that's large
// enough is found.
const header_size = 4
const exact_room = 256

// A deferred free writes a link in its block's first word, and with wiping on a count in the
// second. The batches wipe the rest.
fn link_word(block: Address) -> Address { block }
fn count_word(block: Address) -> Address { block + word_size }
fn first_word_to_wipe(block: Address) -> Address { block + 2 * word_size }

// A slice of a wipe that doesn't finish its block has at least this many words.
const words_in_slice = 63

// Bookkeeping goes in a journal by the address of its second word.
fn journal_entry_for(bookkeeping: Address) -> Address { bookkeeping + word_size }
