// Why the words that `liveness` works out have just the variables that are live.
part of liveness

// Each bit of the part is set in the whole.
spec fn is_within(part: u64, whole: u64) -> Bool { part & ~whole == 0 }

// Paths through a block.

spec fn is_set_between(code: [Instruction], start: Int, end: Int, slot: Int) -> Bool {
  any address in start..end { 0 <= address < code.size and sets(code[address], slot) }
}

spec fn is_read_between(code: [Instruction], start: Int, end: Int, slot: Int) -> Bool {
  any address in start..end {
    0 <= address < code.size
      and reads(code[address], slot)
      and not is_set_between(code, start, address, slot)
  }
}

proof fn a_path_shows_it(path: Path, code: [Instruction], address: Int, slot: Int) {
  claim if is_read_within(path.length, code, address, slot) { is_live(code, address, slot) }
}

proof fn live_by_its_instruction(code: [Instruction], address: Int, slot: Int) {
  require 0 <= address < code.size
  claim if reads(code[address], slot) { is_live(code, address, slot) }

  a_path_shows_it(Path { length: 1 }, code, address, slot)
}

proof fn live_by_what_follows(code: [Instruction], address: Int, next: Int, slot: Int) {
  require 0 <= address < code.size, not sets(code[address], slot)
  require (code[address].falls_through() and next == address + 1)
    or (code[address].target() is some(target) and target == next)
  claim if is_live(code, next, slot) { is_live(code, address, slot) }

  prove every path: Path {
    if is_read_within(path.length, code, next, slot) { is_live(code, address, slot) }
  } by {
    a_path_shows_it(Path { length: path.length + 1 }, code, address, slot)
  }
}

proof fn live_from_earlier(code: [Instruction], block: Block, address: Int, slot: Int) {
  require block.is_straight(code), block.start <= address < block.end
  claim if is_live(code, address, slot) and not is_set_between(code, block.start, address, slot) {
    is_live(code, block.start, slot)
  }

  decreases address

  if address > block.start and not is_set_between(code, block.start, address, slot) {
    live_by_what_follows(code, address - 1, address, slot)
    live_from_earlier(code, block, address - 1, slot)
  }
}

// The list of accesses.

spec fn has_write(listed: [Access], id: Int, bit: Int) -> Bool {
  last = listed.last() else return false
  has_write(listed[..listed.size - 1], id, bit)
    or (last.block == id and last.bit == bit and last.is_write)
}

spec fn has_early_read(listed: [Access], id: Int, bit: Int) -> Bool {
  last = listed.last() else return false
  before = listed[..listed.size - 1]
  has_early_read(before, id, bit)
    or (last.block == id
      and last.bit == bit
      and not last.is_write
      and not has_write(before, id, bit))
}

spec fn is_written(found: [(u32, Access)], id: Int, slot: Int) -> Bool {
  has_write(rows.in_row(found, slot / strip_width), id, slot % strip_width)
}

spec fn is_read_first(found: [(u32, Access)], id: Int, slot: Int) -> Bool {
  has_early_read(rows.in_row(found, slot / strip_width), id, slot % strip_width)
}

// The list has this block's accesses from `start` to `end`, and no others of it.
spec fn has_block(
  found: [(u32, Access)],
  code: [Instruction],
  id: Int,
  start: Int,
  end: Int,
) -> Bool {
  every slot: u64 {
    is_written(found, id, slot) == is_set_between(code, start, end, slot)
      and is_read_first(found, id, slot) == is_read_between(code, start, end, slot)
  }
}

spec fn is_listed_up_to(
  found: [(u32, Access)],
  code: [Instruction],
  blocks: [Block],
  id: Int,
  address: Int,
) -> Bool {
  every other, block in blocks {
    has_block(
      found,
      code,
      other,
      block.start,
      if other < id { block.end } else if other == id { address } else { block.start },
    )
  }
}

spec fn lists_accesses(listed: [Access], code: [Instruction], blocks: [Block], strip: Int) -> Bool {
  opaque
  every id, block in blocks {
    every bit in 0..strip_width {
      has_write(listed, id, bit)
          == is_set_between(code, block.start, block.end, strip * strip_width + bit)
        and has_early_read(listed, id, bit)
          == is_read_between(code, block.start, block.end, strip * strip_width + bit)
    }
  }
}

spec fn are_marks(listed: [Access], live: [u64], written: [u64]) -> Bool {
  live.size == written.size and every id in 0..live.size {
    every bit in 0..strip_width {
      has_bit(written[id], bit) == has_write(listed, id, bit)
        and has_bit(live[id], bit) == has_early_read(listed, id, bit)
    }
  }
}

// No bit is set for a variable that isn't live.

spec fn are_all_live(blocks: [Block], live: [u64], code: [Instruction], first: Int) -> Bool {
  opaque
  live.size == blocks.size and every id, block in blocks {
    every bit in 0..strip_width {
      if has_bit(live[id], bit) { is_live(code, block.start, first + bit) }
    }
  }
}

// What's live after a block is live before it, unless it's in the block's `written` word.
spec fn passes_back(blocks: [Block], written: [u64], code: [Instruction], first: Int) -> Bool {
  opaque
  written.size == blocks.size and every from, block in blocks {
    every to, after in blocks {
      every bit in 0..strip_width {
        if block.has_edge(to)
            and not has_bit(written[from], bit)
            and is_live(code, after.start, first + bit) {
          is_live(code, block.start, first + bit)
        }
      }
    }
  }
}

proof fn marks_are_live(
  listed: [Access],
  code: [Instruction],
  blocks: [Block],
  strip: Int,
  live: [u64],
  written: [u64],
) {
  require flow.cover(blocks, code), lists_accesses(listed, code, blocks, strip)
  require are_marks(listed, live, written), live.size == blocks.size
  claim are_all_live(blocks, live, code, strip * strip_width)
  claim passes_back(blocks, written, code, strip * strip_width)

  first = strip * strip_width
  prove every id, block in blocks {
    every bit in 0..strip_width {
      if has_bit(live[id], bit) { is_live(code, block.start, first + bit) }
    }
  } by {
    live_by_its_block(code, block, first + bit)
  }

  prove every from, block in blocks {
    every to, after in blocks {
      every bit in 0..strip_width {
        if block.has_edge(to)
            and not has_bit(written[from], bit)
            and is_live(code, after.start, first + bit) {
          is_live(code, block.start, first + bit)
        }
      }
    }
  } by {
    live_by_a_successor(code, blocks, block, to, first + bit)
  }
}

proof fn live_by_its_block(code: [Instruction], block: Block, slot: Int) {
  require block.is_straight(code)
  claim if is_read_between(code, block.start, block.end, slot) { is_live(code, block.start, slot) }

  prove every address in block.start..block.end {
    if reads(code[address], slot) and not is_set_between(code, block.start, address, slot) {
      is_live(code, block.start, slot)
    }
  } by {
    live_by_its_instruction(code, address, slot)
    live_from_earlier(code, block, address, slot)
  }
}

proof fn live_by_a_successor(
  code: [Instruction],
  blocks: [Block],
  block: Block,
  to: Int,
  slot: Int,
) {
  require block.fits(blocks, code), block.has_edge(to)
  require not is_set_between(code, block.start, block.end, slot)
  claim 0 <= to < blocks.size
    and if is_live(code, blocks[to].start, slot) { is_live(code, block.start, slot) }

  live_by_what_follows(code, block.end - 1, blocks[to].start, slot)
  live_from_earlier(code, block, block.end - 1, slot)
}

// No live variable is missed, once each block has passed its word back.

spec fn is_passed_back(blocks: [Block], written: [u64], live: [u64], to: Int) -> Bool {
  live.size == written.size == blocks.size
    and 0 <= to < blocks.size
    and every from, block in blocks {
      if block.has_edge(to) { is_within(live[to] & ~written[from], live[from]) }
    }
}

// The bit is set for each block that reads the variable first, and each that lets it through to
// another.
spec fn is_closed(code: [Instruction], blocks: [Block], live: [u64], bit: Int, slot: Int) -> Bool {
  live.size == blocks.size and every id, block in blocks {
    (if is_read_between(code, block.start, block.end, slot) { has_bit(live[id], bit) })
      and every to in 0..blocks.size {
        if block.has_edge(to)
            and has_bit(live[to], bit)
            and not is_set_between(code, block.start, block.end, slot) {
          has_bit(live[id], bit)
        }
      }
  }
}

proof fn no_path_is_missed(
  length: Int,
  code: [Instruction],
  blocks: [Block],
  live: [u64],
  bit: Int,
  slot: Int,
  id: Int,
  address: Int,
) {
  require flow.cover(blocks, code), is_closed(code, blocks, live, bit, slot)
  require 0 <= id < blocks.size, blocks[id].start <= address < blocks[id].end
  require not is_set_between(code, blocks[id].start, address, slot)
  claim if is_read_within(length, code, address, slot) { has_bit(live[id], bit) }
  decreases length

  block = blocks[id]
  if length > 0 and not sets(code[address], slot) {
    if address + 1 < block.end {
      no_path_is_missed(length - 1, code, blocks, live, bit, slot, id, address + 1)
    } else {
      if block.next is some(to) {
        no_path_is_missed(length - 1, code, blocks, live, bit, slot, to, blocks[to].start)
      }

      if block.taken is some(to) {
        no_path_is_missed(length - 1, code, blocks, live, bit, slot, to, blocks[to].start)
      }
    }
  }
}

spec fn is_word_at(word: u64, code: [Instruction], address: Int, first: Int) -> Bool {
  every bit in 0..strip_width { has_bit(word, bit) == is_live(code, address, first + bit) }
}

proof fn closed_words_are_exact(
  listed: [Access],
  code: [Instruction],
  blocks: [Block],
  strip: Int,
  marked: [u64],
  live: [u64],
  written: [u64],
) {
  require flow.cover(blocks, code), lists_accesses(listed, code, blocks, strip)
  require are_marks(listed, marked, written), marked.size == live.size == blocks.size
  require are_all_live(blocks, live, code, strip * strip_width)
  require every id in 0..live.size {
    is_within(marked[id], live[id]) and is_passed_back(blocks, written, live, id)
  }

  claim every id, block in blocks { is_word_at(live[id], code, block.start, strip * strip_width) }

  first = strip * strip_width

  prove every id, block in blocks {
    every bit in 0..strip_width {
      every path: Path {
        if is_read_within(path.length, code, block.start, first + bit) { has_bit(live[id], bit) }
      }
    }
  } by {
    no_path_is_missed(path.length, code, blocks, live, bit, first + bit, id, block.start)
  }
}

// From words to lists.

spec fn are_live_below(limit: Int, slots: [Slot], code: [Instruction], address: Int) -> Bool {
  (every slot in slots { is_live(code, address, slot) }) and every slot in 0..limit {
    if is_live(code, address, slot) {
      any found in slots { found == slot }
    }
  }
}

spec fn has_added(before: [Slot], after: [Slot], first: Int, word: u64) -> Bool {
  (every slot: Slot {
    after.has(slot) == (before.has(slot) or has_bit(word, slot - first))
  })
    and every bit in 0..64 {
      if has_bit(word, bit) {
        any slot in after { slot == first + bit }
      }
    }
}

proof fn one_more_strip(
  before: [Slot],
  after: [Slot],
  word: u64,
  code: [Instruction],
  address: Int,
  first: Int,
) {
  require are_live_below(first, before, code, address), has_added(before, after, first, word)
  require is_word_at(word, code, address, first)
  claim are_live_below(first + strip_width, after, code, address)
}
