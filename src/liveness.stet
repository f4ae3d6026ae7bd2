// Finds where variables are live: where some path on from there reads one before setting it.
//
// It takes the variables 64 at a time, as a strip, so that it needs only a word for each block
// however large the frame is.
import ./bytecode { Routine, Slot }
import ./flow { BlockId, Graph }
import ./rows { Rows }

pub const strip_width = 64

data Access { block: BlockId, bit: u8, is_write: Bool }

// Calls `visit` with each strip's first slot, and a word for each block. Bit n of that word is set
// if the strip's variable n is live where the block begins.
pub fn each_strip(routine: Routine, graph: Graph, visit: fn(Int, [u64])) {
  strip_count = routine.types.size.ceil_div(strip_width)
  by_strip = accesses(routine, graph, strip_count)
  var live = List.filled(graph.blocks.size, u64(0))
  var written = List.filled(graph.blocks.size, u64(0))
  for strip in 0..strip_count {
    live.fill(0)
    written.fill(0)
    for access in by_strip.of(strip) {
      mask = u64(1) << access.bit
      if access.is_write {
        written[access.block] |= mask
      } else {
        live[access.block] |= mask & ~written[access.block]
      }
    }

    spread(graph, written, edit live)
    visit(strip * strip_width, live)
  }
}

// Calls `visit` with the slot that each bit of a strip's word stands for.
pub fn each_slot(first: Int, word: u64, visit: fn(Slot)) {
  var left = word
  while left != 0 {
    visit(Slot(first + left.trailing_zeros()))
    left &= left - 1
  }
}

fn accesses(routine: Routine, graph: Graph, strip_count: Size) -> Rows<Access> {
  var found = List<(u32, Access)>()
  for id, block in graph.blocks {
    for instruction in routine.code[block.start..block.end] {
      instruction.each_slot_read(slot => found.push(access(BlockId(id), slot, is_write: false)))
      if instruction.slot_written() is some(slot) {
        found.push(access(BlockId(id), slot, is_write: true))
      }
    }
  }

  rows.group(strip_count, found)
}

fn access(block: BlockId, slot: Slot, is_write: Bool) -> (u32, Access) {
  (slot / strip_width, Access { block, bit: u8(slot % strip_width), is_write })
}

// Passes each block's live variables back to its predecessors until nothing changes. Going from the
// last block to the first settles everything but the loops.
fn spread(graph: Graph, written: [u64], edit live: [u64]) {
  var changed = Deque<BlockId>()
  for id in reverse 0..live.size {
    for from in graph.predecessors.of(id) {
      if add(edit live[from], live[id] & ~written[from]) and from > id { changed.push_back(from) }
    }
  }

  while changed.pop_front() is some(id) {
    for from in graph.predecessors.of(id) {
      if add(edit live[from], live[id] & ~written[from]) { changed.push_back(from) }
    }
  }
}

// Returns true if any of the bits was new.
fn add(edit word: u64, bits: u64) -> Bool {
  is_new = bits & ~word != 0
  word |= bits
  is_new
}
