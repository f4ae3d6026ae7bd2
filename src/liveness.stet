// Finds where variables are live: where some path on from there reads one before setting it.
//
// It takes the variables 64 at a time, as a strip, so that it needs only a word for each block
// however large the frame is.
part proofs/liveness

import ./bytecode { Instruction, Routine, Slot }
import ./flow { Block, BlockId, Graph }
import ./rows { Rows }

pub const strip_width = 64

data Access { block: BlockId, bit: u8, is_write: Bool }

// Some path from this address reads the variable before setting it. This is what "live" means in
// the claims, and it's stated without the graph or any of the code's helpers.
pub spec fn is_live(code: [Instruction], address: Int, slot: Int) -> Bool {
  opaque
  any path: Path { is_read_within(path.length, code, address, slot) }
}

spec data Path { length: Int }

spec fn is_read_within(length: Int, code: [Instruction], address: Int, slot: Int) -> Bool {
  decreases length

  if length <= 0 { return false }
  instruction = code.get(address) else return false
  if reads(instruction, slot) { return true }
  if sets(instruction, slot) { return false }
  (instruction.falls_through() and is_read_within(length - 1, code, address + 1, slot))
    or (instruction.target() is some(target) and is_read_within(length - 1, code, target, slot))
}

spec fn reads(instruction: Instruction, slot: Int) -> Bool {
  match instruction {
    :assign(_, :just(a)) | :output(_, a) => a is :slot(read) and read == slot
    :assign(_, :apply(_, a, b)) =>
      (a is :slot(first) and first == slot) or (b is :slot(second) and second == slot)
    :keep(used) | :branch(used, _) => used == slot
    :input(_, _) | :checkpoint(_) | :label | :jump(_) | :stop => false
  }
}

spec fn sets(instruction: Instruction, slot: Int) -> Bool {
  instruction is :assign(to, _) | :input(to, _) and to == slot
}

// These are just the variables that are live at the address.
pub spec fn are_live(slots: [Slot], routine: Routine, address: Int) -> Bool {
  (every slot in slots { is_live(routine.code, address, slot) })
    and every slot in 0..routine.types.size {
      if is_live(routine.code, address, slot) {
        any found in slots { found == slot }
      }
    }
}

pub spec fn are_live_at_checkpoints(found: [List<Slot>?], routine: Routine) -> Bool {
  found.size == routine.checkpoints.size
    and every number, entry in routine.checkpoints.entry_list() {
      if found[number] is some(slots) { are_live(slots, routine, entry.value) }
    }
}

// Returns the variables that are live at each checkpoint, or none if it can't be reached. It calls
// `visit` as `find` does.
pub fn at_checkpoints(routine: Routine, graph: Graph, visit: fn(Int, [u64])) -> List<List<Slot>?> {
  proved require flow.cover(graph.blocks, routine.code) and graph.lists_predecessors()
  proved require routine.lists_its_checkpoints()
  claim are_live_at_checkpoints(result, routine)

  wanted = List
    .filled_by(graph.blocks.size, id => BlockId(id))
    .filter(id => routine.code[graph.blocks[id].start] is :checkpoint(_))
  lists = find(routine, graph, wanted, (first, live) => visit(first, live))
  var found: List<List<Slot>?> = List.filled(routine.checkpoints.size, none)
  for at, id in wanted {
    if routine.code[graph.blocks[id].start] is :checkpoint(number) { found[number] = lists[at] }
  }

  found
}

// Returns the variables that are live where each of the `wanted` blocks begins, in rising order.
//
// On the way it calls `visit` with each strip's first slot, and a word for every block. Bit n of
// that word is set if the strip's variable n is live where the block begins.
pub fn find(
  routine: Routine,
  graph: Graph,
  wanted: [BlockId],
  visit: fn(Int, [u64]),
) -> List<List<Slot>> {
  proved require flow.cover(graph.blocks, routine.code) and graph.lists_predecessors()
  proved require every id in wanted { id < graph.blocks.size }
  claim result.size == wanted.size
  claim every at, id in wanted { are_live(result[at], routine, graph.blocks[id].start) }

  strip_count = routine.types.size.ceil_div(strip_width)
  by_strip = rows.group(strip_count, accesses(routine.code, graph.blocks))
  var live = List.filled(graph.blocks.size, u64(0))
  var written = List.filled(graph.blocks.size, u64(0))
  var found = List.filled(wanted.size, List<Slot>())
  for strip in 0..strip_count {
    invariant every at, id in wanted {
      are_live_below(strip * strip_width, found[at], routine.code, graph.blocks[id].start)
    }

    first = strip * strip_width
    solve(by_strip.of(strip), routine.code, graph, strip, edit live, edit written)
    for at, id in wanted {
      invariant every other, block in wanted {
        are_live_below(
          if other < at { first + strip_width } else { first },
          found[other],
          routine.code,
          graph.blocks[block].start,
        )
      }

      spec before = found[at]
      add_slots(first, live[id], edit found[at])
      proof one_more_strip(before, found[at], live[id], routine.code, graph.blocks[id].start, first)
    }

    visit(first, live)
  }

  found
}

// Adds the slot that each bit of a strip's word stands for.
fn add_slots(first: Int, word: u64, edit slots: List<Slot>) {
  claim has_added(old slots, slots, first, word)

  var left = word
  while left != 0 {
    invariant every bit in 0..64 {
      if has_bit(left, bit) { has_bit(word, bit) }
    }

    invariant every slot: Slot {
      slots.has(slot)
        == ((old slots).has(slot)
          or (has_bit(word, slot - first) and not has_bit(left, slot - first)))
    }

    invariant every bit in 0..64 {
      if has_bit(word, bit) and not has_bit(left, bit) {
        any slot in slots { slot == first + bit }
      }
    }

    slots.push(Slot(first + left.trailing_zeros()))
    left &= left - 1
  }
}

// Returns each read and write of a variable, in order, with its strip.
fn accesses(code: [Instruction], blocks: [Block]) -> List<(u32, Access)> {
  proved require every block in blocks { block.start < block.end <= code.size }
  claim every strip: Size {
    lists_accesses(rows.in_row(result, strip), code, blocks, strip)
  }

  var found = List<(u32, Access)>()
  for id, block in blocks {
    for address in block.start..block.end {
      invariant is_listed_up_to(found, code, blocks, id, address)

      add_accesses(code[address], BlockId(id), edit found)
    }
  }

  found
}

fn add_accesses(instruction: Instruction, block: BlockId, edit found: List<(u32, Access)>) {
  claim every id: BlockId {
    every slot: u64 {
      is_written(found, id, slot)
          == (is_written(old found, id, slot) or (id == block and sets(instruction, slot)))
        and is_read_first(found, id, slot)
          == (is_read_first(old found, id, slot)
            or (id == block and reads(instruction, slot) and not is_written(old found, id, slot)))
    }
  }

  instruction.each_slot_read(slot => add_access(block, slot, is_write: false, edit found))
  if instruction.slot_written() is some(slot) {
    add_access(block, slot, is_write: true, edit found)
  }
}

fn add_access(block: BlockId, slot: Slot, is_write: Bool, edit found: List<(u32, Access)>) {
  claim every id: BlockId {
    every other: u64 {
      is_written(found, id, other)
          == (is_written(old found, id, other) or (id == block and other == slot and is_write))
        and is_read_first(found, id, other)
          == (is_read_first(old found, id, other)
            or (id == block
              and other == slot
              and not is_write
              and not is_written(old found, id, other)))
    }
  }

  found.push((slot / strip_width, Access { block, bit: u8(slot % strip_width), is_write }))
}

// Works out one strip's word for each block. `written` is only room to work in, and only the claims
// use `code` and `strip`.
fn solve(
  listed: [Access],
  code: [Instruction],
  graph: Graph,
  strip: Size,
  edit live: [u64],
  edit written: [u64],
) {
  proved require flow.cover(graph.blocks, code) and graph.lists_predecessors()
  proved require live.size == written.size == graph.blocks.size
  proved require lists_accesses(listed, code, graph.blocks, strip)
  claim every id, block in graph.blocks {
    is_word_at(live[id], code, block.start, strip * strip_width)
  }

  mark(listed, edit live, edit written)
  spec marked = live
  proof marks_are_live(listed, code, graph.blocks, strip, live, written)
  spread(graph, written, edit live, code, strip * strip_width)
  proof closed_words_are_exact(listed, code, graph.blocks, strip, marked, live, written)
}

// Notes what each block sets, and what it reads before setting it.
fn mark(listed: [Access], edit live: [u64], edit written: [u64]) {
  proved require live.size == written.size
  claim are_marks(listed, live, written)

  live.fill(0)
  written.fill(0)
  for at, access in listed {
    // The order matters: a read counts only if no write in its block has come before it.
    invariant are_marks(listed[..at], live, written)

    mask = u64(1) << access.bit
    if access.is_write {
      written[access.block] |= mask
    } else {
      live[access.block] |= mask & ~written[access.block]
    }
  }
}

// Passes each block's live variables back to its predecessors until nothing changes. Going from the
// last block to the first settles everything but the loops. Only the claims use `code`, and
// `first`, which is the strip's first slot.
fn spread(graph: Graph, written: [u64], edit live: [u64], code: [Instruction], first: Int) {
  proved require graph.lists_predecessors() and live.size == written.size == graph.blocks.size
  proved require passes_back(graph.blocks, written, code, first)
    and are_all_live(graph.blocks, live, code, first)
  claim are_all_live(graph.blocks, live, code, first)
  claim every id in 0..live.size {
    is_within((old live)[id], live[id]) and is_passed_back(graph.blocks, written, live, id)
  }

  var changed = Deque<BlockId>()
  for id in reverse 0..live.size {
    invariant every other in id..live.size {
      is_passed_back(graph.blocks, written, live, other)
        or any waiting in changed.items() { waiting == other }
    }

    pass_back(graph, written, id, id, edit live, edit changed, code, first)
  }

  while changed.pop_front() is some(id) {
    invariant every other in 0..live.size { is_within((old live)[other], live[other]) }

    // So when the queue is empty, no block has anything left to pass back.
    invariant every other in 0..live.size {
      is_passed_back(graph.blocks, written, live, other)
        or any waiting in changed.items() { waiting == other }
    }

    pass_back(graph, written, id, 0, edit live, edit changed, code, first)
  }
}

// Passes one block's word to its predecessors. Those from `first_done` on have had their turn, so
// they need another if they change.
inline fn pass_back(
  graph: Graph,
  written: [u64],
  id: Int,
  first_done: Int,
  edit live: [u64],
  edit changed: Deque<BlockId>,
  code: [Instruction],
  first: Int,
) {
  proved require graph.lists_predecessors() and live.size == written.size == graph.blocks.size
  proved require passes_back(graph.blocks, written, code, first)
    and are_all_live(graph.blocks, live, code, first)
  claim are_all_live(graph.blocks, live, code, first)
  claim every other in 0..live.size { is_within((old live)[other], live[other]) }
  claim (old changed).items().is_prefix_of(changed.items())
  claim 0 <= id < live.size and is_passed_back(graph.blocks, written, live, id)
  claim every other in first_done..live.size {
    other < 0
      or live[other] == (old live)[other]
      or any waiting in changed.items() { waiting == other }
  }

  word = live[id]
  for at, from in graph.predecessors.of(id) {
    invariant live[id] == word and are_all_live(graph.blocks, live, code, first)
    invariant every other in 0..live.size { is_within((old live)[other], live[other]) }
    invariant every done in graph.predecessors.row(id)[..at] {
      is_within(word & ~written[done], live[done])
    }

    invariant every other in first_done..live.size {
      other < 0
        or live[other] == (old live)[other]
        or any waiting in changed.items() { waiting == other }
    }

    if add(edit live[from], word & ~written[from]) and from >= first_done {
      changed.push_back(from)
    }
  }
}

// Returns true if any of the bits was new.
fn add(edit word: u64, bits: u64) -> Bool {
  is_new = bits & ~word != 0
  word |= bits
  is_new
}
