// A routine's control-flow graph.
import ./bytecode { Instruction, is_linked }
import ./rows { Rows }

pub type BlockId = u32

// Instructions that run one after another. `next` is where it falls through, and `taken` is where
// it jumps. A checkpoint always begins a block, and a label is a block by itself, so no variable is
// set in a block where paths meet.
pub data Block { start: u32, end: u32, next: BlockId?, taken: BlockId? }

// Has only the blocks that can be reached, in reverse postorder. So block 0 is the entry, and every
// edge leads to a later block unless it closes a loop.
pub data Graph { blocks: List<Block>, predecessors: Rows<BlockId> }

// The block is straight code, and `blocks` has what can run after it.
pub spec fn Block.fits(self, blocks: [Block], code: [Instruction]) -> Bool {
  @is_straight(code)
    and leads_to(@next, blocks, if code[@end - 1].falls_through() { @end } else { none })
    and leads_to(@taken, blocks, code[@end - 1].target())
}

pub spec fn Block.is_straight(self, code: [Instruction]) -> Bool {
  @start < @end <= code.size and every address in @start..@end - 1 {
    code[address].falls_through() and code[address].target() is none
  }
}

spec fn leads_to(edge: BlockId?, blocks: [Block], address: u32?) -> Bool {
  id = edge else return address is none
  id < blocks.size and address == blocks[id].start
}

pub spec fn Block.has_edge(self, to: Int) -> Bool {
  @next is some(next) and next == to or @taken is some(taken) and taken == to
}

// Every path from the code's first instruction runs through these blocks, and each edge is one that
// the code has.
pub spec fn cover(blocks: [Block], code: [Instruction]) -> Bool {
  blocks.size > 0 and blocks[0].start == 0 and every block in blocks { block.fits(blocks, code) }
}

pub spec fn Graph.lists_predecessors(self) -> Bool {
  every to in 0..@blocks.size {
    (every from in @predecessors.row(to) { from < @blocks.size and @blocks[from].has_edge(to) })
      and every from, block in @blocks {
        if block.has_edge(to) {
          any other in @predecessors.row(to) { other == from }
        }
      }
  }
}

// Calls `visit` with each successor, and whether it's reached by jumping.
pub fn Block.each_edge(self, visit: fn(BlockId, Bool)) {
  if @next is some(next) { visit(next, false) }
  if @taken is some(taken) { visit(taken, true) }
}

pub fn Block.each_successor(self, visit: fn(BlockId)) { @each_edge((to, _) => visit(to)) }

pub fn graph(code: [Instruction]) -> Graph {
  proved require is_linked(code)
  claim cover(result.blocks, code) and result.lists_predecessors()

  blocks = reachable(split(code), code)
  var edges = List<(u32, BlockId)>()
  for id, block in blocks {
    invariant every to in 0..blocks.size {
      (every from in rows.in_row(edges, to) { from < blocks.size and blocks[from].has_edge(to) })
        and every from in 0..id {
          if blocks[from].has_edge(to) {
            any other in rows.in_row(edges, to) { other == from }
          }
        }
    }

    block.each_successor(to => edges.push((to, BlockId(id))))
  }

  Graph { blocks, predecessors: rows.group(blocks.size, edges) }
}

// Returns the blocks that can be reached, renumbered in reverse postorder.
fn reachable(listed: [Block], code: [Instruction]) -> List<Block> {
  proved require cover(listed, code)
  claim cover(result, code)

  order = reverse_postorder(listed)
  var renumbered = List.filled(listed.size, BlockId(0))
  for id, listed_id in order {
    invariant every earlier in order[..id] {
      renumbered[earlier] < order.size and order[renumbered[earlier]] == earlier
    }

    renumbered[listed_id] = BlockId(id)
  }

  order.map(listed_id => {
    block = listed[listed_id]
    next = block.next.map(id => renumbered[id])
    Block { ..block, next, taken: block.taken.map(id => renumbered[id]) }
  })
}

// Returns all the blocks, in the listing's order.
fn split(code: [Instruction]) -> List<Block> {
  proved require is_linked(code)
  claim cover(result, code)

  starts = boundaries(code)
  List.filled_by(starts.size - 1, id => block_at(id, starts, code))
}

// Returns where each block begins, and then where the last one ends.
fn boundaries(code: [Instruction]) -> List<u32> {
  proved require is_linked(code)
  claim are_boundaries(result, code)

  var starts = List<u32>()
  for address, instruction in code {
    is_first = instruction is :label | :checkpoint(_)
      or code[address - 1] is :label | :jump(_) | :branch(_, _) | :stop
    if is_first { starts.push(u32(address)) }
  }

  starts.push(u32(code.size))
  starts
}

spec fn begins_block(code: [Instruction], address: Int) -> Bool {
  0 <= address < code.size
    and (code[address] is :label
      or address > 0 and code[address - 1] is :jump(_) | :branch(_, _) | :stop)
}

spec fn are_boundaries(starts: [u32], code: [Instruction]) -> Bool {
  starts.size > 1
    and starts[0] == 0
    and starts[starts.size - 1] == code.size
    and (every j in 0..starts.size {
      every i in 0..j { starts[i] < starts[j] }
    })
    and every address in 0..code.size {
      if begins_block(code, address) {
        any start in starts { start == address }
      }
    }
}

fn block_at(id: Size, starts: [u32], code: [Instruction]) -> Block {
  proved require is_linked(code) and are_boundaries(starts, code) and id < starts.size - 1
  claim result.start == starts[id] and result.end == starts[id + 1] and result.is_straight(code)
  claim if code[result.end - 1].falls_through() {
    result.next is some(next) and next == id + 1 and next < starts.size - 1
  } else {
    result.next is none
  }

  claim if code[result.end - 1].target() is some(target) {
    result.taken is some(taken) and taken < starts.size - 1 and starts[taken] == target
  } else {
    result.taken is none
  }

  (start, end) = (starts[id], starts[id + 1])
  last = code[end - 1]
  next: BlockId? = if last is :jump(_) | :stop { none } else { BlockId(id + 1) }
  taken: BlockId? = if last is :jump(target) | :branch(_, target) {
    BlockId(starts.partition_point(other => other < target))
  } else {
    none
  }

  Block { start, end, next, taken }
}

fn reverse_postorder(blocks: [Block]) -> List<BlockId> {
  claim result.size > 0 and result[0] == 0
  claim every id in result {
    id < blocks.size
      and (if blocks[id].next is some(to) { result.has(to) })
      and if blocks[id].taken is some(to) { result.has(to) }
  }

  var is_seen = List.filled(blocks.size, false), order = List<BlockId>()
  var path: List<BlockId> = [0]
  is_seen[0] = true
  while path.last() is some(id) {
    invariant if path.size > 0 { path[0] == 0 } else { order.last() == 0 }
    invariant every other, seen in is_seen {
      if seen {
        (any at in path { at == other }) or any at in order { at == other }
      }
    }

    invariant every done in order {
      done < blocks.size
        and (if blocks[done].next is some(to) { to < is_seen.size and is_seen[to] })
        and if blocks[done].taken is some(to) { to < is_seen.size and is_seen[to] }
    }

    // Following jumps first leaves most blocks in the listing's order.
    var unseen: BlockId? = none
    blocks[id].each_successor(to => if not is_seen[to] { unseen = to })
    if unseen is some(to) {
      is_seen[to] = true
      path.push(to)
    } else {
      order.push(id)
      path.truncate(path.size - 1)
    }
  }

  order.reverse()
  order
}
