// A routine's control-flow graph.
import ./bytecode { Instruction }
import ./rows { Rows }

pub type BlockId = u32

// Instructions that run one after another. `next` is where it falls through, and `taken` is where
// it jumps. A checkpoint always begins a block, and a label is a block by itself, so no variable is
// set in a block where paths meet.
pub data Block { start: u32, end: u32, next: BlockId?, taken: BlockId? }

// Has only the blocks that can be reached, in reverse postorder. So block 0 is the entry, and every
// edge leads to a later block unless it closes a loop.
pub data Graph { blocks: List<Block>, predecessors: Rows<BlockId> }

// Calls `visit` with each successor, and whether it's reached by jumping.
pub fn Block.each_edge(self, visit: fn(BlockId, Bool)) {
  if @next is some(next) { visit(next, false) }
  if @taken is some(taken) { visit(taken, true) }
}

pub fn Block.each_successor(self, visit: fn(BlockId)) { @each_edge((to, _) => visit(to)) }

pub fn graph(code: [Instruction]) -> Graph {
  listed = split(code)
  order = reverse_postorder(listed)
  var renumbered = List.filled(listed.size, BlockId(0))
  for id, listed_id in order { renumbered[listed_id] = BlockId(id) }

  blocks = order.map(listed_id => {
    block = listed[listed_id]
    next = block.next.map(id => renumbered[id])
    Block { ..block, next, taken: block.taken.map(id => renumbered[id]) }
  })

  var edges = List<(u32, BlockId)>()
  for id, block in blocks { block.each_successor(to => edges.push((to, BlockId(id)))) }
  Graph { blocks, predecessors: rows.group(blocks.size, edges) }
}

// Returns all the blocks, in the listing's order.
fn split(code: [Instruction]) -> List<Block> {
  var starts = List<u32>()
  for address, instruction in code {
    is_first = instruction is :label | :checkpoint(_)
      or code[address - 1] is :label | :jump(_) | :branch(_, _) | :stop
    if is_first { starts.push(u32(address)) }
  }

  starts.push(u32(code.size))
  List.filled_by(starts.size - 1, id => {
    (start, end) = (starts[id], starts[id + 1])
    last = code[end - 1]
    next: BlockId? = if last is :jump(_) | :stop { none } else { BlockId(id + 1) }
    taken: BlockId? = if last is :jump(target) | :branch(_, target) {
      BlockId(starts.partition_point(other => other < target))
    } else {
      none
    }

    Block { start, end, next, taken }
  })
}

fn reverse_postorder(blocks: [Block]) -> List<BlockId> {
  var is_seen = List.filled(blocks.size, false), order = List<BlockId>()
  var path: List<BlockId> = [0]
  is_seen[0] = true
  while path.last() is some(id) {
    // Following jumps first leaves most blocks in the listing's order.
    var unseen: BlockId? = none
    blocks[id].each_successor(to => if not is_seen[to] { unseen = to })
    if unseen is some(to) {
      is_seen[to] = true
      path.push(to)
    } else {
      order.push(id)
      path.truncate(path.size - 1)
    }
  }

  order.reverse()
  order
}
