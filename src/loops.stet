// Finds a routine's loops. A loop is named by its head, the block that an edge goes back to. It has
// every block that can get back there without passing an earlier one, so loops nest.
import ./flow { BlockId, Graph }
import ./marks { Marks }

// Returns the outermost loop that each block is in, if any. Along any path, their heads only rise.
pub fn outermost(graph: Graph) -> List<BlockId?> {
  var found: List<BlockId?> = List.filled(graph.blocks.size, none), inside = marks.new<Bool>()
  for id in 0..found.size {
    if found[id] is not none { continue }
    for member in members(graph, BlockId(id), edit inside) { found[member] = BlockId(id) }
  }

  found
}

// Returns the blocks of the loop that `head` begins, if it does, and marks just those in `inside`.
fn members(graph: Graph, head: BlockId, edit inside: Marks<Bool>) -> List<BlockId> {
  inside.clear()
  var found = List<BlockId>(), waiting = graph.predecessors.of(head).filter(from => from > head)
  while waiting.pop() is some(id) {
    if id < head or inside.get(id) is not none { continue }
    inside.put(id, true)
    found.push(id)
    waiting.extend(graph.predecessors.of(id))
  }

  found
}
