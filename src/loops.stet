// Finds a routine's loops. A loop is named by its head, the block that an edge goes back to. It has
// every block that can get back there without passing an earlier one, so loops nest.
import ./flow { BlockId, Graph }

// A block, or after those the end of a loop.
pub type Node = u32

// `order` is a graph with no cycles, in which one block leads to another if it runs first in a pass
// of the loops that they share. An edge back to a loop's head goes to its end instead, and the end
// leads to wherever the loop can be left for. So all of a loop comes before what follows it, even
// if its test is at the top.
pub data Loops {
  outermost: List<BlockId?>,    // by block. Along any path, these heads only rise
  innermost: List<BlockId?>,    // by block
  parents: List<BlockId?>,      // by block, the innermost loop apart from one that it begins
  spans: List<Span>,            // by block. A head's covers its whole loop
  side_entered: List<BlockId>,  // the heads of the loops that `side_entries` is about, by position
  order: List<(Node, Node)>,
  ends: Map<BlockId, Node>,
  node_count: Size,
}

// Positions in a list of the blocks that keeps each loop together. In that list too, every edge
// leads to a later block unless it closes a loop.
pub data Span { start: u32, end: u32 }

// A position after every block, for what never ends or never goes out of date.
pub const forever: u32 = u32.max_value()

pub fn Span.has(self, position: u32) -> Bool { @start <= position < @end }

// Returns those that it has, of a list in rising order.
pub fn Span.among(self, positions: [u32]) -> [u32] {
  positions[
    positions.partition_point(at => at < @start)..positions.partition_point(at => at < @end)
  ]
}

pub fn Loops.position(self, block: BlockId) -> u32 { @spans[block].start }

pub fn Loops.has(self, head: BlockId, block: BlockId) -> Bool { @spans[head].has(@position(block)) }

pub fn Loops.is_head(self, block: BlockId) -> Bool { @innermost[block] == block }

// Returns the blocks in the order of their positions.
pub fn Loops.blocks(self) -> List<BlockId> {
  var found = List.filled(@spans.size, BlockId(0))
  for id, span in @spans { found[span.start] = BlockId(id) }
  found
}

// Takes inner loops first, and from then on treats each as one block, as Havlak's algorithm does.
type Nester {
  around: List<BlockId>,    // the head of a loop that each block is in, or else the block itself
  parents: List<BlockId?>,  // the innermost loop around each block, apart from one that it begins
  ends: Map<BlockId, Node> = Map(),
  // By loop, the edges that miss its head. The loop around it takes them over.
  side_entries: Map<BlockId, List<(BlockId, Node)>> = Map(),
  order: List<(Node, Node)> = [],
}

pub fn find(graph: Graph) -> Loops {
  count = graph.blocks.size
  var nester = Nester {
    around: List.filled_by(count, id => BlockId(id)),
    parents: List.filled(count, none),
  }

  var side_entered = List<BlockId>()
  for id in reverse 0..count {
    if not graph.predecessors.of(id).any(from => from > id) { continue }
    nester.gather(graph, BlockId(id))
    if nester.side_entries.has(BlockId(id)) { side_entered.push(BlockId(id)) }
  }

  var outermost = List<BlockId?>()
  for id, block in graph.blocks {
    head = nester.largest_around(BlockId(id))
    outermost.push(if nester.ends.has(head) { head } else { none })
    block.each_successor(to => {
      if to > id { nester.order.push((Node(id), to)) }
      if nester.largest_around(to) != head { nester.leave(head, to) }
    })
  }

  spans = lay_out(nester.parents)
  side_entered.sort_by_int(head => spans[head].start)
  Loops {
    outermost,
    innermost: List.filled_by(count, id => {
      if nester.ends.has(BlockId(id)) { BlockId(id) } else { nester.parents[id] }
    }),
    spans,
    side_entered,
    parents: take nester.parents,
    node_count: count + nester.ends.size,
    order: take nester.order,
    ends: take nester.ends,
  }
}

fn lay_out(parents: [BlockId?]) -> List<Span> {
  var sizes = List.filled(parents.size, u32(1))
  for id, parent in reverse parents {
    if parent is some(head) { sizes[head] += sizes[id] }
  }

  // Each span grows to its full size as the blocks inside it are placed.
  var spans = List<Span>(), outside = Span { start: 0, end: 0 }
  for id, parent in parents {
    edit around = if parent is some(head) { spans[head] } else { outside }
    start = around.end
    around.end += sizes[id]
    spans.push(Span { start, end: start + 1 })
  }

  spans
}

// Follows edges backward from the loop's end to its head.
fn Nester.gather(edit self, graph: Graph, head: BlockId) {
  end = Node(graph.blocks.size + @ends.size)
  var waiting = graph.predecessors.of(head).filter(from => from > head).map(from => (from, end))
  @order.extend(waiting)
  var members = Set.of([head])
  while waiting.pop() is some((from, to)) {
    if from < head {
      @side_entries.get_or_insert(head, []).push((from, to))
      continue
    }

    member = @largest_around(from)
    @leave(member, to)
    if members.has(member) { continue }
    members.add(member)
    for earlier in graph.predecessors.of(member) {
      if earlier < member { waiting.push((earlier, member)) }
    }

    if @side_entries.swap_remove(member) is some(entries) { waiting.extend(entries) }
  }

  for member in members {
    @around[member] = head
    if member != head { @parents[member] = head }
  }

  @ends[head] = end
}

// If `head` begins a loop, this notes that an edge leaves it.
fn Nester.leave(edit self, head: BlockId, to: Node) {
  if @ends.get(head) is some(end) { @order.push((end, to)) }
}

fn Nester.largest_around(edit self, block: BlockId) -> BlockId {
  var id = block
  while @around[id] != id {
    @around[id] = @around[@around[id]]
    id = @around[id]
  }

  id
}
