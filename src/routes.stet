// Works out which branches lead to a block. A value that was chosen by a branch is the same in two
// versions only if the branch's condition is too.
import ./dominators { Tree }
import ./flow { BlockId, Graph }
import ./ops
import ./rows { Rows }
import ./terms { TermId, Terms }

pub data Edge { from: BlockId, is_taken: Bool }

pub data Branches {
  edges: Rows<Edge>,  // into each block, in the tree's order. Those that close a loop are last
  conditions: List<TermId?>,  // what each block's branch tests
}

// How many of the edges into a block don't close a loop.
pub fn Branches.forward_edges(self, block: BlockId) -> Size {
  @edges.of(block).partition_point(edge => edge.from < block)
}

pub type Routes {
  parents: List<BlockId>,
  branches: Branches,
  always: TermId,
  gates: List<TermId>,             // when each block is reached from its nearest dominator
  known: List<(BlockId, TermId)>,  // a later block, and when this one is reached from its dominator
  chain: List<BlockId> = [],
}

pub fn Routes.new(graph: Graph, tree: Tree, edit table: Terms) -> Routes {
  var edges = List<(u32, Edge)>()
  for from in tree.order {
    block = graph.blocks[from]
    block.each_edge((to, is_taken) => edges.push((to, Edge { from, is_taken })))
  }

  count = graph.blocks.size
  always = table.constant(ops.bool(true))
  Routes {
    parents: tree.parents,
    branches: Branches { edges: rows.group(count, edges), conditions: List.filled(count, none) },
    always,
    gates: List.filled(count, always),
    known: List.filled(count, (BlockId(0), always)),
  }
}

pub fn Routes.branch_on(edit self, block: BlockId, condition: TermId) {
  @branches.conditions[block] = condition
}

pub fn Routes.into_branches(take self) -> Branches { take @branches }

// Has to be called for the blocks in the tree's order. Returns a list of the conditions under which
// each of the block's edges is the way in.
pub fn Routes.enter(edit self, block: BlockId, edit table: Terms) -> TermId {
  var listed = @always
  for at in 0..@branches.edges.of(block).size {
    Edge { from, is_taken } = @branches.edges.of(block)[at]
    if from > block { break }
    way = @way(from, is_taken, block, edit table)
    @gates[block] = if at == 0 { way } else { table.apply(:either, @gates[block], way) }
    listed = if at == 0 { way } else { table.pair(listed, way) }
  }

  listed
}

// Returns when an edge is the way into `to` from that block's nearest dominator.
pub fn Routes.way(
  edit self,
  from: BlockId,
  is_taken: Bool,
  to: BlockId,
  edit table: Terms,
) -> TermId {
  reached = @reaching(from, to, edit table)
  tested = @branches.conditions[from] else return reached
  outcome = if is_taken { tested } else { table.apply(:invert, tested, tested) }
  @both(reached, outcome, edit table)
}

// Returns when `from` is reached from the nearest dominator of `join`. The parts that several of
// the join's edges share are worked out once.
fn Routes.reaching(edit self, from: BlockId, join: BlockId, edit table: Terms) -> TermId {
  var block = from
  while block != @parents[join] and @known[block].0 != join {
    @chain.push(block)
    block = @parents[block]
  }

  var way = if block == @parents[join] { @always } else { @known[block].1 }
  while @chain.pop() is some(inner) {
    way = @both(way, @gates[inner], edit table)
    @known[inner] = (join, way)
  }

  way
}

// Dropping what's always true means that a new label or checkpoint changes no term.
fn Routes.both(self, a: TermId, b: TermId, edit table: Terms) -> TermId {
  if a == @always { b } else if b == @always { a } else { table.apply(:both, a, b) }
}
