// A block dominates another if every path to that one passes through it.
import ./flow { BlockId, Graph }
import ./rows { Rows }

// A block where what was set in another block meets what came by other paths. `closes_loop` says
// that it gets there by going round a loop.
pub data Meeting { join: BlockId, closes_loop: Bool }

pub data Tree {
  parents: List<BlockId>,  // each block's nearest dominator
  order: List<BlockId>,    // depth first. A block follows its predecessors, except around a loop
}

pub fn tree(graph: Graph) -> Tree {
  parents = nearest_dominators(graph)
  Tree { parents, order: preorder(parents) }
}

// The algorithm of Cooper, Harvey and Kennedy.
fn nearest_dominators(graph: Graph) -> List<BlockId> {
  var parents = List.filled(graph.blocks.size, BlockId(0))
  var is_first_pass = true, has_changed = true
  while has_changed {
    has_changed = is_first_pass
    for id in 1..parents.size {
      // Taking the last predecessor first keeps a long run of jumps to one label linear.
      var found: BlockId? = none
      for from in reverse graph.predecessors.of(id) {
        if is_first_pass and from >= id { continue }
        found = if found is some(other) { common_ancestor(parents, from, other) } else { from }
      }

      parent = found else panic("a block is reached from an earlier one")
      if replace(edit parents[id], parent) != parent { has_changed = true }
    }

    is_first_pass = false
  }

  parents
}

fn common_ancestor(parents: [BlockId], first: BlockId, second: BlockId) -> BlockId {
  var a = first, b = second
  while a != b {
    if a > b { a = parents[a] } else { b = parents[b] }
  }

  a
}

fn preorder(parents: [BlockId]) -> List<BlockId> {
  links = List.filled_by(parents.size - 1, n => (parents[n + 1], BlockId(n + 1)))
  children = rows.group(parents.size, links)
  var order = List<BlockId>(), waiting: List<BlockId> = [0]
  while waiting.pop() is some(id) {
    order.push(id)
    for child in reverse children.of(id) { waiting.push(child) }
  }

  order
}

// A loop's label is left out of its own frontier. It sets nothing, so values that merely meet there
// on the way in don't count as changed by the loop.
pub fn frontiers(graph: Graph, parents: [BlockId]) -> Rows<Meeting> {
  var found = List<(u32, Meeting)>(), last_join = List.filled(parents.size, BlockId(0))
  for id in 1..parents.size {
    join = BlockId(id)
    for from in reverse graph.predecessors.of(join) {
      var block = from
      while block != parents[join] and last_join[block] != join {
        last_join[block] = join
        if block != join {
          found.push((block, Meeting { join, closes_loop: from >= join }))
        }

        block = parents[block]
      }
    }
  }

  rows.group(parents.size, found)
}
