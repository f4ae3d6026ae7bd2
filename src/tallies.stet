// Counts the updates of each live variable that come before each checkpoint, and after it. An
// update is an instruction in a loop that sets the variable. One in another arm of a branch is in
// neither.
import ./bytecode { Slot }
import ./loops { Loops }
import ./rows { Rows }
import ./version { Version }

pub data Tally { before: u32 = 0, after: u32 = 0 }

// Returns `live_slots`, which are by checkpoint and in rising order, each with its tally.
pub fn count(
  version: Version,
  nest: Loops,
  live_slots: [List<Slot>?],
) -> List<List<(Slot, Tally)>> {
  Version { routine, graph, .. } = version
  var checkpoints = Map<u32, u32>(), writes = List<(u32, Slot)>()
  for id, block in graph.blocks {
    if routine.code[block.start] is :checkpoint(number) { checkpoints[u32(id)] = number }
    if nest.outermost[id] is none { continue }
    for instruction in routine.code[block.start..block.end] {
      if instruction.slot_written() is some(slot) { writes.push((u32(id), slot)) }
    }
  }

  var found = live_slots.map(slots => (slots else []).map(slot => (slot, Tally {})))
  if writes.is_empty() { return found }

  (size, edges) = (nest.node_count, nest.order)
  (later, earlier) = (rows.group(size, edges), rows.group(size, edges.map(((a, b)) => (b, a))))
  updates = Updates {
    by_node: rows.group(size, writes),
    node_count: size,
    slot_count: routine.types.size,
  }

  updates.sweep(later, earlier, (node, counts) => {
    edit here = found[checkpoints.get(node) else return]
    for edit live in here { live.1.before = counts[live.0] }

    // A checkpoint begins its block, so that block's updates come after it.
    for slot in updates.by_node.of(node) {
      at = here.partition_point(live => live.0 < slot)
      if here.get(at)?.0 == slot { here[at].1.before -= 1 }
    }
  })

  updates.sweep(earlier, later, (node, counts) => {
    edit here = found[checkpoints.get(node) else return]
    for edit live in here { live.1.after = counts[live.0] }
  })

  found
}

type Updates { by_node: Rows<Slot>, node_count: Size, slot_count: Size }

// Calls `visit` with each node, and the number of each slot's updates in it and all that's behind
// it.
//
// A node starts from the count of its farthest neighbor behind, so only the shorter arms of a
// branch are counted again where they meet.
fn Updates.sweep(self, ahead: Rows<u32>, behind: Rows<u32>, visit: fn(u32, [u32])) {
  var counts = List.filled(@slot_count, u32(0)), is_counted = List.filled(@node_count, false)
  var trail = List<u32>(), waiting = List<u32>()

  // Each node to visit, with the size of the trail that it starts from.
  (roots, children) = longest_paths(@node_count, ahead, behind)
  var pending = roots.map(node => (node, 0))
  while pending.pop() is some((node, size)) {
    for other in trail[size..] {
      is_counted[other] = false
      for slot in @by_node.of(other) { counts[slot] -= 1 }
    }

    trail.truncate(size)
    waiting.push(node)
    while waiting.pop() is some(other) {
      if replace(edit is_counted[other], true) { continue }
      trail.push(other)
      for slot in @by_node.of(other) { counts[slot] += 1 }
      waiting.extend(behind.of(other))
    }

    visit(node, counts)
    for child in children.of(node) { pending.push((child, trail.size)) }
  }
}

// Returns the nodes with nothing behind them, and a forest of the longest paths from those.
fn longest_paths(size: Size, ahead: Rows<u32>, behind: Rows<u32>) -> (List<u32>, Rows<u32>) {
  var unseen = List.filled_by(size, node => behind.of(node).size)
  roots = List.filled_by(size, node => u32(node)).filter(node => unseen[node] == 0)
  var ready = Deque<u32>(), links = List<(u32, u32)>()
  for root in roots { ready.push_back(root) }
  while ready.pop_front() is some(node) {
    for next in ahead.of(node) {
      unseen[next] -= 1
      if unseen[next] > 0 { continue }
      ready.push_back(next)
      links.push((node, next))
    }
  }

  (roots, rows.group(size, links))
}
