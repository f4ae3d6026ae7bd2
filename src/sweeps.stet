// Visits the nodes of `Loops.order`, and keeps count of all those that are behind each.
import ./loops { Loops, Node }
import ./rows { Rows }

pub type Sweep {
  pub readonly behind: Rows<Node>,  // each node's neighbors
  pub readonly order: List<Node>,   // Each comes after all that's behind it.
  // A checkpoint begins its block, so the block counts as after it and not before.
  pub readonly counts_own: Bool,
  children: Rows<Node>,  // a forest of the longest paths
}

pub data Sweeps { before: Sweep, after: Sweep }

pub type Step = count(Node) | uncount(Node) | visit(Node)

pub fn both(nest: Loops) -> Sweeps {
  (size, edges) = (nest.node_count, nest.order)
  (later, earlier) = (rows.group(size, edges), rows.group(size, edges.map(((a, b)) => (b, a))))
  Sweeps {
    before: Sweep(size, later, earlier, counts_own: false),
    after: Sweep(size, earlier, later, counts_own: true),
  }
}

fn Sweep.new(size: Size, ahead: Rows<Node>, take behind: Rows<Node>, counts_own: Bool) -> Sweep {
  var unseen = List.filled_by(size, node => behind.of(node).size)
  var order = List.filled_by(size, node => Node(node)).filter(node => unseen[node] == 0)
  var links = List<(u32, Node)>(), done = 0
  while order.get(done) is some(node) {
    done += 1
    for next in ahead.of(node) {
      unseen[next] -= 1
      if unseen[next] > 0 { continue }
      order.push(next)
      links.push((node, next))
    }
  }

  Sweep { behind, order, counts_own, children: rows.group(size, links) }
}

// A node starts from the count of its farthest neighbor behind, so only the shorter arms of a
// branch are counted again where they meet.
pub fn Sweep.run(self, step: fn(Step)) {
  var is_counted = List.filled(@order.size, false), trail = List<Node>(), waiting = List<Node>()

  // Each node to visit, with the size of the trail that it starts from.
  roots = @order[..@order.partition_point(node => @behind.of(node).is_empty())]
  var pending = roots.map(node => (node, 0))
  while pending.pop() is some((node, size)) {
    for other in trail[size..] {
      is_counted[other] = false
      step(:uncount(other))
    }

    trail.truncate(size)
    waiting.extend(@behind.of(node))
    while waiting.pop() is some(other) {
      if replace(edit is_counted[other], true) { continue }
      trail.push(other)
      step(:count(other))
      waiting.extend(@behind.of(other))
    }

    if not @counts_own { step(:visit(node)) }
    is_counted[node] = true
    trail.push(node)
    step(:count(node))
    if @counts_own { step(:visit(node)) }
    for child in @children.of(node) { pending.push((child, trail.size)) }
  }
}
