// Works out where a loop's pass begins, as one variable sees it. What the variable held as a pass
// began is the same in two versions only if their passes begin at the same point in its updates.
import ./bytecode { Slot }
import ./flow { BlockId }
import ./loops { Loops, Span }
import ./version { Version }

// How many pairs of an update and a landmark have the update earlier in the pass, and how many
// later.
data Pairs { earlier: Int = 0, later: Int = 0 }

// Adding or dropping one of either changes both counts in the same direction.
fn Pairs.has_moved_from(self, other: Pairs) -> Bool {
  (@earlier - other.earlier).sign() * (@later - other.later).sign() < 0
}

// Where a variable's updates stand among a loop's ways out, and among its checkpoints.
pub type Timing { exits: Pairs, checkpoints: Pairs }

// A loop whose test has crossed an update ends with one more update in its last pass, or one fewer.
// One whose checkpoint has crossed an update is still in step, unless it has been given another
// starting value to make up for that.
pub fn Timing.is_shifted_from(self, other: Timing, is_start_changed: Bool) -> Bool {
  @exits.has_moved_from(other.exits)
    or (is_start_changed and @checkpoints.has_moved_from(other.checkpoints))
}

// Each block has three points: its checkpoint, its updates and its way out.
fn point(position: u32, part: Int) -> Int { 3 * Int(position) + part }

data UpdatePoint { slot: Slot, point: Int }

UpdatePoint is Ordered

// `sums` has a running total, over all the updates, of the landmarks that come before each.
type Landmarks { points: List<Int>, sums: List<Int> }

fn Landmarks.new(take points: List<Int>, updates: [UpdatePoint]) -> Landmarks {
  points.sort()
  var made = Landmarks { points, sums: [0] }
  for at, update in updates { made.sums.push(made.sums[at] + made.before(update.point)) }
  made
}

fn Landmarks.before(self, point: Int) -> Int { @points.partition_point(other => other < point) }

// Pairs the landmarks in a loop with the updates from `first` up to `end`, which are in it too.
fn Landmarks.pairs(self, span: Span, first: Int, end: Int) -> Pairs {
  (count, sum) = (end - first, @sums[end] - @sums[first])
  Pairs {
    earlier: count * @before(point(span.end, 0)) - sum,
    later: sum - count * @before(point(span.start, 0)),
  }
}

pub type Passes {
  updates: List<UpdatePoint>,  // in order
  exits: Landmarks,            // An inner loop's ways out count for those around it too.
  checkpoints: Landmarks,
  can_end: Set<BlockId>,  // of the outermost loops. An inner one always can.
}

pub fn find(version: Version, nest: Loops) -> Passes {
  Version { routine, graph, .. } = version
  var updates = List<UpdatePoint>(), exits = List<Int>(), checkpoints = List<Int>()
  var can_end = Set<BlockId>()
  for id, block in graph.blocks {
    (some(inner), some(outer)) = (nest.innermost[id], nest.outermost[id]) else continue
    position = nest.position(BlockId(id))
    if routine.code[block.start] is :checkpoint(_) { checkpoints.push(point(position, 0)) }
    for instruction in routine.code[block.start..block.end] {
      if instruction.slot_written() is some(slot) {
        updates.push(UpdatePoint { slot, point: point(position, 1) })
      }
    }

    block.each_successor(to => {
      if not nest.has(inner, to) { exits.push(point(position, 2)) }
      if not nest.has(outer, to) { can_end.add(outer) }
    })
  }

  updates.sort()
  Passes {
    exits: Landmarks(exits, updates),
    checkpoints: Landmarks(checkpoints, updates),
    updates,
    can_end,
  }
}

pub fn Passes.timing(self, nest: Loops, head: BlockId, slot: Slot) -> Timing {
  span = nest.spans[head]
  (first, end) = (@updates_before(slot, span.start), @updates_before(slot, span.end))
  is_endless = nest.outermost[head] == head and not @can_end.has(head)
  Timing {
    exits: if is_endless { Pairs {} } else { @exits.pairs(span, first, end) },
    checkpoints: @checkpoints.pairs(span, first, end),
  }
}

fn Passes.updates_before(self, slot: Slot, position: u32) -> Int {
  @updates.partition_point(update => update < UpdatePoint { slot, point: point(position, 0) })
}
