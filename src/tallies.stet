// Counts the updates of each live variable that come before each checkpoint, and after it. An
// update is an instruction in a loop that sets the variable. One in another arm of a branch is in
// neither.
import ./bytecode { Slot }
import ./loops { Loops }
import ./rows
import ./sweeps { Sweeps }
import ./version { Version }

pub data Tally { before: u32 = 0, after: u32 = 0 }

// Returns `live_slots`, which are by checkpoint and in rising order, each with its tally.
pub fn count(
  version: Version,
  nest: Loops,
  sweeps: Sweeps,
  live_slots: [List<Slot>?],
) -> List<List<(Slot, Tally)>> {
  Version { routine, graph, .. } = version
  var checkpoints = Map<u32, u32>(), writes = List<(u32, Slot)>()
  for id, block in graph.blocks {
    if routine.code[block.start] is :checkpoint(number) { checkpoints[u32(id)] = number }
    if nest.outermost[id] is none { continue }
    for instruction in routine.code[block.start..block.end] {
      if instruction.slot_written() is some(slot) { writes.push((u32(id), slot)) }
    }
  }

  var found = live_slots.map(slots => (slots else []).map(slot => (slot, Tally {})))
  if writes.is_empty() { return found }

  updates = rows.group(nest.node_count, writes)
  for is_after in [false, true] {
    sweep = if is_after { sweeps.after } else { sweeps.before }
    var counts = List.filled(routine.types.size, u32(0))
    sweep.run(step => match step {
      :count(node) => for slot in updates.of(node) { counts[slot] += 1 }
      :uncount(node) => for slot in updates.of(node) { counts[slot] -= 1 }
      :visit(node) => for edit live in found[checkpoints.get(node) else return] {
        if is_after { live.1.after = counts[live.0] } else { live.1.before = counts[live.0] }
      }
    })
  }

  found
}
