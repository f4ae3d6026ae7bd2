// Finds the variables that are live at each checkpoint, and those that may have come by more than
// one path at each label. The latter are the phi functions of pruned SSA form.
import ./bytecode { Slot }
import ./dominators { Tree }
import ./flow { BlockId }
import ./liveness
import ./rows { Rows }
import ./version { Version }

// It's running if a loop that comes back to this label changes the variable.
pub data Merge { join: BlockId, slot: Slot, is_running: Bool }

pub data Survey {
  merges: List<Merge>,
  live_slots: List<List<Slot>>,  // by checkpoint, in rising order
}

pub fn survey(version: Version, tree: Tree) -> Survey {
  Version { routine, graph, .. } = version
  var checkpoints = List<(u32, BlockId)>(), writes = List<(u32, BlockId)>()
  for id, block in graph.blocks {
    if routine.code[block.start] is :checkpoint(number) { checkpoints.push((number, BlockId(id))) }
    for instruction in routine.code[block.start..block.end] {
      if instruction.slot_written() is some(slot) { writes.push((slot, BlockId(id))) }
    }
  }

  writers = rows.group(routine.types.size, writes)
  var live_slots = List.filled(routine.checkpoints.size, List<Slot>())
  var placer = Placer { latest: List.filled(graph.blocks.size, none) }
  liveness.each_strip(routine, graph, (first, live) => {
    for (number, id) in checkpoints {
      liveness.each_slot(first, live[id], slot => live_slots[number].push(slot))
    }

    for slot in first..min(first + liveness.strip_width, routine.types.size) {
      mask = u64(1) << (slot - first)
      placer.place(Slot(slot), writers.of(slot), tree, join => live[join] & mask != 0)
    }
  })

  Survey { merges: take placer.merges, live_slots }
}

type Placer {
  merges: List<Merge> = [],
  latest: List<u32?>,  // the position of each block's last merge
  waiting: List<BlockId> = [],
}

// A merge sets the variable too, so it can call for more of them further on.
fn Placer.place(
  edit self,
  slot: Slot,
  writers: [BlockId],
  tree: Tree,
  is_live: fn(BlockId) -> Bool,
) {
  @waiting.extend(writers)
  @waiting.dedup()
  while @waiting.pop() is some(block) {
    for meeting in tree.frontiers.of(block) {
      if not is_live(meeting.join) { continue }
      if @latest[meeting.join] is some(at) and @merges[at].slot == slot {
        if meeting.closes_loop { @merges[at].is_running = true }
        continue
      }

      @latest[meeting.join] = u32(@merges.size)
      @merges.push(Merge { join: meeting.join, slot, is_running: meeting.closes_loop })
      @waiting.push(meeting.join)
    }
  }
}

test "only a variable that the loop changes and needs again is running" {
  loaded = version.load("""
    int fixed, chosen, count, scratch
    bool c
      fixed = 1
      chosen = 2
      count = 0
      c = read key
      branch c, top
      chosen = 3
    top:
      checkpoint here
      scratch = add fixed, chosen
      count = add count, scratch
      jump top
    """)
  found = survey(loaded, dominators.tree(loaded.graph))
  expect found.merges.map(merge => (loaded.routine.name(merge.slot), merge.is_running))
    == [("chosen", false), ("count", true)]
  expect found.live_slots == [[0, 1, 2]]
}
