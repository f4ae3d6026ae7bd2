// Finds the variables that are live at each checkpoint, and those that may have come by more than
// one path at each label. The latter are the phi functions of pruned SSA form.
import ./bytecode { Slot }
import ./dominators { Meeting, Tree }
import ./flow { BlockId }
import ./liveness
import ./loops { Loops }
import ./rows { Rows }
import ./side_entries
import ./version { Version }

pub data Merge { join: BlockId, slot: Slot, kind: Kind }

pub type Kind =
  | chosen   // by the branches that lead to the label
  | running  // A loop that comes back to the label changes the variable.
  // This loop around it never sets it, but its entrances bring different values (`side_entries`).
  | brought_in(head: BlockId)

// The label at which the value is settled.
pub fn Merge.chosen_at(self) -> BlockId {
  if @kind is :brought_in(head) { head } else { @join }
}

pub data Survey {
  merges: List<Merge>,
  // by checkpoint, in rising order. It's none if it can't be reached
  live_slots: List<List<Slot>?>,
}

pub fn survey(version: Version, tree: Tree, nest: Loops) -> Survey {
  claim liveness.are_live_at_checkpoints(result.live_slots, version.routine)

  Version { routine, graph, .. } = version
  var writes = List<(u32, BlockId)>()
  for id, block in graph.blocks {
    for instruction in routine.code[block.start..block.end] {
      if instruction.slot_written() is some(slot) { writes.push((slot, BlockId(id))) }
    }
  }

  writers = rows.group(routine.types.size, writes)
  frontiers = dominators.frontiers(graph, tree.parents)
  var placer = Placer { latest: List.filled(graph.blocks.size, none) }
  live_slots = liveness.at_checkpoints(routine, graph, (first, live) => {
    for slot in first..min(first + liveness.strip_width, routine.types.size) {
      mask = u64(1) << (slot - first)
      placed = placer.merges.size
      placer.place(Slot(slot), writers.of(slot), frontiers, join => live[join] & mask != 0)
      side_entries.mark_brought_in(edit placer.merges[placed..], writers.of(slot), nest)
    }
  })

  Survey { merges: take placer.merges, live_slots }
}

type Placer {
  merges: List<Merge> = [],
  latest: List<u32?>,  // the position of each block's last merge
  waiting: List<BlockId> = [],
}

// A merge sets the variable too, so it can call for more of them further on.
fn Placer.place(
  edit self,
  slot: Slot,
  writers: [BlockId],
  frontiers: Rows<Meeting>,
  is_live: fn(BlockId) -> Bool,
) {
  @waiting.extend(writers)
  @waiting.dedup()
  while @waiting.pop() is some(block) {
    for meeting in frontiers.of(block) {
      if not is_live(meeting.join) { continue }
      if @latest[meeting.join] is some(at) and @merges[at].slot == slot {
        if meeting.closes_loop { @merges[at].kind = :running }
        continue
      }

      @latest[meeting.join] = u32(@merges.size)
      kind: Kind = if meeting.closes_loop { :running } else { :chosen }
      @merges.push(Merge { join: meeting.join, slot, kind })
      @waiting.push(meeting.join)
    }
  }
}

test "only a variable that the loop changes and needs again is running" {
  loaded = version.load("""
    int fixed, chosen, count, scratch
    bool c
      fixed = 1
      chosen = 2
      count = 0
      c = read key
      branch c, top
      chosen = 3
    top:
      checkpoint here
      scratch = add fixed, chosen
      count = add count, scratch
      jump top
    """)
  found = survey(loaded, dominators.tree(loaded.graph), loops.find(loaded.graph))
  expect found.merges.map(merge => (loaded.routine.name(merge.slot), merge.kind))
    == [("chosen", :chosen), ("count", :running)]
  expect found.live_slots is [some([0, 1, 2])]
}
