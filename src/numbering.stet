// Gives a term to each value of a version. It's global value numbering, in one walk down the
// dominator tree. `holdings` follows the instructions, `joins` the labels and `routes` the
// branches. This module leads them through the code, and notes the terms at each checkpoint, read
// and write.
import ./baseline { Baseline }
import ./bytecode { Routine, Slot }
import ./dominators { Tree }
import ./flow { BlockId }
import ./history { Standing }
import ./holdings { Content, Grain, Holdings }
import ./joins { Joins, Merged }
import ./liveness
import ./loops { Loops }
import ./merges
import ./routes { Branches, Routes }
import ./rows { Rows }
import ./side_entries { OpenChoices }
import ./sweeps { Sweeps }
import ./tallies { Tally }
import ./terms { Name, TermId, Terms }
import ./version { Version }

pub data Held { slot: Slot, term: TermId, set_in: BlockId, standing: Standing }

// The list has to be in rising slots.
pub fn held_in(live: [Held], slot: Slot) -> Held? {
  found = try live.get(live.partition_point(held => held.slot < slot))
  if found.slot == slot { found } else { none }
}

// Where a value that has no formula comes into being.
pub data Origin { slot: Slot, line: u32 }

pub data Write { block: BlockId, channel: Name, value: TermId }

// What a version does, beyond the formulas that its terms have.
pub data Outline {
  grain: Grain,
  tree: Tree,
  nest: Loops,
  sweeps: Sweeps,
  branches: Branches,
  merged: List<Merged>,
  merged_at: Rows<u32>,  // by block
  open_choices: OpenChoices,
  readings: Map<TermId, BlockId>,
  writes: List<Write>,
}

pub data Numbering {
  names: List<Name>,  // by slot
  snapshots: List<List<Held>?>,  // by checkpoint, in rising slots. It's none if it can't be reached
  live_slots: List<List<Slot>?>,  // the same slots, just as `liveness` found them
  blocks: Map<Name, BlockId>,  // of each checkpoint that can be reached
  origins: Map<TermId, Origin>,
  settings: List<TermId>,  // what each instruction or merge gives its variable, in the walk's order
  outline: Outline,
}

// Returns the old version's numbering, and then the new one's.
pub fn number_both(
  outgoing: Version,
  incoming: Version,
  edit table: Terms,
) -> (Numbering, Numbering) {
  claim liveness.are_live_at_checkpoints(result.0.live_slots, outgoing.routine)
  claim liveness.are_live_at_checkpoints(result.1.live_slots, incoming.routine)

  // The order matters, since the second is matched against the first.
  var known = Baseline()
  was = number_against(edit known, outgoing, edit table)
  now = number_against(edit known, incoming, edit table)
  (was, now)
}

// For a version that isn't to be compared with another.
pub fn number_alone(version: Version, edit table: Terms, grain: Grain = :by_value) -> Numbering {
  var known = Baseline()
  number_against(edit known, version, edit table, grain)
}

pub fn number_against(
  edit known: Baseline,
  version: Version,
  edit table: Terms,
  grain: Grain = :by_value,
) -> Numbering {
  claim liveness.are_live_at_checkpoints(result.live_slots, version.routine)

  Version { routine, graph, .. } = version
  (tree, nest) = (dominators.tree(graph), loops.find(graph))
  survey = merges.survey(version, tree, nest)
  swept = sweeps.both(nest)
  counted = tallies.count(version, nest, swept, survey.live_slots)
  names = routine.variables.map(name => table.name(name))
  known.note_loops(version, nest)

  var ways = Routes(graph, tree, edit table), held = Holdings(grain, names, nest)
  var meetings = Joins(version, tree, nest, names, survey.merges, edit known)
  readings = known.readings(version, tree, nest, edit table)
  var notes = Notes { routine, snapshots: List.filled(routine.checkpoints.size, none) }
  for id in tree.order {
    block = graph.blocks[id]
    held.enter(id, tree)
    meetings.settle(ways.enter(id, edit table), edit held, edit known, edit table)
    for address in block.start..block.end {
      line = routine.lines[address]
      match routine.code[address] {
        :checkpoint(nth) => notes.add_checkpoint(nth, counted[nth], held, edit table)
        :assign(slot, expression) => held.assign(slot, expression, line, edit table)
        :input(slot, _) => {
          held.take_reading(slot, readings[address], line, edit table)
          notes.add_reading(readings[address], id, Origin { slot, line })
        }
        :output(channel, value) =>
          notes.add_write(id, channel, held.term_of(value, edit table), edit table)
        :branch(slot, _) => ways.branch_on(id, held.content(slot).term)
        :keep(_) | :label | :jump(_) | :stop => {}
      }
    }

    block.each_edge((to, is_taken) => {
      meetings.arrive(to, held, edit table)
      if nest.innermost[to] is some(head) and not nest.has(head, id) {
        meetings.bring_in(to, ways.way(id, is_taken, to, edit table), held, edit table)
      }
    })
  }

  (merged, merged_at) = meetings.finish()
  for Merged { merge, term, .. } in merged {
    notes.origins[term] = Origin { slot: merge.slot, line: version.line_of(merge.join) }
  }

  Numbering {
    settings: held.into_settings(),
    names,
    snapshots: take notes.snapshots,
    live_slots: take survey.live_slots,
    blocks: take notes.blocks,
    origins: take notes.origins,
    outline: Outline {
      open_choices: OpenChoices(merged, tree, nest),
      grain,
      tree,
      nest,
      sweeps: swept,
      branches: ways.into_branches(),
      merged,
      merged_at,
      readings: take notes.readings,
      writes: take notes.writes,
    },
  }
}

// Where the walk has met each term. Each field ends up in the `Numbering` or its `Outline`.
type Notes {
  routine: read Routine,
  snapshots: List<List<Held>?>,
  blocks: Map<Name, BlockId> = Map(),
  origins: Map<TermId, Origin> = Map(),
  readings: Map<TermId, BlockId> = Map(),
  writes: List<Write> = [],
}

fn Notes.add_checkpoint(
  edit self,
  nth: u32,
  live: [(Slot, Tally)],
  held: Holdings,
  edit table: Terms,
) {
  @blocks[table.name(@routine.checkpoints.key_at(nth))] = held.block
  @snapshots[nth] = live.map(((slot, tally)) => {
    Content { term, history, set_in, .. } = held.content(slot)
    Held { slot, term, set_in, standing: Standing { history, in_loop: held.in_loop(), tally } }
  })
}

fn Notes.add_reading(edit self, reading: TermId, block: BlockId, origin: Origin) {
  @readings[reading] = block
  @origins[reading] = origin
}

fn Notes.add_write(edit self, block: BlockId, channel: u32, value: TermId, edit table: Terms) {
  @writes.push(Write { block, channel: table.name(@routine.channels.key_at(channel)), value })
}
