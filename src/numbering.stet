// Gives a term to each variable that's live at each checkpoint. It's global value numbering, in one
// walk down the dominator tree.
import ./baseline { Baseline, FirstPass }
import ./bytecode { Operand, Routine, Slot }
import ./dominators { Tree }
import ./flow { Block, BlockId }
import ./history { Confluence, History, Standing }
import ./liveness
import ./loops { Loops }
import ./merges { Merge }
import ./ops { Type }
import ./passes { Passes }
import ./routes { Branches, Routes }
import ./rows { Rows }
import ./scopes { Scopes }
import ./sweeps { Sweeps }
import ./tallies { Tally }
import ./terms { Name, Term, TermId, Terms }
import ./version { Version }

pub data Held { slot: Slot, term: TermId, set_in: BlockId, standing: Standing }

// The list has to be in rising slots.
pub fn held_in(live: [Held], slot: Slot) -> Held? {
  found = try live.get(live.partition_point(held => held.slot < slot))
  if found.slot == slot { found } else { none }
}

// Where a value that has no formula comes into being.
pub data Origin { slot: Slot, line: u32 }

// What comes to a merge by the nth edge into its label, and by those after it until the next of
// these.
pub data Arrival { edge: u32, term: TermId }

// `entered_loop` is a loop with several ways in that a choice's paths lead into. Its term has only
// the paths of the first pass, and later ones may choose again.
pub data Merged { merge: Merge, term: TermId, arrivals: List<Arrival>, entered_loop: BlockId? }

pub data Write { block: BlockId, channel: Name, value: TermId }

// What a version does, beyond the formulas that its terms have.
pub data Outline {
  tree: Tree,
  nest: Loops,
  sweeps: Sweeps,
  branches: Branches,
  merged: List<Merged>,
  merged_at: Rows<u32>,  // by block
  readings: Map<TermId, BlockId>,
  writes: List<Write>,
}

// Returns the `entered_loop` of each choice that has one.
pub fn Outline.entered_loops(self) -> Map<TermId, BlockId> {
  Map.of_pairs(@merged.filter_map(merged => (merged.term, try merged.entered_loop)))
}

pub data Numbering {
  names: List<Name>,  // by slot
  snapshots: List<List<Held>?>,  // by checkpoint, in rising slots. It's none if it can't be reached
  live_slots: List<List<Slot>?>,  // the same slots, just as `liveness` found them
  blocks: Map<Name, BlockId>,  // of each checkpoint that can be reached
  origins: Map<TermId, Origin>,
  settings: List<TermId>,  // what each instruction or merge gives its variable, in the walk's order
  outline: Outline,
}

// The values that have reached a merge so far. Only a change from one edge to the next is listed,
// with its edge's number, so a label with many edges costs little.
data Arrivals { changes: List<Arrival>, listed: TermId, histories: Confluence }

// The ways into a loop that have been passed so far, listed with the values that they bring.
data WaysIn { listed: TermId, histories: Confluence }

// The latest running value that a variable has had.
data Run { term: TermId, until: u32 }

data Content { term: TermId, history: History, set_in: BlockId, last_run: Run? }

type Walker {
  tells_settings_apart: Bool = false,
  originals: Map<TermId, TermId> = Map(),  // of the copies that are told apart
  names: List<Name>,
  snapshots: List<List<Held>?>,
  blocks: Map<Name, BlockId> = Map(),
  origins: Map<TermId, Origin> = Map(),
  settings: List<TermId> = [],
  read_in: Map<TermId, BlockId> = Map(),
  writes: List<Write> = [],
  merged: List<TermId>,  // by merge
  nest: read Loops,
  passes: Passes,
  merges: List<Merge>,
  merges_at: Rows<u32>,
  arrivals: List<Arrivals?>,                         // by merge
  edges_seen: List<u32>,                             // by block
  readings: Map<Int, TermId>,                        // by address
  loop_numbers: Map<u32, u32>,                       // by running merge
  brought_in: Map<(BlockId, Slot), WaysIn> = Map(),  // by loop and variable
  repeats: Map<TermId, u32> = Map(),
  current: Scopes<Content>,
  block: BlockId = 0,  // the one in hand
}

// Returns the old version's numbering, and then the new one's.
pub fn number_both(
  outgoing: Version,
  incoming: Version,
  edit table: Terms,
) -> (Numbering, Numbering) {
  claim liveness.are_live_at_checkpoints(result.0.live_slots, outgoing.routine)
  claim liveness.are_live_at_checkpoints(result.1.live_slots, incoming.routine)

  // The order matters, since the second is matched against the first.
  var known = Baseline()
  was = number_against(edit known, outgoing, edit table)
  now = number_against(edit known, incoming, edit table)
  (was, now)
}

// For a version that isn't to be compared with another.
pub fn number_alone(
  version: Version,
  edit table: Terms,
  tells_settings_apart: Bool = false,
) -> Numbering {
  var known = Baseline()
  number_against(edit known, version, edit table, tells_settings_apart)
}

// `tells_settings_apart` gives every instruction's result a term of its own.
pub fn number_against(
  edit known: Baseline,
  version: Version,
  edit table: Terms,
  tells_settings_apart: Bool = false,
) -> Numbering {
  claim liveness.are_live_at_checkpoints(result.live_slots, version.routine)

  Version { routine, graph, .. } = version
  tree = dominators.tree(graph)
  nest = loops.find(graph)
  survey = merges.survey(version, tree, nest)
  swept = sweeps.both(nest)
  counted = tallies.count(version, nest, swept, survey.live_slots)
  known.note_loops(version, nest)
  var ways = Routes(graph, tree, edit table)
  var walker = Walker(version, tree, nest, survey.merges, edit known, edit table)
  walker.tells_settings_apart = tells_settings_apart
  for id in tree.order {
    walker.current.enter(id, tree)
    block = graph.blocks[id]
    walker.block = id
    walker.merge(
      id,
      ways.enter(id, edit table),
      routine,
      routine.lines[block.start],
      edit known,
      edit table,
    )
    if routine.code[block.start] is :checkpoint(at) {
      walker.blocks[table.name(routine.checkpoints.key_at(at))] = id
      walker.snapshot(at, counted[at])
    }

    walker.execute(block, routine, edit table)
    if routine.code[block.end - 1] is :branch(slot, _) { ways.branch_on(id, walker.term_in(slot)) }
    block.each_edge((to, is_taken) => {
      walker.arrive(to, edit table)
      if nest.innermost[to] is some(head) and not nest.has(head, id) {
        walker.bring_in(to, ways.way(id, is_taken, to, edit table), edit table)
      }
    })
  }

  Walker {
    names,
    snapshots,
    blocks,
    origins,
    settings,
    read_in,
    writes,
    merged,
    merges_at,
    arrivals,
    ..,
  } = take walker

  all_merged = List.filled_by(merged.size, at => {
    merge = survey.merges[at]
    changes = arrivals[at]?.changes else panic("a block follows a predecessor")
    Merged {
      merge,
      term: merged[at],
      arrivals: changes,
      entered_loop: entered_loop(merge, tree, nest),
    }
  })

  outline = Outline {
    tree,
    nest,
    sweeps: swept,
    branches: ways.into_branches(),
    merged: all_merged,
    merged_at: merges_at,
    readings: read_in,
    writes,
  }

  Numbering {
    names,
    snapshots,
    live_slots: take survey.live_slots,
    blocks,
    origins,
    settings,
    outline,
  }
}

fn entered_loop(merge: Merge, tree: Tree, nest: Loops) -> BlockId? {
  if merge.kind is :running { return none }
  nest.side_entered_between(tree.parents[merge.chosen_at()], merge.chosen_at())
}

fn Walker.new(
  version: Version,
  tree: Tree,
  nest: Loops,
  found: [Merge],
  edit known: Baseline,
  edit table: Terms,
) -> Walker {
  Version { routine, graph, .. } = version
  block_count = graph.blocks.size

  // Merges that look alike are told apart by their order, so it has to be the same in both
  // versions.
  names = routine.variables.map(name => table.name(name))
  var by_name = List.filled_by(found.size, at => (found[at].join, u32(at)))
  by_name.sort_by_int(((_, at)) => names[found[at].slot])
  merges_at = rows.group(block_count, by_name)
  Walker {
    loop_numbers: number_loops(version, tree, found, merges_at, edit known),
    names,
    snapshots: List.filled(routine.checkpoints.size, none),
    merged: List.filled(found.size, TermId(0)),
    nest,
    passes: passes.find(version, nest),
    merges: copy found,
    merges_at,
    arrivals: List.filled(found.size, none),
    edges_seen: List.filled(block_count, u32(0)),
    readings: known.readings(version, tree, nest, edit table),
    current: scopes.new(routine.types.size),
  }
}

fn number_loops(
  version: Version,
  tree: Tree,
  found: [Merge],
  merges_at: Rows<u32>,
  edit known: Baseline,
) -> Map<u32, u32> {
  routine = version.routine
  var running = Map<Slot, List<u32>>(), numbers = Map<u32, u32>()
  for id in tree.order {
    for at in merges_at.of(id) {
      if found[at].kind is :running { running.get_or_insert(found[at].slot, []).push(at) }
    }
  }

  for slot, positions in running {
    labels: List<Text> = positions.map(at => version.label_of(found[at].join))
    for nth, given in known.number_loops(routine.name(slot), labels, routine) {
      numbers[positions[nth]] = given
    }
  }

  numbers
}

// The outermost one around the block in hand.
fn Walker.in_loop(self) -> BlockId? { @nest.outermost[@block] }

fn Walker.content(self, slot: Slot) -> Content { @current.live(slot) }

fn Walker.term_in(self, slot: Slot) -> TermId { @content(slot).term }

fn Walker.last_run(self, slot: Slot) -> Run? { (try @current.get(slot)).last_run }

fn Walker.set(edit self, slot: Slot, term: TermId, history: History) {
  last_run: Run? = if history.is_running() {
    Run { term, until: history.runs_until }
  } else {
    @last_run(slot)
  }

  @settings.push(term)
  @current.set(slot, Content { term, history, set_in: @block, last_run })
}

fn Walker.assign(
  edit self,
  slot: Slot,
  term: TermId,
  line: u32,
  is_in_place: Bool,
  edit table: Terms,
) {
  before = @current.get(slot)?.history else History()
  held = if @tells_settings_apart { @setting(slot, term, line, edit table) } else { term }
  @set(slot, held, before.after(held, line, @in_loop(), is_in_place))
}

// A running value that's copied out and back is still the setting that it was.
fn Walker.setting(edit self, slot: Slot, value: TermId, line: u32, edit table: Terms) -> TermId {
  if @is_in_place(slot, value) { return @term_in(slot) }
  Term { form, of, .. } = table.at(value)
  setting = table.add(Term { form: :assigned(value, line), of })
  if form is not :apply(_, _, _) { @originals[setting] = @original(value) }
  setting
}

fn Walker.original(self, term: TermId) -> TermId { @originals.get(term) else term }

fn Walker.snapshot(edit self, checkpoint: u32, live: [(Slot, Tally)]) {
  @snapshots[checkpoint] = live.map(((slot, tally)) => {
    Content { term, history, set_in, .. } = @content(slot)
    standing = Standing { history, in_loop: @in_loop(), tally }
    Held { slot, term, set_in, standing }
  })
}

fn Walker.execute(edit self, block: Block, routine: Routine, edit table: Terms) {
  for address in block.start..block.end {
    line = routine.lines[address]
    match routine.code[address] {
      :assign(slot, :just(operand)) => {
        term = @term_of(operand, edit table)
        @assign(slot, term, line, @is_in_place(slot, term), edit table)
      }
      :assign(slot, :apply(op, first, second)) => {
        (a, b) = (@term_of(first, edit table), @term_of(second, edit table))
        is_in_place = @is_in_place(slot, a) or @is_in_place(slot, b)
        term = table.apply(op, a, b, @owner_if(is_in_place, slot))
        @assign(slot, term, line, is_in_place, edit table)
      }
      :input(slot, _) => {
        term = @readings[address]
        @origins[term] = Origin { slot, line }
        @read_in[term] = @block
        @assign(slot, term, line, is_in_place: false, edit table)
      }
      :output(number, operand) => {
        channel = table.name(routine.channels.key_at(number))
        @writes.push(Write { block: @block, channel, value: @term_of(operand, edit table) })
      }
      :keep(_) | :checkpoint(_) | :label | :jump(_) | :branch(_, _) | :stop => {}
    }
  }
}

fn Walker.term_of(self, operand: Operand, edit table: Terms) -> TermId {
  match operand {
    :slot(slot) => @term_in(slot)
    :literal(value) => table.constant(value)
  }
}

// Returns true if a loop that sets the variable from this operand updates it in place, since the
// operand is the running value that the variable has now. What it had before the loop doesn't
// count: a loop that handed it from pass to pass would have a merge for it.
fn Walker.is_in_place(self, slot: Slot, operand: TermId) -> Bool {
  head = @nest.innermost[@block] else return false
  Content { term, history, set_in, .. } = @current.get(slot) else return false
  term == @original(operand) and history.is_running() and @nest.has(head, set_in)
}

fn Walker.owner_if(self, is_running: Bool, slot: Slot) -> Name? {
  if is_running { @names[slot] } else { none }
}

// Passes the current values along an edge, to the merges at its end.
fn Walker.arrive(edit self, join: BlockId, edit table: Terms) {
  edge = @edges_seen[join]
  @edges_seen[join] += 1
  for at in @merges_at.of(join) {
    slot = @merges[at].slot
    Content { term, history, .. } = @content(slot)
    edit arrivals = @arrivals[at] else {
      histories = Confluence(history)
      @arrivals[at] = Arrivals { changes: [Arrival { edge, term }], listed: term, histories }
      continue
    }

    arrivals.histories.add(history)
    if arrivals.changes.last()?.term == term { continue }
    arrivals.changes.push(Arrival { edge, term })
    change = table.pair(table.constant(ops.int(edge)), term)
    arrivals.listed = table.pair(arrivals.listed, change)
  }
}

// Notes what an edge from outside brings to a loop that has several ways in. The walk passes all
// such edges before any block of the loop.
fn Walker.bring_in(edit self, join: BlockId, way: TermId, edit table: Terms) {
  for at in @merges_at.of(join) {
    Merge { slot, kind, .. } = @merges[at]
    :brought_in(head) = kind else continue
    if @nest.has(head, @block) { continue }
    Content { term, history, .. } = @content(slot)
    entry = table.pair(way, term)
    edit entries = @brought_in.get((head, slot)) else {
      @brought_in[(head, slot)] = WaysIn { listed: entry, histories: Confluence(history) }
      continue
    }

    entries.listed = table.pair(entries.listed, entry)
    entries.histories.add(history)
  }
}

fn Walker.merge(
  edit self,
  join: BlockId,
  ways_in: TermId,
  routine: Routine,
  line: u32,
  edit known: Baseline,
  edit table: Terms,
) {
  for position in 0..@merges_at.of(join).size {
    at = @merges_at.of(join)[position]
    Merge { slot, kind, .. } = @merges[at]
    of = routine.types[slot]
    arrivals = @arrivals[at] else panic("a block follows a predecessor")
    match kind {
      :running => {
        start = FirstPass { values: arrivals.listed, times_set: arrivals.histories.times_set() }

        timing = @passes.timing(@nest, join, slot)
        term = known.earlier_pass(@names[slot], of, @loop_numbers[at], start, timing, edit table)
        end = @end_of_run(slot, join, arrivals.listed, table)
        @set(slot, term, arrivals.histories.running(term, line, @in_loop(), end))
      }
      :chosen => {
        paths = table.pair(ways_in, arrivals.listed)
        @choose(slot, of, paths, arrivals.histories, line, edit table)
      }
      :brought_in(head) => {
        WaysIn { listed, histories } = @brought_in[(head, slot)]
        @choose(slot, of, listed, histories, line, edit table)
      }
    }

    @merged[at] = @term_in(slot)
    @origins[@merged[at]] = Origin { slot, line }
  }
}

// A loop that starts a variable from what it held in a larger loop carries on that one's run, even
// if the value has come by way of another variable.
fn Walker.end_of_run(self, slot: Slot, head: BlockId, starts: TermId, table: Terms) -> u32 {
  end = @nest.spans[head].end
  Run { term, until } = @last_run(slot) else return end
  if until > end and table.is_made_from(starts, term) { until } else { end }
}

fn Walker.choose(
  edit self,
  slot: Slot,
  of: Type,
  paths: TermId,
  histories: Confluence,
  line: u32,
  edit table: Terms,
) {
  owner = @owner_if(histories.is_running(@in_loop()), slot)
  term = @fresh(edit table, nth => Term { form: :choice(paths, nth), of, owner })
  @set(slot, term, histories.chosen(term, line, @in_loop()))
}

// Returns a term that this version hasn't used yet, since two merges that look alike can still hold
// different values.
fn Walker.fresh(edit self, edit table: Terms, make: fn(u32) -> Term) -> TermId {
  edit count = @repeats.get_or_insert(table.add(make(0)), 0)
  count += 1
  table.add(make(count - 1))
}
