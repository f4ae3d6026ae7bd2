// Gives a term to each merge, from the values that come to its label as `numbering` walks the code.
import ./baseline { Baseline, FirstPass }
import ./bytecode { Slot }
import ./dominators { Tree }
import ./flow { BlockId }
import ./history { Confluence }
import ./holdings { Content, Holdings, LastRun }
import ./loops { Loops }
import ./merges { Merge }
import ./ops
import ./passes { Passes }
import ./rows { Rows }
import ./side_entries { BroughtIn }
import ./terms { Name, Term, TermId, Terms }
import ./version { Version }

// What comes to a merge by the nth edge into its label, and by those after it until the next of
// these.
pub data Arrival { edge: u32, term: TermId }

pub data Merged { merge: Merge, term: TermId, arrivals: List<Arrival> }

// The values that have reached a merge so far. Only a change from one edge to the next is listed,
// with its edge's number, so a label with many edges costs little.
data Arrivals { changes: List<Arrival>, listed: TermId, histories: Confluence }

pub type Joins {
  version: read Version,
  nest: read Loops,
  names: [Name],  // by slot
  merges: [Merge],
  merges_at: Rows<u32>,  // by block
  passes: Passes,
  loop_numbers: Map<u32, u32>,  // by running merge
  edges_seen: List<u32>,        // by block
  arrivals: List<Arrivals?>,    // by merge
  brought_in: BroughtIn = BroughtIn(),
  terms: List<TermId>,                // by merge
  repeats: Map<TermId, u32> = Map(),  // how many choices have looked like each
}

pub fn Joins.new(
  version: Version,
  tree: Tree,
  nest: Loops,
  names: [Name],
  found: [Merge],
  edit known: Baseline,
) -> Joins {
  // Merges that look alike are told apart by their order, so it has to be the same in both
  // versions.
  var by_name = List.filled_by(found.size, at => (found[at].join, u32(at)))
  by_name.sort_by_int(((_, at)) => names[found[at].slot])
  merges_at = rows.group(version.graph.blocks.size, by_name)
  Joins {
    version,
    nest,
    names,
    merges: found,
    loop_numbers: number_loops(version, tree, found, merges_at, edit known),
    merges_at,
    passes: passes.find(version, nest),
    edges_seen: List.filled(version.graph.blocks.size, u32(0)),
    arrivals: List.filled(found.size, none),
    terms: List.filled(found.size, TermId(0)),
  }
}

fn number_loops(
  version: Version,
  tree: Tree,
  found: [Merge],
  merges_at: Rows<u32>,
  edit known: Baseline,
) -> Map<u32, u32> {
  var running = Map<Slot, List<u32>>(), numbers = Map<u32, u32>()
  for id in tree.order {
    for at in merges_at.of(id) {
      if found[at].kind is :running { running.get_or_insert(found[at].slot, []).push(at) }
    }
  }

  for slot, positions in running {
    labels: List<Text> = positions.map(at => version.label_of(found[at].join))
    for nth, given in known.number_loops(version.routine.name(slot), labels, version.routine) {
      numbers[positions[nth]] = given
    }
  }

  numbers
}

// Passes the values that are held along an edge, to the merges at its end.
pub fn Joins.arrive(edit self, join: BlockId, held: Holdings, edit table: Terms) {
  edge = @edges_seen[join]
  @edges_seen[join] += 1
  for at in @merges_at.of(join) {
    Content { term, history, .. } = held.content(@merges[at].slot)
    edit arrivals = @arrivals[at] else {
      histories = Confluence(history)
      @arrivals[at] = Arrivals { changes: [Arrival { edge, term }], listed: term, histories }
      continue
    }

    arrivals.histories.add(history)
    if arrivals.changes.last()?.term == term { continue }
    arrivals.changes.push(Arrival { edge, term })
    change = table.pair(table.constant(ops.int(edge)), term)
    arrivals.listed = table.pair(arrivals.listed, change)
  }
}

// Notes what an entrance brings in. The walk passes all of a loop's entrances before its blocks.
pub fn Joins.bring_in(edit self, join: BlockId, way: TermId, held: Holdings, edit table: Terms) {
  for at in @merges_at.of(join) {
    Merge { slot, kind, .. } = @merges[at]
    :brought_in(head) = kind else continue
    if not @nest.has(head, held.block) {
      @brought_in.add(head, slot, way, held.content(slot), edit table)
    }
  }
}

// Sets each variable that has a merge at the block in hand. `ways_in` lists the conditions under
// which each edge leads there.
pub fn Joins.settle(
  edit self,
  ways_in: TermId,
  edit held: Holdings,
  edit known: Baseline,
  edit table: Terms,
) {
  for position in 0..@merges_at.of(held.block).size {
    at = @merges_at.of(held.block)[position]
    Merge { slot, kind, .. } = @merges[at]
    arrivals = @arrivals[at] else panic("a block follows a predecessor")
    (listed, histories) = (arrivals.listed, arrivals.histories)
    match kind {
      :running => @begin_run(at, listed, histories, edit held, edit known, edit table)
      :chosen => @choose(slot, table.pair(ways_in, listed), histories, edit held, edit table)
      :brought_in(head) => {
        brought = @brought_in.of(head, slot)
        @choose(slot, brought.paths, brought.histories, edit held, edit table)
      }
    }

    @terms[at] = held.content(slot).term
  }
}

fn Joins.begin_run(
  self,
  at: u32,
  starts: TermId,
  histories: Confluence,
  edit held: Holdings,
  edit known: Baseline,
  edit table: Terms,
) {
  Merge { join, slot, .. } = @merges[at]
  term = known.earlier_pass(
    @names[slot],
    @version.routine.types[slot],
    @loop_numbers[at],
    FirstPass { values: starts, times_set: histories.times_set() },
    @passes.timing(@nest, join, slot),
    edit table,
  )
  end = end_of_run(@nest.spans[join].end, held.last_run(slot), starts, table)
  held.set(slot, term, histories.running(term, @version.line_of(join), held.in_loop(), end))
}

// A loop that starts a variable from what it held in a larger loop carries on that one's run, even
// if the value has come by way of another variable.
fn end_of_run(loop_end: u32, last_run: LastRun?, starts: TermId, table: Terms) -> u32 {
  LastRun { term, until } = last_run else return loop_end
  if until > loop_end and table.is_made_from(starts, term) { until } else { loop_end }
}

fn Joins.choose(
  edit self,
  slot: Slot,
  paths: TermId,
  histories: Confluence,
  edit held: Holdings,
  edit table: Terms,
) {
  of = @version.routine.types[slot]
  owner: Name? = if histories.is_running(held.in_loop()) { @names[slot] } else { none }
  term = @fresh(edit table, nth => Term { form: :choice(paths, nth), of, owner })
  held.set(slot, term, histories.chosen(term, @version.line_of(held.block), held.in_loop()))
}

// Returns a term that this version hasn't used yet, since two merges that look alike can still hold
// different values.
fn Joins.fresh(edit self, edit table: Terms, make: fn(u32) -> Term) -> TermId {
  edit count = @repeats.get_or_insert(table.add(make(0)), 0)
  count += 1
  table.add(make(count - 1))
}

// Returns the merges with their terms, and the positions in that list of each block's.
pub fn Joins.finish(take self) -> (List<Merged>, Rows<u32>) {
  merged = List.filled_by(@merges.size, at => {
    arrivals = @arrivals[at].take() else panic("a block follows a predecessor")
    Merged { merge: @merges[at], term: @terms[at], arrivals: take arrivals.changes }
  })

  (merged, take @merges_at)
}
