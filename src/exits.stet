// Works out whether a startup loop lets the routine through. A test that's fixed, since it comes
// only from values set before its loop, has one outcome on every pass, and may hold the routine for
// good. Any other test is taken to come out each way sooner or later.
import ./flow { BlockId }
import ./joins { Merged }
import ./numbering { Outline }
import ./prints { Print, Prints, one, tag, zero }
import ./routes { Edge }
import ./side_entries
import ./terms { TermId, Terms }

// Where a pass can go from a block. It's round a loop again, out by a test that isn't fixed, or
// wherever the fixed tests in that print say.
type Outlook = round(head: BlockId) | out_in_time | decided(Print)

// When a condition is sure to be true on every pass, and when it's sure to be false.
data Sure { yes: Print = zero, no: Print = zero }

pub type Exits {
  outline: read Outline,
  fixed_from: List<u32>,  // by term, the first position at which a loop that begins can't change it
  depths: List<u32>,      // by block, how many loops it's in, apart from one that it begins
}

// An outermost loop, as it's followed backward from its ways out.
type Maze {
  exits: read Exits,
  // In a tangle (`side_entries`), every branch is taken to matter if any fixed test does.
  is_tangled: Bool,
  targets: Map<Edge, BlockId> = Map(),  // of the edges into its blocks
  outlooks: Map<BlockId, Outlook> = Map(),
  forced: Set<Edge> = Set(),    // A fixed test may send every pass along these.
  decided_at: BlockId? = none,  // the earliest so far at which a fixed test makes a difference
}

pub fn Exits.new(outline: Outline, table: Terms) -> Exits {
  from outline

  nest = outline.nest
  var own = List.filled(table.count(), u32(0))
  for term, block in outline.readings { own[term] = nest.position(block) + 1 }
  for term, choice in outline.open_choices.by_term {
    own[term] = nest.position(choice.merge.chosen_at())
  }

  for Merged { merge, term, .. } in outline.merged {
    if merge.kind is :running { own[term] = nest.position(merge.join) + 1 }
  }

  at_first = with_parts(own, table)
  for merged in outline.merged {
    flag = flag_set_by_each_pass(merged, outline, table) else continue
    start = nest.position(merged.merge.join)
    if at_first[flag] <= start { own[merged.term] = start }
  }

  var depths = List<u32>()
  for parent in nest.parents {
    depths.push(if parent is some(head) { depths[head] + 1 } else { 0 })
  }

  Exits { outline, fixed_from: with_parts(own, table), depths }
}

// Raises each term's position to the latest of its parts'.
fn with_parts(take positions: List<u32>, table: Terms) -> List<u32> {
  for id in 0..positions.size {
    table.at(TermId(id)).form.each_part(part => positions[id] = max(positions[id], positions[part]))
  }

  positions
}

// Returns the flag that every pass but the first begins with. A constant only marks that first one.
fn flag_set_by_each_pass(merged: Merged, outline: Outline, table: Terms) -> TermId? {
  if merged.merge.kind is not :running { return none }
  last = try merged.arrivals.last()
  term = table.at(last.term)
  is_flag = term.of is :bool and term.form is not :constant(_)
  is_on_each_pass = last.edge <= outline.branches.forward_edges(merged.merge.join)
  if is_flag and is_on_each_pass { last.term } else { none }
}

// Takes the blocks of an outermost loop, in the order of their positions. Returns the condition
// under which it lets the routine through, for each block that it's entered at. Returns none if no
// fixed test has a say. `print_of` gives the print of a value.
pub fn Exits.passages(
  self,
  blocks: [BlockId],
  table: Terms,
  edit made: Prints,
  print_of: fn(TermId, edit Prints) -> Print,
) -> Map<BlockId, Print>? {
  Outline { nest, branches, .. } = @outline
  head = blocks[0]
  conditions = blocks.filter_map(block => branches.conditions[block])
  sure = @find_sure(conditions, head, table, edit made, print_of)
  if sure.all((_, tested) => tested == Sure {})
      and not blocks.any(block => @has_fixed_test(block)) {
    return none
  }

  var maze = Maze(self, blocks)
  for block in reverse blocks {
    taken = maze.along(Edge { from: block, is_taken: true }, edit made)
    passed = maze.along(Edge { from: block, is_taken: false }, edit made)
    condition = branches.conditions[block] else {
      maze.pass_on(block, taken else passed else panic("it leads round its loop"), edit made)
      continue
    }

    var tested = sure[condition], out: Outlook = :out_in_time
    if @has_fixed_test(block) {
      (tested, out) = (fixed(print_of(condition, edit made), edit made), :decided(one))
    }

    maze.branch(block, tested, taken else out, passed else out, edit made)
  }

  if maze.decided_at is none or (maze.is_tangled and maze.always_ends(blocks)) { return none }
  var found = Map<BlockId, Print>()
  for edge, to in maze.targets {
    if nest.has(head, edge.from) { continue }
    outlook = maze.along(edge, edit made) else panic("it has a target")
    found[to] = maze.print(outlook, edit made)
  }

  found
}

fn Exits.is_fixed(self, term: TermId, head: BlockId) -> Bool {
  @fixed_from[term] <= @outline.nest.position(head)
}

fn Exits.has_fixed_test(self, block: BlockId) -> Bool {
  condition = @outline.branches.conditions[block] else return false
  @is_fixed(condition, @outline.nest.innermost[block] else panic("it's in a loop"))
}

fn fixed(print: Print, edit made: Prints) -> Sure {
  Sure { yes: print, no: made.difference(one, print) }
}

// A fixed operand of `and` or `or` can settle a condition that isn't fixed as a whole.
fn Exits.find_sure(
  self,
  take waiting: List<TermId>,
  head: BlockId,
  table: Terms,
  edit made: Prints,
  print_of: fn(TermId, edit Prints) -> Print,
) -> Map<TermId, Sure> {
  var found = Map<TermId, Sure>()
  while waiting.pop() is some(id) {
    if found.has(id) { continue }
    if @is_fixed(id, head) {
      found[id] = fixed(print_of(id, edit made), edit made)
    } else if table.at(id).form is :apply(op, a, b) and op is :both | :either | :invert {
      (some(x), some(y)) = (found.get(a), found.get(b)) else {
        waiting.extend([id, a, b])
        continue
      }

      found[id] = match op {
        :both => Sure { yes: made.product(x.yes, y.yes), no: union(x.no, y.no, edit made) }
        :either => Sure { yes: union(x.yes, y.yes, edit made), no: made.product(x.no, y.no) }
        else => Sure { yes: x.no, no: x.yes }
      }
    } else {
      found[id] = Sure {}
    }
  }

  found
}

fn union(a: Print, b: Print, edit made: Prints) -> Print {
  made.difference(made.sum(a, b), made.product(a, b))
}

fn Maze.new(exits: Exits, blocks: [BlockId]) -> Maze {
  Outline { nest, branches, .. } = exits.outline
  var maze = Maze { exits, is_tangled: side_entries.is_tangle(blocks, nest) }
  for to in blocks {
    for edge in branches.edges.of(to) { maze.targets[edge] = to }
  }

  maze
}

// Returns none if the edge leaves the outermost loop.
fn Maze.along(self, edge: Edge, edit made: Prints) -> Outlook? {
  (nest, to) = (@exits.outline.nest, try @targets.get(edge))
  if to < edge.from { return :round(to) }

  // If it's a side entry, only the first pass begins there.
  var outlook = @outlooks[to], around = nest.parents[to]
  while around is some(head) and not nest.has(head, edge.from) {
    later = @outlooks[head]
    outlook = if outlook == :round(head) or outlook == later {
      later
    } else {
      :decided(made.unknown(tag(:first_pass), @print(outlook, edit made), @print(later, edit made)))
    }

    around = nest.parents[head]
  }

  outlook
}

// An inner loop's head is marked if the outlook may go round it, to say where that leads.
fn Maze.pass_on(edit self, block: BlockId, outlook: Outlook, edit made: Prints) {
  nest = @exits.outline.nest
  is_inner_head = nest.is_head(block) and nest.parents[block] is not none
  matters = @is_tangled or (@decided_at is some(other) and nest.has(block, other))
  @outlooks[block] = if is_inner_head and matters {
    :decided(made.unknown(tag(:inner_loop), @print(outlook, edit made)))
  } else {
    outlook
  }
}

fn Maze.branch(
  edit self,
  block: BlockId,
  sure: Sure,
  taken: Outlook,
  passed: Outlook,
  edit made: Prints,
) {
  in_time = @either(block, taken, passed, edit made)
  usual = @print(in_time, edit made)
  var print = usual
  for (share, outlook) in [(sure.yes, taken), (sure.no, passed)] {
    print = made.sum(print, made.product(share, made.difference(@print(outlook, edit made), usual)))
  }

  if sure.yes != zero { @forced.add(Edge { from: block, is_taken: true }) }
  if sure.no != zero { @forced.add(Edge { from: block, is_taken: false }) }
  if print != usual { @decided_at = block }
  @outlooks[block] = if print == usual { in_time } else { :decided(print) }
}

// For a branch that will go each way in time. Going round its own loop only puts off the other arm.
fn Maze.either(
  self,
  block: BlockId,
  first: Outlook,
  second: Outlook,
  edit made: Prints,
) -> Outlook {
  if first == second { return first }
  if not @is_tangled {
    match (first, second) {
      (:round(head), :round(other)) => return :round(min(head, other))
      (:round(head), other) | (other, :round(head)) => {
        if other is :out_in_time or @exits.outline.nest.innermost[block] == head { return other }
      }
      else => {}
    }
  }

  arms = made.sum(@print(first, edit made), @print(second, edit made))
  :decided(made.unknown(tag(:either), arms))
}

// Returns true if no way out is fixed, and each block leads to one however the fixed tests come
// out. A side entry can make a plain branch look like the way out of an inner loop.
fn Maze.always_ends(self, blocks: [BlockId]) -> Bool {
  if not @forced.all(edge => @targets.has(edge)) { return false }
  branches = @exits.outline.branches
  var held = Set.of(blocks), waiting = copy blocks
  while waiting.pop() is some(from) {
    arms = [true, false]
      .map(is_taken => Edge { from, is_taken })
      .filter(edge => @targets.has(edge) or branches.conditions[from] is not none)
    shut = arms.filter(edge => @targets.get(edge) is some(to) and held.has(to))
    leads_out = shut.size < arms.size and not shut.any(edge => @forced.has(edge))
    if leads_out and held.swap_remove(from) {
      for edge in branches.edges.of(from) { waiting.push(edge.from) }
    }
  }

  held.is_empty()
}

// A pass that goes round the outermost loop hasn't come through, so that counts as false.
fn Maze.print(self, outlook: Outlook, edit made: Prints) -> Print {
  match outlook {
    :round(head) if @exits.depths[head] == 0 => zero
    :round(head) => made.unknown(tag(:round, @exits.depths[head]))
    :out_in_time => made.unknown(tag(:out_in_time))
    :decided(print) => print
  }
}
