// Gives a print to the work behind each of a version's values, and to the way to each block. Unlike
// a term, a print leaves out the branches that make no difference, and the names of variables.
//
// What a loop hands from pass to pass, or reads, is an unknown with a definition. So prints have no
// cycles, and two that are equal stand for one value so long as their unknowns' definitions agree.
import ./exits { Exits }
import ./flow { BlockId }
import ./joins { Arrival, Merged }
import ./memo { Memo }
import ./numbering { Outline }
import ./ops
import ./prints { Print, Prints, mix, one, tag, zero }
import ./routes { Edge }
import ./side_entries { Shares }
import ./terms { TermId, Terms }
import ./walk

// The definition matters only from `finished_at` on, which is the position after its loop.
pub data Unknown { print: Print, definition: Print, finished_at: u32 }

// What this version's loops, readings and earlier passes are called in the other one.
pub data Aliases { loops: Map<BlockId, u32> = Map(), terms: Map<TermId, TermId> = Map() }

// A way is 1 if a pass of the innermost loop goes there, and 0 if it doesn't.
pub type Work {
  outline: read Outline,
  aliases: Aliases,
  pub readonly unknowns: List<Unknown> = [],
  values: Memo<Print> = memo.new(),      // by term
  ways: List<Print>,                     // by block
  ways_in: Map<BlockId, Print> = Map(),  // to each loop, in a pass of the one around it
  shares: Shares,
  // For each loop that has been traced, an outer one, and what turns a way out into a way in that.
  scales: Map<BlockId, (BlockId?, Print)> = Map(),
  ways_out: Exits? = none,  // once an outermost loop has been traced
}

// What the ways after an outermost loop make of its fixed tests.
pub type Waits =
  | may_hold  // Those ways are taken only if the tests let the routine through.
  | always_end

// Traces the blocks before the position `end`.
pub fn trace(
  outline: Outline,
  take aliases: Aliases,
  end: u32,
  waits: Waits,
  table: Terms,
  edit made: Prints,
) -> Work {
  from outline

  nest = outline.nest
  ways = List.filled(nest.spans.size, one)
  var work = Work { outline, aliases, ways, shares: Shares(outline) }

  blocks = nest.blocks()
  var open = List<BlockId>()
  for id in blocks[..end] {
    if id > 0 { work.enter(id, table, edit made) }
    if nest.is_head(id) { open.push(id) }
    while open.last() is some(head) and nest.spans[head].end == nest.position(id) + 1 {
      work.finish(head, table, edit made)
      open.truncate(open.size - 1)
      if open.is_empty() and waits is :may_hold {
        work.let_through(blocks[nest.position(head)..nest.spans[head].end], table, edit made)
      }
    }
  }

  for term, block in outline.readings {
    head = nest.innermost[block] else continue
    if nest.position(block) >= end { continue }
    reading = work.of(term, table, edit made)
    work.define(reading, work.of_loop(head, edit made), head)
  }

  work
}

// Returns the way from the routine's start to a block, or to the outermost loop that it's in.
pub fn Work.way_to(self, block: BlockId) -> Print {
  if @outline.nest.outermost[block] is some(head) { @ways_in[head] } else { @ways[block] }
}

// Returns a value's print if it has been asked for, or is a choice that has been traced.
pub fn Work.known(self, term: TermId) -> Print? { @values.get(term) }

pub fn Work.of(edit self, root: TermId, table: Terms, edit made: Prints) -> Print {
  @known(root) else walk.answer(root, id => {
    print = @decide(id, table, edit made)
    @values.put(id, print)
    print
  })
}

fn Work.decide(self, id: TermId, table: Terms, edit made: Prints) -> Print {
  match table.at(id).form {
    :constant(value) if value == ops.bool(false) =>
      made.difference(one, made.unknown(constant_tag(ops.bool(true))))
    :constant(value) => made.unknown(constant_tag(value))
    :apply(:invert, a, _) => made.difference(one, walk.part(@values, a))
    :apply(op, a, b) =>
      made.unknown(tag(:operation, u64(Int(op))), walk.part(@values, a), walk.part(@values, b))
    :reading(_, _) | :earlier_pass(_, _) => made.unknown(tag(:leaf, @aliases.terms.get(id) else id))

    // One that hasn't been traced goes by its term's own list of paths.
    :choice(paths, nth) => made.unknown(tag(:choice, nth), walk.part(@values, paths))
    :pair(a, b) => made.unknown(tag(:list), walk.part(@values, a), walk.part(@values, b))
    :assigned(value, _) => made.unknown(tag(:setting, id), walk.part(@values, value))
    :outdated(_) | :given(_) | :doubted(_) => panic("no version has such a value")
  }
}

fn constant_tag(value: ops.Value) -> u64 { tag(:constant, mix(u64(Int(value.of)), value.bits)) }

fn Work.number_of(self, head: BlockId) -> u32 { @aliases.loops.get(head) else head }

// An unknown that stands for which of a loop's passes was its last.
fn Work.of_loop(self, head: BlockId, edit made: Prints) -> Print {
  made.unknown(tag(:loop_work, @number_of(head)))
}

fn Work.define(edit self, print: Print, definition: Print, head: BlockId) {
  @unknowns.push(Unknown { print, definition, finished_at: @outline.nest.spans[head].end })
}

fn Work.enter(edit self, block: BlockId, table: Terms, edit made: Prints) {
  outline = @outline
  forward = outline.branches.edges.of(block)[..outline.branches.forward_edges(block)]
  rests = @rests(forward, table, edit made)
  @ways[block] = rests[0]
  if outline.nest.is_head(block) { @begin(block, table, edit made) }
  for at in outline.merged_at.of(block) {
    Merged { merge, term, arrivals, .. } = outline.merged[at]
    chosen = match merge.kind {
      :chosen => @blend(arrivals, 0, rests, table, edit made)
      :brought_in(head) => @shares.value_brought_in(head, merge.slot)
      :running => continue
    }

    // Each setting has a print of its own, even if the arms of its choice bring the same.
    print = match outline.grain {
      :by_value => chosen
      :by_setting => made.unknown(tag(:setting, term), chosen)
    }

    @values.put(term, print)
  }
}

// Every pass begins at the head, apart from the shares of the first that any side entries take.
fn Work.begin(edit self, head: BlockId, table: Terms, edit made: Prints) {
  var way_in = replace(edit @ways[head], one)
  entrances = @shares.take_entrances(head)
  ways = entrances.map(entrance => @way_along(entrance.edge, table, edit made))
  for at, entrance in entrances {
    if entrance.to != head { way_in = made.sum(way_in, ways[at]) }
  }

  @ways_in[head] = way_in
  for at, entrance in entrances {
    share = made.quotient(ways[at], way_in)
    for (slot, term) in entrance.brings(head, @outline) {
      value = @of(term, table, edit made)
      @shares.bring_in(head, slot, share, value, edit made)
    }

    if entrance.to == head { continue }
    last_pass = @of_loop(head, edit made)
    side_way = @shares.add_side_way(entrance.edge, share, last_pass, edit made)
    @ways[head] = made.difference(@ways[head], side_way)
  }
}

// A loop's work is when it goes round again, and what each of its variables starts from and goes on
// with.
fn Work.finish(edit self, head: BlockId, table: Terms, edit made: Prints) {
  outline = @outline
  (edges, forward) = (outline.branches.edges.of(head), outline.branches.forward_edges(head))
  entries = @rests(edges[..forward], table, edit made)
  returns = @rests(edges[forward..], table, edit made)
  own = @of_loop(head, edit made)
  for at in outline.merged_at.of(head) {
    Merged { merge, term, arrivals, .. } = outline.merged[at]
    if merge.kind is not :running { continue }
    start = @blend(arrivals, 0, entries, table, edit made)
    step = @blend(arrivals, forward, returns, table, edit made)
    values = made.unknown(tag(:definition), start, step)
    @define(@of(term, table, edit made), made.unknown(tag(:definition), values, own), head)
  }

  // Once the loop around it has finished too, that one decides which run of this was the last.
  parent = outline.nest.parents[head]
  placing = made.unknown(tag(:placing, @number_of(head)))
  around = if parent is some(outer) { @of_loop(outer, edit made) } else { zero }
  @define(placing, around, parent else head)
  @define(own, made.unknown(tag(:definition), returns[0], placing), head)

  // A loop is left just once, so its ways out are scaled to add up to its way in.
  leaving = made.difference(one, returns[0])
  @scales[head] = (parent, made.quotient(@ways_in[head], leaving))
}

// Adds to the ways out of an outermost loop, which has these blocks, the condition that it ends.
fn Work.let_through(edit self, blocks: [BlockId], table: Terms, edit made: Prints) {
  ways_out = @ways_out.take() else Exits(@outline, table)
  found =
    ways_out.passages(blocks, table, edit made, (term, edit all) => @of(term, table, edit all))
  @ways_out = ways_out

  head = blocks[0]
  passage = @shares.as_entered(head, found else return, @outline, edit made)
  @scales[head].1 = made.product(@scales[head].1, passage)
}

// Returns, for each edge, the way along it or any of those after it.
fn Work.rests(edit self, edges: [Edge], table: Terms, edit made: Prints) -> List<Print> {
  var found = edges.map(edge => @way_along(edge, table, edit made))
  for at in reverse 1..found.size { found[at - 1] = made.sum(found[at - 1], found[at]) }
  found
}

// Returns the value that comes to a merge by the edges from `first` on, which have these `rests`.
fn Work.blend(
  edit self,
  arrivals: [Arrival],
  first: Size,
  rests: [Print],
  table: Terms,
  edit made: Prints,
) -> Print {
  var blended = zero, last = zero
  for Arrival { edge, term } in arrivals {
    if edge >= first + rests.size { break }
    value = @of(term, table, edit made)
    blended = if edge <= first {
      value
    } else {
      share = made.quotient(rests[edge - first], rests[0])
      made.sum(blended, made.product(share, made.difference(value, last)))
    }

    last = value
  }

  blended
}

fn Work.way_along(edit self, edge: Edge, table: Terms, edit made: Prints) -> Print {
  if @shares.side_way(edge) is some(side_way) { return side_way }
  var way = @ways[edge.from]
  if @outline.branches.conditions[edge.from] is some(condition) {
    tested = @of(condition, table, edit made)
    way = made.product(way, if edge.is_taken { tested } else { made.difference(one, tested) })
  }

  made.product(way, @scale(edge.from, edit made))
}

// Multiplies the scales of the loops that have finished around a block, and shortens their chain.
fn Work.scale(edit self, block: BlockId, edit made: Prints) -> Print {
  var chain = List<BlockId>(), around = @outline.nest.innermost[block], total = one
  while around is some(head) and @scales.get(head) is some((outer, _)) {
    chain.push(head)
    around = outer
  }

  for head in reverse chain {
    total = made.product(total, @scales[head].1)
    @scales[head] = (around, total)
  }

  total
}
