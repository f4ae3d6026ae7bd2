// What's different about a loop that has several ways in. Its entrances are the edges that come to
// it from outside, and a side entry is one that misses its head. `loops.find` lists such loops in
// `side_entered`.
//
// Elsewhere, a loop's first pass is taken to begin at its head, like all the others. A side entry
// upsets that in four ways, and this module has a section for each:
//
// 1. A variable that the loop never sets can still have merges in it, since the entrances bring
//    different values. It's brought in, and isn't running. `merges` and `joins` use this.
// 2. The first pass is shared out among the entrances. `work` uses this.
// 3. A choice's term has only the paths of the first pass, and later ones may choose again. Such a
//    choice is open. `changes`, `exits` and `lineage` use this.
// 4. Going round an inner loop may lead somewhere new, which makes a tangle. `exits` uses this.
import ./bytecode { Slot }
import ./counterparts { Counterparts }
import ./dominators { Tree }
import ./flow { BlockId }
import ./history { Confluence }
import ./holdings { Content }
import ./joins { Merged }
import ./loops { Loops, Span }
import ./merges { Merge }
import ./numbering { Outline }
import ./prints { Print, Prints, tag, zero }
import ./routes { Edge }
import ./terms { TermId, Terms }

// 1. Values that are brought in

// Takes one variable's merges, and the blocks that set it. A merge at a side entry comes round to
// the head just as an update would, so it takes the writers to tell them apart.
pub fn mark_brought_in(edit found: [Merge], writers: [BlockId], nest: Loops) {
  var heads = found.filter_map(merge => if merge.kind is :running { merge.join } else { none })
  if heads.is_empty() { return }
  written = writers.map(block => nest.position(block)).sorted()
  heads.retain(head => nest.spans[head].among(written).is_empty())
  heads.sort_by_int(head => nest.position(head))
  var largest = List<BlockId>()
  for head in heads {
    if not (largest.last() is some(outer) and nest.has(outer, head)) { largest.push(head) }
  }

  for edit merge in found {
    begun = largest.partition_point(head => nest.position(head) <= nest.position(merge.join))
    if largest.get(begun - 1) is some(head) and nest.has(head, merge.join) {
      merge.kind = :brought_in(head)
    }
  }
}

// `paths` lists a loop's entrances, with the value that each brings.
pub data Brought { paths: TermId, histories: Confluence }

// All of a variable's merges in one loop make the same choice, among the entrances.
pub type BroughtIn { by_variable: Map<(BlockId, Slot), Brought> = Map() }

pub fn BroughtIn.new() -> BroughtIn { BroughtIn {} }

// `way` is when the loop is entered by the edge that brings this.
pub fn BroughtIn.add(
  edit self,
  head: BlockId,
  slot: Slot,
  way: TermId,
  content: Content,
  edit table: Terms,
) {
  path = table.pair(way, content.term)
  edit brought = @by_variable.get((head, slot)) else {
    @by_variable[(head, slot)] = Brought { paths: path, histories: Confluence(content.history) }
    return
  }

  brought.paths = table.pair(brought.paths, path)
  brought.histories.add(content.history)
}

pub fn BroughtIn.of(self, head: BlockId, slot: Slot) -> Brought { @by_variable[(head, slot)] }

// 2. Shares of the first pass

// It's the nth edge into the block `to`.
pub data Entrance { edge: Edge, to: BlockId, nth: Size }

// Returns the values that it brings in to the loop that begins at `head`.
pub fn Entrance.brings(self, head: BlockId, outline: Outline) -> List<(Slot, TermId)> {
  outline.merged_at.of(@to).filter_map(at => {
    Merged { merge, arrivals, .. } = outline.merged[at]
    if merge.kind != :brought_in(head) { return none }
    (merge.slot, arrivals[arrivals.partition_point(other => other.edge <= @nth) - 1].term)
  })
}

// An entrance's share is 1 if its loop was entered by it, and 0 if it was entered by another.
pub type Shares {
  entrances: Map<BlockId, List<Entrance>>,          // of each loop that has a side entry
  side_ways: Map<Edge, Print> = Map(),              // whether a pass began by each side entry
  brought_in: Map<(BlockId, Slot), Print> = Map(),  // by loop and variable
}

pub fn Shares.new(outline: Outline) -> Shares {
  nest = outline.nest
  var entrances = Map.of(nest.side_entered, head => (head, List<Entrance>()))
  if entrances.is_empty() { return Shares { entrances } }
  for to, innermost in nest.innermost {
    for nth, edge in outline.branches.edges.of(to) {
      var around = innermost
      while around is some(head) and not nest.has(head, edge.from) {
        if edit entrances.get(head) is some(listed) {
          listed.push(Entrance { edge, to: BlockId(to), nth })
        }

        around = nest.parents[head]
      }
    }
  }

  Shares { entrances }
}

// The list is empty for a loop with no side entry, whose head has the whole first pass.
pub fn Shares.take_entrances(edit self, head: BlockId) -> List<Entrance> {
  @entrances.swap_remove(head) else []
}

// Returns whether a pass began by this side entry. `last_pass` stands for which pass it is.
pub fn Shares.add_side_way(
  edit self,
  edge: Edge,
  share: Print,
  last_pass: Print,
  edit made: Prints,
) -> Print {
  way = made.unknown(tag(:side_entry), share, last_pass)
  @side_ways[edge] = way
  way
}

pub fn Shares.side_way(self, edge: Edge) -> Print? { @side_ways.get(edge) }

pub fn Shares.bring_in(
  edit self,
  head: BlockId,
  slot: Slot,
  share: Print,
  value: Print,
  edit made: Prints,
) {
  edit total = @brought_in.get_or_insert((head, slot), zero)
  total = made.sum(total, made.product(share, value))
}

pub fn Shares.value_brought_in(self, head: BlockId, slot: Slot) -> Print {
  @brought_in[(head, slot)]
}

// Takes a condition for each block that a loop is entered at. Returns the one for the block at
// which its first pass began.
pub fn Shares.as_entered(
  self,
  head: BlockId,
  conditions: Map<BlockId, Print>,
  outline: Outline,
  edit made: Prints,
) -> Print {
  var found = conditions[head]
  for to, from_there in conditions {
    for edge in outline.branches.edges.of(to) {
      if to == head or outline.nest.has(head, edge.from) { continue }
      extra = made.product(@side_ways[edge], made.difference(from_there, conditions[head]))
      found = made.sum(found, extra)
    }
  }

  found
}

// 3. Open choices

// The paths to this merge lead into the loop at `head`, which has a side entry. The choice stays
// open until the position `closes_at`, where that loop has finished. It's then the loop's result.
pub data OpenChoice { merge: Merge, head: BlockId, closes_at: u32 }

pub data OpenChoices { by_term: Map<TermId, OpenChoice> }

pub fn OpenChoices.new(all: [Merged], tree: Tree, nest: Loops) -> OpenChoices {
  var by_term = Map<TermId, OpenChoice>()
  for Merged { merge, term, .. } in all {
    if merge.kind is :running { continue }
    head = entered_between(nest, tree.parents[merge.chosen_at()], merge.chosen_at()) else continue
    by_term[term] = OpenChoice { merge, head, closes_at: nest.spans[head].end }
  }

  OpenChoices { by_term }
}

// Of the loops that begin between two blocks and have a side entry, returns one that has finished
// by the second, or else the innermost.
fn entered_between(nest: Loops, first: BlockId, second: BlockId) -> BlockId? {
  start = count_before(nest, nest.position(first) + 1)
  heads = nest.side_entered[start..count_before(nest, nest.position(second))]
  heads.first_where(head => not nest.has(head, second)) else heads.last()
}

// How many of the loops that have a side entry begin before this position.
fn count_before(nest: Loops, position: u32) -> Size {
  nest.side_entered.partition_point(head => nest.position(head) < position)
}

// Returns true if one that's made in this span has closed by the position.
pub fn OpenChoices.any_closed(self, span: Span, position: u32, nest: Loops) -> Bool {
  @by_term.any(
    (_, choice) => choice.closes_at <= position and span.has(nest.position(choice.merge.join))
  )
}

// Returns, for each choice that's open in either version, the position from which its term is no
// longer enough to match it. That's where it closes, or the very start if its loop is dropped.
pub fn deadlines(was: OpenChoices, now: OpenChoices, loops: Counterparts) -> Map<TermId, u32> {
  var found = Map.of(was.by_term.keys(), term => (term, u32(0)))
  for term, choice in now.by_term {
    is_dropped = was.by_term.get(term) is some(former) and former.head != loops.number(choice.head)
    if not is_dropped { found[term] = choice.closes_at }
  }

  found
}

// 4. Tangles

// Takes the blocks of an outermost loop. Returns true if it has inner loops, and it or one of those
// has a side entry.
pub fn is_tangle(blocks: [BlockId], nest: Loops) -> Bool {
  heads = blocks.filter(block => nest.is_head(block))
  heads.size > 1
    and heads.any(head => nest.side_entered.get(count_before(nest, nest.position(head))) == head)
}
