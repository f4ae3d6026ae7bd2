// Compares the work of the two versions' loops, and finds what a change to it puts out of date.
//
// That depends on the checkpoint: a loop's running values go by their names until it has finished.
// So each value is given the position in the new version from which the old one won't do for it.
import ./counterparts { Counterparts }
import ./flow { BlockId }
import ./joins { Merged }
import ./loops { forever }
import ./numbering { Numbering, Outline }
import ./ops { Op, Type }
import ./pairing { Pairing }
import ./prints { Print, Prints }
import ./rows
import ./side_entries
import ./terms { Name, TermId, Terms }
import ./work { Aliases, Unknown, Work }

pub type Changes {
  made: Prints,
  was: Work,
  now: Work,
  expiries: List<u32>,                    // by print
  pub readonly term_expiries: List<u32>,  // by term
}

pub fn find(was: Numbering, now: Numbering, loops: Counterparts, table: Terms) -> Changes {
  from was, now

  var made = Prints()
  var old_work = work.trace(was.outline, Aliases {}, horizon(was), :may_hold, table, edit made)
  aliases = find_aliases(was, now, loops, table)
  var new_work = work.trace(now.outline, aliases, horizon(now), :may_hold, table, edit made)

  // A value that goes by another's name has to have its work too, even while its loop is running.
  var renamed = Set<Print>()
  for term, _ in aliases.terms {
    if table.at(term).form is :earlier_pass(_, _) {
      renamed.add(new_work.of(term, table, edit made))
    }
  }

  unknowns = new_work.unknowns.map(unknown => {
    if renamed.has(unknown.print) { Unknown { ..unknown, finished_at: 0 } } else { unknown }
  })

  expiries = spread(old_work.unknowns, unknowns, made)
  var changes = Changes { made, was: old_work, now: new_work, expiries, term_expiries: [] }
  deadlines = side_entries.deadlines(was.outline.open_choices, now.outline.open_choices, loops)
  for id in 0..table.count() {
    changes.term_expiries.push(changes.term_expiry(TermId(id), deadlines, table))
  }

  changes
}

// Returns the position that tracing can stop at. It leaves out the loop that has the last
// checkpoint, unless one inside it finishes before that, or a choice in it has closed by then.
fn horizon(numbering: Numbering) -> u32 {
  nest = numbering.outline.nest
  block = numbering.blocks.values().max_by(id => nest.position(id)) else return 0
  last = nest.position(block)
  span = nest.spans[nest.outermost[block] else return last + 1]
  for id, inner in nest.spans {
    if nest.is_head(BlockId(id)) and span.has(inner.start) and inner.end <= last { return span.end }
  }

  if numbering.outline.open_choices.any_closed(span, last, nest) {
    span.end
  } else {
    span.start + 1
  }
}

// A loop's unknowns are paired more freely than their terms are, since it's their definitions that
// decide. So a result isn't lost to a renamed counter, or to a reading that's added after its loop.
fn find_aliases(was: Numbering, now: Numbering, loops: Counterparts, table: Terms) -> Aliases {
  nest = now.outline.nest
  heads = nest.blocks().filter(id => nest.is_head(id))
  var aliases = Aliases { loops: Map.of(heads, head => (head, loops.number(head))) }
  old_leaves = leaves(was, table, head => head)
  new_leaves = leaves(now, table, head => loops.number(head))
  var paired = Pairing(old_leaves.size, new_leaves.size)
  paired.pair_by(old_leaves.map(leaf => leaf.term), new_leaves.map(leaf => leaf.term))
  paired.pair_by(
    old_leaves.map(leaf => (leaf.role, leaf.variable)),
    new_leaves.map(leaf => (leaf.role, leaf.variable)),
  )
  paired.pair_by(
    old_leaves.map(leaf => (leaf.role, leaf.count)),
    new_leaves.map(leaf => (leaf.role, leaf.count)),
  )
  paired.pair_by(old_leaves.map(leaf => leaf.role), new_leaves.map(leaf => leaf.role))
  for at, leaf in new_leaves {
    partner = old_leaves[paired.of_new[at] else continue].term
    if partner != leaf.term { aliases.terms[leaf.term] = partner }
  }

  aliases
}

// A reading is the nth of its channel's, and one of so many that its loop takes.
data Turn { channel: Name, nth: Int, in_loop: Int }

// The part that a leaf plays in its loop, whatever its variable is called.
data Role { of: Type, loop_number: u32?, turn: Turn? }

// A reading, or a value from an earlier pass.
data Leaf { term: TermId, variable: Name, role: Role, count: Count? = none }

// How a counter starts, and what each pass does to it.
data Count { start: TermId, op: Op, step: TermId }

fn as_count(merged: Merged, table: Terms) -> Count? {
  [first, second] = merged.arrivals else return none
  :apply(op, own, step) = table.at(second.term).form else return none
  if own == merged.term { Count { start: first.term, op, step } } else { none }
}

fn leaves(numbering: Numbering, table: Terms, number_of: fn(BlockId) -> u32) -> List<Leaf> {
  Outline { nest, merged, merged_at, readings, .. } = numbering.outline
  var found = List<Leaf>()
  for head in nest.blocks() {
    for at in merged_at.of(head) {
      term = table.at(merged[at].term)
      if term.form is not :earlier_pass(_, _) { continue }
      role = Role { of: term.of, loop_number: number_of(head), turn: none }
      variable = numbering.names[merged[at].merge.slot]
      found.push(Leaf { term: merged[at].term, variable, role, count: as_count(merged[at], table) })
    }
  }

  var taken = readings.map((term, block) => {
    :reading(reading, _) = table.at(term).form else panic("it was read")
    (term, reading, block)
  })

  taken.sort_by_int(((_, _, block)) => nest.position(block))
  var in_loops = Map<(Name, BlockId?), Int>(), seen = Map<Name, Int>()
  for (_, reading, block) in taken { in_loops.increment((reading.channel, nest.innermost[block])) }
  for (term, reading, block) in taken {
    (channel, head) = (reading.channel, nest.innermost[block])
    seen.increment(channel)
    in_loop = if head is none { 0 } else { in_loops[(channel, head)] }
    turn = Turn { channel, nth: seen[channel], in_loop }
    role = Role { of: reading.of, loop_number: head.map(id => number_of(id)), turn }
    found.push(Leaf { term, variable: reading.variable, role })
  }

  found
}

// Returns each print's expiry. An unknown expires once its loop has finished, if its definition has
// changed or expired, and takes along all that's made from it.
fn spread(former: [Unknown], take unknowns: List<Unknown>, made: Prints) -> List<u32> {
  var expiries = List.filled(made.count(), forever)
  definitions = Map.of(former, unknown => (unknown.print, unknown.definition))
  if unknowns.all(unknown => definitions.get(unknown.print) == unknown.definition) {
    return expiries
  }

  var uses = List<(u32, Print)>(), earliest = List.filled(made.count(), u32(0))
  for id in 0..made.count() {
    (a, b) = made.parts_of(Print(id))
    uses.extend([(a, Print(id)), (b, Print(id))])
  }

  for Unknown { print, definition, finished_at } in unknowns {
    uses.push((definition, print))
    earliest[print] = finished_at
  }

  users = rows.group(made.count(), uses)
  unknowns.sort_by_int(unknown => unknown.finished_at)
  var waiting = List<Print>()
  for Unknown { print, definition, finished_at } in unknowns {
    if definitions.get(print) != definition or expiries[definition] != forever {
      waiting.push(print)
    }

    while waiting.pop() is some(id) {
      if expiries[id] != forever or earliest[id] > finished_at { continue }
      expiries[id] = finished_at
      waiting.extend(users.of(id))
    }
  }

  expiries
}

// A print that's newer than the list is a formula, which lasts as long as its parts.
fn Changes.expiry(edit self, print: Print) -> u32 {
  for id in @expiries.size..@made.count() {
    (a, b) = @made.parts_of(Print(id))
    @expiries.push(min(@expiries[a], @expiries[b]))
  }

  @expiries[print]
}

// Has to be called for the terms in order.
fn Changes.term_expiry(edit self, id: TermId, deadlines: Map<TermId, u32>, table: Terms) -> u32 {
  match table.at(id).form {
    :constant(_) | :outdated(_) => forever
    :given(_) | :doubted(_) | :assigned(_, _) => panic("neither version has such a value")
    :apply(_, a, b) | :pair(a, b) => min(@term_expiries[a], @term_expiries[b])
    :reading(_, _) | :earlier_pass(_, _) => @expiry(@now.known(id) else return forever)
    :choice(paths, _) => {
      print = @now.known(id)
      if print is some(same) and @was.known(id) == same {
        @expiry(same)
      } else {
        min(@term_expiries[paths], deadlines.get(id) else forever)
      }
    }
  }
}

// Returns true if the old version's value with this term isn't what the new one would have, at this
// position, because it comes from a finished loop whose work has changed.
pub fn Changes.is_outdated(self, term: TermId, position: u32) -> Bool {
  @term_expiries[term] <= position
}

pub fn Changes.old_work(edit self, term: TermId, table: Terms) -> Print {
  @was.of(term, table, edit @made)
}

// Returns none if no old value can have come from the same work, at this position.
pub fn Changes.new_work(edit self, term: TermId, position: u32, table: Terms) -> Print? {
  print = @now.of(term, table, edit @made)
  @unexpired(print, position)
}

// The way from the routine's start to a block, or to the outermost loop that it's in.
pub fn Changes.old_way(self, block: BlockId) -> Print { @was.way_to(block) }

pub fn Changes.new_way(edit self, block: BlockId, position: u32) -> Print? {
  @unexpired(@now.way_to(block), position)
}

fn Changes.unexpired(edit self, print: Print, position: u32) -> Print? {
  if @expiry(print) <= position { none } else { print }
}
