// Finds the variables that the advice renames, and counts their updates for `crossings`.
import ./advice { Advice }
import ./bytecode { Routine, Slot }
import ./flow { BlockId }
import ./kinds { VariableUpdate }
import ./moves { UpdateCounts }
import ./numbering { Held, Numbering }
import ./offers { Offer }
import ./prints { mix }
import ./terms { Name, Terms }
import ./version { Version }

// Checkpoints that agree on the old name of each new slot, and so can be counted together.
data Group { blocks: List<BlockId> = [], old_names: Map<Slot, Name> = Map() }

pub type Renames {
  namesakes: List<Slot?> = [],            // the new slot with the name of each old one
  updated: Set<(BlockId, Name)> = Set(),  // what each of the new version's outermost loops sets
  counted: List<UpdateCounts> = [],
  groups: Map<BlockId, Size> = Map(),
}

pub fn find(
  advised: Advice,
  outgoing: Version,
  was: Numbering,
  incoming: Version,
  now: Numbering,
  new_updates: [VariableUpdate],
  edit table: Terms,
) -> Renames {
  var found = Renames {}
  if not advised.has_values { return found }
  found.namesakes = outgoing.routine.variables.map(name => incoming.routine.slot(name))
  for update in new_updates {
    head = now.outline.nest.outermost[update.block] else panic("an update is in a loop")
    found.updated.add((head, update.variable))
  }

  groups = found.find_groups(advised, outgoing.routine, was, incoming.routine, now, edit table)
  for group in groups {
    for block in group.blocks { found.groups[block] = found.counted.size }
    found.counted.push(count(group.old_names, outgoing, was, incoming, now, edit table))
  }

  found
}

// Returns the old variable that a new one, called `name`, goes on from if it takes its offer.
// That's the only one that the offer uses, if its name has been dropped and a loop around the
// checkpoint sets the new one. For a running value, it's also the only running one that the offer
// uses, if that has its name or a dropped one.
pub fn Renames.handed_on_by(self, offer: Offer, held: Held, name: Name) -> Slot? {
  if offer.used is :just(only) and @namesakes[only] is none {
    if held.standing.in_loop is some(head) and @updated.has((head, name)) { return only }
  }

  :just(slot) = offer.running else return none
  is_free = @namesakes[slot] is none or @namesakes[slot] == held.slot
  if held.standing.history.is_running() and is_free { slot } else { none }
}

fn Renames.find_groups(
  self,
  advised: Advice,
  outgoing: Routine,
  was: Numbering,
  incoming: Routine,
  now: Numbering,
  edit table: Terms,
) -> List<Group> {
  var groups = List<Group>()
  for nth, checkpoint in incoming.checkpoints.keys() {
    needed = now.snapshots[nth] else continue
    kept = was.snapshots[outgoing.checkpoints.position(checkpoint) else continue] else continue
    offered = offers.find(advised, checkpoint, needed, kept, edit table)
    var pairs = needed.filter_map(held => {
      old_slot = try @handed_on_by(try offered.get(held.slot), held, now.names[held.slot])
      (held.slot, was.names[old_slot])
    })

    pairs.retain(((slot, name)) => name != now.names[slot])
    if pairs.is_empty() { continue }

    at = groups.find_where(
      group => pairs.all(((slot, name)) => (group.old_names.get(slot) else name) == name)
    ) else groups.size
    if at == groups.size { groups.push(Group {}) }
    groups[at].blocks.push(now.blocks[table.name(checkpoint)])
    for (slot, name) in pairs { groups[at].old_names[slot] = name }
  }

  groups
}

// An old variable's updates are counted once for each new one that goes on from it. In both
// versions' kinds of update, a renamed variable goes by its old name.
fn count(
  old_names: Map<Slot, Name>,
  outgoing: Version,
  was: Numbering,
  incoming: Version,
  now: Numbering,
  edit table: Terms,
) -> UpdateCounts {
  var heirs = Map<Name, List<Name>>(), renamed = Set<Name>()
  for slot, old_name in old_names {
    heirs.get_or_insert(old_name, []).push(now.names[slot])
    renamed.add(now.names[slot])
  }

  var own_names = Map<Slot, Name>()
  for slot, name in was.names {
    if heirs.has(name) { own_names[Slot(slot)] = name }
  }

  old_updates = kinds.find(outgoing, was, own_names, edit table)
    .flat_map(update => (heirs.get(update.variable) else []).map(heir => credited(update, heir)))
  new_updates = kinds.find(incoming, now, old_names, edit table)
    .filter(update => renamed.has(update.variable))
    .map(update => credited(update, update.variable))
  moves.of_updates(renamed, was, old_updates, now, new_updates)
}

fn credited(update: VariableUpdate, variable: Name) -> VariableUpdate {
  VariableUpdate { ..update, variable, kind: mix(variable, update.kind) }
}

// Returns none if no variable is renamed at that checkpoint.
pub fn Renames.counts_at(self, new_block: BlockId) -> read UpdateCounts? {
  @counted[try @groups.get(new_block)]
}
