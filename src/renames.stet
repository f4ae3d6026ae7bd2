// Finds the updates that have moved across a checkpoint, of running values that the advice renames.
import ./advice { Advice }
import ./bytecode { Routine, Slot }
import ./flow { BlockId }
import ./moves { Updates }
import ./numbering { Held, Numbering, Update }
import ./offers { Offer }
import ./prints { mix }
import ./terms { Name, Terms }
import ./version { Version }

// Returns the old running value that a new one goes on from, if its offer uses just one, and that
// one has its name or a name that has been dropped.
pub fn forerunner(held: Held, offer: Offer, outgoing: Routine, incoming: Routine) -> Slot? {
  :just(slot) = offer.running else return none
  namesake = incoming.slot(outgoing.name(slot))
  if held.standing.history.is_running() and (namesake is none or namesake == held.slot) {
    slot
  } else {
    none
  }
}

// Checkpoints that agree on the old name of each new slot, and so can be counted together.
data Group { blocks: List<BlockId> = [], old_names: Map<Slot, Name> = Map() }

pub type Renames { counted: List<Updates> = [], groups: Map<BlockId, Size> = Map() }

pub fn find(
  advised: Advice,
  outgoing: Version,
  was: Numbering,
  incoming: Version,
  now: Numbering,
  edit table: Terms,
) -> Renames {
  var found = Renames {}
  if not advised.has_values { return found }
  for group in find_groups(advised, outgoing.routine, was, incoming.routine, now, edit table) {
    for block in group.blocks { found.groups[block] = found.counted.size }
    respelled = numbering.number(incoming, edit table, spellings: group.old_names)
    found.counted.push(count(group.old_names, was, respelled))
  }

  found
}

fn find_groups(
  advised: Advice,
  outgoing: Routine,
  was: Numbering,
  incoming: Routine,
  now: Numbering,
  edit table: Terms,
) -> List<Group> {
  var groups = List<Group>()
  for nth, checkpoint in incoming.checkpoints.keys() {
    needed = now.snapshots[nth] else continue
    kept = was.snapshots[outgoing.checkpoints.position(checkpoint) else continue] else continue
    offered = offers.find(advised, checkpoint, needed, kept, edit table)
    var pairs = needed.filter_map(held => {
      (held.slot, was.names[try forerunner(held, try offered.get(held.slot), outgoing, incoming)])
    })

    pairs.retain(((slot, name)) => name != now.names[slot])
    if pairs.is_empty() { continue }

    at = groups.find_where(
      group => pairs.all(((slot, name)) => (group.old_names.get(slot) else name) == name)
    ) else groups.size
    if at == groups.size { groups.push(Group {}) }
    groups[at].blocks.push(now.blocks[table.name(checkpoint)])
    for (slot, name) in pairs { groups[at].old_names[slot] = name }
  }

  groups
}

// An old variable's updates are counted once for each new one that goes on from it.
fn count(old_names: Map<Slot, Name>, was: Numbering, now: Numbering) -> Updates {
  var heirs = Map<Name, List<Name>>(), renamed = Set<Name>()
  for slot, old_name in old_names {
    heirs.get_or_insert(old_name, []).push(now.names[slot])
    renamed.add(now.names[slot])
  }

  old_updates = was.outline.updates.flat_map(
    update => (heirs.get(update.variable) else []).map(heir => credited(update, heir))
  )
  new_updates = now.outline.updates
    .filter(update => renamed.has(update.variable))
    .map(update => credited(update, update.variable))
  moves.of_updates(was, old_updates, now, new_updates)
}

fn credited(update: Update, variable: Name) -> Update {
  Update { ..update, variable, kind: mix(variable, update.kind) }
}

// Returns the new names of the renamed variables that have an update which has crossed it.
pub fn Renames.crossing(self, old_block: BlockId, new_block: BlockId) -> Set<Name> {
  @counted[@groups.get(new_block) else return Set()].crossing(old_block, new_block)
}
