// The old frame at the checkpoint in hand, as the new version's variables see it.
import ./bytecode { Routine, Slot }
import ./history
import ./marks { Marks }
import ./numbering { Held }
import ./ops { Type }

// Why a new variable can't be copied from its namesake.
pub type Obstacle = no_namesake | other_type(Type) | not_live | differs

pub type OldFrame {
  old_types: [Type],
  new_types: [Type],
  namesakes: List<Slot?>,              // the old slot with the name of each new one
  pub readonly live: List<Held> = [],  // in rising slots
  by_slot: Marks<Held> = marks.new(),
}

pub fn OldFrame.new(outgoing: Routine, incoming: Routine) -> OldFrame {
  OldFrame {
    old_types: outgoing.types,
    new_types: incoming.types,
    namesakes: incoming.variables.map(name => outgoing.slot(name)),
  }
}

pub fn OldFrame.fill(edit self, take live: List<Held>) {
  @by_slot.clear()
  for held in live { @by_slot.put(held.slot, held) }
  @live = live
}

// This and `namesake` return none if the old variable isn't live.
pub fn OldFrame.get(self, old_slot: Slot) -> Held? { @by_slot.get(old_slot) }

pub fn OldFrame.namesake(self, new_slot: Slot) -> Held? { @get(try @namesakes[new_slot]) }

pub fn OldFrame.are_namesakes(self, old_slot: Slot, new_slot: Slot) -> Bool {
  @namesakes[new_slot] == old_slot
}

// Returns a running value's namesake, if that has its type and is as far along.
pub fn OldFrame.carrier(self, held: Held) -> Held? {
  namesake = try @namesake(held.slot)
  may_carry = held.standing.history.is_running()
    and @old_types[namesake.slot] == @new_types[held.slot]
    and history.may_carry(namesake.standing, held.standing)
  if may_carry { namesake } else { none }
}

// For a new variable that has no source.
pub fn OldFrame.obstacle(self, new_slot: Slot) -> Obstacle {
  slot = @namesakes[new_slot] else return :no_namesake
  if @old_types[slot] != @new_types[new_slot] { return :other_type(@old_types[slot]) }
  if @get(slot) is none { :not_live } else { :differs }
}
