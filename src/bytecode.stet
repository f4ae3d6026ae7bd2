// One version of a routine. Its frame has a 64-bit slot for each variable, in the order declared.
import ./ops { Op, Type, Value }

pub type Slot = u32
pub type Operand = slot(Slot) | literal(Value)

// An operation that takes one operand is given it twice.
pub type Expression = just(Operand) | apply(Op, Operand, Operand)

// Channels and checkpoints are positions in the routine's lists of them. A jump's target is the
// address of a label.
pub type Instruction =
  | assign(Slot, Expression)
  | input(Slot, channel: u32)
  | output(channel: u32, Operand)
  | keep(Slot)
  | checkpoint(u32)
  | label
  | jump(target: u32)
  | branch(condition: Slot, target: u32)
  | stop

pub data Routine {
  variables: Set<Text> = Set(),  // A name's position is its slot.
  types: List<Type> = [],        // by slot
  channels: Set<Text> = Set(),
  checkpoints: Map<Text, u32> = Map(),  // the address of each
  labels: Map<Text, u32> = Map(),       // the address of each, in rising order
  // It begins with a label that nothing jumps to, and ends with a stop.
  code: List<Instruction> = [],
  lines: List<u32> = [],  // the listing's line for each address
}

// No path runs off the end of the code, and each jump lands on a label.
pub spec fn is_linked(code: [Instruction]) -> Bool {
  code.first() is some(:label) and code.last() is some(:stop) and every instruction in code {
    if instruction.target() is some(target) { target < code.size and code[target] is :label }
  }
}

// The list of checkpoints agrees with the code.
pub spec fn Routine.lists_its_checkpoints(self) -> Bool {
  listed = @checkpoints.entry_list()
  (every id, entry in listed {
    entry.value < @code.size and @code[entry.value] is :checkpoint(other) and other == id
  })
    and every address, instruction in @code {
      if instruction is :checkpoint(id) { id < listed.size and listed[id].value == address }
    }
}

pub spec fn Instruction.target(self) -> u32? {
  if self is :jump(target) | :branch(_, target) { target } else { none }
}

pub spec fn Instruction.falls_through(self) -> Bool { self is not :jump(_) | :stop }

pub fn Routine.name(self, slot: Slot) -> Str { @variables.key_at(slot) }

pub fn Routine.label_at(self, address: u32) -> Str {
  @labels.key_at(@labels.size.partition_point(at => @labels.value_at(at) < address))
}

pub fn Routine.slot(self, name: Str) -> Slot? { Slot(try @variables.position(name)) }

pub fn Operand.type_in(self, types: [Type]) -> Type {
  match self {
    :slot(slot) => types[slot]
    :literal(value) => value.of
  }
}

pub fn Operand.bits_in(self, frame: [u64]) -> u64 {
  match self {
    :slot(slot) => frame[slot]
    :literal(value) => value.bits
  }
}

// It reads no slot beyond a frame of this size.
pub spec fn Expression.fits(self, size: Int) -> Bool {
  match self {
    :just(a) => a.fits(size)
    :apply(_, a, b) => a.fits(size) and b.fits(size)
  }
}

pub spec fn Operand.fits(self, size: Int) -> Bool {
  if self is :slot(slot) { slot < size } else { true }
}

pub fn Expression.evaluate(self, frame: [u64]) -> u64 {
  match self {
    :just(a) => a.bits_in(frame)
    :apply(op, a, b) => op.evaluate(a.bits_in(frame), b.bits_in(frame))
  }
}

pub fn Expression.each_slot(self, visit: fn(Slot)) {
  match self {
    :just(a) => if a is :slot(slot) { visit(slot) }
    :apply(_, a, b) => {
      if a is :slot(slot) { visit(slot) }
      if b is :slot(slot) { visit(slot) }
    }
  }
}

pub fn Instruction.each_slot_read(self, visit: fn(Slot)) {
  match self {
    :assign(_, expression) => expression.each_slot(visit)
    :output(_, :slot(slot)) | :keep(slot) | :branch(slot, _) => visit(slot)
    :output(_, :literal(_)) | :input(_, _) | :checkpoint(_) | :label | :jump(_) | :stop => {}
  }
}

pub fn Instruction.slot_written(self) -> Slot? {
  match self {
    :assign(slot, _) | :input(slot, _) => slot
    :output(_, _) | :keep(_) | :checkpoint(_) | :label | :jump(_) | :branch(_, _) | :stop => none
  }
}
