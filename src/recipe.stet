// What a conversion has to achieve, with nothing said yet about the order of its steps.
import ./bytecode { Slot }
import ./ops { Op, Type, Value }

// `original` is what a slot holds before the conversion begins.
pub type Source = original(Slot) | literal(Value) | formula(u32)

// An operation that takes one operand is given it twice.
pub data Formula { op: Op, a: Source, b: Source }

pub data Goal { slot: Slot, source: Source }

// A formula may use those before it.
pub data Recipe { formulas: List<Formula> = [], goals: List<Goal> = [] }

// Returns the same recipe with its formulas in this order, which has each after those that it uses.
pub fn Recipe.relisted(self, order: [u32]) -> Recipe {
  var positions = List.filled(order.size, u32(0))
  for at, index in order { positions[index] = u32(at) }
  Recipe {
    formulas: order.map(index => {
      Formula { op, a, b } = @formulas[index]
      Formula { op, a: a.relisted(positions), b: b.relisted(positions) }
    }),
    goals: @goals.map(goal => Goal { ..goal, source: goal.source.relisted(positions) }),
  }
}

fn Source.relisted(self, positions: [u32]) -> Source {
  if self is :formula(index) { :formula(positions[index]) } else { self }
}

// The variables that are live at a checkpoint of one version, with their types.
pub type Layout = Map<Slot, Type>

// Returns true if each variable that the new code needs has a source of its own type, and every
// formula is given operands of its type. The only old values allowed are those in `available`.
pub fn Recipe.supplies(self, needed: Layout, available: Layout) -> Bool {
  claim if result {
    every slot, of in needed {
      any goal in @goals { goal.slot == slot and @has_type(goal.source, of, available) }
    }
  }

  claim if result { @is_well_typed(available) }

  for index, formula in @formulas {
    if formula.a.rank() > index or formula.b.rank() > index { return false }
    takes = formula.op.takes
    if @type_of(formula.a, available) != takes or @type_of(formula.b, available) != takes {
      return false
    }
  }

  // The goals come in the order of the variables.
  if @goals.size != needed.size { return false }
  for at, goal in @goals {
    if goal.slot != needed.key_at(at) or @type_of(goal.source, available) != needed.value_at(at) {
      return false
    }
  }

  true
}

fn Recipe.type_of(self, source: Source, available: Layout) -> Type? {
  match source {
    :original(slot) => available.get(slot)
    :literal(value) => value.of
    :formula(index) => (try @formulas.get(index)).op.gives
  }
}

pub spec fn Recipe.has_type(self, source: Source, of: Type, available: Layout) -> Bool {
  match source {
    :original(slot) => available.has(slot) and available[slot] == of
    :literal(value) => value.of == of
    :formula(index) => index < @formulas.size and @formulas[index].op.gives == of
  }
}

// Each formula is given operands of its type, and uses only the formulas before it.
pub spec fn Recipe.is_well_typed(self, available: Layout) -> Bool {
  every index, formula in @formulas {
    @has_type(formula.a, formula.op.takes, available)
      and @has_type(formula.b, formula.op.takes, available)
      and formula.a.rank() <= index
      and formula.b.rank() <= index
  }
}

// Counts the formulas up to and including the one that a source names.
pub fn Source.rank(self) -> Int {
  if self is :formula(index) { Int(index) + 1 } else { 0 }
}

// The value that a source stands for, taken from an old frame that nothing has overwritten.
pub spec fn Recipe.value_of(self, source: Source, frame: [u64]) -> u64 {
  decreases source.rank()

  match source {
    :original(slot) => frame.get(slot) else 0
    :literal(value) => value.bits
    :formula(index) => {
      Formula { op, a, b } = @formulas.get(index) else return 0
      if a.rank() > index or b.rank() > index { return 0 }
      op.evaluate(@value_of(a, frame), @value_of(b, frame))
    }
  }
}
