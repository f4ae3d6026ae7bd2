// The code that turns an old frame into a new one, in place, and the check that it's right.
import ./bytecode { Expression, Operand, Slot }
import ./ops { Type }
import ./recipe { Formula, Layout, Recipe, Source }

pub data Step { slot: Slot, expression: Expression }

// Steps that haven't been checked, with what each of them is meant to leave in its slot. That's
// none for the steps of a trade.
pub data Proposal { steps: List<Step> = [], results: List<Source?> = [] }

// Steps that have passed both checks. Only `certify` can make one. The claims about it name the
// recipe that it carries out, and the old variables that the recipe may use.
pub type Conversion {
  pub readonly steps: List<Step>,
  pub readonly recipe: ProofOnly<Recipe>,
  pub readonly available: ProofOnly<Layout>,
}
  claim @recipe.is_well_typed(@available)

// The slot has a source of this type. Whatever the old frame holds, running the steps in place
// gives the slot what that source would from an untouched copy.
pub spec fn Conversion.supplies(self, slot: Int, of: Type) -> Bool {
  opaque
  any goal in @recipe.goals {
    goal.slot == slot and @recipe.has_type(goal.source, of, @available) and every frame: List<u64> {
      slot_after(@steps, frame, slot) == @recipe.value_of(goal.source, frame)
    }
  }
}

pub fn certify(
  take proposal: Proposal,
  recipe: Recipe,
  needed: Layout,
  available: Layout,
) -> Conversion? {
  // Each variable that the new code needs ends up with the value of a source of its own type.
  claim if result is some(conversion) {
    identical(conversion.recipe, recipe)
      and identical(conversion.available, available)
      and every slot, of in needed { conversion.supplies(slot, of) }
  }

  if not recipe.supplies(needed, available) or not proposal.carries_out(recipe) { return none }
  Conversion {
    steps: take proposal.steps,
    recipe: proof_only(recipe),
    available: proof_only(available),
  }
}

// The steps read and write only the slots of a frame of this size.
pub spec fn fit(steps: [Step], size: Int) -> Bool {
  every step in steps { step.slot < size and step.expression.fits(size) }
}

// Returns true if the steps write only the slots of a frame of this size.
pub fn Proposal.stays_within(self, slots: Size) -> Bool { @steps.all(step => step.slot < slots) }

pub fn apply(steps: [Step], edit frame: [u64]) {
  proved require fit(steps, frame.size)
  claim never panics
  claim every slot in 0..frame.size { frame[slot] == slot_after(steps, old frame, slot) }

  for step in steps { frame[step.slot] = step.expression.evaluate(frame) }
}

// Exchanges what two slots hold, without a third. Ints wrap, so every bit comes back, whatever the
// values' types.
pub fn trade(a: Slot, b: Slot) -> [Step; 3] {
  [
    Step { slot: a, expression: :apply(:add_int, :slot(a), :slot(b)) },
    Step { slot: b, expression: :apply(:sub_int, :slot(a), :slot(b)) },
    Step { slot: a, expression: :apply(:sub_int, :slot(a), :slot(b)) },
  ]
}

// Follows the steps with sources in place of values, and returns true if they reach every goal. A
// step that needs an old value which was overwritten finds some other source in its slot.
pub fn Proposal.carries_out(self, recipe: Recipe) -> Bool {
  // The steps give just what the recipe would if it could read the untouched old frame throughout.
  claim if result {
    every frame: List<u64> {
      every goal in recipe.goals {
        slot_after(@steps, frame, goal.slot) == recipe.value_of(goal.source, frame)
      }
    }
  }

  if @results.size != @steps.size { return false }
  var written = Map<Slot, Source>(), at = 0
  while at < @steps.size {
    invariant 0 <= at <= @steps.size
    invariant every frame: List<u64> {
      every slot: Slot {
        slot_after(@steps[..at], frame, slot) == recipe.value_of(source_in(written, slot), frame)
      }
    }

    if @results[at] is some(source) {
      if not yields(@steps[at].expression, source, written, recipe) { return false }
      written[@steps[at].slot] = source
      at += 1
    } else {
      (a, b) = traded_at(@steps, at) else return false
      (first, second) = (source_in(written, a), source_in(written, b))
      written[a] = second
      written[b] = first
      at += 3
    }
  }

  recipe.goals.all(goal => source_in(written, goal.slot) == goal.source)
}

// Returns the two slots, if a trade begins at this step.
fn traded_at(steps: [Step], at: Size) -> (Slot, Slot)? {
  if at > steps.size - 3 { return none }
  (a, b) = (steps[at].slot, steps[at + 1].slot)
  if a != b and steps[at..at + 3] == trade(a, b) { (a, b) } else { none }
}

fn yields(
  expression: Expression,
  source: Source,
  written: Map<Slot, Source>,
  recipe: Recipe,
) -> Bool {
  match expression {
    :just(operand) => source_of(operand, written) == source
    :apply(op, first, second) => {
      :formula(index) = source else return false
      (a, b) = (source_of(first, written), source_of(second, written))
      recipe.formulas.get(index) == Formula { op, a, b } and a.rank() <= index and b.rank() <= index
    }
  }
}

fn source_of(operand: Operand, written: Map<Slot, Source>) -> Source {
  match operand {
    :slot(slot) => source_in(written, slot)
    :literal(value) => :literal(value)
  }
}

fn source_in(written: Map<Slot, Source>, slot: Slot) -> Source {
  written.get(slot) else :original(slot)
}

// What a slot holds once the steps have run on a frame.
pub spec fn slot_after(steps: [Step], frame: [u64], slot: Int) -> u64 {
  last = steps.last() else return frame.get(slot) else 0
  before = steps[..steps.size - 1]
  if last.slot != slot { return slot_after(before, frame, slot) }
  match last.expression {
    :just(:literal(value)) => value.bits
    :just(:slot(from)) => slot_after(before, frame, from)
    :apply(op, a, b) => op.evaluate(
      match a {
        :slot(from) => slot_after(before, frame, from)
        :literal(value) => value.bits
      },
      match b {
        :slot(from) => slot_after(before, frame, from)
        :literal(value) => value.bits
      },
    )
  }
}

// Spare slots start as zeros, which is what `slot_after` finds beyond a frame's end.
pub proof fn spare_slots_change_nothing(steps: [Step], frame: [u64], grown: [u64]) {
  require frame.is_prefix_of(grown), every slot in frame.size..grown.size { grown[slot] == 0 }
  claim every slot: Int {
    slot_after(steps, grown, slot) == slot_after(steps, frame, slot)
  }

  if steps.size > 0 {
    spare_slots_change_nothing(steps[..steps.size - 1], frame, grown)
  }
}
