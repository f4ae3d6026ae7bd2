// Random recipes for the tests, and a check of their steps by running them.
import random { Rng }
import ../bytecode { Slot }
import ../conversion { Proposal }
import ../ops { Op }
import ../recipe { Formula, Goal, Recipe, Source }

const slot_count = 6

fn any_source(edit rng: Rng, formula_count: Int) -> Source {
  match rng.below(6) {
    0 => :literal(ops.int(rng.below(100)))
    1..=2 if formula_count > 0 => :formula(u32(rng.below(formula_count)))
    else => :original(Slot(rng.below(slot_count)))
  }
}

pub fn any_recipe(edit rng: Rng) -> Recipe {
  var made = Recipe {}
  for index in 0..rng.below(slot_count) {
    op: Op = if rng.chance(0.5) { :sub_int } else { :mul_int }
    made.formulas.push(Formula {
      op,
      a: any_source(edit rng, index),
      b: any_source(edit rng, index),
    })
  }

  var sources = List.filled_by(made.formulas.size, n => Source.formula(u32(n)))
  sources.retain(source => not made.formulas.any(user => user.a == source or user.b == source))
  for _ in 0..rng.below(slot_count) { sources.push(any_source(edit rng, made.formulas.size)) }

  var slots = List.filled_by(max(sources.size, slot_count), n => Slot(n))
  rng.shuffle(edit slots)
  for n, source in sources { made.goals.push(Goal { slot: slots[n], source }) }
  made
}

// Reads from a frame that's never written.
fn plain_value(made: Recipe, source: Source, frame: [u64]) -> u64 {
  match source {
    :original(slot) => frame[slot]
    :literal(value) => value.bits
    :formula(index) => {
      Formula { op, a, b } = made.formulas[index]
      op.evaluate(plain_value(made, a, frame), plain_value(made, b, frame))
    }
  }
}

// The size of the smallest frame that has all of the goals and the old values that they use.
pub fn least_frame(made: Recipe) -> Size {
  sources = made.formulas.flat_map(formula => [formula.a, formula.b])
    + made.goals.flat_map(goal => [goal.source, :original(goal.slot)])
  sources.map(source => if source is :original(slot) { Int(slot) + 1 } else { 0 }).max() else 0
}

pub fn check_steps(proposal: Proposal, made: Recipe, slots: Size) {
  expect proposal.carries_out(made)

  var rng = random.new(proposal.steps.size)
  before = List.filled_by(slots, _ => rng.next())
  var frame = copy before
  conversion.apply(proposal.steps, edit frame)
  for goal in made.goals {
    expect frame[goal.slot] == plain_value(made, goal.source, before)
  }
}
