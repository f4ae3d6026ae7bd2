import random
import ./ops
import ./recipe { Goal }
import ./testing/recipes { any_recipe, check_steps, least_frame }

const one: Source = :literal(ops.int(1))

fn goals(sources: [Source]) -> List<Goal> {
  List.filled_by(sources.size, slot => Goal { slot: Slot(slot), source: sources[slot] })
}

// Checks the steps in a frame of just that size, and returns how many there are.
fn packed_steps(made: Recipe, slots: Size) -> Int? {
  proposal = try pack(made, slots)
  check_steps(proposal, made, slots)
  proposal.steps.size
}

test "a formula's parts are worked out in its own slot" {
  formulas: List<Formula> = [
    Formula { op: :add_int, a: :original(0), b: one },
    Formula { op: :mul_int, a: :formula(0), b: :original(0) },
  ]
  expect packed_steps(Recipe { formulas, goals: goals([:original(0), :formula(1)]) }, 2) == 2
}

test "two values trade places through a slot that's to get a literal or a second copy" {
  last = each(one, Source.original(2))
  made = Recipe { goals: goals([:original(1), :original(0), :original(2), last]) }
  expect packed_steps(made, 4) == 4
}

test "every way to fill five slots from each other fits in those five" {
  for code in 0..Int(5).pow(5) {
    sources = List.filled_by(5, n => Source.original(Slot(code / Int(5).pow(n) % 5)))
    expect packed_steps(Recipe { goals: goals(sources) }, 5) is some(0..=12)
  }
}

test "packed steps give what filling a second frame would" (seed: u32) {
  var rng = random.new(seed)
  for _ in 0..20 {
    made = any_recipe(edit rng)
    for spare in 0..3 { _ = packed_steps(made, least_frame(made) + spare) }
    expect packed_steps(made, least_frame(made) + made.formulas.size) is not none
  }
}
