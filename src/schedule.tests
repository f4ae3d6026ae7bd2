import random
import ./recipe { Formula, Goal }
import ./testing/recipes { any_recipe, check_steps }

// Slot n is to get the value that's now in slot `from[n]`.
fn moves(from: [Int]) -> Recipe {
  Recipe {
    goals: List.filled_by(from.size, n => Goal { slot: Slot(n), source: :original(Slot(from[n])) }),
  }
}

// A copy is needed for each slot that changes. A cycle needs one more, unless one of its values is
// also copied to a slot outside it.
fn fewest_steps(from: [Int]) -> Int {
  var total = 0
  for start in 0..from.size {
    if from[start] == start { continue }
    total += 1
    var cycle: List<Int> = [start], at = from[start]
    while not cycle.has(at) {
      cycle.push(at)
      at = from[at]
    }

    is_closed = at == start and from.count(other => cycle.has(other)) == cycle.size
    if is_closed and cycle.min() == start { total += 1 }
  }

  total
}

test "every way to fill five slots from each other takes the fewest steps possible" {
  for code in 0..Int(5).pow(5) {
    from = List.filled_by(5, n => code / Int(5).pow(n) % 5)
    proposal = schedule(moves(from))
    var frame: List<u64> = [0, 1, 2, 3, 4, 99]
    conversion.apply(proposal.steps, edit frame)
    expect frame[..5] == from.map(n => u64(n))
    expect proposal.steps.size == fewest_steps(from)
  }
}

test "a formula goes straight to its slot, after the old value there has been saved elsewhere" {
  doubled = Formula { op: :add_int, a: :original(0), b: :original(0) }
  goals: List<Goal> = [
    Goal { slot: 0, source: :formula(0) },
    Goal { slot: 1, source: :original(0) },
  ]
  expect schedule(Recipe { formulas: [doubled], goals }).steps == [
    Step { slot: 1, expression: :just(:slot(0)) },
    Step { slot: 0, expression: :apply(:add_int, :slot(1), :slot(1)) },
  ]
}

test "a long chain of formulas reuses one slot" {
  one: Source = :literal(ops.int(1))
  formulas = List.filled_by(100, n => {
    Formula { op: :add_int, a: if n == 0 { :original(0) } else { :formula(u32(n - 1)) }, b: one }
  })

  steps = schedule(Recipe { formulas, goals: [Goal { slot: 1, source: :formula(99) }] }).steps
  expect steps.size == 100 and steps.all(step => step.slot <= 1)
}

test "converting in place gives what filling a second frame would" (seed: u32) {
  var rng = random.new(seed)
  for _ in 0..20 {
    made = any_recipe(edit rng)
    check_steps(schedule(made), made, 24)
  }
}
