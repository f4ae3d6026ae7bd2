import random { Rng }
import ./bytecode { Slot }
import ./ops
import ./packing
import ./recipe { Formula, Goal }
import ./testing/recipes { any_recipe, check_steps, least_frame }

// Goes forward from the old frame. It tries every formula at every point, and every slot for its
// result. A set of values has a bit for each old slot, and then for each formula.
fn can_fit(made: Recipe, slots: Size) -> Bool {
  wanted = bits(made.goals.map(goal => goal.source), slots)
  var reached = Set.of([(u64(1) << slots) - 1]), at = 0
  while at < reached.size {
    held = reached.key_at(at)
    if (held & wanted) == wanted { return true }
    at += 1
    for index, formula in made.formulas {
      (operands, result) = (bits([formula.a, formula.b], slots), u64(1) << (slots + index))
      if (held & (operands | result)) != operands { continue }
      for n in 0..slots + made.formulas.size {
        lost = held & (u64(1) << n)
        if lost != 0 { reached.add(held ^ lost ^ result) }
      }
    }
  }

  false
}

fn bits(sources: [Source], slots: Size) -> u64 {
  var found: u64 = 0
  for source in sources {
    if source is :original(slot) { found |= u64(1) << slot }
    if source is :formula(index) { found |= u64(1) << (slots + index) }
  }

  found
}

fn Recipe.add(edit self, a: Source, b: Source) -> Source {
  @formulas.push(Formula { op: :sub_int, a, b })
  :formula(u32(@formulas.size - 1))
}

fn Recipe.want(edit self, source: Source) { @goals.push(Goal { slot: Slot(@goals.size), source }) }

fn literal(number: Int) -> Source { :literal(ops.int(number)) }

// Ten formulas of three old values, which share many of their parts.
fn knot(edit rng: Rng) -> Recipe {
  var made = Recipe {}, sources = List.filled_by(3, slot => Source.original(Slot(slot)))
  for n in 0..10 {
    (a, b) = (sources[rng.below(sources.size)], sources[rng.below(sources.size)])
    sources.push(made.add(a, if rng.chance(0.3) { literal(n) } else { b }))
  }

  rng.shuffle(edit sources)
  for source in sources {
    is_used = made.formulas.any(user => user.a == source or user.b == source)
    if not is_used or rng.chance(0.1) { made.want(source) }
  }

  made
}

// Returns how many frames were too small.
fn check_smallest_frame(made: Recipe) -> Int {
  var slots = least_frame(made)
  while not can_fit(made, slots) {
    expect find(made, slots) is none
    slots += 1
  }

  check_steps(packing.pack(made, slots) else panic("there's an order that fits"), made, slots)
  slots - least_frame(made)
}

test "a small recipe is refused only if no order of its formulas fits" (seed: u32) {
  var rng = random.new(seed)
  for made in [any_recipe(edit rng), knot(edit rng)] { _ = check_smallest_frame(made) }
}

test "many of those recipes need spare slots, and many need a formula twice" {
  var rng = random.new(1)
  knots = List.filled_by(300, _ => knot(edit rng))
  expect knots.count(made => check_smallest_frame(made) > 0) > 30
  expect knots.count(made => find(made, least_frame(made)) is some(order) and order.size > 10) > 10
}

test "a formula is worked out twice only if there's no room to keep it" {
  var made = Recipe {}
  a: Source = :original(0)
  shared_part = made.add(a, literal(1))
  (left, right) = (made.add(shared_part, literal(2)), made.add(a, literal(3)))
  both = made.add(left, right)
  for source in [a, made.add(both, shared_part)] { made.want(source) }
  expect [2, 3, 4].map(slots => find(made, slots)?.size) == [none, 6, 5]
}

test "a tree that's listed level by level is worked out branch by branch" {
  var made = Recipe {}
  var level = List.filled_by(256, n => made.add(:original(0), literal(n)))
  while level.size > 1 {
    level = level.chunks(2).map(pair => made.add(pair[0], pair[1]))
  }

  for source in [Source.original(0), level[0]] { made.want(source) }
  expect find(made, 10)?.size == 511 and find(made, 9) is none
}

test "the one goal among many that needs no spare slot is left until last" {
  var made = Recipe {}
  for source in [Source.original(0), made.add(:original(0), literal(0))] { made.want(source) }
  for n in 1..=1000 {
    (a, b) = (made.add(:original(0), literal(n)), made.add(literal(n), :original(0)))
    both = made.add(a, b)
    made.want(both)
  }

  expect find(made, made.goals.size)?.size == made.formulas.size
}
