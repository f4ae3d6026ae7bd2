// Looks for an order of a recipe's formulas that never has more values at once than a frame holds.
//
// The search goes backward, from the values that the goals need. Each move takes a formula apart,
// so that its operands are needed in its place, until only old values are. A formula that's taken
// apart before all of its users will be needed again, and so is worked out more than once.
import sorted { SortedSet }
import ./prints { mix }
import ./recipe { Formula, Recipe, Source }
import ./rows { Rows }

// A formula has its own number. The old values are numbered after those, by slot.
type ValueId = u32

// A quick search works out each formula once, and never goes back on moves that have together taken
// no more room. A thorough one tries everything.
type Manner = quick | thorough

// `added_from` is how many values had been added before it.
data Move { formula: ValueId, added_from: Size }

// A point at which any move takes more room, or repeats a formula. The formulas from `tried_from`
// up have been tried there.
data Fork { depth: Size, room_taken: Size, tried_from: ValueId }

type Search {
  manner: Manner,
  slots: Size,
  formula_count: ValueId,
  operands: Rows<ValueId>,  // by formula
  users: Rows<ValueId>,     // by value
  users_left: List<Int>,    // by value, those that have yet to be taken apart for the last time
  tries_left: Int,
  needed: SortedSet<ValueId> = SortedSet(),
  print: u64 = 0,  // of `needed`
  moves: List<Move> = [],
  added: List<ValueId> = [],  // to `needed`, by those moves
  woken: List<ValueId> = [],
}

// The problem is NP-hard, so a search has to give up at some point.
const base_tries = 50_000
const tries_per_formula = 32

// Returns the formulas' numbers in the order found. Every formula has to be used, and the goals and
// the old values have to be in the frame.
pub fn find(recipe: Recipe, slots: Size) -> List<u32>? {
  if search(recipe, slots, :quick) is some(order) { return order }
  listed = branch_by_branch(recipe)
  relisted = recipe.relisted(listed)
  order = try (search(relisted, slots, :quick) else search(relisted, slots, :thorough))
  order.map(at => listed[at])
}

// Returns Sethi and Ullman's order, which is the best for a formula whose parts aren't shared. It
// finishes the operand that takes more room before it begins the other.
fn branch_by_branch(recipe: Recipe) -> List<u32> {
  var rooms = List<Int>()
  for formula in recipe.formulas {
    (a, b) = (room_for(formula.a, rooms), room_for(formula.b, rooms))
    rooms.push(if a == b and formula.a != formula.b { a + 1 } else { max(max(a, b), 1) })
  }

  var listed = Set<u32>()
  var waiting = recipe.goals.map(goal => goal.source).sorted_by(source => room_for(source, rooms))
  while waiting.pop() is some(source) {
    :formula(index) = source else continue
    Formula { a, b, .. } = recipe.formulas[index]
    unlisted = [a, b].filter(operand => operand is :formula(other) and not listed.has(other))
    match unlisted.max_by(operand => room_for(operand, rooms)) {
      some(operand) => waiting.extend([source, operand])
      none => listed.add(index)
    }
  }

  listed.into_list()
}

fn room_for(source: Source, rooms: [Int]) -> Int {
  if source is :formula(index) { rooms[index] } else { 0 }
}

fn search(recipe: Recipe, slots: Size, manner: Manner) -> List<u32>? {
  var state = Search(recipe, slots, manner)
  if state.run() { state.moves.map(move => move.formula).reversed() } else { none }
}

fn value_id(source: Source, recipe: Recipe) -> ValueId? {
  match source {
    :formula(index) => index
    :original(slot) => ValueId(recipe.formulas.size + slot)
    :literal(_) => none
  }
}

fn Search.new(recipe: Recipe, slots: Size, manner: Manner) -> Search {
  var uses = List<(ValueId, ValueId)>()
  for index, formula in recipe.formulas {
    (a, b) = (value_id(formula.a, recipe), value_id(formula.b, recipe))
    if a is some(operand) { uses.push((operand, ValueId(index))) }
    if b != a and b is some(operand) { uses.push((operand, ValueId(index))) }
  }

  count = recipe.formulas.size
  users = rows.group(count + slots, uses)
  var state = Search {
    manner,
    slots,
    formula_count: ValueId(count),
    operands: rows.group(count, uses.map(((operand, user)) => (user, operand))),
    users_left: List.filled_by(count + slots, value => Int(users.of(value).size)),
    users,
    tries_left: base_tries + tries_per_formula * count,
  }

  for goal in recipe.goals {
    value = value_id(goal.source, recipe) else continue
    if not state.needed.has(value) { state.toggle(value) }
  }

  state.woken = state.needed.keys()
  state
}

// Returns true if the moves have come to just old values.
fn Search.run(edit self) -> Bool {
  var forks = List<Fork>(), seen = Set<u64>()
  loop {
    @make_sure_moves()
    if not (@needed.first() is some(value) and value < @formula_count) { return true }
    if seen.add(@print) {
      room_taken = @needed.size()
      if @manner is :quick {
        forks.truncate(forks.partition_point(fork => fork.room_taken < room_taken))
      }

      forks.push(Fork { depth: @moves.size, room_taken, tried_from: @formula_count })
    }

    @take_apart(@next_choice(edit forks) else return false)
  }
}

// A move can't be a mistake if it takes no more room, and its formula won't be needed again.
fn Search.make_sure_moves(edit self) {
  while @woken.pop() is some(value) {
    @tries_left -= 1
    is_ready = value < @formula_count and @users_left[value] == 0 and @needed.has(value)
    if is_ready and @growth(value) <= 0 { @take_apart(value) }
  }
}

// Goes back to the last fork that has a move left. Later formulas are tried first, so the recipe's
// own order is the first to be found.
fn Search.next_choice(edit self, edit forks: List<Fork>) -> ValueId? {
  while @tries_left > 0 and forks.pop() is some(fork) {
    while @moves.size > fork.depth { @undo() }
    room = @slots - fork.room_taken
    if @manner is :quick and room == 0 { continue }
    formula = @needed.iter().less_than(fork.tried_from).descending().first() else continue
    forks.push(Fork { ..fork, tried_from: formula })
    @tries_left -= 1
    is_allowed = @manner is :thorough or @users_left[formula] == 0
    if is_allowed and @growth(formula) <= room { return formula }
  }

  none
}

// How many more values would be needed if this formula were taken apart.
fn Search.growth(self, formula: ValueId) -> Int {
  @operands.of(formula).count(operand => not @needed.has(operand)) - 1
}

fn Search.take_apart(edit self, formula: ValueId) {
  @moves.push(Move { formula, added_from: @added.size })
  @toggle(formula)
  for at in 0..@operands.of(formula).size {
    operand = @operands.of(formula)[at]
    if @users_left[formula] == 0 { @users_left[operand] -= 1 }
    if not @needed.has(operand) {
      @toggle(operand)
      @added.push(operand)
      @woken.extend(@users.of(operand))
    }

    @woken.push(operand)
  }
}

fn Search.undo(edit self) {
  Move { formula, added_from } = @moves.pop() else panic("a move has been made")
  for operand in @added.split_off(added_from) { @toggle(operand) }
  @toggle(formula)
  if @users_left[formula] > 0 { return }
  for operand in @operands.of(formula) { @users_left[operand] += 1 }
}

fn Search.toggle(edit self, value: ValueId) {
  if not @needed.remove(value) { _ = @needed.add(value) }
  @print ^= mix(value, 0)
}
