// Fits a recipe's work into a frame that's too small for its usual schedule.
//
// `schedule` writes a variable's slot only with its final value. Here any slot is free while it
// holds nothing that's needed. Each value is held once, and goes to its home, one of the slots that
// want it, as soon as that's free. Literals and second copies are written last.
import sorted { SortedSet }
import ./bytecode { Expression, Operand, Slot }
import ./conversion { Proposal, Step }
import ./ordering
import ./recipe { Formula, Goal, Recipe, Source }

type Packer {
  contents: List<Source>,             // by slot, whether or not it's still needed
  places: Map<Source, Slot> = Map(),  // of each value that's still needed
  homes: Map<Source, Slot>,
  owners: Map<Slot, Source>,  // of each home
  in_place: Set<Slot>,
  free: SortedSet<(Int, Slot)> = SortedSet(),  // by rank
  proposal: Proposal = Proposal {},
}

// A formula's turn to be worked out, and the operands that aren't needed after it.
data Turn { index: u32, spent: [Source?; 2] }

// Returns none if it finds no steps that use only the first `slots` slots. The goals and the old
// values have to be among those. The slots that are `in_place` already hold what their goals
// would give them, so they're written only if they have to be borrowed.
pub fn pack(recipe: Recipe, slots: Size, take in_place: Set<Slot> = Set()) -> Proposal? {
  order = try ordering.find(recipe, slots)
  homes = choose_homes(recipe)
  var packer = Packer {
    contents: List.filled_by(slots, slot => Source.original(Slot(slot))),
    owners: Map.of_pairs(homes.map((source, slot) => (slot, source))),
    homes,
    in_place,
  }

  var needed = Set.of(packer.homes.keys())
  turns = trace_back(recipe, order, edit needed)
  packer.begin(needed)
  for turn in turns { packer.calculate(turn, recipe.formulas[turn.index]) }
  packer.break_cycles()
  for goal in recipe.goals { packer.finish(goal) }
  take packer.proposal
}

// A value that's already in a slot that wants it stays there.
fn choose_homes(recipe: Recipe) -> Map<Source, Slot> {
  var homes = Map<Source, Slot>()
  for goal in recipe.goals {
    if goal.source is :literal(_) { continue }
    if goal.source == :original(goal.slot) or not homes.has(goal.source) {
      homes[goal.source] = goal.slot
    }
  }

  homes
}

// Turns the values that are needed after all of the formulas into those that are needed before.
fn trace_back(recipe: Recipe, order: [u32], edit needed: Set<Source>) -> List<Turn> {
  var turns = List<Turn>()
  for index in reverse order {
    Formula { a, b, .. } = recipe.formulas[index]
    var turn = Turn { index, spent: [none, none] }
    needed.swap_remove(:formula(index))
    for at, source in [a, b] {
      if source is not :literal(_) and needed.add(source) { turn.spent[at] = source }
    }

    turns.push(turn)
  }

  turns.reversed()
}

fn Packer.begin(edit self, needed: Set<Source>) {
  for slot in 0..Slot(@contents.size) {
    source = @contents[slot]
    if needed.has(source) { @places[source] = slot } else { _ = @free.add(@rank(slot)) }
  }

  for slot in 0..Slot(@contents.size) { @bring_home(slot) }
}

// A step reads its operands before it writes, so its result may replace one that's spent.
fn Packer.calculate(edit self, turn: Turn, formula: Formula) {
  expression: Expression = :apply(formula.op, @operand(formula.a), @operand(formula.b))
  vacated = turn.spent.filter_map(source => @release(try source))
  value: Source = :formula(turn.index)
  slot = if @homes.get(value) is some(home) and @is_free(home) {
    home
  } else {
    @spare() else panic("the order leaves room")
  }

  @hold(slot, expression, value)
  for other in vacated { @bring_home(other) }
}

// Moves a free slot's owner there, and then does the same for the slot that it has left.
fn Packer.bring_home(edit self, first: Slot) {
  var slot = first
  while @owners.get(slot) is some(owner) and @is_free(slot) and @places.has(owner) {
    slot = @move(owner, slot)
  }
}

// Once every value exists, those that aren't home are in each other's homes.
fn Packer.break_cycles(edit self) {
  for home, owner in copy @owners {
    if @places[owner] == home { continue }
    if @spare() is some(spare) {
      @bring_home(@move(@contents[home], spare))
    } else {
      @trade(home, @places[owner])
    }
  }
}

fn Packer.trade(edit self, a: Slot, b: Slot) {
  @contents.swap(a, b)
  for slot in [a, b] { @places[@contents[slot]] = slot }
  @proposal.steps.extend(conversion.trade(a, b))
  @proposal.results.grow_to(@proposal.steps.size, none)
}

fn Packer.finish(edit self, goal: Goal) {
  Goal { slot, source } = goal
  is_untouched = @contents[slot] == :original(slot)
  if @contents[slot] == source or (is_untouched and @in_place.has(slot)) { return }
  @emit(slot, :just(@operand(source)), source)
}

// Returns the slot that the value has left.
fn Packer.move(edit self, value: Source, to: Slot) -> Slot {
  from = @release(value)
  @hold(to, :just(:slot(from)), value)
  from
}

// A home is a worse spare than other slots, since its owner may have to wait somewhere else. One
// that was in place is worse still, since it will have to be filled again.
fn Packer.rank(self, slot: Slot) -> (Int, Slot) {
  (if @owners.has(slot) { 1 } else if @in_place.has(slot) { 2 } else { 0 }, slot)
}

fn Packer.spare(self) -> Slot? { (try @free.first()).1 }

fn Packer.is_free(self, slot: Slot) -> Bool { @places.get(@contents[slot]) != slot }

fn Packer.operand(self, source: Source) -> Operand {
  if source is :literal(value) { :literal(value) } else { :slot(@places[source]) }
}

fn Packer.release(edit self, value: Source) -> Slot {
  slot = @places.swap_remove(value) else panic("it was needed until now")
  _ = @free.add(@rank(slot))
  slot
}

fn Packer.hold(edit self, slot: Slot, expression: Expression, value: Source) {
  _ = @free.remove(@rank(slot))
  @places[value] = slot
  @emit(slot, expression, value)
}

fn Packer.emit(edit self, slot: Slot, expression: Expression, value: Source) {
  @contents[slot] = value
  @proposal.steps.push(Step { slot, expression })
  @proposal.results.push(value)
}
