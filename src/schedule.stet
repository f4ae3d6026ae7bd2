// Puts a recipe's work in an order that converts the frame in place.
//
// Each formula is a task, and so is each copy. A task runs once its operands exist and nothing else
// needs the value in its slot. Only when every task is waiting is a value moved aside, which costs
// a step. A value that's already where it belongs costs nothing.
import ./bytecode { Expression, Operand, Slot }
import ./conversion { Proposal, Step }
import ./ops { Op }
import ./recipe { Recipe, Source }
import ./rows { Rows }

type TaskId = u32

// A formula has the same number as a task and as a value. The old values are numbered after those.
type ValueId = u32

// `slot` is none for an intermediate result, which can go anywhere. `op` is none for a copy.
data Task { slot: Slot?, op: Op?, a: Source, b: Source, is_done: Bool = false }

// `place` is none until the value has been worked out. Once it has reached a goal, it's settled.
data Holding { source: Source, place: Slot?, readers: Int = 0, is_settled: Bool = false }

// A slot that has a goal, or began with a value that's needed. The others are free for any use.
data Cell { holds: ValueId? = none, wanted_by: TaskId? = none, has_goal: Bool = false }

type Scheduler {
  tasks: List<Task> = [],
  values: List<Holding> = [],
  originals: Map<Slot, ValueId> = Map(),
  cells: Map<Slot, Cell> = Map(),
  spare: List<Slot> = [],
  next_unused: Slot = 0,
  woken: List<TaskId> = [],
  proposal: Proposal = Proposal {},
}

// The goals have to be for different slots, and every formula has to be used.
pub fn schedule(recipe: Recipe) -> Proposal {
  var scheduler = Scheduler {}
  scheduler.add_tasks(recipe)
  users = scheduler.count_readers(recipe.formulas.size)
  for id in 0..scheduler.tasks.size { scheduler.run_from(TaskId(id), users) }

  // The first task that's left has its operands, so it can only be waiting for its slot.
  for id in 0..scheduler.tasks.size {
    if scheduler.tasks[id].is_done { continue }
    scheduler.move_aside(scheduler.tasks[id].slot else panic("a waiting task has a slot"))
    scheduler.run_from(TaskId(id), users)
  }

  take scheduler.proposal
}

fn Scheduler.add_tasks(edit self, recipe: Recipe) {
  for index, formula in recipe.formulas {
    @tasks.push(Task { slot: none, op: formula.op, a: formula.a, b: formula.b })
    @values.push(Holding { source: :formula(u32(index)), place: none })
  }

  for goal in recipe.goals {
    var wanted_by: TaskId? = none
    if goal.source is :formula(index) and @tasks[index].slot is none {
      @tasks[index].slot = goal.slot
      wanted_by = index
    } else if goal.source != :original(goal.slot) {
      wanted_by = TaskId(@tasks.size)
      @tasks.push(Task { slot: goal.slot, op: none, a: goal.source, b: goal.source })
    }

    @cells[goal.slot] = Cell { wanted_by, has_goal: true }
  }
}

// Returns the tasks that use each formula.
fn Scheduler.count_readers(edit self, formula_count: Size) -> Rows<TaskId> {
  var uses = List<(u32, TaskId)>()
  for id in 0..@tasks.size {
    task = @tasks[id]
    task.each_operand(source => {
      if source is :original(slot) and not @originals.has(slot) { @add_original(slot) }
      if source is :formula(index) { uses.push((index, TaskId(id))) }
      if @value_id(source) is some(value) { @values[value].readers += 1 }
    })
  }

  rows.group(formula_count, uses)
}

fn Task.each_operand(self, visit: fn(Source)) {
  visit(@a)
  if @b != @a { visit(@b) }
}

fn Scheduler.add_original(edit self, slot: Slot) {
  value = ValueId(@values.size)
  @originals[slot] = value
  edit cell = @cells.get_or_insert(slot, Cell {})
  cell.holds = value
  is_settled = cell.has_goal and cell.wanted_by is none
  @values.push(Holding { source: :original(slot), place: slot, is_settled })
}

fn Scheduler.value_id(self, source: Source) -> ValueId? {
  match source {
    :original(slot) => @originals[slot]
    :formula(index) => index
    :literal(_) => none
  }
}

// Returns none if the source hasn't been worked out yet.
fn Scheduler.operand(self, source: Source) -> Operand? {
  if source is :literal(value) { return :literal(value) }
  :slot(try @values[try @value_id(source)].place)
}

// Runs a task if it can be run, and then all those that were waiting for it.
fn Scheduler.run_from(edit self, first: TaskId, users: Rows<TaskId>) {
  @woken.push(first)
  while @woken.pop() is some(id) {
    task = @tasks[id]
    if task.is_done or not @may_write(task) { continue }
    a = @operand(task.a) else continue
    b = @operand(task.b) else continue
    @tasks[id].is_done = true
    task.each_operand(source => if @value_id(source) is some(value) { @finish_reading(value) })

    slot = task.slot else @take_spare()
    if task.op is some(op) {
      @emit(slot, :apply(op, a, b), :formula(id))
      @values[id].place = slot
      @values[id].is_settled = task.slot is not none
      @woken.extend(users.of(id))
    } else {
      @emit(slot, :just(a), task.a)
      if @value_id(task.a) is some(value) { @settle(value, slot) }
    }
  }
}

// A step reads its operands before it writes, so a value's last reader may replace it.
fn Scheduler.may_write(self, task: Task) -> Bool {
  slot = task.slot else return true
  occupant = @cells[slot].holds else return true
  Holding { source, readers, .. } = @values[occupant]
  readers == 1 and (task.a == source or task.b == source)
}

fn Scheduler.finish_reading(edit self, value: ValueId) {
  @values[value].readers -= 1
  Holding { place, readers, is_settled, .. } = @values[value]
  if is_settled or readers > 1 { return }
  slot = place else panic("a value that was read has a place")
  if readers == 0 {
    @vacate(slot)
  } else if @cells.get(slot)?.wanted_by is some(task) {
    @woken.push(task)
  }
}

// Once a value has been copied to a goal, its other readers can find it there. That often breaks a
// cycle at no cost.
fn Scheduler.settle(edit self, value: ValueId, slot: Slot) {
  Holding { place, readers, is_settled, .. } = @values[value]
  if is_settled or readers == 0 { return }
  @values[value].place = slot
  @values[value].is_settled = true
  @vacate(place else panic("a value that was copied has a place"))
}

fn Scheduler.vacate(edit self, slot: Slot) {
  if edit @cells.get(slot) is some(cell) and cell.wanted_by is some(task) {
    cell.holds = none
    @woken.push(task)
  } else {
    @spare.push(slot)
  }
}

fn Scheduler.move_aside(edit self, slot: Slot) {
  value = @cells[slot].holds else panic("a waiting task's slot is occupied")
  spare = @take_spare()
  @emit(spare, :just(:slot(slot)), @values[value].source)
  @values[value].place = spare
  @cells[slot].holds = none
}

// The frame grows only if it has no slot to spare.
fn Scheduler.take_spare(edit self) -> Slot {
  if @spare.pop() is some(slot) { return slot }
  while @cells.has(@next_unused) { @next_unused += 1 }
  @next_unused += 1
  @next_unused - 1
}

fn Scheduler.emit(edit self, slot: Slot, expression: Expression, result: Source) {
  @proposal.steps.push(Step { slot, expression })
  @proposal.results.push(result)
}
