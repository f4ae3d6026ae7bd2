// Follows the term and the history that each variable holds, as `numbering` walks the code.
import ./bytecode { Expression, Operand, Slot }
import ./dominators { Tree }
import ./flow { BlockId }
import ./history { History }
import ./loops { Loops }
import ./scopes { Scopes }
import ./terms { Name, Term, TermId, Terms }

// How finely the terms tell values apart.
pub type Grain =
  | by_value  // A copy has the term of its original, and so does a formula that's worked out twice.
  | by_setting  // Each instruction that sets a variable gives it a term of its own.

// The latest running value that a variable has had.
pub data LastRun { term: TermId, until: u32 }

pub data Content { term: TermId, history: History, set_in: BlockId, last_run: LastRun? }

pub type Holdings {
  grain: Grain,
  names: [Name],  // by slot
  nest: read Loops,
  current: Scopes<Content>,
  originals: Map<TermId, TermId> = Map(),  // of the copies that are told apart
  settings: List<TermId> = [],
  pub readonly block: BlockId = 0,  // the one in hand
}

pub fn Holdings.new(grain: Grain, names: [Name], nest: Loops) -> Holdings {
  Holdings { grain, names, nest, current: scopes.new(names.size) }
}

// Has to be called for the blocks in the tree's order.
pub fn Holdings.enter(edit self, block: BlockId, tree: Tree) {
  @current.enter(block, tree)
  @block = block
}

// Returns every term that has been set, in order.
pub fn Holdings.into_settings(take self) -> List<TermId> { take @settings }

// The outermost one around the block in hand.
pub fn Holdings.in_loop(self) -> BlockId? { @nest.outermost[@block] }

pub fn Holdings.content(self, slot: Slot) -> Content { @current.live(slot) }

pub fn Holdings.last_run(self, slot: Slot) -> LastRun? { (try @current.get(slot)).last_run }

pub fn Holdings.term_of(self, operand: Operand, edit table: Terms) -> TermId {
  match operand {
    :slot(slot) => @content(slot).term
    :literal(value) => table.constant(value)
  }
}

pub fn Holdings.set(edit self, slot: Slot, term: TermId, history: History) {
  last_run: LastRun? = if history.is_running() {
    LastRun { term, until: history.runs_until }
  } else {
    @last_run(slot)
  }

  @settings.push(term)
  @current.set(slot, Content { term, history, set_in: @block, last_run })
}

pub fn Holdings.assign(
  edit self,
  slot: Slot,
  expression: Expression,
  line: u32,
  edit table: Terms,
) {
  match expression {
    :just(operand) => {
      term = @term_of(operand, edit table)
      @store(slot, term, line, @is_in_place(slot, term), edit table)
    }
    :apply(op, first, second) => {
      (a, b) = (@term_of(first, edit table), @term_of(second, edit table))
      is_in_place = @is_in_place(slot, a) or @is_in_place(slot, b)
      term = table.apply(op, a, b, if is_in_place { @names[slot] } else { none })
      @store(slot, term, line, is_in_place, edit table)
    }
  }
}

pub fn Holdings.take_reading(edit self, slot: Slot, reading: TermId, line: u32, edit table: Terms) {
  @store(slot, reading, line, is_in_place: false, edit table)
}

fn Holdings.store(
  edit self,
  slot: Slot,
  value: TermId,
  line: u32,
  is_in_place: Bool,
  edit table: Terms,
) {
  before = @current.get(slot)?.history else History()
  term = match @grain {
    :by_value => value
    :by_setting => @setting(slot, value, line, edit table)
  }

  @set(slot, term, before.after(term, line, @in_loop(), is_in_place))
}

// A running value that's copied out and back is still the setting that it was.
fn Holdings.setting(edit self, slot: Slot, value: TermId, line: u32, edit table: Terms) -> TermId {
  if @is_in_place(slot, value) { return @content(slot).term }
  Term { form, of, .. } = table.at(value)
  setting = table.add(Term { form: :assigned(value, line), of })
  if form is not :apply(_, _, _) { @originals[setting] = @original(value) }
  setting
}

fn Holdings.original(self, term: TermId) -> TermId { @originals.get(term) else term }

// Returns true if a loop that sets the variable from this operand updates it in place, since the
// operand is the running value that the variable has now. What it had before the loop doesn't
// count: a loop that handed it from pass to pass would have a merge for it.
fn Holdings.is_in_place(self, slot: Slot, operand: TermId) -> Bool {
  head = @nest.innermost[@block] else return false
  Content { term, history, set_in, .. } = @current.get(slot) else return false
  term == @original(operand) and history.is_running() and @nest.has(head, set_in)
}
