// Finds a source in the old frame for each value that the new code needs at a checkpoint.
//
// Only the old code's live variables are used. The others may hold anything, since an earlier
// conversion will have left them out.
import ./bytecode { Slot }
import ./formers { Formers }
import ./marks { Marks }
import ./memo { Memo }
import ./numbering { Held }
import ./recipe { Formula, Goal, Recipe, Source }
import ./terms { TermId, Terms }
import ./walk

// A variable of the new version. `namesake` is the old variable with its name, if that's live.
// `stand_in` is the old value that takes the place of its running value, and `is_carried` says that
// this is the namesake's.
pub data Need { slot: Slot, term: TermId, stand_in: TermId?, is_carried: Bool, namesake: Held? }

// `term` is the value in the old version's terms, where each running value is the one carried on.
// If the value has no source, `lost` is a reading, a choice or an earlier pass that it depends on,
// and that the old frame doesn't hold. `is_advised` says that it comes from a given value.
pub data Finding { term: TermId, lost: TermId? = none, is_advised: Bool = false }

// A new slot and the term that it's to get. `from` is the old variable to copy, if no other will
// do. Two that have one term may still differ, since an earlier switch may have given them their
// values.
pub data Wanted { slot: Slot, term: TermId, from: Slot? }

// A running value of the new version, and the old one that takes its place.
data Carry { new_term: TermId, old_term: TermId }

// Findings last from one checkpoint to the next, until something that they depend on changes.
// Otherwise a deep formula would be followed down again at each of them.
pub type SourceFinder {
  findings: Memo<Finding> = memo.new(),
  last_restated: Marks<TermId> = marks.new(),  // for each formula that has been linked
  formers: Formers,
  deadlines: Map<TermId, u32> = Map(),  // the position at which each of these findings changes

  // The rest is about the latest checkpoint.
  position: u32? = 0,
  available: List<Held> = [],
  by_slot: Marks<TermId> = marks.new(),
  holders: Marks<Slot> = marks.new(),
  carries: List<Carry> = [],
  carried: Marks<TermId> = marks.new(),
  formulas: Marks<u32> = marks.new(),
}

// `expiries` has the position from which each term is outdated. Only advice needs it.
pub fn SourceFinder.new(expiries: [u32]) -> SourceFinder {
  SourceFinder { formers: Formers(expiries) }
}

// Sets the position at which an outdated result may be good again. With none, no such result is.
pub fn SourceFinder.move_to(edit self, position: u32?) {
  for id, until in replace(edit @deadlines, Map()) {
    if is_before(position, until) != is_before(@position, until) { @findings.forget(id) }
    if @findings.get(id) is not none { @deadlines[id] = until }
  }

  @position = position
}

fn is_before(position: u32?, deadline: u32) -> Bool { position is some(at) and at < deadline }

fn Need.carry(self) -> Carry? { Carry { new_term: @term, old_term: try @stand_in } }

// Returns each need's value as a term over what the old frame holds.
pub fn SourceFinder.find(
  edit self,
  needs: [Need],
  available: [Held],
  edit table: Terms,
) -> List<Finding> {
  @set_available(available)
  @set_carries(needs.filter_map(need => need.carry()))

  // Nothing below this term can depend on a running value that the versions update differently.
  var first_diverged = TermId.max_value()
  for carry in @carries {
    if carry.new_term != carry.old_term { first_diverged = min(first_diverged, carry.new_term) }
  }

  needs.map(need => {
    is_plain_copy = need.term < first_diverged and @is_held(need.term)
    if is_plain_copy { Finding { term: need.term } } else { @resolve(need.term, edit table) }
  })
}

fn SourceFinder.set_available(edit self, available: [Held]) {
  for held in available {
    if not @is_held(held.term) { @findings.forget(held.term) }
  }

  @by_slot.clear()
  @holders.clear()
  for held in available {
    @by_slot.put(held.slot, held.term)
    @holders.put(held.term, held.slot)
  }

  for held in replace(edit @available, copy available) {
    if not @is_held(held.term) { @findings.forget(held.term) }
  }
}

fn SourceFinder.set_carries(edit self, take carries: List<Carry>) {
  for carry in carries {
    if @carried.get(carry.new_term) != carry.old_term { @findings.forget(carry.new_term) }
  }

  @carried.clear()
  for carry in carries { @carried.put(carry.new_term, carry.old_term) }
  for carry in replace(edit @carries, carries) {
    if @carried.get(carry.new_term) is none { @findings.forget(carry.new_term) }
  }
}

pub fn SourceFinder.resolve(edit self, root: TermId, edit table: Terms) -> Finding {
  @findings.get(root) else walk.answer(root, id => {
    finding = @decide(id, edit table)
    @findings.put(id, finding)
    finding
  })
}

fn SourceFinder.decide(edit self, id: TermId, edit table: Terms) -> Finding {
  if @carried.get(id) is some(old_term) { return Finding { term: old_term } }
  term = table.at(id)
  if term.form is :constant(_) { return Finding { term: id } }
  if term.form is :given(old_term) { return Finding { term: old_term, is_advised: true } }
  if term.form is :doubted(lost) { return Finding { term: id, lost } }
  :apply(op, a, b) = term.form
    else return Finding { term: id, lost: if @is_held(id) { none } else { id } }

  // A formula is followed down even if the old frame has its result, so that it agrees with the
  // running values that are carried on beside it.
  (first, second) = (walk.part(@findings, a), walk.part(@findings, b))
  is_unchanged = first.term == a and second.term == b
  restated = if is_unchanged { id } else { table.apply(op, first.term, second.term, term.owner) }
  @link(id, a, b, restated)

  lost = first.lost else second.lost
  is_advised = first.is_advised or second.is_advised
  if is_advised and @outdated_result(id, restated, edit table) is some(old_term) {
    return Finding { term: old_term, is_advised }
  }

  if lost is none or @is_held(restated) { return Finding { term: restated, is_advised } }
  if @is_held(id) { Finding { term: id } } else { Finding { term: restated, lost, is_advised } }
}

// Returns an outdated value in the old frame that's the very result of this formula.
fn SourceFinder.outdated_result(
  edit self,
  id: TermId,
  restated: TermId,
  edit table: Terms,
) -> TermId? {
  former = @formers.of(restated, edit table)
  if former.term == restated { return none }
  old_term = table.outdated(former.term)
  @findings.link(id, depends_on: old_term)
  if not @is_held(old_term) { return none }
  @deadlines[id] = former.until
  if is_before(@position, former.until) { old_term } else { none }
}

// A formula's finding depends on its operands', and on whether its restated term is held.
fn SourceFinder.link(edit self, id: TermId, a: TermId, b: TermId, restated: TermId) {
  before = @last_restated.get(id)
  if before is none {
    @findings.link(id, depends_on: a)
    @findings.link(id, depends_on: b)
  }

  if before != restated and restated != id { @findings.link(id, depends_on: restated) }
  @last_restated.put(id, restated)
}

pub fn SourceFinder.is_held(self, id: TermId) -> Bool { @holders.get(id) is not none }

// Turns what `find` just found into a recipe.
pub fn SourceFinder.recipe(edit self, wanted: [Wanted], table: Terms) -> Recipe {
  var made = Recipe {}
  for index, id in @terms_to_calculate(wanted, table) {
    :apply(op, a, b) = table.at(id).form else panic("anything else was found in the old frame")
    @formulas.put(id, u32(index))
    made.formulas.push(Formula { op, a: @source(a, table), b: @source(b, table) })
  }

  made.goals = wanted.map(item => Goal {
    slot: item.slot,
    source: if @is_in_place(item) { :original(item.slot) } else { @source_for(item, table) },
  })

  made
}

// Returns a recipe for the same values that depends on fewer old slots. Each constant is a literal,
// and a value that may come from several slots is taken from one that's needed anyway, if any is.
pub fn SourceFinder.lean_recipe(edit self, wanted: [Wanted], table: Terms) -> Recipe {
  for item in wanted {
    if @is_in_place(item) { @holders.put(item.term, item.slot) }
  }

  for item in wanted { @holders.put(item.term, item.from else continue) }

  var made = @recipe(wanted, table)
  for at, item in wanted { made.goals[at].source = @source_for(item, table) }
  made
}

fn SourceFinder.is_in_place(self, item: Wanted) -> Bool {
  if item.from is some(slot) { slot == item.slot } else { @by_slot.get(item.slot) == item.term }
}

fn SourceFinder.source_for(self, item: Wanted, table: Terms) -> Source {
  if item.from is some(slot) { :original(slot) } else { @source(item.term, table) }
}

// Returns each term once, after those that it uses.
fn SourceFinder.terms_to_calculate(edit self, wanted: [Wanted], table: Terms) -> List<TermId> {
  @formulas.clear()
  var found = List<TermId>(), waiting = wanted.map(item => item.term)
  while waiting.pop() is some(id) {
    if @is_held(id) or @formulas.get(id) is not none { continue }
    :apply(_, a, b) = table.at(id).form else continue
    @formulas.put(id, 0)
    found.push(id)
    waiting.extend([a, b])
  }

  found.sort()
  found
}

fn SourceFinder.source(self, id: TermId, table: Terms) -> Source {
  if table.at(id).form is :constant(value) { return :literal(value) }
  if @holders.get(id) is some(slot) { return :original(slot) }
  :formula(@formulas.get(id) else panic("what isn't held is calculated"))
}
