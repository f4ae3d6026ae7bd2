// A term says how a value was arrived at. Both versions share one table that stores each term once,
// so two values were worked out in the same way exactly when their terms have the same number.
import ./ops { Op, Type, Value }
import ./sites { Rank }

// A term's parts always have lower numbers than it does.
pub type TermId = u32

// The name of a variable or a channel, which has the same number in both versions.
pub type Name = u32

// One that's taken on each pass of a loop is never the same as one that's taken once.
pub data Reading { variable: Name, of: Type, channel: Name, rank: Rank, is_in_loop: Bool }

pub type Form =
  | constant(Value)
  | apply(Op, TermId, TermId)
  | reading(Reading, is_displaced: Bool)
  // What a variable held as the current pass of a loop began, by the number of that loop.
  | earlier_pass(loop_number: u32, is_shifted: Bool)
  // One of several values, depending on which branches were taken. `paths` lists both.
  | choice(paths: TermId, nth: u32)
  // A part of such a list.
  | pair(TermId, TermId)
  // An old value that came from other work than the new one with its term.
  | outdated(TermId)
  // An old value that the advice gives to a new variable.
  | given(TermId)
  // A new value with no formula, for which the old one might disagree with what the advice gives.
  | doubted(TermId)
  // A value as the instruction at `line` left it. Only `lineage` has these, in a table of its own.
  | assigned(TermId, line: u32)

pub fn Form.each_part(self, visit: fn(TermId)) {
  match self {
    :apply(_, a, b) | :pair(a, b) => for part in [a, b] { visit(part) }
    :choice(inner, _) | :outdated(inner) | :given(inner) | :doubted(inner) | :assigned(inner, _) =>
      visit(inner)
    :constant(_) | :reading(_, _) | :earlier_pass(_, _) => {}
  }
}

// A term with an owner began as that variable's running value: what it brought from an earlier pass
// of a loop, or a loop's update of it in place. So carrying one on replaces no other value.
pub data Term { form: Form, of: Type, owner: Name? = none }

pub type Terms { ids: Map<Term, TermId> = Map(), names: Set<Text> = Set() }

pub fn Terms.new() -> Terms { Terms {} }

pub fn Terms.count(self) -> Size { @ids.size }

pub fn Terms.at(self, id: TermId) -> Term { @ids.key_at(id) }

pub fn Terms.add(edit self, term: Term) -> TermId { @ids.get_or_insert(term, TermId(@ids.size)) }

pub fn Terms.name(edit self, text: Str) -> Name {
  @names.add(text)
  Name(@names.position(text) else panic("it was just added"))
}

pub fn Terms.text(self, name: Name) -> Str { @names.key_at(name) }

pub fn Terms.constant(edit self, value: Value) -> TermId {
  @add(Term { form: :constant(value), of: value.of })
}

// An operation on constants is done now, so that a conversion won't have to.
pub fn Terms.apply(edit self, op: Op, a: TermId, b: TermId, owner: Name? = none) -> TermId {
  if @at(a).form is :constant(first) and @at(b).form is :constant(second) {
    return @constant(Value { of: op.gives, bits: op.evaluate(first.bits, second.bits) })
  }

  @add(Term { form: :apply(op, a, b), of: op.gives, owner })
}

pub fn Terms.pair(edit self, a: TermId, b: TermId) -> TermId {
  @add(Term { form: :pair(a, b), of: :bool })
}

pub fn Terms.outdated(edit self, id: TermId) -> TermId {
  @add(Term { form: :outdated(id), of: @at(id).of })
}

pub fn Terms.given(edit self, id: TermId) -> TermId {
  @add(Term { form: :given(id), of: @at(id).of })
}

pub fn Terms.doubted(edit self, id: TermId) -> TermId {
  @add(Term { form: :doubted(id), of: @at(id).of })
}

pub fn Terms.is_made_from(self, whole: TermId, part: TermId) -> Bool {
  var seen = Set<TermId>(), waiting: List<TermId> = [whole]
  while waiting.pop() is some(id) {
    if id == part { return true }
    if id < part or seen.has(id) { continue }
    seen.add(id)
    @at(id).form.each_part(inner => waiting.push(inner))
  }

  false
}
