// Reads the advice that's given to the planner, and checks it against both versions.
import ./bytecode { Expression, Operand, Routine, Slot }
import ./lines { BadLine, Mistake }
import ./listing
import ./ops { Type }
import ./recipe { Formula, Source }

// `values` has what the lines so far have given each new variable.
data Scope { values: Map<Slot, Source> = Map(), accepted: Set<Text> = Set() }

pub type Advice {
  pub readonly formulas: Set<Formula> = Set(),  // Each may use those before it.
  pub readonly has_values: Bool = false,
  skipped: Set<Text> = Set(),
  everywhere: Scope = Scope {},
  confined: Map<Text, Scope> = Map(),  // by checkpoint
}

pub fn Advice.new() -> Advice { Advice {} }

pub fn Advice.skips(self, checkpoint: Str) -> Bool { @skipped.has(checkpoint) }

pub fn Advice.accepts(self, checkpoint: Str, channel: Str) -> Bool {
  @everywhere.accepted.has(channel)
    or (@confined.get(checkpoint) is some(scope) and scope.accepted.has(channel))
}

// Returns what the last line for a new variable gives it, at a checkpoint.
pub fn Advice.value(self, checkpoint: Str, slot: Slot) -> Source? {
  if @confined.get(checkpoint) is some(scope) and scope.values.get(slot) is some(source) {
    return source
  }

  @everywhere.values.get(slot)
}

// While a line is read, the old version's slots are numbered after the new one's.
type Reader {
  outgoing: read Routine,
  incoming: read Routine,
  types: List<Type>,
  advice: Advice = Advice(),
  section: Set<Text> = Set(),  // the checkpoints of the latest `at`, if there has been one
}

pub fn parse(text: Str, outgoing: Routine, incoming: Routine) -> Advice fails BadLine {
  var reader = Reader { outgoing, incoming, types: incoming.types + outgoing.types }
  lines.each_line(text, (_, words) => reader.add(words))
  take reader.advice
}

fn Reader.add(edit self, words: [Str]) {
  match words {
    [_, "=", "read", _] => fail Mistake { message: "advice can't read a channel" }
    [name, "=", _, ..] => @assign(name, words[2..])
    ["accept", name] => @accept(name)
    ["skip", name] => @advice.skipped.add(@checkpoint(name))
    ["at", _, ..] => {
      @section = Set.of(words[1..].map(name => @checkpoint(name)))
      for checkpoint in @section { _ = @advice.confined.get_or_insert(checkpoint, Scope {}) }
    }
    else => fail Mistake { message: "`{words.join(" ")}` isn't advice" }
  }
}

fn Reader.assign(edit self, name: Str, words: [Str]) {
  slot = variable(@incoming, "new", name)
  expression = listing.parse_value(name, slot, words, @types, word => @operand(word))
  @advice.has_values = true
  if @section.is_empty() { @advice.everywhere.values[slot] = @source(expression, none) }
  for checkpoint in @section.keys() {
    source = @source(expression, checkpoint)
    @advice.confined[checkpoint].values[slot] = source
  }
}

fn variable(routine: Routine, age: Str, name: Str) -> Slot {
  routine.slot(name) else fail Mistake { message: "the {age} version doesn't declare `{name}`" }
}

fn Reader.operand(self, word: Str) -> Operand {
  if ops.parse_literal(word) is some(value) { return :literal(value) }
  name = word.strip_prefix("old.") else return :slot(variable(@incoming, "new", word))
  :slot(Slot(@incoming.types.size) + variable(@outgoing, "old", name))
}

// `checkpoint` is none for a line that applies everywhere.
fn Reader.source(edit self, expression: Expression, checkpoint: Str?) -> Source {
  match expression {
    :just(operand) => @look_up(operand, checkpoint)
    :apply(op, a, b) => {
      formula = Formula { op, a: @look_up(a, checkpoint), b: @look_up(b, checkpoint) }
      @advice.formulas.add(formula)
      :formula(u32(@advice.formulas.position(formula) else panic("it was just added")))
    }
  }
}

fn Reader.look_up(self, operand: Operand, checkpoint: Str?) -> Source {
  match operand {
    :literal(value) => :literal(value)
    :slot(slot) if slot >= @incoming.types.size => :original(slot - Slot(@incoming.types.size))
    :slot(slot) => {
      given = if checkpoint is some(name) {
        @advice.value(name, slot)
      } else {
        @advice.everywhere.values.get(slot)
      }

      if given is some(source) { return source }
      place = if checkpoint is some(name) { " at `{name}`" } else { "" }
      fail Mistake { message: "no earlier line gives `{@incoming.name(slot)}`{place}" }
    }
  }
}

fn Reader.accept(edit self, channel: Str) {
  if not (@outgoing.channels.has(channel) or @incoming.channels.has(channel)) {
    fail Mistake { message: "neither version has a channel `{channel}`" }
  }

  if @section.is_empty() { @advice.everywhere.accepted.add(channel) }
  for checkpoint in @section { @advice.confined[checkpoint].accepted.add(channel) }
}

fn Reader.checkpoint(self, name: Str) -> Text {
  if @outgoing.checkpoints.has(name) or @incoming.checkpoints.has(name) { return name }
  fail Mistake { message: "neither version has a checkpoint `{name}`" }
}
