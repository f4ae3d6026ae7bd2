// Reads the advice that's given to the planner, and checks it against both versions.
import ./bytecode { Routine }
import ./lines { BadLine, Mistake }

data Scope { accepted: Set<Text> = Set() }

pub type Advice {
  skipped: Set<Text> = Set(),
  everywhere: Scope = Scope {},
  confined: Map<Text, Scope> = Map(),  // by checkpoint
}

pub fn Advice.new() -> Advice { Advice {} }

pub fn Advice.skips(self, checkpoint: Str) -> Bool { @skipped.has(checkpoint) }

pub fn Advice.accepts(self, checkpoint: Str, channel: Str) -> Bool {
  @everywhere.accepted.has(channel)
    or (@confined.get(checkpoint) is some(scope) and scope.accepted.has(channel))
}

type Reader {
  outgoing: read Routine,
  incoming: read Routine,
  advice: Advice = Advice(),
  section: Set<Text> = Set(),  // the checkpoints of the latest `at`, if there has been one
}

pub fn parse(text: Str, outgoing: Routine, incoming: Routine) -> Advice fails BadLine {
  var reader = Reader { outgoing, incoming }
  lines.each_line(text, (_, words) => reader.add(words))
  take reader.advice
}

fn Reader.add(edit self, words: [Str]) {
  match words {
    ["accept", name] => @accept(name)
    ["skip", name] => @advice.skipped.add(@checkpoint(name))
    ["at", _, ..] => {
      @section = Set.of(words[1..].map(name => @checkpoint(name)))
      for checkpoint in @section { _ = @advice.confined.get_or_insert(checkpoint, Scope {}) }
    }
    else => fail Mistake { message: "`{words.join(" ")}` isn't advice" }
  }
}

fn Reader.accept(edit self, channel: Str) {
  if not (@outgoing.channels.has(channel) or @incoming.channels.has(channel)) {
    fail Mistake { message: "neither version has a channel `{channel}`" }
  }

  if @section.is_empty() { @advice.everywhere.accepted.add(channel) }
  for checkpoint in @section { @advice.confined[checkpoint].accepted.add(channel) }
}

fn Reader.checkpoint(self, name: Str) -> Text {
  if @outgoing.checkpoints.has(name) or @incoming.checkpoints.has(name) { return name }
  fail Mistake { message: "neither version has a checkpoint `{name}`" }
}
