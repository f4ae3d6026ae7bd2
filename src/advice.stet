// Reads the advice that the routine's author gives the planner, and checks it against both
// versions.
import ./bytecode { Routine }
import ./lines { BadLine, Mistake }

pub type Advice { skipped: Set<Text> = Set() }

pub fn Advice.new() -> Advice { Advice {} }

pub fn Advice.skips(self, checkpoint: Str) -> Bool { @skipped.has(checkpoint) }

type Reader { outgoing: read Routine, incoming: read Routine, advice: Advice = Advice() }

pub fn parse(text: Str, outgoing: Routine, incoming: Routine) -> Advice fails BadLine {
  var reader = Reader { outgoing, incoming }
  lines.each_line(text, (_, words) => reader.add(words))
  take reader.advice
}

fn Reader.add(edit self, words: [Str]) {
  match words {
    ["skip", name] => @advice.skipped.add(@checkpoint(name))
    else => fail Mistake { message: "`{words.join(" ")}` isn't advice" }
  }
}

fn Reader.checkpoint(self, name: Str) -> Text {
  if @outgoing.checkpoints.has(name) or @incoming.checkpoints.has(name) { return name }
  fail Mistake { message: "neither version has a checkpoint `{name}`" }
}
