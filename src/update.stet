// The update file, which has the conversion for each approved checkpoint.
//
//   switchover 1
//   old SHA-256 of the old listing
//   new SHA-256 of the new listing
//   slots 9                       how large the frame has to be while it's converted
//   at top                        a checkpoint, and then its steps
//     s8 = s1
//     s1 = mul_float s4, 0.75
//   end SHA-256 of all the lines above
import ./bytecode { Expression, Operand, Slot }
import ./conversion { Step }
import ./lines { BadLine, Mistake }
import ./ops { Op }
import ./plan { Verdict }
import ./version { Version }

// An update that has been read from `text`, for these two versions.
pub type Update {
  pub readonly slots: Slot,
  pub readonly conversions: Map<Text, List<Step>>,
  pub readonly text: ProofOnly<Text>,
  pub readonly outgoing: ProofOnly<Version>,
  pub readonly incoming: ProofOnly<Version>,
}
  // It isn't damaged, and it names both versions.
  claim is_sealed(@text)
  claim @text.starts_with(
    "switchover 1\nold " + @outgoing.digest + "\nnew " + @incoming.digest + "\n"
  )
  // The frame has room for both versions and for every step.
  claim @slots >= @outgoing.routine.types.size and @slots >= @incoming.routine.types.size
  claim every checkpoint, steps in @conversions {
    @incoming.routine.checkpoints.has(checkpoint) and conversion.fit(steps, @slots)
  }

// The last line is the SHA-256 of all that's above it.
spec fn is_sealed(text: [u8]) -> Bool {
  end = text.size - "end \n".size - 64
  end >= 0 and text[end..] == "end " + version.digest_of(text[..end]) + "\n"
}

// What has been read of an update so far.
type Draft { slots: Slot = 0, conversions: Map<Text, List<Step>> = Map() }

// The update has the steps of each approved checkpoint, and nothing else.
pub spec fn Update.has_just(self, verdicts: [Verdict]) -> Bool {
  (every verdict in verdicts {
    if verdict.outcome is :approved(made, _, _) {
      @conversions.get(verdict.checkpoint) == made.steps
    }
  })
    and every checkpoint, _ in @conversions {
      any verdict in verdicts {
        verdict.checkpoint == checkpoint and verdict.outcome is :approved(_, _, _)
      }
    }
}

// At least one checkpoint has to be approved. The steps were checked, but their text wasn't, so
// this reads it back just as a switch will, and panics if anything has changed.
pub fn write(
  verdicts: [Verdict],
  outgoing: Version,
  incoming: Version,
  slots: Size = plan.unlimited,
) -> Text {
  claim parse(result, outgoing, incoming) returns pending
    and pending.has_just(verdicts)
    and pending.slots <= slots

  text = text_of(verdicts, outgoing, incoming)
  pending = parse(text, outgoing, incoming) catch e { panic("the update can't be read back: {e}") }
  if not pending.matches(verdicts) { panic("the update reads back as other steps") }
  if pending.slots > slots { panic("the update doesn't fit the frame") }
  text
}

fn Update.matches(self, verdicts: [Verdict]) -> Bool {
  claim result == @has_just(verdicts)

  var approved = Set<Text>()
  for at, verdict in verdicts {
    invariant every done in verdicts[..at] {
      if done.outcome is :approved(made, _, _) {
        @conversions.get(done.checkpoint) == made.steps and approved.has(done.checkpoint)
      }
    }

    invariant every checkpoint in approved {
      any done in verdicts {
        done.checkpoint == checkpoint and done.outcome is :approved(_, _, _)
      }
    }

    :approved(made, _, _) = verdict.outcome else continue
    if @conversions.get(verdict.checkpoint) != made.steps { return false }
    approved.add(verdict.checkpoint)
  }

  @conversions.all((checkpoint, _) => approved.has(checkpoint))
}

fn text_of(verdicts: [Verdict], outgoing: Version, incoming: Version) -> Text {
  var slots = frame_size(outgoing, incoming)
  for verdict in verdicts {
    :approved(made, _, _) = verdict.outcome else continue
    for step in made.steps { slots = max(slots, Int(step.slot) + 1) }
  }

  var out = "switchover 1\nold {outgoing.digest}\nnew {incoming.digest}\nslots {slots}\n"
  for verdict in verdicts {
    :approved(made, _, _) = verdict.outcome else continue
    out.add("at {verdict.checkpoint}\n")
    for step in made.steps { write_step(edit out, step) }
  }

  checksum = version.digest(out)
  out.add("end {checksum}\n")
  out
}

fn frame_size(outgoing: Version, incoming: Version) -> Int {
  max(outgoing.routine.types.size, incoming.routine.types.size)
}

fn write_step(edit out: Text, step: Step) {
  out.add("  s{step.slot} = ")
  match step.expression {
    :just(a) => write_operand(edit out, a)
    :apply(op, a, b) => {
      out.add("{op.name} ")
      write_operand(edit out, a)
      if op.arity == 2 {
        out.add(", ")
        write_operand(edit out, b)
      }
    }
  }

  out.add("\n")
}

fn write_operand(edit out: Text, operand: Operand) {
  match operand {
    :slot(slot) => out.add("s{slot}")
    :literal(value) => out.add(value.literal())
  }
}

// The checksum shows up damage, but anyone can work it out. So this also checks that the steps stay
// inside the frame.
pub fn parse(text: Str, outgoing: Version, incoming: Version) -> Update fails BadLine {
  claim if succeeds {
    result.text == text
      and identical(result.outgoing, outgoing)
      and identical(result.incoming, incoming)
  }

  body = without_checksum(text)
  check_header(body, outgoing, incoming)
  var draft = Draft {}, lines_seen = 0
  lines.each_line(body, (_, words) => {
    invariant if lines_seen < 4 {
      draft.conversions.is_empty()
    } else {
      draft.slots >= frame_size(outgoing, incoming)
    }

    lines_seen += 1
    match (lines_seen, words) {
      (1..=3, _) => {}
      (4, ["slots", count]) => draft.slots = parse_size(count, frame_size(outgoing, incoming), text)
      (_, ["at", name]) if lines_seen > 4 => draft.begin(name, outgoing, incoming)
      (_, [slot, "=", _, ..]) if lines_seen > 5 => draft.add_step(slot, words[2..])
      else => fail Mistake { message: out_of_place }
    }
  })

  if draft.conversions.is_empty() {
    fail BadLine { line: text.lines().size, message: "the update has no checkpoint" }
  }

  Update {
    slots: draft.slots,
    conversions: take draft.conversions,
    text: proof_only(text),
    outgoing: proof_only(outgoing),
    incoming: proof_only(incoming),
  }
}

const out_of_place = "this doesn't belong in an update"

fn without_checksum(text: Str) -> Str fails BadLine {
  claim if succeeds { is_sealed(text) and text.starts_with(result) }

  body = text[..(text.trim_suffix("\n").find_last('\n') else -1) + 1]
  if text[body.size..] != "end {version.digest(body)}\n" {
    fail BadLine { line: body.count("\n") + 1, message: "this isn't an update, or it's damaged" }
  }

  body
}

fn check_header(body: Str, outgoing: Version, incoming: Version) fails BadLine {
  claim if succeeds {
    body.starts_with("switchover 1\nold " + outgoing.digest + "\nnew " + incoming.digest + "\n")
  }

  from_old = body.strip_prefix("switchover 1\n")
    else fail BadLine { line: 1, message: out_of_place }
  from_new = from_old.strip_prefix("old {outgoing.digest}\n") else fail mismatch(2, "old")
  if not from_new.starts_with("new {incoming.digest}\n") { fail mismatch(3, "new") }
}

fn mismatch(line: Int, age: Str) -> BadLine {
  BadLine { line, message: "the update was planned for a different {age} version" }
}

// A step adds at most one spare slot, so a short file can't ask for a huge frame.
fn parse_size(word: Str, least: Int, whole_file: Str) -> Slot {
  if word.to_int() is some(size) and least <= size <= least + whole_file.size { return Slot(size) }
  fail Mistake { message: "the frame can't have {word} slots" }
}

fn Draft.begin(edit self, checkpoint: Str, outgoing: Version, incoming: Version) {
  is_shared =
    outgoing.routine.checkpoints.has(checkpoint) and incoming.routine.checkpoints.has(checkpoint)
  if not is_shared or @conversions.has(checkpoint) {
    fail Mistake { message: "checkpoint `{checkpoint}` is unknown, or comes twice" }
  }

  @conversions[checkpoint] = []
}

fn Draft.add_step(edit self, slot: Str, words: [Str]) {
  step = Step { slot: @parse_slot(slot), expression: @parse_expression(words) }
  @conversions.value_at(@conversions.size - 1).push(step)
}

fn Draft.parse_expression(self, words: [Str]) -> Expression {
  claim if succeeds { result.fits(@slots) }

  if words is [word] { return :just(@parse_operand(word)) }
  if Op.from_name(words[0]) is some(op) and op.arity == words.size - 1 {
    return :apply(op, @parse_operand(words[1]), @parse_operand(words[op.arity]))
  }

  fail Mistake { message: "`{words.join(" ")}` isn't an operation" }
}

fn Draft.parse_operand(self, word: Str) -> Operand {
  if ops.parse_literal(word) is some(value) { :literal(value) } else { :slot(@parse_slot(word)) }
}

fn Draft.parse_slot(self, word: Str) -> Slot {
  if word.strip_prefix("s")?.parse_digits(10) is some(slot) and slot < @slots { return Slot(slot) }
  fail Mistake { message: "`{word}` isn't a slot of the frame" }
}
