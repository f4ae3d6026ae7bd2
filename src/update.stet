// The update file, which has the conversion for each approved checkpoint.
//
//   switchover 1
//   old SHA-256 of the old listing
//   new SHA-256 of the new listing
//   slots 9                       how large the frame has to be while it's converted
//   at top                        a checkpoint, and then its steps
//     s8 = s1
//     s1 = mul_float s4, 0.75
//   end SHA-256 of all the lines above
import ./bytecode { Operand }
import ./conversion { Step }
import ./plan { Verdict }
import ./version { Version }

pub fn write(verdicts: [Verdict], outgoing: Version, incoming: Version) -> Text {
  var slots = frame_size(outgoing, incoming)
  for verdict in verdicts {
    :approved(made, _) = verdict.outcome else continue
    for step in made.steps { slots = max(slots, Int(step.slot) + 1) }
  }

  var out = "switchover 1\nold {outgoing.digest}\nnew {incoming.digest}\nslots {slots}\n"
  for verdict in verdicts {
    :approved(made, _) = verdict.outcome else continue
    out.add("at {verdict.checkpoint}\n")
    for step in made.steps { write_step(edit out, step) }
  }

  checksum = version.digest(out)
  out.add("end {checksum}\n")
  out
}

fn frame_size(outgoing: Version, incoming: Version) -> Int {
  max(outgoing.routine.types.size, incoming.routine.types.size)
}

fn write_step(edit out: Text, step: Step) {
  out.add("  s{step.slot} = ")
  match step.expression {
    :just(a) => write_operand(edit out, a)
    :apply(op, a, b) => {
      out.add("{op.name} ")
      write_operand(edit out, a)
      if op.arity == 2 {
        out.add(", ")
        write_operand(edit out, b)
      }
    }
  }

  out.add("\n")
}

fn write_operand(edit out: Text, operand: Operand) {
  match operand {
    :slot(slot) => out.add("s{slot}")
    :literal(value) => out.add(value.literal())
  }
}
