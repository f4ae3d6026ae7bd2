// Explains a plan to the person who asked for it.
import ./bytecode { Routine }
import ./frames { Obstacle }
import ./ops { Type }
import ./plan { Side, Verdict }
import ./supplies { Gap, Lost, Means, Supply }

pub fn report(verdicts: [Verdict], outgoing: Routine, incoming: Routine) -> Text {
  var out = ""
  for Verdict { checkpoint, outcome } in verdicts {
    match outcome {
      :approved(conversion, supplies, not_written) => {
        out.add("{checkpoint}: approved, {Int(conversion.steps.size).with_noun("step")}\n")
        for means in Means.all { list_supplies(edit out, means, supplies, incoming) }
        if not not_written.is_empty() { out.add("  not written: {not_written.join(", ")}\n") }
      }
      :lacking(gaps) => {
        out.add("{checkpoint}: unusable\n")
        for gap in gaps { explain(edit out, gap, outgoing, incoming) }
      }
      :out_of_step(slots) => {
        out.add("{checkpoint}: unusable\n")
        for slot in slots {
          out.add("  An update of `{incoming.name(slot)}` has moved across it, ")
          out.add("and might be repeated or skipped.\n")
        }
      }
      :ruled_out => refuse(edit out, checkpoint, "The advice rules it out.")
      :loop_restarted =>
        refuse(edit out, checkpoint, "It has moved out of its loop, which would start again.")
      :write_moved(channel) => refuse(
        edit out,
        checkpoint,
        "A write to `{channel}` has moved across it, and might be repeated or skipped.",
      )
      :way_changed =>
        refuse(edit out, checkpoint, "Startup's way to it has changed, and can't be taken again.")
      :writes_changed(channel) => refuse(
        edit out,
        checkpoint,
        "Startup's writes to `{channel}` have changed, and can't be made again.",
      )
      :loop_cut_short =>
        refuse(edit out, checkpoint, "It has moved out of its loop, which would be cut short.")
      :no_room(slots) => refuse(
        edit out,
        checkpoint,
        "No conversion was found that fits in the frame's {Int(slots).with_noun("slot")}.",
      )
      :absent_from(side) =>
        refuse(edit out, checkpoint, "The {age(side)} version has no such checkpoint.")
      :unreachable_in(side) =>
        refuse(edit out, checkpoint, "The {age(side)} version never reaches it.")
    }
  }

  approved = verdicts.count(verdict => verdict.outcome is :approved(_, _, _))
  out.add(
    "{Int(approved).with_commas()} of {Int(verdicts.size).with_noun("checkpoint")} can be used.\n"
  )
  out
}

fn refuse(edit out: Text, checkpoint: Str, reason: Str) {
  out.add("{checkpoint}: unusable\n  {reason}\n")
}

table age(side: Side) -> Str {
  :outgoing => "old"
  :incoming => "new"
}

table heading(means: Means) -> Str {
  :carried      => "carried on"
  :copied       => "copied"
  :recalculated => "recalculated"
  :given        => "given"
}

fn list_supplies(edit out: Text, means: Means, supplies: [Supply], incoming: Routine) {
  var is_first = true
  for supply in supplies {
    if supply.means != means { continue }
    if replace(edit is_first, false) { out.add("  {heading(means)}: ") } else { out.add(", ") }
    out.add(incoming.name(supply.slot))
  }

  if not is_first { out.add("\n") }
}

fn explain(edit out: Text, gap: Gap, outgoing: Routine, incoming: Routine) {
  name = incoming.name(gap.slot)
  match gap.cause {
    :not_found(obstacle, lost, origin) => {
      out.add("  `{name}` can't be copied: {obstacle_text(obstacle, incoming.types[gap.slot])}.\n")
      needed = lost_text(lost, incoming.name(origin.slot), origin.line)
      out.add("    Recalculating it takes {needed}, which the old frame lacks.\n")
    }
    :not_given(old_slot) => {
      out.add("  `{name}` can't be given: ")
      out.add("the old version doesn't keep `{outgoing.name(old_slot)}` here.\n")
    }
  }
}

fn obstacle_text(obstacle: Obstacle, now: Type) -> Text {
  match obstacle {
    :no_namesake => "the old version has no such variable"
    :other_type(was) => "its type was {was.name}, and is now {now.name}"
    :not_live => "the old version doesn't keep it here"
    :differs => "the old version works it out differently"
  }
}

fn lost_text(lost: Lost, name: Str, line: u32) -> Text {
  match lost {
    :reading => "the reading into `{name}` at line {line}"
    :earlier_pass => "`{name}` from an earlier pass of the loop at line {line}"
    :choice => "the `{name}` that the branches to line {line} choose"
  }
}
