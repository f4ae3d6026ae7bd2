// Plans without running the command, and puts the verdict in a few words.
import ../plan { Verdict }
import ../version { Version }
import ./listings { load, load_advice }

pub fn verdicts(
  outgoing: Version,
  incoming: Version,
  advised: Str = "",
  frame: Size = plan.unlimited,
) -> List<Verdict> {
  plan.plan(outgoing, incoming, load_advice(advised, outgoing, incoming), frame)
}

// For two listings that have one checkpoint.
pub fn is_approved(old_code: Str, new_code: Str) -> Bool {
  verdicts(load(old_code), load(new_code))[0].outcome is :approved(_, _, _)
}

// Plans for two listings that have one checkpoint. Returns how each variable is supplied and the
// number of steps, or else what's lacking.
pub fn outcome(
  old_code: Str,
  new_code: Str,
  advised: Str = "",
  frame: Size = plan.unlimited,
) -> Text {
  (outgoing, incoming) = (load(old_code), load(new_code))
  routine = incoming.routine
  match verdicts(outgoing, incoming, advised, frame)[0].outcome {
    :approved(made, supplies, _) => {
      listed = supplies.map(supply => "{routine.name(supply.slot)} {supply.means}")
      "{if listed.is_empty() { "no values" } else { listed.join(", ") }} in {made.steps.size}"
    }
    :lacking(gaps) => gaps
      .map(gap => match gap.cause {
        :not_found(obstacle, lost, origin) =>
          "{routine.name(gap.slot)} {obstacle}, lost {lost} {routine.name(origin.slot)}"
        :not_given(old_slot) => "{routine.name(gap.slot)} lacks {outgoing.routine.name(old_slot)}"
      })
      .join("; ")
    :out_of_step(slots) => "{slots.map(slot => routine.name(slot)).join(", ")} out of step"
    :ruled_out => "ruled out"
    :loop_restarted => "loop restarted"
    :write_moved(channel) => "write to {channel} moved"
    :way_changed => "way changed"
    :writes_changed(channel) => "writes to {channel} changed"
    :loop_cut_short => "loop cut short"
    :no_room(slots) => "no room in {slots}"
    :absent_from(side) => "absent_from({side})"
    :unreachable_in(side) => "unreachable_in({side})"
  }
}
