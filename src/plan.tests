import random
import ./testing/routines { counter }
import ./testing/samples
import ./testing/verdicts { outcome }

test "a checkpoint has to be reachable in both versions" {
  (there, cut_off) = ("checkpoint p", "stop; checkpoint p")
  expect outcome(there, there) == "no values in 0"
  expect outcome(there, "") == "absent_from(incoming)"
    and outcome("", there) == "absent_from(outgoing)"
  expect outcome(there, cut_off) == "unreachable_in(incoming)"
  expect outcome(cut_off, there) == "unreachable_in(outgoing)"
}

// Everything about an outcome but the order of its steps.
fn effect(found: Outcome) -> (List<Gap>, List<(Supply, u64)>) {
  match found {
    :approved(made, supplies, _) => {
      var frame = List.filled_by(200, slot => u64(slot * slot + 7))
      conversion.apply(made.steps, edit frame)
      ([], supplies.map(supply => (supply, frame[supply.slot])))
    }
    :lacking(gaps) => (gaps, [])
    else => ([], [])
  }
}

fn with_only(checkpoint: Str, listing: Str) -> Version {
  kept = listing.lines().map(line => {
    if line.starts_with("checkpoint") and line != "checkpoint {checkpoint}" { "" } else { line }
  })

  version.load(kept.join("\n"))
}

test "what's remembered from other checkpoints changes no verdict" (seed: u32) {
  var rng = random.new(seed)
  old_code = samples.looping(edit rng, 30)
  new_code = samples.with_a_fix(edit rng, old_code)
  for verdict in plan(version.load(old_code), version.load(new_code)) {
    alone = plan(with_only(verdict.checkpoint, old_code), with_only(verdict.checkpoint, new_code))
    expect effect(alone[0].outcome) == effect(verdict.outcome)
  }
}

test "a value with no source is reported before the other reasons" {
  expect outcome(
    counter.replace("top:", "write g, 1; top:"),
    counter
      .replace("n, step; n = 0", "n, step, x; x = read a; n = 0")
      .replace("jump", "keep x; jump"),
  ) == "x no_namesake, lost reading x"
}
