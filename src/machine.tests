// These tests plan updates for random routines, and judge them only by running the code.
import random { Rng }
import ./testing/samples
import ./testing/switches {
  check_first_switch, check_value_at_end, rehearsed, run_alone, run_one_way, run_pass, run_ring,
  run_to_end, too_late, update_between,
}

// Returns one of the ways to update `v0`, which leaves the mark `step` on it.
fn marking_update(edit rng: Rng, step: Int) -> Text {
  match rng.below(4) {
    0 => "v0 = add v0, {step}"
    1 => "w0 = v0\nv0 = add w0, {step}"
    2 => "w0 = add v0, {step}\nv0 = w0"
    else => "c = lt e, 0\nbranch c, past{step}\nw0 = add v0, {step}\nv0 = w0\npast{step}:"
  }
}

test "however a renamed variable is updated, a switch takes each update just once" (seed: u32) {
  var rng = random.new(seed)
  var pass = [1, 10, 100].map(step => marking_update(edit rng, step)) + ["checkpoint p"]
  start = if rng.chance(0.3) { "v0 = read dial" } else { "e = read dial" }
  codes = List.filled_by(5, _ => {
    rng.shuffle(edit pass)
    "{samples.prologue}\ntop:\n{start}\n{pass.join("\n")}\nwrite out, v0\nkeep e\njump top"
  })

  for old_code in codes {
    for new_code in codes {
      (outgoing, incoming) = (version.load(old_code), version.load(new_code.replace("v0", "aim")))
      pending = update_between(outgoing, incoming, "aim = old.v0") else {
        expect old_code != new_code
        continue
      }

      expect rehearsed(outgoing, incoming, pending, 0)
        == rehearsed(outgoing, incoming, pending, too_late)
    }
  }
}

// Lets another file's test change a frame, which only this module can.
pub fn overwrite(edit running: Machine, slot: Int, bits: u64) { running.frame[slot] = bits }
