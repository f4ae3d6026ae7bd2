// These tests plan updates for random routines, and judge them only by running the code.
import random { Rng }
import ./ops { Op }
import ./testing/samples
import ./testing/switches {
  check_first_switch, check_value_at_end, rehearsed, run_alone, run_one_way, run_pass, run_ring,
  run_to_end, too_late, update_between,
}
import ./testing/typed { running_values, typed_operand, typed_startup }

fn is_calculation_or_write(line: Str) -> Bool {
  line.starts_with("write") or (line.contains(" = ") and not line.contains("read"))
}

// Moves each checkpoint up or down a few lines, past nothing but calculations and writes.
fn with_checkpoints_moved(edit rng: Rng, listing: Str) -> Text {
  var code = listing.lines().map(line => "{line}")
  for checkpoint in code.filter(line => line.starts_with("checkpoint")) {
    var at = code.find(checkpoint) else panic("it was listed")
    step = if rng.chance(0.5) { 1 } else { -1 }
    for _ in 0..rng.below(4) {
      if not is_calculation_or_write(code.get(at + step) else break) { break }
      code.swap(at, at + step)
      at += step
    }
  }

  code.join("\n")
}

// A run is cut off at a checkpoint, so it's compared with the version that it was in by then.
fn check_moved_ring(listings: [Text], dials: Str) {
  night = run_ring(listings.map(code => version.load(code)), dials)
  expect night.output == run_alone(listings[night.switches % listings.size], dials)
}

test "wherever checkpoints stand among calculations and writes, switching changes no output" (
  seed: u32,
) {
  var rng = random.new(seed)
  steps = List.filled_by(3, at => "{samples.startup_step(edit rng, at)}\ncheckpoint s{at}")
  startup = [samples.prologue, samples.sampling(edit rng), steps.join("\n"), samples.tracking]
  dials = "{samples.dials(edit rng)}\nfixed0 7 7 7\nfixed1 8 8 8"
  loops = List.filled_by(6, _ => samples.calculating(edit rng))
  for code in loops + [samples.tangle(edit rng, 20), startup.join("\n")] {
    listing = samples.with_checkpoint_at_each_label(code)
    ring = List.filled_by(3, _ => with_checkpoints_moved(edit rng, listing))
    check_moved_ring(ring, dials)
  }
}

// Returns a loop that sets running values and others of every type, in any way.
fn typed_calculating(edit rng: Rng) -> Text {
  var code = typed_startup(edit rng)
  for of in Type.all {
    code.push("{of.name} {of.name}0, {of.name}1\n{of.name}1 = fixed_{of.name}")
  }

  code.push("top:")
  for of in Type.all { code.push("{of.name}0 = read {of.name}_dial") }
  for at in 0..9 {
    (of, name) = running_values[rng.below(running_values.size)]
    to = if rng.chance(0.6) { "{name}" } else { "{of.name}{rng.below(2)}" }
    code.push("{to} = {samples.expression(edit rng, of, typed_operand)}")
    if at % 3 == 1 { code.push("checkpoint p{at}") }
  }

  for (_, name) in running_values { code.push("write {name}, {name}") }
  "{code.join("\n")}\njump top"
}

test "moving checkpoints among calculations of every type changes no output" (seed: u32) {
  var rng = random.new(seed)
  listing = samples.with_checkpoint_at_each_label(typed_calculating(edit rng))
  dials = Type.all
    .map(of => "{of.name}_dial {List.filled_by(20, _ => samples.literal(edit rng, of)).join(" ")}")
    .join("\n")
  ring = List.filled_by(3, _ => {
    moved = with_checkpoints_moved(edit rng, listing)
    samples.reordered(edit rng, moved)
  })

  check_moved_ring(ring, dials)
}

// Returns a loop that ends after three passes, and may be in a larger one, with a checkpoint before
// line `at`.
fn with_checkpoint_at(pass: [Text], ending: Str, at: Int) -> Text {
  var code = ["star:", "v0 = 1", "write start, v1", "i = 0", "top:"].map(line => "{line}")
  code.extend(pass)
  code.extend(["i = add i, 1", "c = lt i, 3", "branch c, top", "write end, v0", "v1 = add v1, 1"])
  code.insert(at, "checkpoint p")
  "{samples.prologue}\n{code.join("\n")}\ne = read dial\n{ending}"
}

test "a checkpoint may move to any line in or around a loop, and a switch changes no output" (
  seed: u32,
) {
  var rng = random.new(seed)
  pass = List.filled_by(4, _ => {
    if rng.chance(0.4) {
      "write out{rng.below(2)}, v{rng.below(3)}"
    } else {
      samples.calculation(edit rng)
    }
  })

  ending = if rng.chance(0.5) { "jump star" } else { "" }
  versions = List.filled_by(14, at => version.load(with_checkpoint_at(pass, ending, at + 1)))
  for outgoing in versions {
    unchanged = update_between(outgoing, outgoing) else panic("it's the same code")
    expected = rehearsed(outgoing, outgoing, unchanged, too_late)
    for incoming in versions {
      pending = update_between(outgoing, incoming) else continue
      for nth in 0..4 {
        expect rehearsed(outgoing, incoming, pending, nth) == expected
      }
    }
  }
}

// Returns one of the ways to update `v0`, which leaves the mark `step` on it.
fn marking_update(edit rng: Rng, step: Int) -> Text {
  match rng.below(4) {
    0 => "v0 = add v0, {step}"
    1 => "w0 = v0\nv0 = add w0, {step}"
    2 => "w0 = add v0, {step}\nv0 = w0"
    else => "c = lt e, 0\nbranch c, past{step}\nw0 = add v0, {step}\nv0 = w0\npast{step}:"
  }
}

test "however a renamed variable is updated, a switch takes each update just once" (seed: u32) {
  var rng = random.new(seed)
  var pass = [1, 10, 100].map(step => marking_update(edit rng, step)) + ["checkpoint p"]
  start = if rng.chance(0.3) { "v0 = read dial" } else { "e = read dial" }
  codes = List.filled_by(5, _ => {
    rng.shuffle(edit pass)
    "{samples.prologue}\ntop:\n{start}\n{pass.join("\n")}\nwrite out, v0\nkeep e\njump top"
  })

  for old_code in codes {
    for new_code in codes {
      (outgoing, incoming) = (version.load(old_code), version.load(new_code.replace("v0", "aim")))
      pending = update_between(outgoing, incoming, "aim = old.v0") else {
        expect old_code != new_code
        continue
      }

      expect rehearsed(outgoing, incoming, pending, 0)
        == rehearsed(outgoing, incoming, pending, too_late)
    }
  }
}

// Lets another file's test change a frame, which only this module can.
pub fn overwrite(edit running: Machine, slot: Int, bits: u64) { running.frame[slot] = bits }
