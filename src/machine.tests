// These tests plan updates for random routines, and judge them only by running the code.
import random { Rng }
import ./ops { Op }
import ./testing/samples
import ./testing/switches {
  check_first_switch, check_value_at_end, rehearsed, run_alone, run_one_way, run_pass, run_ring,
  run_to_end, too_late, update_between,
}
import ./testing/typed { running_values, typed_operand, typed_startup }

// Enters a tangle at one of several labels, with a `gain` for each that nothing else sets. If
// the ending is `jump star`, all of that is in an outer loop.
fn with_entries(tangle: Str, entries: [(Int, Int)], ending: Str) -> Version {
  var code = tangle.lines().map(line => {
    if line.starts_with("checkpoint") { "{line}\nkeep gain" } else { "{line}" }
  })

  ways_in = entries.map(((label, gain)) => "gain = {gain}\nc = read way\nbranch c, l{label}")
  code.insert(samples.tangle_start, "int gain\nstar:\n{ways_in.join("\n")}\ngain = 0")
  version.load("{code.join("\n")}\n{ending}")
}

fn check_entry_fix(seed: Int, ending: Str) {
  var rng = random.new(seed)
  tangle = samples.with_checkpoint_at_each_label(samples.tangle(edit rng, 20))
  var entries = List.filled_by(3, n => (rng.below(6), n + 1))
  outgoing = with_entries(tangle, entries, ending)
  fixed = rng.below(3)
  entries[fixed].1 = 9
  incoming = with_entries(tangle, entries, ending)
  pending = update_between(outgoing, incoming) else return

  // The routine goes in by the way that was fixed.
  var readings = parse_readings("{samples.dials(edit rng)}\nway {"false ".repeat(fixed)}true")
  var running = start(outgoing)
  gain = incoming.routine.slot("gain") else panic("it's declared")
  for _ in 0..30 {
    checkpoint = running.advance(outgoing.routine, edit readings, (_, _) => {}) else break
    var switched = copy running
    if switched.switch(checkpoint, pending, incoming.routine) is not none {
      expect switched.frame[gain] == 9
    }
  }
}

test "a fix that's in no loop isn't lost, however the loops after it are entered" (seed: u32) {
  check_entry_fix(seed, "stop")
}

test "nor is one that an outer loop makes on the way into them" (seed: u32) {
  check_entry_fix(seed, "jump star")
}

fn is_calculation_or_write(line: Str) -> Bool {
  line.starts_with("write") or (line.contains(" = ") and not line.contains("read"))
}

// Moves each checkpoint up or down a few lines, past nothing but calculations and writes.
fn with_checkpoints_moved(edit rng: Rng, listing: Str) -> Text {
  var code = listing.lines().map(line => "{line}")
  for checkpoint in code.filter(line => line.starts_with("checkpoint")) {
    var at = code.find(checkpoint) else panic("it was listed")
    step = if rng.chance(0.5) { 1 } else { -1 }
    for _ in 0..rng.below(4) {
      if not is_calculation_or_write(code.get(at + step) else break) { break }
      code.swap(at, at + step)
      at += step
    }
  }

  code.join("\n")
}

// A run is cut off at a checkpoint, so it's compared with the version that it was in by then.
fn check_moved_ring(listings: [Text], dials: Str) {
  night = run_ring(listings.map(code => version.load(code)), dials)
  expect night.output == run_alone(listings[night.switches % listings.size], dials)
}

test "wherever checkpoints stand among calculations and writes, switching changes no output" (
  seed: u32,
) {
  var rng = random.new(seed)
  steps = List.filled_by(3, at => "{samples.startup_step(edit rng, at)}\ncheckpoint s{at}")
  startup = [samples.prologue, samples.sampling(edit rng), steps.join("\n"), samples.tracking]
  dials = "{samples.dials(edit rng)}\nfixed0 7 7 7\nfixed1 8 8 8"
  loops = List.filled_by(6, _ => samples.calculating(edit rng))
  for code in loops + [samples.tangle(edit rng, 20), startup.join("\n")] {
    listing = samples.with_checkpoint_at_each_label(code)
    ring = List.filled_by(3, _ => with_checkpoints_moved(edit rng, listing))
    check_moved_ring(ring, dials)
  }
}

// Returns a loop that sets running values and others of every type, in any way.
fn typed_calculating(edit rng: Rng) -> Text {
  var code = typed_startup(edit rng)
  for of in Type.all {
    code.push("{of.name} {of.name}0, {of.name}1\n{of.name}1 = fixed_{of.name}")
  }

  code.push("top:")
  for of in Type.all { code.push("{of.name}0 = read {of.name}_dial") }
  for at in 0..9 {
    (of, name) = running_values[rng.below(running_values.size)]
    to = if rng.chance(0.6) { "{name}" } else { "{of.name}{rng.below(2)}" }
    code.push("{to} = {samples.expression(edit rng, of, typed_operand)}")
    if at % 3 == 1 { code.push("checkpoint p{at}") }
  }

  for (_, name) in running_values { code.push("write {name}, {name}") }
  "{code.join("\n")}\njump top"
}

test "moving checkpoints among calculations of every type changes no output" (seed: u32) {
  var rng = random.new(seed)
  listing = samples.with_checkpoint_at_each_label(typed_calculating(edit rng))
  dials = Type.all
    .map(of => "{of.name}_dial {List.filled_by(20, _ => samples.literal(edit rng, of)).join(" ")}")
    .join("\n")
  ring = List.filled_by(3, _ => {
    moved = with_checkpoints_moved(edit rng, listing)
    samples.reordered(edit rng, moved)
  })

  check_moved_ring(ring, dials)
}

// Returns a loop that ends after three passes, and may be in a larger one, with a checkpoint before
// line `at`.
fn with_checkpoint_at(pass: [Text], ending: Str, at: Int) -> Text {
  var code = ["star:", "v0 = 1", "write start, v1", "i = 0", "top:"].map(line => "{line}")
  code.extend(pass)
  code.extend(["i = add i, 1", "c = lt i, 3", "branch c, top", "write end, v0", "v1 = add v1, 1"])
  code.insert(at, "checkpoint p")
  "{samples.prologue}\n{code.join("\n")}\ne = read dial\n{ending}"
}

test "a checkpoint may move to any line in or around a loop, and a switch changes no output" (
  seed: u32,
) {
  var rng = random.new(seed)
  pass = List.filled_by(4, _ => {
    if rng.chance(0.4) {
      "write out{rng.below(2)}, v{rng.below(3)}"
    } else {
      samples.calculation(edit rng)
    }
  })

  ending = if rng.chance(0.5) { "jump star" } else { "" }
  versions = List.filled_by(14, at => version.load(with_checkpoint_at(pass, ending, at + 1)))
  for outgoing in versions {
    unchanged = update_between(outgoing, outgoing) else panic("it's the same code")
    expected = rehearsed(outgoing, outgoing, unchanged, too_late)
    for incoming in versions {
      pending = update_between(outgoing, incoming) else continue
      for nth in 0..4 {
        expect rehearsed(outgoing, incoming, pending, nth) == expected
      }
    }
  }
}

// Each line leaves its own mark on `v0`, so any that's repeated or skipped shows.
test "however a pass's updates are shuffled around a checkpoint, a switch takes each just once" (
  seed: u32,
) {
  var rng = random.new(seed)
  var pass: List<Text> = ["checkpoint p", "v0 = add v0, 1", "v0 = sub v0, 10", "v0 = add 100, v0"]
  pass.extend(["w0 = 1000\nv0 = add v0, w0", "w0 = mul e, 10000\nv0 = add v0, w0"])
  (start, rest) = ("{samples.prologue}\ntop:", "write out, v0\njump top")
  old_code = "{start}\n{samples.shuffled(edit rng, edit pass)}\n{rest}"
  new_code = "{start}\n{samples.shuffled(edit rng, edit pass)}\n{rest}"
  ring = [old_code, new_code].map(code => version.load(code))
  expect run_ring(ring, "dial 1").output == run_alone(old_code, "dial 1")
}

const maze_size = 4

// Returns a way on from position `at`, in any direction. Each reading has its own channel.
fn maze_turn(edit rng: Rng, at: Int) -> Text {
  far = List.filled_by(maze_size, n => n + 1).filter(to => to < at or to > at + 1)
  branch = "branch c, l{far[rng.below(far.size)]}"
  match rng.below(8) {
    0 => ""
    1 => "c = lt fixed, 0\n{branch}"
    2 => "c = lt gain, 0\n{branch}"
    3 => "wind = read in{at}\nc = lt wind, 0\n{branch}\njump l{rng.between(1, maze_size)}"
    else => "wind = read in{at}\nc = lt wind, 0\n{branch}"
  }
}

// If the ending is `jump star`, a larger loop holds the maze and the checkpoint `end`.
fn maze_of(settings: [Text], turns: [Text], ending: Str) -> Version {
  var text = "int gain, wind, fixed\nbool c\nstar:\nfixed = read dial\ngain = 5\n"
  for at, turn in turns {
    text.add("l{at}:\ncheckpoint p{at}\n{settings[at]}\n{turn}\n")
  }

  version.load("{text}l{maze_size}:\ncheckpoint end\nkeep gain\n{ending}")
}

// Returns how many times it compared the frames.
fn check_maze_fix(edit rng: Rng) -> Int {
  side = rng.between(2, maze_size - 1)
  settings = List.filled_by(maze_size, at => {
    if rng.chance(if at == side { 0.8 } else { 0.2 }) { "gain = {at - 2}" } else { "" }
  })

  ending = if rng.chance(0.5) { "jump star" } else { "" }
  var turns = List.filled_by(maze_size, at => maze_turn(edit rng, at)), compared = 0
  turns[0] = "c = lt 0, fixed\nbranch c, l{side}"
  original = maze_of(settings, turns, ending)
  for at, turn in turns {
    for other in [turn.replace(" 0", " 3"), maze_turn(edit rng, at)] {
      fixed = maze_of(settings, turns[..at] + [other] + turns[at + 1..], ending)
      compared += check_value_at_end(original, fixed, "gain", 8, () => maze_dials(edit rng))
    }
  }

  compared
}

fn maze_dials(edit rng: Rng) -> Text {
  var dials = "dial {rng.between(-4, 4)}"
  for at in 0..maze_size {
    dials.add("\nin{at} {List.filled_by(4, _ => "{rng.between(-4, 4)}").join(" ")}")
  }

  dials
}

test "however finished loops are entered or left, a fix to them takes effect or is refused" (
  seed: u32,
) {
  var rng = random.new(seed)
  for _ in 0..5 { _ = check_maze_fix(edit rng) }
}

test "those mazes leave many frames to compare" {
  var rng = random.new(1)
  expect List.filled_by(200, _ => check_maze_fix(edit rng)).sum() > 3000
}

// Returns one of the ways to update `v0`, which leaves the mark `step` on it.
fn marking_update(edit rng: Rng, step: Int) -> Text {
  match rng.below(4) {
    0 => "v0 = add v0, {step}"
    1 => "w0 = v0\nv0 = add w0, {step}"
    2 => "w0 = add v0, {step}\nv0 = w0"
    else => "c = lt e, 0\nbranch c, past{step}\nw0 = add v0, {step}\nv0 = w0\npast{step}:"
  }
}

test "however a renamed variable is updated, a switch takes each update just once" (seed: u32) {
  var rng = random.new(seed)
  var pass = [1, 10, 100].map(step => marking_update(edit rng, step)) + ["checkpoint p"]
  start = if rng.chance(0.3) { "v0 = read dial" } else { "e = read dial" }
  codes = List.filled_by(5, _ => {
    rng.shuffle(edit pass)
    "{samples.prologue}\ntop:\n{start}\n{pass.join("\n")}\nwrite out, v0\nkeep e\njump top"
  })

  for old_code in codes {
    for new_code in codes {
      (outgoing, incoming) = (version.load(old_code), version.load(new_code.replace("v0", "aim")))
      pending = update_between(outgoing, incoming, "aim = old.v0") else {
        expect old_code != new_code
        continue
      }

      expect rehearsed(outgoing, incoming, pending, 0)
        == rehearsed(outgoing, incoming, pending, too_late)
    }
  }
}

// Lets another file's test change a frame, which only this module can.
pub fn overwrite(edit running: Machine, slot: Int, bits: u64) { running.frame[slot] = bits }
