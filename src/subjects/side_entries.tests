// Loops with several ways in. src/side_entries.stet says how they differ from others.
import random { Rng }
import server/scenarios
import ../machine
import ../main { with_tool }
import ../testing/commands { approved, plan_for, unusable }
import ../testing/routines { aiming, nudge, pass_of, started, summed, used }
import ../testing/samples
import ../testing/switches { check_value_at_end, update_between }
import ../testing/verdicts { outcome }
import ../version { Version }

test "a value that a loop never sets isn't running, though the loop has two ways in" {
  code = "int e, gain; bool c; e = read a; c = lt e, 0; gain = 1; branch c, on; gain = 2; top:; write out, 0; on:; checkpoint p; write out, gain; jump top"
  expect outcome(code, code) == "gain copied in 0"
  for (was, now) in [("gain = 1", "gain = 3"), ("gain = 2", "gain = 3"), ("lt e, 0", "lt e, 5")] {
    expect outcome(code, code.replace(was, now)) == "gain differs, lost choice gain"
  }
}

test "nor is it running if an outer loop sets it afresh on the way in" {
  inner = "inner:; write out, 0; on:; checkpoint p; write out, n; c = read b; branch c, inner"
  code = pass_of("n = 1; branch c, on; n = 2; {inner}")
  expect outcome(code, code) == "n copied in 0"
  expect outcome(code, code.replace("n = 1", "n = 3")) == "n differs, lost choice n"

  counting = code.replace("n = 1; ", "").replace("n = 2", "n = add n, 2")
  expect outcome(counting, counting.replace("add n, 2", "add n, 3")) == "n carried in 0"
}

test "a value that a loop updates is running, though the loop has two ways in" {
  ways_in = each("branch c, on; z = 2; top:", "branch c, top; z = 2; jump on; top:")
  entering = "{ways_in}; z = add z, 1; on:; checkpoint p; write out, z; jump top"
  code = "{started}; {entering}"
  expect outcome(code, code.replace("add z, 1", "add z, 2")) == "z carried in 0"

  // It's the loop in hand that counts, and not the one that has finished.
  expect outcome(
    "{started}; z = 7; {used}",
    "{started}; {summed}; {entering.replace("z = 2; ", "")}",
  ) == "z carried in 0"
}

test "a value that comes from one loop with two ways in, by both ways into another, is copied" {
  code = "int a; bool c; a = 1; c = read k0; branch c, side; a = 2; c = read k1; branch c, half; wait:; write out, 0; half:; c = read k2; branch c, wait; top:; checkpoint p; write out, a; side:; jump top"
  expect outcome(code, code) == "a copied in 0"
}

// Enters a tangle at one of several labels, with a `gain` for each that nothing else sets. If
// the ending is `jump star`, all of that is in an outer loop.
fn with_entries(tangle: Str, entries: [(Int, Int)], ending: Str) -> Version {
  var code = tangle.lines().map(line => {
    if line.starts_with("checkpoint") { "{line}\nkeep gain" } else { "{line}" }
  })

  ways_in = entries.map(((label, gain)) => "gain = {gain}\nc = read way\nbranch c, l{label}")
  code.insert(samples.tangle_start, "int gain\nstar:\n{ways_in.join("\n")}\ngain = 0")
  version.load("{code.join("\n")}\n{ending}")
}

fn check_entry_fix(seed: Int, ending: Str) {
  var rng = random.new(seed)
  tangle = samples.with_checkpoint_at_each_label(samples.tangle(edit rng, 20))
  var entries = List.filled_by(3, n => (rng.below(6), n + 1))
  outgoing = with_entries(tangle, entries, ending)
  fixed = rng.below(3)
  entries[fixed].1 = 9
  incoming = with_entries(tangle, entries, ending)
  pending = update_between(outgoing, incoming) else return

  // The routine goes in by the way that was fixed.
  var readings =
    machine.parse_readings("{samples.dials(edit rng)}\nway {"false ".repeat(fixed)}true")
  var running = machine.start(outgoing)
  gain = incoming.routine.slot("gain") else panic("it's declared")
  for _ in 0..30 {
    checkpoint = running.advance(outgoing.routine, edit readings, (_, _) => {}) else break
    var switched = copy running
    if switched.switch(checkpoint, pending, incoming.routine) is not none {
      expect switched.frame[gain] == 9
    }
  }
}

test "a fix that's in no loop isn't lost, however the loops after it are entered" (seed: u32) {
  check_entry_fix(seed, "stop")
}

test "nor is one that an outer loop makes on the way into them" (seed: u32) {
  check_entry_fix(seed, "jump star")
}

// A cold night enters this loop halfway.
const sampling = "int gain, drive, wind; bool cold, calm, more; gain = 5; cold = read cold; branch cold, damp; sample:; wind = read wind; calm = lt wind, 30; branch calm, next; damp:; gain = 2; next:; more = read more; branch more, sample; track:; checkpoint p; write motor, gain; jump track"

const focusing = "int focus; bool missing, bad; missing = read no_stored; branch missing, reset; focus = read stored; jump check; reset:; focus = 50; check:; bad = lt 100, focus; track:; checkpoint p; write focuser, focus; jump track"

test "a fix to a finished loop with two ways in is refused, or takes its advice" with scenarios {
  with_tool(() => {
    retrying = focusing.replace("track:", "branch bad, reset; track:")
    for (old_code, new_code, name, line) in [
      (Text(sampling), sampling.replace("30", "10"), "gain", 12),
      (Text(focusing), retrying, "focus", 9),
      (retrying, Text(focusing), "focus", 9),
    ] {
      expect plan_for(old_code, new_code) == unusable(
        "  `{name}` can't be copied: the old version works it out differently.\n"
          + "    Recalculating it takes the `{name}` that the branches to line {line} choose, "
          + "which the old frame lacks."
      )
      expect plan_for(old_code, new_code, "{name} = 2") == approved("1 step", "  given: {name}")
    }
  })
}

test "that loop's result is handed on if its work is unchanged" with scenarios {
  with_tool(() => {
    code = sampling.replace("track:", "drive = mul gain, 10; track:").replace(", gain", ", drive")
    for new_code in [
      code.replace("write motor", "write log, 1; write motor"),
      code.replace("write motor", "wind = read wind; write motor"),
      code.replace("calm =", "write log, wind; calm ="),
      code.replace("damp", "lower").replace("sample", "again").replace("next", "on"),
    ] {
      expect plan_for(code, new_code) == approved("0 steps", "  copied: drive")
    }
  })
}

// Takes a stored `a`, or else resets it.
const stored =
  "c = read missing; branch c, reset; a = read stored; jump check; reset:; a = 50; check:"

test "a loop around the checkpoint may gain a second way in, and its tests may be fixed" {
  code = "int a; bool c; {stored}; top:; checkpoint p; write out, a; @; jump top"
  (plain, resetting) = (code.replace("@", ""), code.replace("@", "c = read fault; branch c, reset"))
  expect outcome(plain, resetting) == "a copied in 0"
  expect outcome(resetting, resetting.replace("fault", "alarm")) == "a copied in 0"
  expect outcome(resetting, plain) == "a differs, lost choice a"
}

test "the result of a loop with two ways in is in doubt if it tests a given value" {
  code = aiming("{stored}; c = lt t, a; branch c, reset", "a")
  expect outcome(code, code) == "t carried, a copied in 0"
  expect outcome(code, code, nudge) == "a differs, lost choice a"
}

test "such a loop's work leaves out the branches that only lead to it" {
  code = aiming("c = read cloud; branch c, top; {stored}; c = lt t, a; branch c, reset", "a")
  expect outcome(code, code.replace("cloud", "rain")) == "t carried, a copied in 0"
}

test "a value that such a loop's ways out choose is its result" {
  turns = "one:; c = lt e, 1; branch c, low; two:; c = lt e, 2; branch c, high; three:; c = read more; branch c, one; jump two"
  code = aiming(
    "e = read dial; c = read cold; branch c, three; {turns}; low:; a = 1; jump on; high:; a = 2; on:",
    "a",
  )
  expect outcome(code, code) == "t carried, a copied in 0"
  expect outcome(code, code.replace("more", "other")) == "a differs, lost choice a"
}

const maze_size = 4

// Returns a way on from position `at`, in any direction. Each reading has its own channel.
fn maze_turn(edit rng: Rng, at: Int) -> Text {
  far = List.filled_by(maze_size, n => n + 1).filter(to => to < at or to > at + 1)
  branch = "branch c, l{far[rng.below(far.size)]}"
  match rng.below(8) {
    0 => ""
    1 => "c = lt fixed, 0\n{branch}"
    2 => "c = lt gain, 0\n{branch}"
    3 => "wind = read in{at}\nc = lt wind, 0\n{branch}\njump l{rng.between(1, maze_size)}"
    else => "wind = read in{at}\nc = lt wind, 0\n{branch}"
  }
}

// If the ending is `jump star`, a larger loop holds the maze and the checkpoint `end`.
fn maze_of(settings: [Text], turns: [Text], ending: Str) -> Version {
  var text = "int gain, wind, fixed\nbool c\nstar:\nfixed = read dial\ngain = 5\n"
  for at, turn in turns {
    text.add("l{at}:\ncheckpoint p{at}\n{settings[at]}\n{turn}\n")
  }

  version.load("{text}l{maze_size}:\ncheckpoint end\nkeep gain\n{ending}")
}

// Returns how many times it compared the frames.
fn check_maze_fix(edit rng: Rng) -> Int {
  side = rng.between(2, maze_size - 1)
  settings = List.filled_by(maze_size, at => {
    if rng.chance(if at == side { 0.8 } else { 0.2 }) { "gain = {at - 2}" } else { "" }
  })

  ending = if rng.chance(0.5) { "jump star" } else { "" }
  var turns = List.filled_by(maze_size, at => maze_turn(edit rng, at)), compared = 0
  turns[0] = "c = lt 0, fixed\nbranch c, l{side}"
  original = maze_of(settings, turns, ending)
  for at, turn in turns {
    for other in [turn.replace(" 0", " 3"), maze_turn(edit rng, at)] {
      fixed = maze_of(settings, turns[..at] + [other] + turns[at + 1..], ending)
      compared += check_value_at_end(original, fixed, "gain", 8, () => maze_dials(edit rng))
    }
  }

  compared
}

fn maze_dials(edit rng: Rng) -> Text {
  var dials = "dial {rng.between(-4, 4)}"
  for at in 0..maze_size {
    dials.add("\nin{at} {List.filled_by(4, _ => "{rng.between(-4, 4)}").join(" ")}")
  }

  dials
}

test "however finished loops are entered or left, a fix to them takes effect or is refused" (
  seed: u32,
) {
  var rng = random.new(seed)
  for _ in 0..5 { _ = check_maze_fix(edit rng) }
}

test "those mazes leave many frames to compare" {
  var rng = random.new(1)
  expect List.filled_by(200, _ => check_maze_fix(edit rng)).sum() > 3000
}
