// A fix to code that's in no loop takes effect or is refused, whether it changes a value, what
// startup writes or its way to the checkpoint.
import random { Rng }
import server/scenarios { CommandResult, read_file, run_command, write_file }
import ../main { with_tool }
import ../testing/commands { no_update, plan_for, unusable }
import ../testing/routines { counting_to, started, starting, summed, used }
import ../testing/samples
import ../testing/switches { check_first_switch, run_alone, run_one_way }
import ../testing/verdicts { outcome }

// Adds up two readings in `zero`, runs `averaging` once, and then tracks.
fn calibrating(averaging: Str) -> Text {
  [
    "int i, zero, e; bool more; i = 0; zero = 0",
    "sample:; e = read encoder; zero = add zero, e; i = add i, 1; more = lt i, 2",
    "branch more, sample",
    averaging,
    "top:; checkpoint p; e = read encoder; e = sub e, zero; write motor, e; jump top",
  ].join("; ")
}

test "an average that's corrected or dropped after a loop isn't carried on" with scenarios {
  with_tool(() => {
    refusal = unusable(
      "  `zero` can't be copied: the old version works it out differently.\n"
        + "    Recalculating it takes `zero` from an earlier pass of the loop at line 5, "
        + "which the old frame lacks."
    )
    for averaging in ["zero = div zero, 2", ""] {
      expect plan_for(calibrating("zero = div zero, 3"), calibrating(averaging)) == refusal
      expect read_file("update") is none
    }
  })
}

test "an average that's added after a loop takes effect at the switch" with scenarios {
  with_tool(() => {
    expect plan_for(calibrating(""), calibrating("zero = div zero, 2")) == CommandResult {
      stdout: "p: approved, 1 step\n  recalculated: zero\n1 of 1 checkpoint can be used.\n",
    }

    write_file("night", "encoder 10 20 30 40 50\n")
    expect run_command("rehearse old new update -r night --after 1") == CommandResult {
      stdout: """
        motor 0
        ; switched at p in 1 step
        motor 25
        motor 35
        ; line 14: no more readings of encoder

        """,
    }
  })
}

test "a result in no loop isn't handed on as the value that a loop left" {
  left = "{started}; {summed}; {used}"
  for setting in ["z = 0", "z = e", "z = read a", "branch c, on; z = div z, 3; on:"] {
    expect outcome(left.replace("top:", "{setting}; top:"), left)
      == "z differs, lost earlier_pass z"
  }

  expect outcome("{started}; z = 7; {used}", left) == "z differs, lost earlier_pass z"
  with_sum =
    "{started}; {summed}; saved = z; z = div z, 3; {used.replace("jump", "keep saved; jump")}"
  expect outcome(with_sum, left) == "z copied in 1"
}

test "a value that a branch in no loop has chosen isn't taken for a loop's result, by any name" {
  (code, choosing) = ("{started}; {summed}; @; {used}", "branch c, on; z = z; on:")
  expect outcome(code.replace("@", choosing), code.replace("@", ""))
    == "z differs, lost earlier_pass z"
}

// From here on, the code uses w0 in place of v0, and so on for each of `numbers`.
fn moved_to_spares(code: Str, numbers: [Int]) -> Text {
  var text: Text = code
  for n in numbers { text = "w{n} = v{n}\n" + text.replace("v{n}", "w{n}") }
  text
}

test "a result in no loop is judged as if it had gone into a variable of another name" (seed: u32) {
  var rng = random.new(seed)
  head = "{samples.prologue}\n{samples.sampling(edit rng)}\n"
  var steps = List.filled_by(3, at => samples.startup_step(edit rng, at))
  old_tail = "{steps.join("\n")}\n{samples.tracking}"
  at = rng.below(steps.size)
  steps[at] = samples.startup_step(edit rng, at)
  new_tail = "{steps.join("\n")}\n{samples.tracking}"

  // A variable that neither version sets is still what the loop left, so it keeps its name.
  set = [0, 1, 2, 3].filter(n => (old_tail + new_tail).contains("v{n} ="))
  expect outcome(head + old_tail, head + new_tail)
    == outcome(head + moved_to_spares(old_tail, set), head + moved_to_spares(new_tail, set))
      .replace("w", "v")
}

// Puts the first step where no loop updates its result, though there's a loop on another path or
// before it. The other steps follow.
fn startup_around(sampling: Str, layout: Int, steps: [Text]) -> Text {
  guard = "c = lt e, 0\nbranch c, skip"
  first = match layout {
    0 => "{sampling}\n{steps[0]}"
    1 => "{guard}\n{sampling}\nskip:\n{steps[0]}"
    2 => "{guard}\n{sampling}\njump done\nskip:\n{steps[0]}\ndone:"
    3 => "{steps[0]}\n{guard}\nv0 = 0\nv1 = 0\nv2 = 0\n{sampling}\nskip:"
    else => {
      // The sums are kept, so that a fix can be worked out from them.
      tracking = samples.tracking.replace("jump", "keep w0\nkeep w1\nkeep w2\nkeep e\njump")
      return [
        samples.prologue,
        sampling,
        "w0 = v0\nw1 = v1\nw2 = v2",
        steps.join("\n"),
        tracking,
      ].join("\n")
    }
  }

  "{samples.prologue}\n{first}\n{steps[1..].join("\n")}\n{samples.tracking}"
}

// Returns true if the switch was approved.
fn check_startup_fix(edit rng: Rng) -> Bool {
  (sampling, layout) = (samples.sampling(edit rng), rng.below(6))
  var steps = List.filled_by(1 + rng.below(3), at => samples.startup_step(edit rng, at))
  old_code = startup_around(sampling, layout, steps)
  at = rng.below(steps.size)
  steps[at] = samples.startup_step(edit rng, at)
  dials = "{samples.dials(edit rng)}\nfixed0 7 7 7\nfixed1 8 8 8"
  check_first_switch(old_code, startup_around(sampling, layout, steps), dials)
}

test "a fix that's in no loop takes effect, or else the checkpoint is unusable" (seed: u32) {
  var rng = random.new(seed)
  for _ in 0..5 { _ = check_startup_fix(edit rng) }
}

test "many of those fixes take effect" {
  var rng = random.new(1)
  expect List.filled_by(100, _ => check_startup_fix(edit rng)).count(is_approved => is_approved)
    > 25
}

test "a gain that startup writes isn't left uncorrected" with scenarios {
  with_tool(() => {
    code = "int g, e; g = 3; write gain, g; top:; checkpoint p; e = read encoder; write motor, e; jump top"
    expect plan_for(code, code.replace("g = 3", "g = 4"))
      == unusable("  Startup's writes to `gain` have changed, and can't be made again.")
    expect read_file("update") is none
  })
}

test "a write that startup changes, adds, drops, reorders or makes on other nights is refused" {
  for (first, second) in [
    ("write g, x", "x = add x, 1; write g, x"),
    ("write g, 1", ""),
    ("write g, 1", "write g, 1; write g, 1"),
    ("write g, 1", "write g, 1.0"),
    ("write g, 1; write g, 2", "write g, 2; write g, 1"),
    ("branch a, on; write g, 1; on:", "branch b, on; write g, 1; on:"),
    ("branch a, on; write g, 1; on:; write g, 2", "write g, 2; branch a, on; write g, 1; on:"),
    ("write f, 1; branch a, on; write g, 1; on:", "write f, 1; write g, 1"),
    ("{counting_to(2)}; write g, i", "{counting_to(3)}; write g, i"),
  ] {
    expect outcome(starting(first), starting(second)) == "writes to g changed"
    expect outcome(starting(second), starting(first)) == "writes to g changed"
  }
}

test "a write is startup's by whichever way it leads into the checkpoint's loop" {
  code = starting("branch a, top; write g, 1; jump on").replace("write motor", "on:; write motor")
  expect outcome(code, code.replace("g, 1", "g, 2")) == "writes to g changed"
}

fn choosing_at(latitude: Int) -> Text {
  loops = [("north", "n", "add"), ("south", "s", "sub")].map(((label, checkpoint, op)) => {
    "{label}:; checkpoint {checkpoint}; e = read encoder; e = {op} e, 15; write motor, e; jump {label}"
  })

  "int lat, e; bool c; lat = read latitude; c = lt lat, {latitude}; branch c, south; {loops.join("; ")}"
}

test "a switch doesn't stay in the loop that a corrected startup might not choose" with scenarios {
  with_tool(() => {
    reason = "unusable\n  Startup's way to it has changed, and can't be taken again.\n"
    expect plan_for(choosing_at(-90), choosing_at(0)) == CommandResult {
      exit_code: 1,
      stdout: "n: {reason}s: {reason}0 of 2 checkpoints can be used.\n",
      stderr: no_update,
    }
  })
}

test "a change to the conditions that lead to the checkpoint is refused" {
  for (first, second) in [
    ("branch a, out", "branch b, out"),
    ("branch a, out", ""),
    ("branch a, out", "a = not a; branch a, out"),
    ("branch a, on; branch b, out; on:", "c = read c; branch c, on; branch b, out; on:"),
    (
      "{counting_to(2)}; c = lt i, x; branch c, out",
      "{counting_to(3)}; c = lt i, x; branch c, out",
    ),
    (counting_to(2).replace("c =", "branch a, out; c ="), counting_to(2)),
  ] {
    expect outcome(starting(first), starting(second)) == "way changed"
    expect outcome(starting(second), starting(first)) == "way changed"
  }
}

test "startup may change in ways that alter neither its writes nor its way to the checkpoint" {
  for (first, second) in [
    ("write g, 6", "i = 2; i = mul i, 3; write g, i"),
    ("write f, 1; write g, 2", "write g, 2; write f, 1"),
    ("write g, x", "write g, x; x = read x"),
    ("branch a, on; x = 1; on:; write g, 1", "branch b, on; x = 2; on:; write g, 1"),
    ("branch a, out; write g, 1", "a = not a; branch a, on; jump out; on:; write g, 1"),
    ("branch a, on; write g, 1; stop; on:", "branch a, on; write g, 2; stop; on:"),
    (
      "branch a, top; branch b, out",
      "branch a, top; branch b, out; c = read c; branch c, top; x = 1",
    ),
    (
      "{counting_to(2)}; write g, 1",
      "{counting_to(3).replace("c =", "write g, i; c =")}; write g, 1",
    ),
    ("branch a, on; {counting_to(2)}; on:", ""),
  ] {
    expect outcome(starting(first), starting(second)) == "no values in 0"
    expect outcome(starting(second), starting(first)) == "no values in 0"
  }

  // What follows the checkpoint isn't startup.
  expect outcome("checkpoint p; write g, 1", "checkpoint p; write g, 2") == "no values in 0"
}

// Returns a line for position `at` of a startup that only jumps forward, or to either tracking
// loop.
fn startup_line(edit rng: Rng, at: Int, size: Int) -> Text {
  (a, b) = ("v{rng.below(3)}", "v{rng.below(3)}")
  targets = ["l{rng.between(at + 1, size)}", "l{at + 1}", "south", "out"]
  (target, limit) = (targets[rng.below(if rng.chance(0.6) { 2 } else { 4 })], rng.between(-3, 3))
  match rng.below(10) {
    0..=2 => "c = lt {a}, {limit}\nbranch c, {target}"
    3..=5 => "write set{rng.below(2)}, {if rng.chance(0.5) { a } else { "{limit}" }}"
    6 => "{a} = add {b}, {limit}"
    7 => "i = 0\nwait{at}:\nc = lt {a}, {limit}\nbranch c, {target}\n{a} = sub {a}, 1\n"
      + "i = add i, 1\nc = lt i, 3\nbranch c, wait{at}"
    else => ""
  }
}

fn starting_with(lines: [Text]) -> Text {
  var text = "int i, v0, v1, v2\nbool c\nv0 = read dial\nv1 = read dial\nv2 = 1\n"
  for at, line in lines { text.add("l{at}:\n{line}\n") }
  text.add("l{lines.size}:\n")
  for name in ["north", "south"] {
    text.add("{name}:\ncheckpoint {name}\nwrite {name}, 1\njump {name}\n")
  }

  "{text}out:"
}

// A fix may reorder the writes to different channels.
fn by_channel(output: Str) -> List<Text> {
  output.lines().map(line => "{line}").sorted_by(line => Text(line.cut(' ').0))
}

// Returns how many switches were made.
fn check_startup_change(seed: Int) -> Int {
  var rng = random.new(seed), switches = 0
  size = 6
  var lines = List.filled_by(size, at => startup_line(edit rng, at, size))
  old_code = starting_with(lines)
  (at, other) = (rng.below(size), rng.below(size))
  lines[at] = startup_line(edit rng, at, size)
  if [at, other].all(n => lines[n].starts_with("write")) { lines.swap(at, other) }
  new_code = starting_with(lines)
  for _ in 0..8 {
    dials = "dial {rng.between(-4, 4)} {rng.between(-4, 4)}"
    night = run_one_way(old_code, new_code, dials) else continue
    if night.switches == 0 { continue }
    expect by_channel(night.output) == by_channel(run_alone(new_code, dials))
    switches += 1
  }

  switches
}

test "after a fix to startup, a switch leaves each channel with what the new version writes" (
  seed: u32,
) {
  _ = check_startup_change(seed)
}

test "many of those fixes leave a checkpoint that can be used" {
  expect List.filled_by(60, seed => check_startup_change(seed)).sum() > 80
}
