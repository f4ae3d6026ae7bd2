// A checkpoint is refused if an update of a carried variable has moved across it.
import random { Rng }
import server/scenarios { CommandResult, read_file, run_command, write_file }
import ../main { tracker_1, with_tool }
import ../testing/commands { has_moved, plan_for, unusable }
import ../testing/routines { counter, counting, pass_of }
import ../testing/samples
import ../testing/switches { run_alone, run_ring }
import ../testing/verdicts { outcome }
import ../version

test "a checkpoint is refused if the target would move twice in one pass" with scenarios {
  with_tool(() => {
    advance = "  target = add target, step\n"
    write_file("later", tracker_1.replace(advance, "").replace("  jump", "{advance}  jump"))
    expect run_command("plan v1 later").stdout.contains(
      "computed: unusable\n  An update of `target` has moved across it, and might be repeated or skipped.\n"
    )
  })
}

fn advancing(body: Str) -> Text {
  "int t, e, next; t = read catalog; top:; e = read encoder; {body}; write motor, t; jump top"
}

test "a step by way of another variable isn't taken twice, or skipped" with scenarios {
  with_tool(() => {
    step_first = advancing("next = add t, 5; t = next; checkpoint p")
    step_last = advancing("checkpoint p; next = add t, 5; t = next")
    expect plan_for(step_first, step_last) == unusable(has_moved("t"))
    expect plan_for(step_last, advancing("t = add t, 5; checkpoint p")) == unusable(has_moved("t"))
    expect read_file("update") is none

    expect plan_for(step_last, step_first) == CommandResult {
      stdout: "p: approved, 1 step\n  recalculated: t\n1 of 1 checkpoint can be used.\n",
    }
  })
}

test "a checkpoint is refused if a copy has moved across it" with scenarios {
  with_tool(() => {
    start = "int prev, e, d; prev = 0; top:; checkpoint q; e = read encoder"
    (step, rest) = ("d = sub e, prev; prev = e", "write speed, d; write position, e; jump top")
    old_code = "{start}; {step}; checkpoint p; {rest}"
    new_code = "{start}; checkpoint p; {step}; {rest}"
    expect plan_for(old_code, new_code) == CommandResult {
      stdout: "q: approved, 0 steps\n  carried on: prev\n"
        + "p: unusable\n{has_moved("prev")}\n1 of 2 checkpoints can be used.\n",
    }
  })
}

test "a checkpoint is refused if a reset has moved across it" with scenarios {
  with_tool(() => {
    sum = "int n, e; bool c; n = 0; top:; e = read encoder; n = add n, e"
    reset = "write sum, n; c = lt n, 40; branch c, on; n = 0; on:"
    expect plan_for(
      "{sum}; {reset}; checkpoint p; jump top",
      "{sum}; checkpoint p; {reset}; jump top",
    ) == unusable(has_moved("n"))
  })
}

test "a step isn't taken twice when two updates trade places across a checkpoint" with scenarios {
  with_tool(() => {
    expect plan_for(
      counting("", "e = read encoder; n = add n, 5; checkpoint p; n = min n, 99; write count, n"),
      counting("", "e = read encoder; n = min n, 99; checkpoint p; n = add n, 5; write count, n"),
    ) == unusable(has_moved("n"))
  })
}

test "a running value's update may be added or removed, but not moved across the checkpoint" {
  moved = counter.replace("n = add n, step; checkpoint p", "checkpoint p; n = add n, step")
  expect outcome(counter, moved) == "n out of step" and outcome(moved, counter) == "n out of step"
  expect outcome(counter, moved.replace("step = 2", "step = 3")) == "n out of step"

  for place in ["checkpoint p", "jump"] {
    limited = counter.replace(place, "n = min n, 99; {place}")
    expect outcome(counter, limited) == "n carried, step copied in 0"
    expect outcome(limited, counter) == "n carried, step copied in 0"
  }

  sometimes = "c = read a; branch c, on; n = add n, 1; on:"
  expect outcome(
    "int n; bool c; n = 0; top:; {sometimes}; checkpoint p; jump top",
    "int n; bool c; n = 0; top:; checkpoint p; {sometimes}; jump top",
  ) == "n out of step"
}

test "an update can't move across a checkpoint from one arm of a branch, or from an inner loop" {
  (one, two) = ("n = add n, 1", "n = add n, 2")
  for (first, second) in [
    (
      "branch c, other; {one}; jump on; other:; {two}; on:; checkpoint p",
      "branch c, other; {one}; other:; checkpoint p; c = read b; branch c, on; {two}; on:",
    ),
    (
      "branch c, other; {one}; checkpoint p; jump on; other:; {one}; on:",
      "branch c, other; checkpoint p; other:; {one}",
    ),
    (
      "inner:; c = read b; branch c, on; {one}; jump inner; on:; checkpoint p",
      "checkpoint p; inner:; c = read b; branch c, on; {one}; jump inner; on:",
    ),
    (
      "{one}; inner:; {two}; c = read b; branch c, inner; checkpoint p",
      "inner:; {two}; c = read b; branch c, inner; checkpoint p; {one}",
    ),
    (
      "branch c, other; {one}; jump on; other:; {one}; on:; checkpoint p; {two}",
      "{one}; {two}; checkpoint p",
    ),
    (
      "branch c, other; {one}; jump on; other:; {one}; on:; checkpoint p; {two}",
      "branch c, other; {one}; {two}; jump on; other:; write out, 0; on:; checkpoint p",
    ),
  ] {
    expect outcome(pass_of(first), pass_of(second)) == "n out of step"
    expect outcome(pass_of(second), pass_of(first)) == "n out of step"
  }
}

test "an update that's rewritten, or listed elsewhere, hasn't moved" {
  (one, two) = ("n = add n, 1", "n = add n, 2")
  for (first, second) in [
    (
      "branch c, other; {one}; jump on; other:; {two}; on:; checkpoint p",
      "{one}; branch c, on; {one}; on:; checkpoint p",
    ),
    (
      "branch c, other; {one}; checkpoint p; jump on; other:; {two}; on:",
      "c = not c; branch c, other; {two}; jump on; other:; {one}; checkpoint p; on:",
    ),
    (
      "{one}; checkpoint p",
      "jump step; back:; checkpoint p; jump on; step:; {one}; jump back; on:",
    ),
  ] {
    expect outcome(pass_of(first), pass_of(second)) == "n carried in 0"
    expect outcome(pass_of(second), pass_of(first)) == "n carried in 0"
  }
}

test "a line that's in no loop isn't counted as an update" {
  code = pass_of("n = add n, 1; checkpoint p")
  longer_start = code.replace("top:", "n = add n, 7; top:")
  limited = code.replace("write", "n = min n, 99; write")
  expect outcome(longer_start, limited) == "n carried in 0"
  expect outcome(limited, longer_start) == "n carried in 0"
}

test "updates that trade places have moved, though one is fixed or goes by way of another variable" {
  for (first, second) in [
    ("n = add n, 5; checkpoint p; n = min n, 99", "n = min n, 99; checkpoint p; n = add n, 6"),
    ("n = add n, 1; checkpoint p; n = add n, 2", "n = add n, 2; checkpoint p; n = add n, 1"),
    (
      "n = mul n, 2; checkpoint p; int next; next = add n, 5; n = next",
      "n = add n, 5; checkpoint p; n = mul n, 3",
    ),
    (
      "branch c, on; n = 0; on:; checkpoint p; n = add n, 1",
      "n = add n, 1; checkpoint p; branch c, on; n = 0; on:; keep c",
    ),
    (
      "branch c, on; n = add n, 1; on:; checkpoint p; n = add n, 1",
      "n = add n, 1; checkpoint p; branch c, on; n = add n, 1; on:",
    ),
  ] {
    expect outcome(pass_of("{first}; keep c"), pass_of(second)) == "n out of step"
    expect outcome(pass_of("{second}; keep c"), pass_of(first)) == "n out of step"
  }
}

test "updates on both sides of a checkpoint may be fixed, or trade places on one side" {
  code = pass_of("n = add n, 5; n = mul n, 2; checkpoint p; n = min n, 99")
  for fixed in [
    code.replace("5", "6").replace("99", "98"),
    code.replace("n = add n, 5; n = mul n, 2", "n = mul n, 2; n = add n, 5"),
    code.replace("n = add n, 5", "n = min n, 99"),
  ] {
    expect outcome(code, fixed) == "n carried in 0" and outcome(fixed, code) == "n carried in 0"
  }
}

// Fills in the places of a `samples.nest`. Those in other arms get an update or not, at random.
fn with_updates(edit rng: Rng, nest: Str, updates: [Text]) -> Text {
  var left = updates.reversed()
  filled = nest.lines().map(line => match line {
    "@" => left.pop() else panic("there's one for each place")
    "|" => if rng.chance(0.5) { "n = add n, 9" } else { "" }
    else => "{line}"
  })

  pass_of("{filled.join("\n")}; n = mul n, 3")
}

fn any_update(edit rng: Rng) -> Text {
  match rng.below(8) {
    0 => "n = 0"
    1 => "n = read b"
    2 => "other = add n, 1; n = other"
    else => "n = add n, 1"
  }
}

fn with_one_more(edit rng: Rng, nest: Str, take updates: List<Text>, at: Int) -> Text {
  updates[at] = any_update(edit rng)
  with_updates(edit rng, nest, updates)
}

test "in any nest of branches and loops, just the updates that cross the checkpoint have moved" (
  seed: u32,
) {
  var rng = random.new(seed)
  nest = "int other\n{samples.nest(edit rng, "l", depth: 3, has_checkpoint: true)}"
  before = nest.cut_text("checkpoint").0.count("@")
  (early, late) = (rng.below(before), before + rng.below(nest.count("@") - before))
  var updates: List<Text> =
    List.filled_by(nest.count("@"), _ => if rng.chance(0.3) { any_update(edit rng) } else { "" })
  updates[early] = ""
  updates[late] = ""
  without = with_updates(edit rng, nest, updates)
  with_early = with_one_more(edit rng, nest, updates, early)
  with_late = with_one_more(edit rng, nest, updates, late)
  expect not outcome(with_early, with_late).contains("carried")
  expect not outcome(with_late, with_early).contains("carried")
  for code in [with_early, with_late] {
    expect outcome(code, without) != "n out of step" and outcome(without, code) != "n out of step"
  }
}

// Each line leaves its own mark on `v0`, so any that's repeated or skipped shows.
test "however a pass's updates are shuffled around a checkpoint, a switch takes each just once" (
  seed: u32,
) {
  var rng = random.new(seed)
  var pass: List<Text> = ["checkpoint p", "v0 = add v0, 1", "v0 = sub v0, 10", "v0 = add 100, v0"]
  pass.extend(["w0 = 1000\nv0 = add v0, w0", "w0 = mul e, 10000\nv0 = add v0, w0"])
  (start, rest) = ("{samples.prologue}\ntop:", "write out, v0\njump top")
  old_code = "{start}\n{samples.shuffled(edit rng, edit pass)}\n{rest}"
  new_code = "{start}\n{samples.shuffled(edit rng, edit pass)}\n{rest}"
  ring = [old_code, new_code].map(code => version.load(code))
  expect run_ring(ring, "dial 1").output == run_alone(old_code, "dial 1")
}
