// A finished loop's result is handed on only if it came from the same work.
import random { Rng }
import server/scenarios { CommandResult, read_file }
import ../main { with_tool }
import ../testing/commands { plan_for, unusable }
import ../testing/routines { started, summed, used }
import ../testing/samples
import ../testing/switches { check_first_switch, check_value_at_end }
import ../testing/verdicts { outcome }
import ../version { Version }

// Sums `count` readings into `z`, and runs `extra` on each pass. The loop begins at line 5.
fn summing(count: Int, extra: Str, rest: Str) -> Text {
  "int z, i, e, avg; bool more; z = 0; i = 0; cal:; e = read zero; z = add z, e; i = add i, 1; "
    + "{extra}; more = lt i, {count}; branch more, cal; {rest}"
}

fn dividing_by(count: Int) -> Text {
  "top:; checkpoint p; e = read encoder; avg = div z, {count}; e = sub e, avg; write motor, e; jump top"
}

const lost_sum = "  `z` can't be copied: the old version works it out differently.\n"
  + "    Recalculating it takes `z` from an earlier pass of the loop at line 5, "
  + "which the old frame lacks."

test "a sum of two readings isn't handed on as a sum of four" with scenarios {
  with_tool(() => {
    expect plan_for(summing(2, "", dividing_by(2)), summing(4, "", dividing_by(4)))
      == unusable(lost_sum)
    expect read_file("update") is none
  })
}

test "a count isn't handed on as the sum that its variable once held" with scenarios {
  with_tool(() => {
    counting = "z = 0; top:; checkpoint p; e = read encoder; z = add z, 1; write count, z; jump top"
    expect plan_for(
      summing(2, "", "write sum, z; {counting}"),
      summing(2, "", "write sum, z; {dividing_by(2)}"),
    ) == unusable(lost_sum)
  })
}

test "an unchanged sum is carried on, though its loop and its use have changed" with scenarios {
  with_tool(() => {
    expect plan_for(
      summing(2, "", dividing_by(3)),
      summing(2, "avg = div z, i; write progress, avg", dividing_by(2)),
    )
      == CommandResult {
        stdout: "p: approved, 0 steps\n  carried on: z\n1 of 1 checkpoint can be used.\n",
      }
  })
}

test "what a finished loop left is carried on only if its start, steps and tests are the same" {
  for code in [
    "{started}; {summed}; {used}",
    "{started}; {summed}; checkpoint p; write out, z",
    "{started}; branch c, skip; {summed}; skip:; {used}",
    "{started}; branch c, on; z = 1; on:; {summed}; {used}",
  ] {
    expect outcome(code, code) == "z carried in 0"
    lost = if code.contains("skip") {
      "z differs, lost choice z"
    } else {
      "z differs, lost earlier_pass z"
    }

    expect outcome(code, code.replace("add z", "sub z")) == lost
    expect outcome(code, code.replace("z = 0", "z = 5")) == lost
    expect outcome(code, code.replace("read more", "read other")) == lost
    expect outcome(code.replace("z = add z, e", ""), code) == lost
    is_tested = code.contains("skip") or code.contains("on:")
    expect outcome(code, code.replace("lt e, 0", "lt e, 1"))
      == if is_tested { lost } else { "z carried in 0" }
    expect outcome(code.replace("z = add z, e", "saved = add z, e; z = saved"), code)
      == "z carried in 0"
  }
}

test "a result is copied from whichever variable the old version summed it in" {
  code = "{started}; {summed}; {used}"
  expect outcome(code.replace("z", "total"), code) == "z copied in 0"
}

test "a loop's result is still copied if its label is renamed, or a later loop is added" {
  code = "{started}; {summed}; saved = z; {used.replace("jump", "keep saved; jump")}"
  expect outcome(code, code.replace("sum", "total")) == "z carried, saved copied in 0"
  drifting = code.replace("jump", "z = add z, 1; jump")
  expect outcome(code, drifting) == "z carried, saved copied in 0"

  // The old `z` has drifted, but `saved` still holds the loop's result.
  expect outcome(drifting, code) == "z copied, saved copied in 1"
}

test "a new loop's result isn't copied from another loop that updates the same variable" {
  counting = "top:; n = add n, 1; checkpoint p; write out, n"
  warming = "bool c; warm:; n = add n, 1; c = lt n, 3; branch c, warm; int saved; saved = n; n = 0"
  old_code = "int n; n = 0; {counting}; jump top"
  new_code = "int n; n = 0; {warming}; {counting}; write out, saved; jump top"
  refusal = "saved no_namesake, lost earlier_pass n"
  expect outcome(old_code, new_code) == refusal
  expect outcome(old_code, new_code.replace("top:; n = add n, 1", "top:")) == refusal
}

test "a loop that takes over a dropped loop's counter isn't given that loop's result" {
  counting = "i = 0; first:; i = add i, 1; c = lt i, 2; branch c, first; short = i"
  longer = counting.replace("first", "second").replace("2", "5").replace("short", "long")
  (start, rest) = ("int i, j, short, long; bool c", "checkpoint p; write out, long")
  expect outcome(
    "{start}; {counting}; {longer.replace("i", "j")}; {rest}; write out, short",
    "{start}; {longer}; {rest}",
  ) == "long differs, lost earlier_pass i"
}

test "a finished loop's last step isn't taken again when its test moves to the end" {
  start = "int i, last, count; bool c; i = 0; wait:"
  rest = "count = i; top:; checkpoint p; write out, count; jump top"
  tests_first = "{start}; c = eq i, 3; branch c, done; i = add i, 1; jump wait; done:; {rest}"
  tests_last = "{start}; last = i; i = add i, 1; c = lt i, 3; branch c, wait; {rest}"
  refusal = "count differs, lost earlier_pass i"
  expect outcome(tests_first, tests_last) == refusal
  expect outcome(tests_last.replace("jump top", "keep last; jump top"), tests_first) == refusal

  // Nor is the running value itself handed on, since its loop has another test.
  expect outcome(
    tests_first.replace("out, count", "out, i"),
    tests_last.replace("out, count", "out, i"),
  ) == "i differs, lost earlier_pass i"
}

// Sums in a loop that a larger one holds, from `start`, and then comes to the checkpoint.
fn for_each_star(start: Str) -> Text {
  "int z, t, e, i, next; bool c; z = 0; t = 0; star:; write last, z; {start}; i = 0; "
    + "sum:; e = read a; z = add z, e; i = add i, 1; c = lt i, 2; branch c, sum; "
    + "checkpoint p; t = add t, 5; jump star"
}

test "a loop has finished though a larger one holds it, unless that hands its result on" {
  for fix in [("i, 2", "i, 4"), ("add z", "sub z")] {
    for start in ["z = 0", "z = t"] {
      code = for_each_star(start)
      expect outcome(code, code.replace(fix.0, fix.1)) == "z differs, lost earlier_pass z"
    }

    for start in ["", "z = div z, 2", "next = div z, 2; z = next"] {
      code = for_each_star(start)
      expect outcome(code, code.replace(fix.0, fix.1)) == "z carried, t carried in 0"
    }
  }

  // The running value that it starts from goes by its name.
  code = for_each_star("z = t")
  expect outcome(code, code.replace("t, 5", "t, 6")) == "z carried, t carried in 0"
}

test "a result is refused when the loop around it, which has finished too, is fixed" {
  code = "{started}; retry:; z = 0; {summed}; c = lt z, 0; branch c, retry; {used}"
  expect outcome(code, code) == "z carried in 0"
  for changed in [code.replace("lt z, 0", "lt z, 5"), code.replace("branch c, retry", "")] {
    expect outcome(code, changed) == "z differs, lost earlier_pass z"
    expect outcome(changed, code) == "z differs, lost earlier_pass z"
  }
}

// Returns a few steps that set none of v0 to v2. Their labels begin with `name`. None counts by 1,
// since a renamed counter can be taken for a new one that's just like it, as README.md says.
fn other_work(edit rng: Rng, name: Str) -> Text {
  steps = List.filled_by(3, at => "s{at}:\n{samples.loop_step(edit rng, "w", at, 3)}")
  var text = "{steps.join("\n")}\ns3:".replace("done", "s3")
  for n in 0..3 { text = text.replace("w{n}, 1", "w{n}, 7") }
  for label in ["s0", "s1", "s2", "s3", "t0", "t1", "t2"] {
    text = text.replace(label, "{name}{label}")
  }

  text
}

// Mixes other work into a startup loop, perhaps renames its label and its counter, and has the
// tracking loop take more of its readings.
fn among_other_work(edit rng: Rng, calibration: samples.Calibration) -> Text {
  var code = calibration.code()
  for n, place in ["e = read level", "e = read dial", "s5:"] {
    if rng.chance(0.7) {
      use = if n == 0 { "keep w0" } else { "write log, w0" }  // Startup's own writes can't change.
      code = code.replace(place, "{place}\n{other_work(edit rng, "x{n}")}\n{use}")
    }
  }

  if rng.chance(0.5) { code = code.replace("cal", "sample") }
  if rng.chance(0.5) {
    code = "int k\n{code}".replace("\ni =", "\nk =").replace(" i,", " k,").replace(" i\n", " k\n")
  }

  tracking =
    "top:\ncheckpoint p\nwrite out, RESULT\n{"e = read dial\n".repeat(rng.below(3))}jump top"
  "{samples.prologue}\nw0 = 0\nw1 = 1\nw2 = 2\n{code}\n{tracking}"
}

test "an unchanged result is carried on, whatever else changes in its loop or after it" (
  seed: u32,
) {
  var rng = random.new(seed)
  calibration = samples.calibration(edit rng)
  old_code = among_other_work(edit rng, calibration)
  new_code = among_other_work(edit rng, calibration)
  for name in ["v0", "v1", "v2"] {
    (was, now) = (old_code.replace("RESULT", name), new_code.replace("RESULT", name))
    expect outcome(was, now).contains("{name} carried")
      == outcome(now, now).contains("{name} carried")
  }
}

// Works in v0, and leaves a result in a variable with its own number.
fn numbered_loop(n: Int) -> Text {
  "v0 = 1\ni = 0\nloop{n}:\nv0 = mul v0, 3\ni = add i, 1\nc = lt i, {n + 2}\nbranch c, loop{n}\nw{n} = v0"
}

// Runs the numbered loops, which all work in v0 and save what they leave, and then counts in v0.
fn after_loops(numbers: [Int], counting: Str) -> Text {
  loops = numbers.map(n => numbered_loop(n))
  writes = numbers.sorted().map(n => "write out{n}, w{n}")
  tracking =
    "v0 = 1\ntop:\n{counting}\ncheckpoint p\nwrite count, v0\n{writes.join("\n")}\njump top"
  "{samples.prologue}\n{loops.join("\n")}\n{tracking}"
}

test "when loops are added, dropped or reordered, none is given another's result" {
  counting = each("v0 = mul v0, 3", "v0 = add v0, 1", "")
  orders: List<List<Int>> = [[], [0], [0, 1], [1, 0], [0, 1, 2], [2, 0, 1], [1, 2]]
  for was in orders {
    for now in orders {
      is_approved =
        check_first_switch(after_loops(was, counting), after_loops(now, counting), "dial 1")
      if was.first_items(now.size) == now { expect is_approved }
    }
  }
}

// Runs the numbered loops, each in v0 or v1, and writes what they left.
fn loops_in_any_variables(edit rng: Rng, numbers: [Int]) -> Text {
  loops = numbers.map(n => numbered_loop(n).replace("v0", "v{rng.below(2)}"))
  writes = numbers.map(n => "write out{n}, w{n}")
  "{samples.prologue}\n{loops.join("\n")}\ncheckpoint p\n{writes.join("\n")}"
}

test "nor is one when the loops that remain work in other variables" (seed: u32) {
  var rng = random.new(seed), numbers: List<Int> = [0, 1, 2, 3]
  old_code = loops_in_any_variables(edit rng, numbers)
  rng.shuffle(edit numbers)
  for kept in 1..=numbers.size {
    _ = check_first_switch(old_code, loops_in_any_variables(edit rng, numbers[..kept]), "dial 1")
  }
}

// Writes one value that the loop has left, or a copy or a formula of it. The loop may be in a
// larger one with the checkpoint.
fn after_calibrating(loop_code: Str, value: Str, is_nested: Bool) -> Text {
  ending = if is_nested { "c = read again\nbranch c, star" } else { "" }
  (name, _) = value.cut(' ')
  setting = if name == value { "" } else { value }
  "{samples.prologue}\nstar:\n{loop_code}\n{setting}\ncheckpoint p\nwrite out, {name}\n{ending}"
}

// Returns how many switches were approved, though the code had changed.
fn check_finished_loop_fix(seed: Int) -> Int {
  var rng = random.new(seed), approved = 0
  was = samples.calibration(edit rng)
  now = was.with_a_fix(edit rng)
  nights =
    List.filled_by(4, _ => "{samples.dials(edit rng)}\nlevel {rng.between(-7, 3)}\nagain false")
  for value in ["v0", "v1", "e", "i", "w0 = v2", "w0 = mul v0, e"] {
    for is_nested in [false, true] {
      old_code = after_calibrating(was.code(), value, is_nested)
      new_code = after_calibrating(now.code(), value, is_nested)
      is_approved = nights.all(dials => check_first_switch(old_code, new_code, dials))
      if was == now { expect is_approved } else if is_approved { approved += 1 }
    }
  }

  approved
}

test "a fix to a finished loop's work takes effect, or else the checkpoint is unusable" (
  seed: u32,
) {
  _ = check_finished_loop_fix(seed)
}

test "many of those fixes leave a result that can be handed on" {
  expect List.filled_by(30, seed => check_finished_loop_fix(seed)).sum() > 100
}

// Ends a tangle with the checkpoint `end`, at which just this variable is live.
fn ending_with(tangle: [Text], variable: Str) -> Version {
  listing = samples.with_checkpoint_at_each_label(tangle.join("\n"))
  version.load("{listing}\ncheckpoint end\nkeep {variable}")
}

// Returns how many times it compared the frames.
fn check_tangle_fix(seed: Int) -> Int {
  var rng = random.new(seed), compared = 0
  var code = samples.tangle(edit rng, 12).lines().map(line => "{line}")
  for edit line in code[samples.tangle_start..] { line = line.replace("read dial", "4") }

  var fixed = copy code
  for _ in 0..3 {
    at = samples.tangle_start + rng.below(code.size - samples.tangle_start)
    fixed[at] = fixed[at].replace("v{rng.below(5)}", "v{rng.below(5)}")
  }

  for n in 0..5 {
    (outgoing, incoming) = (ending_with(code, "v{n}"), ending_with(fixed, "v{n}"))
    compared += check_value_at_end(outgoing, incoming, "v{n}", 4, () => samples.dials(edit rng))
  }

  compared
}

test "a fix anywhere in a tangle of finished loops takes effect, or is refused" (seed: u32) {
  _ = check_tangle_fix(seed)
}

test "those tangles leave many frames to compare" {
  expect List.filled_by(40, seed => check_tangle_fix(seed)).sum() > 100
}
