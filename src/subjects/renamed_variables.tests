// Advice can hand a value on to a variable of another name, so long as no update of it has moved.
import random { Rng }
import server/scenarios { CommandResult, run_command, write_file }
import ../advice
import ../bytecode { Slot }
import ../main { with_tool }
import ../plan { Verdict }
import ../testing/commands { approved, has_moved, plan_for, unusable }
import ../testing/listings { renamed }
import ../testing/routines { aiming, counter }
import ../testing/samples
import ../testing/switches { rehearsed, too_late, update_between }
import ../testing/verdicts { outcome }
import ../version

test "a renamed target and a count in another unit are given, and rehearsed" with scenarios {
  with_tool(() => {
    old_code = "int target, position, error, passes; target = read catalog; passes = 0; track:; target = add target, 5; position = read encoder; error = sub target, position; checkpoint measured; write motor, error; passes = add passes, 1; write passes, passes; jump track"
    new_code = old_code
      .replace("error, passes", "error; float passes")
      .replace("target", "aim")
      .replace("passes", "seconds")
      .replace("= 0", "= 0.0")
      .replace(", 1", ", 0.5")
    advised = "aim = old.target; seconds = to_float old.passes; seconds = mul seconds, 0.5"
    expect plan_for(old_code, new_code, advised) == CommandResult {
      stdout: """
        measured: approved, 2 steps
          copied: error
          given: aim, seconds
        1 of 1 checkpoint can be used.

        """,
    }

    write_file("night", "catalog 100\nencoder 104 108 112\n")
    expect run_command("rehearse old new update -r night --after 2") == CommandResult {
      stdout: """
        motor 1
        passes 1
        motor 2
        passes 2
        ; switched at measured in 2 steps
        motor 3
        seconds 1.5
        ; line 7: no more readings of encoder

        """,
    }
  })
}

test "a renamed target's step isn't taken twice" with scenarios {
  with_tool(() => {
    code = "int target; target = read catalog; track:; checkpoint top; STEP; write motor, target; jump track"
    old_code = code.replace("STEP", "target = add target, 5; checkpoint p")
    new_code = code.replace("STEP", "checkpoint p; aim = add aim, 5").replace("target", "aim")
    expect plan_for(old_code, new_code, "aim = old.target") == CommandResult {
      stdout: """
        top: approved, 0 steps
          given: aim
        p: unusable
          An update of `aim` has moved across it, and might be repeated or skipped.
        1 of 2 checkpoints can be used.

        """,
    }
  })
}

test "a renamed target's step by way of another variable isn't taken twice, or skipped"
    with scenarios {
  with_tool(() => {
    code = "int target, next, tick; target = 100; track:; tick = read clock; @; write motor, target; jump track"
    step = "next = add target, 5; target = next"
    (early, late) =
      (code.replace("@", "checkpoint p; {step}"), code.replace("@", "{step}; checkpoint p"))
    for old_code in [early, late] {
      for new_code in [early, late] {
        expect plan_for(old_code, new_code.replace("target", "aim"), "aim = old.target")
          == if old_code == new_code {
            approved("0 steps", "  given: aim")
          } else {
            unusable(has_moved("aim"))
          }
      }
    }
  })
}

test "a finished loop's results aren't in doubt if the value that went into them is only renamed" {
  code = aiming(
    "a = 0; settle:; e = read dial; b = sub t, e; a = add a, b; c = lt 3, b; branch c, settle",
    "a b",
  )
  new_code = renamed(code, "t", "aim")
  expect outcome(code, new_code, "aim = old.t") == "aim given, a carried, b copied in 0"
  expect outcome(code, new_code, "aim = add old.t, 1")
    == "a differs, lost earlier_pass a; b differs, lost reading e"
}

// A loop that counts in `k`, and runs `pass` with `name` in place of each N.
fn stepping(name: Str, pass: Str) -> Text {
  "int N, k, d; N = 0; k = 0; d = read a; top:; k = add k, d; {pass}; jump top".replace("N", name)
}

test "updates are compared if a running value is given from just one, of its name or a dropped one" {
  (first, last) = ("N = add N, 5; checkpoint p", "checkpoint p; N = add N, 5")
  for name in ["n", "m"] {
    (old_code, new_code) = (stepping("n", first), stepping(name, last))
    for value in ["old.n", "mul old.n, old.n", "add old.n, old.d"] {
      expect outcome(old_code, new_code, "{name} = {value}") == "{name} out of step"
    }

    for value in ["0", "old.d", "old.k", "add old.n, old.k"] {
      expect outcome(old_code, new_code, "{name} = {value}")
        == "{name} given, k carried, d copied in 1"
    }
  }

  as_float = "float n; n = 0.0; top:; checkpoint p; n = add n, 2.0; jump top"
  expect outcome(counter, as_float, "n = to_float old.n") == "n out of step"
  before_loop = "int n; n = 0; checkpoint p; top:; n = add n, 2; jump top"
  expect outcome(before_loop, counter, "n = old.n") == "n out of step"
}

test "a renamed value's updates may not trade places, or be cut short" {
  in_order = "N = add N, 5; checkpoint p; N = min N, 99"
  traded = "N = min N, 99; checkpoint p; N = add N, 5"
  old_code = stepping("n", in_order)
  expect outcome(old_code, stepping("m", in_order), "m = old.n")
    == "m given, k carried, d copied in 0"
  expect outcome(old_code, stepping("m", traded), "m = old.n") == "m out of step"
  expect outcome(old_code, stepping("n", traded), "n = add old.n, 1") == "n out of step"

  both = "l = min l, 99; {in_order}; l = add l, 5"
  expect outcome(old_code, "int l; l = 0; {stepping("m", both)}", "m = old.n; l = m")
    == "l out of step"

  code = "int n; bool c; n = 0; top:; A; n = add n, 1; c = read a; branch c, top; B; keep n"
  expect outcome(
    code.replace("A", "checkpoint p").replace("B", ""),
    code.replace("A", "").replace("B", "checkpoint p").replace(" n", " m"),
    "m = old.n",
  ) == "m out of step"
}

test "a value that isn't running has its updates compared if it's given from one dropped name" {
  step = "int next; next = add N, 5; N = next"
  (old_code, new_code) =
    (stepping("n", "{step}; checkpoint p"), stepping("m", "checkpoint p; {step}"))
  for value in ["old.n", "sub old.n, 5"] {
    expect outcome(old_code, new_code, "m = {value}") == "m out of step"
  }

  for value in ["0", "old.d", "sub old.n, old.d"] {
    expect outcome(old_code, new_code, "m = {value}") == "m given, k carried, d copied in 1"
  }

  // Each pass starts it afresh, and two of its updates trade places.
  other = "next = mul N, 2; N = next"
  expect outcome(
    stepping("n", "N = read b; {step}; checkpoint p; {other}"),
    stepping("m", "N = read b; int next; {other}; checkpoint p; next = add N, 5; N = next"),
    "m = old.n",
  ) == "m out of step"

  // No loop around the checkpoint sets this `m`.
  waiting = "int m; bool c; wait:; m = read a; c = read b; branch c, wait; top:; checkpoint p; keep m; jump top"
  expect outcome(stepping("n", "checkpoint p; {step}"), waiting, "m = old.n") == "m given in 0"
}

fn moved_slots(verdict: Verdict) -> List<Slot> {
  if verdict.outcome is :out_of_step(slots) { slots } else { [] }
}

test "running values that are renamed by advice have moved just where carried ones would have" (
  seed: u32,
) {
  var rng = random.new(seed)
  var pass: List<Text> = [
    "checkpoint p",
    "checkpoint q",
    "v0 = add v0, v1",
    "v0 = add v0, v2",
    "v0 = min v0, 9",
    "v1 = add v1, 1",
    "v2 = add v2, 1",
    "c = lt v0, 3\nbranch c, on\nv1 = add v1, 1\non:",
  ]
  start = "int v0, v1, v2\nbool c\nv0 = 0\nv1 = 0\nv2 = 0\ntop:"
  old_code = "{start}\n{samples.shuffled(edit rng, edit pass)}\njump top"
  new_code = "{start}\n{samples.shuffled(edit rng, edit pass)}\njump top"
  (outgoing, incoming) = (version.load(old_code), version.load(new_code.replace("v", "w")))
  advised =
    advice.parse("w0 = old.v0\nw1 = old.v1\nw2 = old.v2", outgoing.routine, incoming.routine)
  expect plan.plan(outgoing, incoming, advised).map(moved_slots)
    == plan.plan(outgoing, version.load(new_code)).map(moved_slots)
}

// Returns one of the ways to update `v0`, which leaves the mark `step` on it.
fn marking_update(edit rng: Rng, step: Int) -> Text {
  match rng.below(4) {
    0 => "v0 = add v0, {step}"
    1 => "w0 = v0\nv0 = add w0, {step}"
    2 => "w0 = add v0, {step}\nv0 = w0"
    else => "c = lt e, 0\nbranch c, past{step}\nw0 = add v0, {step}\nv0 = w0\npast{step}:"
  }
}

test "however a renamed variable is updated, a switch takes each update just once" (seed: u32) {
  var rng = random.new(seed)
  var pass = [1, 10, 100].map(step => marking_update(edit rng, step)) + ["checkpoint p"]
  start = if rng.chance(0.3) { "v0 = read dial" } else { "e = read dial" }
  codes = List.filled_by(5, _ => {
    rng.shuffle(edit pass)
    "{samples.prologue}\ntop:\n{start}\n{pass.join("\n")}\nwrite out, v0\nkeep e\njump top"
  })

  for old_code in codes {
    for new_code in codes {
      (outgoing, incoming) = (version.load(old_code), version.load(new_code.replace("v0", "aim")))
      pending = update_between(outgoing, incoming, "aim = old.v0") else {
        expect old_code != new_code
        continue
      }

      expect rehearsed(outgoing, incoming, pending, 0)
        == rehearsed(outgoing, incoming, pending, too_late)
    }
  }
}
