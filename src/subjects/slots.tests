// With `--slots`, an update has to run in a frame of that size.
import random { Rng }
import server/scenarios { CommandResult, read_file, run_command, write_file }
import ../advice
import ../main { with_tool }
import ../ops { Type }
import ../plan
import ../report
import ../testing/commands { approved, no_update, plan_for, refused }
import ../testing/routines { drifting, following }
import ../testing/samples
import ../testing/switches { converted }
import ../testing/verdicts { outcome }
import ../update
import ../version { Version }

const tracking = following.replace("checkpoint ready; ", "")

const stepping = tracking
  .replace("int target, position, error", "int step, target, position, error; step = 7")
  .replace("target, 5", "target, step")

test "a version may declare as many variables as the frame has slots" with scenarios {
  with_tool(() => {
    expect plan_for(tracking, tracking, options: "--slots 3") == CommandResult {
      stdout: """
        top: approved, 0 steps
          carried on: target
        measured: approved, 0 steps
          carried on: target
          copied: error
        2 of 2 checkpoints can be used.

        """,
    }

    expect plan_for(tracking, stepping, options: "--slots 4") == CommandResult {
      stdout: """
        top: approved, 2 steps
          carried on: target
          recalculated: step
        measured: approved, 3 steps
          carried on: target
          copied: error
          recalculated: step
        2 of 2 checkpoints can be used.

        """,
    }

    write_file("night", "catalog 100\nencoder 101 104 110\n")
    expect run_command("rehearse old new update -r night --after 2") == CommandResult {
      stdout: """
        motor 4
        ; switched at top in 2 steps
        motor 8
        motor 9
        ; line 7: no more readings of encoder

        """,
    }

    expect plan_for("checkpoint p", "checkpoint p", options: "--slots 0").exit_code == 0
  })
}

test "a frame's size may be given with advice" with scenarios {
  with_tool(() => {
    new_code = drifting.replace("checkpoint ready; ", "")
    expect plan_for(tracking, new_code, "drift = old.error", "--slots 4096") == CommandResult {
      stdout: """
        top: unusable
          `drift` can't be given: the old version doesn't keep `error` here.
        measured: approved, 1 step
          carried on: target
          copied: error
          given: drift
        1 of 2 checkpoints can be used.

        """,
    }

    write_file("night", "catalog 100\nencoder 101 104 110\n")
    expect run_command("rehearse old new update -r night --after 2") == CommandResult {
      stdout: """
        motor 4
        ; switched at measured in 1 step
        motor 12
        motor 17
        ; line 7: no more readings of encoder

        """,
    }
  })
}

test "a version with too many variables is named, and the old one first" with scenarios {
  with_tool(() => {
    expect plan_for(tracking, "bool unused; {stepping}", options: "--slots 4")
      == refused("new: it declares 5 variables, but the frame has 4 slots")
    expect plan_for(tracking, stepping, options: "--slots 2")
      == refused("old: it declares 3 variables, but the frame has 2 slots")
    expect plan_for(tracking, "int n", options: "--slots 1")
      == refused("old: it declares 3 variables, but the frame has 1 slot")
    expect plan_for("checkpoint p", "int n", options: "--slots 0")
      == refused("new: it declares 1 variable, but the frame has 0 slots")
    expect read_file("update") is none
  })
}

test "a frame's size has to be a whole number, 0 or more" with scenarios {
  with_tool(() => {
    for size in ["4.5", "-1", "four", "1e3", "0x10", ""] {
      answer = run_command("plan v1 v2 --slots {size}")
      expect answer.exit_code == 2 and answer.stdout == "" and answer.stderr.contains("--slots")
    }
  })
}

test "a frame that the update already suits changes nothing, however large" with scenarios {
  with_tool(() => {
    plain = run_command("plan v1 v2 -o plain")
    for size in ["8", "9", "4294967296", "9".repeat(30)] {
      expect run_command("plan v1 v2 -o sized --slots {size}") == plain
      expect read_file("sized") == read_file("plain")
    }
  })
}

test "a checkpoint is unusable if its conversion can't fit, with or without -o" with scenarios {
  with_tool(() => {
    code = "int a, b, y; a = read dial; b = read dial; checkpoint p; y = read dial; checkpoint q; keep a; keep b; keep y"
    new_code = code.replace("y = read dial", "y = read other")
    advised = "a = add old.a, 1; b = add old.b, 1; y = div a, b"
    planned = plan_for(code, new_code, advised, "--slots 3")
    expect planned == CommandResult {
      stdout: """
        p: approved, 0 steps
          copied: a, b
        q: unusable
          No conversion was found that fits in the frame's 3 slots.
        1 of 2 checkpoints can be used.

        """,
    }

    expect run_command("plan old new --advice advice --slots 3") == planned
    saved = read_file("update") else panic("it was saved")
    expect saved.contains("\nslots 3\nat p\nend ")

    expect plan_for(code, new_code, "{advised}; skip p", "--slots 3").exit_code == 1
    expect read_file("update") == saved
    expect plan_for(code, new_code, "{advised}; skip p", "--slots 4").exit_code == 0
  })
}

test "a loop that would be cut short is reported ahead of a lack of room" with scenarios {
  with_tool(() => {
    start = "int a, b, y; bool c; a = read left; b = read right"
    wait = "keep c; c = read shut; branch c, wait"
    rest = "checkpoint q; write a, a; write b, b; write y, y; write c, c"
    expect plan_for(
      "{start}; y = read dial; c = true; wait:; checkpoint p; {wait}; {rest}",
      "{start}; y = read other; c = true; wait:; {wait}; checkpoint p; {rest}",
      "a = add old.a, 1; b = add old.b, 1; y = div a, b; at p; c = old.c",
      "--slots 4",
    )
      == CommandResult {
        exit_code: 1,
        stderr: no_update,
        stdout: """
          p: unusable
            It has moved out of its loop, which would be cut short.
          q: unusable
            No conversion was found that fits in the frame's 4 slots.
          0 of 2 checkpoints can be used.

          """,
      }
  })
}

test "an update that trades a float and a bool may come too late, and can't be run backward"
    with scenarios {
  with_tool(() => {
    reading = "x = read level; c = read key"
    code = "{reading}; track:; checkpoint p; write level, x; write key, c; {reading}; jump track"
    expect plan_for("float x; bool c; {code}", "bool c; float x; {code}", options: "--slots 2")
      == approved("3 steps", "  carried on: c, x")

    write_file("night", "level 1.5 2.5\nkey true false\n")
    expect run_command("rehearse old new update -r night --after 2") == CommandResult {
      exit_code: 1,
      stdout: "level 1.5\nkey true\nlevel 2.5\nkey false\n; line 9: no more readings of level\n",
      stderr: "switchover: the old version ended before it could switch\n",
    }

    expect run_command("rehearse new old update -r night")
      == refused("update: line 2: the update was planned for a different old version")
  })
}

test "values of any type trade places in a frame that's full" with scenarios {
  with_tool(() => {
    code = "n = read n; x = read x; c = read c; checkpoint p; write n, n; write x, x; write c, c"
    expect plan_for(
      "int n; float x; bool c; {code}",
      "bool c; int n; float x; {code}",
      options: "--slots 3",
    )
      == CommandResult {
        stdout: "p: approved, 6 steps\n  copied: c, n, x\n1 of 1 checkpoint can be used.\n",
      }

    expect read_file("update") is some(saved) and saved.contains("\nslots 3\n")

    for x in ["-0.0", "nan", "-inf", "0.1"] {
      readings = "n -9223372036854775808\nx {x}\nc true\n"
      write_file("night", readings)
      expect run_command("rehearse old new update -r night")
        == CommandResult { stdout: "; switched at p in 6 steps\n{readings}" }
    }
  })
}

test "a full frame lends only the slot of a constant, or of a copy that has no namesake" {
  code = "int n, a, b, c; n = 0; a = read dial; b = B; c = C; top:; checkpoint p; n = add n, a; keep b; keep c; jump top"
  advised = "n = add old.n, 1; n = mul n, old.n"
  for (b, c, expected) in [
    ("1", "2", "n given, a copied, b copied, c copied in 3"),
    ("a", "a", "no room in 4"),
    ("read dial", "read dial", "no room in 4"),
  ] {
    filled = code.replace("B", b).replace("C", c)
    expect outcome(filled, filled, advised, 4) == expected
  }

  copies = code.replace("B", "a").replace("C", "a")
  expect outcome(copies, copies.replace(" b", " e"), advised, 4)
    == "n given, a copied, e copied, c copied in 3"
}

test "an old copy of a value that stays in place takes no room" {
  code = "int a, b; a = read dial; b = a; checkpoint p; keep a; keep b"
  fixed = code.replace("b = a", "b = add a, 1; b = mul b, a")
  expect outcome(code, fixed, frame: 2) == "a copied, b recalculated in 2"
}

// Sets int0, int1, float0 and so on from earlier passes, and then makes the calculations. They fill
// the frame at `p`, where they're declared in nearly the same order each time.
fn crowded(edit rng: Rng, calculations: [Text]) -> Version {
  var variables = Type.all.flat_map(of => [0, 1].map(n => (of, "{of.name}{n}")))
  for _ in 0..rng.below(3) { variables.swap(rng.below(6), rng.below(6)) }
  code = variables.map(((of, name)) => "{of.name} {name}\n{name} = read {name}")
    + ["top:"]
    + calculations
    + ["checkpoint p"]
    + variables.map(((_, name)) => "keep {name}\n{name} = read {name}")
    + ["jump top"]
  version.load(code.join("\n"))
}

fn frame_at_checkpoint(edit rng: Rng, running: Version) -> List<u64> {
  var frame = running.routine.types.map(of => {
    (ops.parse_literal(samples.literal(edit rng, of)) else panic("it's a literal")).bits
  })

  for instruction in running.routine.code {
    if instruction is :checkpoint(_) { break }
    if instruction is :assign(slot, expression) { frame[slot] = expression.evaluate(frame) }
  }

  frame
}

type Fit = unchanged | packed | refused

fn check_fit(edit rng: Rng) -> Fit {
  (common, added) = (samples.any_calculations(edit rng, 4), samples.any_calculations(edit rng, 8))
  (outgoing, incoming) = (crowded(edit rng, common), crowded(edit rng, common + added))
  starts = incoming.routine.variables.map(name => "{name} = old.{name}")
  advised = advice.parse(
    (starts + samples.any_calculations(edit rng, 20)).join("\n"),
    outgoing.routine,
    incoming.routine,
  )
  slots = 6 + rng.below(2)
  usual = plan.plan(outgoing, incoming, advised)
  fitted = plan.plan(outgoing, incoming, advised, slots)
  :approved(_, supplies, _) = usual[0].outcome else {
    expect report.report(fitted, outgoing.routine, incoming.routine)
      == report.report(usual, outgoing.routine, incoming.routine)
    return :unchanged
  }

  usual_text = update.write(usual, outgoing, incoming)
  roomy = update.parse(usual_text, outgoing, incoming)
  if roomy.slots <= slots {
    expect update.write(fitted, outgoing, incoming) == usual_text
  }

  if fitted[0].outcome is :no_room(_) { return :refused }
  expect fitted[0].outcome is :approved(_, others, _) and others == supplies

  tight = update.parse(update.write(fitted, outgoing, incoming), outgoing, incoming)
  expect tight.slots <= slots
  frame = frame_at_checkpoint(edit rng, outgoing)
  expect converted(tight, frame)[..6] == converted(roomy, frame)[..6]
  if roomy.slots <= slots { :unchanged } else { :packed }
}

test "an update runs in the frame that it was planned for, and leaves what the usual one does" (
  seed: u32,
) {
  var rng = random.new(seed)
  for _ in 0..5 { _ = check_fit(edit rng) }
}

test "many of those updates are unchanged, many are packed and hardly any are refused" {
  var rng = random.new(1)
  fits = List.filled_by(400, _ => check_fit(edit rng))
  expect fits.count(fit => fit is :unchanged) > 100 and fits.count(fit => fit is :packed) > 100
  expect fits.count(fit => fit is :refused) < 3
}
