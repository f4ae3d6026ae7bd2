// What advice gives, accepts and skips. src/gifts.tests tries random advice.
import server/scenarios { CommandResult, read_file, run_command, write_file }
import ../main { with_tool }
import ../plan
import ../testing/commands { no_update, plan_for, refused, unusable }
import ../testing/listings { load, load_advice, renamed }
import ../testing/routines { aiming, drifting, following, nudge }
import ../testing/verdicts { outcome }

test "advice with only comments changes nothing" with scenarios {
  with_tool(() => {
    write_file("advice", "\n; nothing yet\n")
    expect run_command("plan v1 v2 --advice advice -o advised")
      == run_command("plan v1 v2 -o plain")
    expect read_file("advised") == read_file("plain")
  })
}

test "advice that's bad or missing gives no report, and isn't replaced by the update"
    with scenarios {
  with_tool(() => {
    expect run_command("plan v1 v2 --advice x") == refused("x: no such file or folder")
    expect plan_for("checkpoint p", "checkpoint p", "; skip q")
      == refused("advice: line 2: neither version has a checkpoint `q`")
    expect read_file("update") is none
    write_file("advice", "skip top")
    expect run_command("plan v1 v2 --advice advice -o advice")
      == refused("advice: the update would replace its advice")
  })
}

test "a bad assignment is refused, even if it would be ignored" with scenarios {
  with_tool(() => {
    expect plan_for(following, drifting, "drift = 0; position = to_float old.target")
      == refused("advice: line 2: `position` has type int, but is given float")
    expect read_file("update") is none
  })
}

test "a checkpoint that's skipped is unusable, ahead of any other reason" with scenarios {
  with_tool(() => {
    refusal = unusable("  The advice rules it out.")
    expect plan_for("checkpoint p", "checkpoint p", "skip p") == refusal
    expect plan_for("stop", "checkpoint p", "skip p") == refusal
    expect plan_for("checkpoint p", "stop", "skip p") == refusal
    expect read_file("update") is none
  })
}

test "startup's writes may differ on just the channels that are accepted there" with scenarios {
  with_tool(() => {
    code = "write Zoom, 1; write gain, 1; write brake, 0; checkpoint p; checkpoint q; checkpoint r"
    advised = "accept Zoom; accept brake; at p, q; at r, p; accept gain"
    expect plan_for(code, code.replace("1", "2"), advised).stdout == """
      p: approved, 0 steps
        not written: gain, Zoom
      q: unusable
        Startup's writes to `gain` have changed, and can't be made again.
      r: approved, 0 steps
        not written: gain, Zoom
      2 of 3 checkpoints can be used.

      """
    expect run_command("rehearse old new update").stdout
      == "Zoom 1\ngain 1\nbrake 0\n; switched at p in 0 steps\n"
  })
}

test "an accepted write may be added or dropped, but may not move across" with scenarios {
  with_tool(() => {
    (without, early) = ("checkpoint p", "write gain, 1; checkpoint p")
    expect plan_for(without, early, "accept gain").stdout.contains("not written: gain\n")
    expect plan_for(early, without, "accept gain").stdout.contains("not written: gain\n")
    expect plan_for(early, "checkpoint p; write gain, 1", "accept gain")
      == unusable("  A write to `gain` has moved across it, and might be repeated or skipped.")
  })
}

test "a new accumulator is given a value wherever it has no source" with scenarios {
  with_tool(() => {
    advised = "drift = 3 ;about what it settles at; at measured; drift = old.error"
    expect plan_for(following, drifting, advised) == CommandResult {
      stdout: """
        ready: approved, 1 step
          copied: target
          recalculated: drift
        top: approved, 1 step
          carried on: target
          given: drift
        measured: approved, 1 step
          carried on: target
          copied: error
          given: drift
        3 of 3 checkpoints can be used.

        """,
    }
  })
}

test "a changed calibration is given, where its changed gain is accepted" with scenarios {
  with_tool(() => {
    old_code = "int z, i, e, b; bool more; write gain, 2; write brake, 0; z = 0; i = 0; cal:; e = read zero; z = add z, e; i = add i, 1; more = lt i, 2; branch more, cal; track:; checkpoint top; e = read encoder; b = div z, 2; e = sub e, b; write motor, e; checkpoint done; jump track"
    new_code = old_code.replace("gain, 2", "gain, 3").replace("2", "4")
    expect plan_for(old_code, new_code, "z = mul old.z, 2; accept brake; at top; accept gain")
      == CommandResult {
        stdout: """
          top: approved, 1 step
            given: z
            not written: gain
          done: unusable
            Startup's writes to `gain` have changed, and can't be made again.
          1 of 2 checkpoints can be used.

          """,
      }
  })
}

test "two running values may trade places" with scenarios {
  with_tool(() => {
    code = "int a, b, e; a = 1; b = 50; top:; checkpoint p; e = read dial; a = add a, e; b = add b, e; write a, a; write b, b; jump top"
    expect plan_for(code, code, "a = old.b; b = old.a").exit_code == 0
    write_file("night", "dial 1 1")
    expect run_command("rehearse old new update -r night --after 1").stdout
      .starts_with("a 2\nb 51\n; switched at p in 3 steps\na 52\nb 3\n")
  })
}

test "a value that can't be given is explained in one line" with scenarios {
  with_tool(() => {
    old_code = following.replace("checkpoint measured; ", "")
    new_code = old_code
      .replace(
        "error; target = read catalog",
        "error, prev, drive; target = read catalog; prev = 0",
      )
      .replace("write motor, error", "drive = sub error, prev; prev = error; write motor, drive")
    expect plan_for(old_code, new_code, "skip ready; prev = old.error") == CommandResult {
      exit_code: 1,
      stderr: no_update,
      stdout: """
        ready: unusable
          The advice rules it out.
        top: unusable
          `prev` can't be given: the old version doesn't keep `error` here.
        0 of 2 checkpoints can be used.

        """,
    }
  })
}

test "a value can't be given from old variables that aren't live, and the first is named" {
  code = aiming("a = mul t, 2", "a")
  expect outcome(code, code, "a = add old.e, old.b; t = add a, old.t") == "t lacks b"
  expect outcome(code, code, "t = old.e; t = 4") == "t given, a recalculated in 2"
  expect outcome(code, aiming("b = read dial", "b"), "t = old.e")
    == "t lacks e; b not_live, lost reading b"
}

test "advice is ignored for a value that's copied or recalculated, even from another given one" {
  code = aiming("e = read dial; a = mul t, 2; b = 3", "a b e")
  expect outcome(code, code, "a = 1; b = 1; e = 1; c = old.c") == outcome(code, code)
  expect outcome(code, code, "{nudge}; a = 1") == "t given, a recalculated, b copied, e copied in 2"
  expect outcome(aiming("", ""), aiming("b = read dial; a = b", "a b"), "a = 1; b = 2")
    == "t carried, a recalculated, b given in 2"
}

test "a formula of a given value is recalculated, or else refused" with scenarios {
  with_tool(() => {
    code = "int target, ahead, position, error; target = read catalog; track:; target = add target, 5; ahead = mul target, 2; checkpoint aimed; write dome, ahead; position = read encoder; error = sub target, position; checkpoint measured; write motor, error; jump track"
    expect plan_for(code, code, "target = add old.target, 100") == CommandResult {
      stdout: """
        aimed: approved, 2 steps
          recalculated: ahead
          given: target
        measured: unusable
          `error` can't be copied: the old version works it out differently.
            Recalculating it takes the reading into `position` at line 8, which the old frame lacks.
        1 of 2 checkpoints can be used.

        """,
    }
  })
}

test "a formula that a given value leaves with no source may be given too" {
  code = aiming("e = read dial; a = sub t, e; b = mul a, 2", "a b")
  expect outcome(code, code, nudge) == "a differs, lost reading e; b differs, lost reading e"
  expect outcome(code, code, "{nudge}; b = 0; a = add old.a, 1")
    == "t given, a given, b recalculated in 3"
  expect outcome(code, code, "{nudge}; a = old.a") == "t given, a given, b copied in 1"
  expect outcome(code, renamed(code, "t", "aim"), "aim = old.t")
    == "aim given, a copied, b copied in 0"
}

test "giving a copy or a twin gives no other variable a source" {
  none_yet = aiming("", "")
  expect outcome(none_yet, aiming("a = read dial; b = a", "a b"), "b = 1")
    == "a not_live, lost reading a"
  expect outcome(none_yet, aiming("e = read dial; a = mul e, 2; b = mul e, 2", "a b"), "a = 1")
    == "b not_live, lost reading e"
}

test "a running value that uses a given one is carried on, and its formulas go with it" {
  code = "int sum; sum = 0; {aiming("sum = add sum, t; a = mul sum, 2", "a")}"
  expect outcome(code, code, nudge) == "sum carried, t given, a copied in 1"
}

test "what may be a copy of one given value isn't recalculated from another" {
  code = aiming("a = add t, 1; b = a; c = read key; branch c, on; a = 0; on:", "a b")
  expect outcome(code, code, "{nudge}; a = old.a") == "b differs, lost choice a"
  expect outcome(code, code, "{nudge}; a = old.a; b = old.b") == "t given, a given, b given in 1"
}

test "a choice that tests a given value is refused, unless that's the value that it tested" {
  code = aiming("a = 0; c = lt t, 9; branch c, on; a = 1; on:", "a")
  expect outcome(code, code, nudge) == "a differs, lost choice a"
  expect outcome(code, code, "{nudge}; a = old.a") == "t given, a given in 1"
  expect outcome(code, code, "t = old.t; a = 7") == "t given, a copied in 0"
}

test "a formula is recalculated from the right choice when the declarations are reordered"
    with scenarios {
  with_tool(() => {
    code = "bool c; t = 0; top:; k = 1; c = read key; branch c, on; t = add t, 5; k = 2; on:; d = sub t, k; checkpoint p; write d, d; keep k; jump top"
    expect plan_for("int t, k, d; {code}", "int d, k, t; {code}", "t = 100").exit_code == 0
    write_file("night", "key false")
    expect run_command("rehearse old new update -r night").stdout.contains("\nd 98\n")
  })
}

test "a finished loop's result is refused only if the given value went into it" {
  code = "int z, w, i; bool c; z = 0; w = 0; i = 0; cal:; z = add z, 3; w = add w, z; i = add i, 1; c = lt i, 4; branch c, cal; checkpoint p; keep z; keep w; keep i"
  expect outcome(code, code, "z = 1") == "w differs, lost earlier_pass w"
  expect outcome(code, code, "z = 1; w = 2") == "z given, w given, i carried in 2"
  expect outcome(code, code, "z = old.z") == "z given, w carried, i carried in 0"
  expect outcome(code, code, "w = 1") == "z carried, w given, i carried in 1"

  // Renamed, it's copied, and so takes its advice only if that copy won't do.
  expect outcome(code, code.replace("w", "v"), "v = 2") == "z carried, v copied, i carried in 0"
  expect outcome(code, code.replace("w", "v"), "v = 2; z = 1") == "z given, v given, i carried in 2"
}

test "a changed loop's result that's given as it is lets its old formulas be copied" {
  code = "int z, e, d, y; bool c; z = 0; cal:; z = add z, 3; c = read a; branch c, cal; wait:; e = read b; d = sub e, z; checkpoint p; c = lt d, 7; branch c, wait; checkpoint q; keep z; keep d"
  fixed = code.replace("3", "4")
  expect outcome(code, fixed, "z = old.z") == "z given, d copied in 0"
  expect outcome(code, fixed, "z = add old.z, 1") == "d differs, lost reading e"
  expect outcome(code, fixed.replace("d = sub e, z", "y = sub e, z; d = mul y, 2"), "z = old.z")
    == "z given, d recalculated in 1"

  // But not once the reading is a changed loop's result too.
  (was, now) = ("c = lt d,", "y = read a; c = lt y,")
  outgoing = load(code.replace(was, now))
  incoming = load(fixed.replace("7", "8").replace(was, now))
  advised = load_advice("z = old.z", outgoing, incoming)
  expect plan.plan(outgoing, incoming, advised).map(verdict => verdict.outcome is :lacking(_))
    == [false, true]
}

test "a result's advice is ignored if it can be recalculated from a given copy of what it held" {
  code = "int z, last; bool c; z = 0; cal:; last = z; z = add last, 3; c = read a; branch c, cal; checkpoint p; keep z; keep last"
  expect outcome(code, code.replace("3", "4"), "last = 1; z = 2")
    == "z recalculated, last given in 2"
  expect outcome(code, code, "last = 1; z = 2") == "z given, last given in 2"
}
