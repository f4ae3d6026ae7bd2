// These tests run the real main on a simulated machine.
import server/scenarios { CommandResult, read_file, run_command, write_file }
import ./testing/commands { no_update, plan_for, refused }
import ./testing/listings { unpack }

pub const tracker_1: Str = embed "../demo/tracker-1.code"
const tracker_2: Str = embed "../demo/tracker-2.code"
const tracker_3: Str = embed "../demo/tracker-3.code"
const advice_for_3: Str = embed "../demo/tracker-3.advice"
const night: Str = embed "../demo/night.readings"

// Other files' tests use this too, since only this one can name `main`.
pub fn with_tool(scene: fn()) {
  scenarios.run(
    main,
    autostart: false,
    files: [("v1", tracker_1), ("v2", tracker_2), ("v3", tracker_3), ("night", night)],
    scene,
  )
}

test "run prints what a routine writes, until its readings run out" with scenarios {
  with_tool(() => {
    passes = [1, 2, 3, 4].map(n => "motor 15.5\npasses {n}\n").join("")
    expect run_command("run v1 -r night")
      == CommandResult { stdout: "{passes}; line 12: no more readings of encoder\n" }
    expect run_command("run v1")
      == CommandResult { stdout: "; line 5: no more readings of catalog\n" }
  })
}

test "run follows branches, and ends at a stop" with scenarios {
  with_tool(() => {
    write_file(
      "count",
      """
        int n
        bool more
        n = 0
        again:
        n = add n, 1
        write n, n
        more = lt n, 3
        branch more, again
        write more, more
        stop
        write n, 9
        """,
    )
    expect run_command("run count") == CommandResult { stdout: "n 1\nn 2\nn 3\nmore false\n" }
  })
}

test "no operation fails, at the edges of ints and floats" with scenarios {
  with_tool(() => {
    code = "int a, b; float x; a = read dial; b = div a, 0; write quotient, b; b = rem a, 0; write remainder, b; b = add a, 9223372036854775807; write wrapped, b; x = read level; b = to_int x; write whole, b; x = min x, nan; write least, x; a = read dial"
    write_file("edges", unpack(code))
    write_file("night", "dial 7\nlevel -2.5\n")
    expect run_command("run edges -r night") == CommandResult {
      stdout: """
        quotient 0
        remainder 7
        wrapped -9223372036854775802
        whole -2
        least -2.5
        ; line 15: no more readings of dial

        """,
    }
  })
}

test "a file that's missing or wrong is named" with scenarios {
  with_tool(() => {
    expect run_command("run x") == refused("x: no such file or folder")
    write_file("x", "\ncatalog 7")
    expect run_command("run x") == refused("x: line 2: `catalog 7` isn't an instruction")
    expect run_command("run v1 -r x") == refused("x: line 2: `catalog` is read as float, but has 7")
    write_file("x", "catalog 1000.0\nencoder 1006.5 7")
    expect run_command("run v1 -r x") == CommandResult {
      ..refused("x: line 2: `encoder` is read as float, but has 7"),
      stdout: "motor 15.5\npasses 1\n",
    }

    write_file("x", "catalog far")
    expect run_command("run v1 -r x") == refused("x: line 1: `far` isn't a literal")
  })
}

const report_for_2 = """
  top: approved, 4 steps
    carried on: target, passes
    recalculated: rate, step
  measured: approved, 5 steps
    carried on: target, passes
    recalculated: rate, step, pull
  computed: unusable
    `drive` can't be copied: the old version works it out differently.
      Recalculating it takes the reading into `gust` at line 16, which the old frame lacks.
  2 of 3 checkpoints can be used.

  """

test "plan says how each checkpoint is converted, or why it can't be" with scenarios {
  with_tool(() => {
    expect run_command("plan v1 v2") == CommandResult { stdout: report_for_2 }
  })
}

test "plan explains each kind of refusal, and exits with 1 if that's all there are" with scenarios {
  with_tool(() => {
    write_file(
      "a",
      """
        int n, done
        n = read dial
        done = n
        checkpoint p
        keep n
        checkpoint gone
        checkpoint late
        stop
        checkpoint early
        """,
    )
    write_file(
      "b",
      """
        float n
        int done, extra
        bool c
        checkpoint early
        c = read key
        n = 0.0
        extra = read dial
        done = 0
        branch c, on
        done = 1
        on:
        checkpoint p
        n = add n, 1.0
        keep done
        keep extra
        checkpoint added
        jump on
        checkpoint late
        """,
    )
    expect run_command("plan a b") == CommandResult {
      exit_code: 1,
      stderr: no_update,
      stdout: """
        p: unusable
          `n` can't be copied: its type was int, and is now float.
            Recalculating it takes `n` from an earlier pass of the loop at line 11, which the old frame lacks.
          `done` can't be copied: the old version doesn't keep it here.
            Recalculating it takes the `done` that the branches to line 11 choose, which the old frame lacks.
          `extra` can't be copied: the old version has no such variable.
            Recalculating it takes the reading into `extra` at line 7, which the old frame lacks.
        gone: unusable
          The new version has no such checkpoint.
        late: unusable
          The new version never reaches it.
        early: unusable
          The old version never reaches it.
        added: unusable
          The old version has no such checkpoint.
        0 of 5 checkpoints can be used.

        """,
    }
  })
}

test "a reading that has changed its type can't be copied" with scenarios {
  with_tool(() => {
    start = "n = read dial; checkpoint p; write count, n"
    expect plan_for(
      "int n; {start}; checkpoint gone; checkpoint late",
      "float n; {start}; checkpoint added; stop; checkpoint late",
    )
      == CommandResult {
        exit_code: 1,
        stderr: no_update,
        stdout: """
          p: unusable
            `n` can't be copied: its type was int, and is now float.
              Recalculating it takes the reading into `n` at line 2, which the old frame lacks.
          gone: unusable
            The new version has no such checkpoint.
          late: unusable
            The new version never reaches it.
          added: unusable
            The old version has no such checkpoint.
          0 of 4 checkpoints can be used.

          """,
      }
  })
}

test "the update has a conversion for each approved checkpoint, and no others" with scenarios {
  with_tool(() => {
    expect run_command("plan v1 v2 -o update") == CommandResult { stdout: report_for_2 }
    body = """
      switchover 1
      old {version.digest(tracker_1)}
      new {version.digest(tracker_2)}
      slots 8
      at top
        s0 = s2
        s2 = 7.5205
        s1 = 15.041
        s7 = s6
      at measured
        s3 = mul_float s4, 0.75
        s0 = s2
        s2 = 7.5205
        s1 = 15.041
        s7 = s6

      """
    expect read_file("update") == "{body}end {version.digest(body)}\n"
  })
}

test "if no checkpoint qualifies, no update is produced" with scenarios {
  with_tool(() => {
    write_file("empty", "")
    for files in ["v1 v3", "v1 empty", "empty empty"] {
      expect run_command("plan {files} -o update").exit_code == 1 and read_file("update") is none
    }

    write_file("update", "an earlier one")
    expect run_command("plan v1 v3 -o update").exit_code == 1
    expect read_file("update") == "an earlier one"
  })
}

test "the update doesn't replace either version" with scenarios {
  with_tool(() => {
    expect run_command("plan v1 v2 -o ./v2")
      == refused("./v2: the update would replace the code that it's for")
    expect run_command("plan v1 v2 -o v1").exit_code == 2
    expect read_file("v1") == tracker_1 and read_file("v2") == tracker_2
  })
}

test "a rehearsal switches at the first usable checkpoint, and keeps its count" with scenarios {
  with_tool(() => {
    _ = run_command("plan v1 v2 -o update")
    before = "motor 15.5\npasses 1\nmotor 15.5\npasses 2\n"

    // The sixth checkpoint to be passed is `computed`, which can't be used.
    output = run_command("rehearse v1 v2 update -r night --after 5").stdout
    expect output.starts_with("{before}; switched at top in 4 steps\nmotor 16.306")
    expect output.lines().size == 10
      and output.ends_with("passes 4\n; line 12: no more readings of encoder\n")

    // The error was 1, so the drive is 0.25 * 2 for the wind, 0.75 * 1 and the rate.
    expect run_command("rehearse v1 v2 update -r night --after 7").stdout
      .starts_with("{before}; switched at measured in 5 steps\nmotor 16.291\npasses 3\n")

    late = run_command("rehearse v1 v2 update -r night --after 99")
    expect late.exit_code == 1 and late.stdout == run_command("run v1 -r night").stdout
  })
}

test "an update is refused for any other versions, before anything runs" with scenarios {
  with_tool(() => {
    _ = run_command("plan v1 v2 -o update")
    expect run_command("rehearse v3 v2 update -r night")
      == refused("update: line 2: the update was planned for a different old version")
    expect run_command("rehearse v1 v3 update -r night")
      == refused("update: line 3: the update was planned for a different new version")
    expect run_command("rehearse v1 v2 night")
      == refused("night: line 3: this isn't an update, or it's damaged")
  })
}

test "the demo's advice lets version 3 take over" with scenarios {
  with_tool(() => {
    write_file("advice", advice_for_3)
    expect run_command("plan v1 v3 --advice advice -o update").stdout
      .ends_with("2 of 3 checkpoints can be used.\n")
    expect run_command("rehearse v1 v3 update -r night --after 4").stdout
      .starts_with("motor 15.5\npasses 1\n; switched at measured in 3 steps\nmotor 16.041\n")
  })
}
