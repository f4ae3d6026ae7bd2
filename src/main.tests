// These tests run the real main on a simulated machine.
import server/scenarios { CommandResult, run_command, write_file }

const tracker_1: Str = embed "../demo/tracker-1.code"
const night: Str = embed "../demo/night.readings"

fn with_tool(scene: fn()) {
  scenarios.run(main, autostart: false, files: [("v1", tracker_1), ("night", night)], scene)
}

fn refused(message: Str) -> CommandResult {
  CommandResult { exit_code: 2, stderr: "switchover: {message}\n" }
}

test "run prints what a routine writes, until its readings run out" with scenarios {
  with_tool(() => {
    passes = [1, 2, 3, 4].map(n => "motor 15.5\npasses {n}\n").join("")
    expect run_command("run v1 -r night") == CommandResult { stdout: passes }
    expect run_command("run v1") == CommandResult {}
  })
}

test "run follows branches, and ends at a stop" with scenarios {
  with_tool(() => {
    write_file(
      "count",
      """
        int n
        bool more
        n = 0
        again:
        n = add n, 1
        write n, n
        more = lt n, 3
        branch more, again
        write more, more
        stop
        write n, 9
        """,
    )
    expect run_command("run count") == CommandResult { stdout: "n 1\nn 2\nn 3\nmore false\n" }
  })
}

test "a file that's missing or wrong is named" with scenarios {
  with_tool(() => {
    expect run_command("run x") == refused("x: no such file or folder")
    write_file("x", "\ncatalog 7")
    expect run_command("run x") == refused("x: line 2: `catalog 7` isn't an instruction")
    expect run_command("run v1 -r x") == refused("x: line 2: `catalog` is read as float, but has 7")
    write_file("x", "catalog far")
    expect run_command("run v1 -r x") == refused("x: line 1: `far` isn't a literal")
  })
}
