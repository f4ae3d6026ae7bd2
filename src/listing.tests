test "every kind of instruction" {
  routine = parse("""
    float az, rate  ; two at once
    bool done

    top:
      checkpoint here
      az = read encoder
      rate = 0.5
      az = add az, rate
      done = not done
      write motor, az
      keep rate
      branch done, out
      jump top
    out:
    """)

  expect routine.types == [:float, :float, :bool]
  expect routine.code == [
    :label,
    :label,
    :checkpoint(0),
    :input(0, 0),
    :assign(1, :just(:literal(ops.float(0.5)))),
    :assign(0, :apply(:add_float, :slot(0), :slot(1))),
    :assign(2, :apply(:invert, :slot(2), :slot(2))),
    :output(1, :slot(0)),
    :keep(1),
    :branch(2, 11),
    :jump(1),
    :label,
    :stop,
  ]
  expect routine.checkpoints["here"] == 2 and routine.lines[2] == 5
}

test "a variable may be named like an instruction, and a file may come from Windows" {
  routine = parse("\u{feff}int int, read\r\nint = read\r\n")
  expect routine.code == [:label, :assign(0, :just(:slot(1))), :stop]
}

fn mistake(line: Str) -> Text {
  _ = parse("int n\nfloat x\ntop:\ncheckpoint here\n{line}") catch e { return "{e}" }
  "no mistake"
}

test "a mistake is explained, with its line" {
  expect mistake("float n") == "line 5: `n` is declared twice"
  expect mistake("float inf") == "line 5: `inf` is a literal"
  expect mistake("float 2x") == "line 5: `2x` isn't a name"
  expect mistake("top:") == "line 5: there's already a label `top`"
  expect mistake("checkpoint here") == "line 5: there's already a checkpoint `here`"
  expect mistake("jump away") == "line 5: there's no label `away`"
  expect mistake("branch n, top") == "line 5: `n` isn't a bool"
  expect mistake("y = 1") == "line 5: `y` isn't declared"
  expect mistake("n = y") == "line 5: `y` isn't a declared variable or a literal"
  expect mistake("x = 1") == "line 5: `x` has type float, but is given int"
  expect mistake("n = lt n, 1") == "line 5: `n` has type int, but is given bool"
  expect mistake("x = add x, n") == "line 5: there's no operation `add float, int`"
  expect mistake("n = add n") == "line 5: there's no operation `add int`"
  expect mistake("n = add n, n, n") == "line 5: there's no operation `add int, int, int`"
  expect mistake("write motor") == "line 5: `write motor` isn't an instruction"
  expect mistake("n =") == "line 5: `n =` isn't an instruction"
}
