import ./ops
import ./testing/listings { load }

// Gives `x` a 7 at the first checkpoint, and returns what that makes of the other live variables.
fn effects(code: Str) -> Text {
  loaded = load("int x, y, z, i; bool c; {code}; keep x")
  var table = Terms()
  values = numbering.number_alone(loaded, edit table)
  var lineage = Lineage(loaded, values, edit table), found = List<Text>()
  settings = copy lineage.settings[0]
  position = values.outline.nest.position(values.blocks.value_at(0))
  lineage.enter(position, Map.of_pairs([
    (settings[0], Effect { term: table.constant(ops.int(7)) }),
  ]))
  for at, held in values.snapshots[0] else [] {
    term = lineage.effect(settings[at], edit table).term else continue
    value = if table.at(term).form is :constant(known) { known.literal() } else { "in doubt" }
    found.push("{loaded.routine.name(held.slot)} {value}")
  }

  found[1..].join(", ")
}

const ending = "checkpoint p; keep y; keep z"

test "a copy follows its original, but an original or a twin doesn't follow" {
  expect effects("x = read a; y = x; z = mul y, 2; {ending}") == "y 7, z 14"
  expect effects("y = read a; x = y; z = mul y, 2; {ending}") == ""
  expect effects("i = read a; x = add i, 1; y = add i, 1; z = mul y, 2; {ending}") == ""
}

test "only the present value counts" {
  expect effects("x = read a; top:; y = x; x = add x, 1; z = x; {ending}; jump top") == "z 7"
  expect effects("x = read a; z = x; top:; x = add x, 1; y = x; x = y; {ending}; jump top") == "y 7"
  expect effects("y = 0; top:; x = read a; z = y; {ending}; y = x; keep x; jump top") == ""
}

test "a choice is in doubt if the value went into its condition or an arm" {
  start = "x = read a; y = 0; z = 0"
  other = "c = read b; branch c, on; z = 1; c = read b; branch c, on; z = 2; on:"
  expect effects("{start}; c = lt x, 0; branch c, past; y = 1; past:; {other}; {ending}")
    == "y in doubt"
  expect effects("{start}; {other.replace("z = 1", "z = x")}; {ending}") == "z in doubt"
  expect effects("{start}; c = lt x, 0; branch c, end; {other}; {ending}; end:") == ""
}

test "so is a finished loop's result, if it went into the start, a step or a test" {
  code = "x = read a; y = 0; i = 0; cal:; z = read b; y = add y, 3; i = add i, 1; c = lt i, 4; branch c, cal; {ending}"
  expect effects(code) == ""
  expect effects(code.replace("y = 0", "y = x")) == "y in doubt"
  expect effects(code.replace("3", "x")) == "y in doubt"
  expect effects(code.replace("y = add y, 3", "c = lt x, 0; branch c, on; y = add y, 3; on:"))
    == "y in doubt"
  expect effects(code.replace("4", "x")) == "y in doubt, z in doubt"
}

test "what came from a value that's the present one on only some paths is in doubt" {
  start = "x = read a; z = x; x = add x, 1; y = mul x, 2"
  expect effects("{start}; c = read b; branch c, on; x = 0; on:; {ending}") == "y in doubt"
  expect effects("{start}; cal:; c = read b; branch c, on; x = read a; jump cal; on:; {ending}")
    == "y in doubt"
  expect effects("{start}; top:; {ending}; x = add x, 1; jump top") == ""
  copied_back = "y = mul x, 2; i = x; x = i; c = read b; branch c, on; x = 0; on:"
  expect effects("{start}; top:; {copied_back}; {ending}; jump top") == "y in doubt"

  arm = "x = 0; y = 0; z = 0; c = read b; branch c, on; x = read a; y = mul x, 2; z = 1; on:"
  expect effects("{arm}; {ending}") == "y in doubt"
}
