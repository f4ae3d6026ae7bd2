// A checkpoint is refused if a write has moved across it.
import random
import server/scenarios
import ../main { with_tool }
import ../testing/commands { plan_for, unusable }
import ../testing/routines { counting }
import ../testing/samples
import ../testing/verdicts { outcome }

test "a write isn't repeated or skipped when a checkpoint moves across it" with scenarios {
  with_tool(() => {
    step = "e = read encoder; n = add n, 1"
    first = counting("", "{step}; write count, n; checkpoint p")
    last = counting("", "{step}; checkpoint p; write count, n")
    refusal =
      unusable("  A write to `count` has moved across it, and might be repeated or skipped.")
    expect plan_for(first, last) == refusal and plan_for(last, first) == refusal
  })
}

fn writing(pass: Str) -> Text {
  "bool c; top:; c = read a; {pass.replace("W", "write g, 1")}; keep c; jump top"
}

const in_both_arms = "branch c, other; W; jump on; other:; W; on:"

test "a write has moved if it's made more often before the checkpoint, and less often after" {
  for (first, second) in [
    ("W; W; checkpoint p; W", "W; checkpoint p; W; W"),
    ("W; W; checkpoint p", "{in_both_arms}; checkpoint p; W"),
    ("W; checkpoint p; {in_both_arms}", "checkpoint p; W; W"),
    ("W; checkpoint p; branch c, on; W; on:", "branch c, on; W; on:; checkpoint p; W"),
    (
      "bool d; inner:; W; d = read b; branch d, inner; checkpoint p",
      "checkpoint p; bool d; inner:; W; d = read b; branch d, inner",
    ),
  ] {
    expect outcome(writing(first), writing(second)) == "write to g moved"
    expect outcome(writing(second), writing(first)) == "write to g moved"
  }
}

test "a write that's added, changed or put in both arms hasn't moved, and a read may move" {
  for (first, second) in [
    ("W; checkpoint p", "W; checkpoint p; W"),
    ("W; checkpoint p", "write f, 1; write g, 2; checkpoint p"),
    ("W; checkpoint p; write f, 1", "checkpoint p"),
    ("W; checkpoint p; {in_both_arms}", "{in_both_arms}; checkpoint p; W"),
    ("int e; e = read b; checkpoint p; W", "int e; checkpoint p; e = read b; W"),
  ] {
    expect outcome(writing(first), writing(second)) == "c copied in 0"
    expect outcome(writing(second), writing(first)) == "c copied in 0"
  }
}

// Fills in the places of a `samples.nest`, and adds one more write at the place `extra`.
fn with_writes(nest: Str, places: [Str], extra: Int?) -> Text {
  var text = ""
  for at, part in nest.split('@').list() {
    text.add("{part}{places.get(at) else ""}{if extra == at { "\nW" } else { "" }}")
  }

  writing("{text}\nc = true")
}

test "in any nest of branches and loops, a write that crosses the checkpoint is refused" (
  seed: u32,
) {
  var rng = random.new(seed)
  nest = samples.nest(edit rng, "l", depth: 3, has_checkpoint: true).replace("|", "W")
  before = nest.cut_text("checkpoint").0.count("@")
  places = List.filled_by(nest.count("@"), _ => if rng.chance(0.4) { "W" } else { "" })
  early = with_writes(nest, places, extra: rng.below(before))
  late = with_writes(nest, places, extra: before + rng.below(places.size - before))
  without = with_writes(nest, places, extra: none)
  expect outcome(early, late) == "write to g moved" and outcome(late, early) == "write to g moved"
  for code in [early, late] {
    expect outcome(code, without) == "no values in 0" and outcome(without, code) == "no values in 0"
  }
}
