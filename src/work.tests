import random
import ./baseline { Baseline }
import ./numbering
import ./testing/listings { load }
import ./testing/samples

// Returns, for each listing, the prints of the way to its checkpoint and of the first value there.
fn printed(listings: [Text]) -> List<(Print, Print)> {
  var table = Terms(), known = Baseline(), made = Prints()
  listings.map(code => {
    found = numbering.number_against(edit known, load(code), edit table)
    end = u32(found.outline.nest.spans.size)
    var work = trace(found.outline, Aliases {}, end, :may_hold, table, edit made)
    term = found.snapshots[0]?.first()?.term else panic("a value is live")
    (work.way_to(found.blocks.value_at(0)), work.of(term, table, edit made))
  })
}

fn are_alike(first: Str, second: Str) -> (Bool, Bool) {
  start = "int x; bool a, b, c; a = read a; b = read b; x = 0"
  found = printed([first, second].map(code => "{start}; {code}; checkpoint p; keep x; stop; out:"))
  (found[0].0 == found[1].0, found[0].1 == found[1].1)
}

test "ways and values leave out the branches that make no difference to them" {
  base = "branch a, on; x = 1; on:"
  for same in [
    "branch a, on; branch b, there; write log, 1; there:; x = 1; on:",
    "branch a, on; x = 1; branch b, on; write log, 1; on:",
    "c = not a; branch c, other; jump on; other:; x = 1; on:",
    "branch a, on; wait:; c = read c; branch c, wait; x = 1; on:",
  ] {
    expect are_alike(base, same) == (true, true)
  }

  expect are_alike(base, "branch b, on; x = 1; on:") == (true, false)
  expect are_alike(base, "branch a, on; branch b, out; x = 1; on:") == (false, false)
  expect are_alike("branch a, out", "branch b, out") == (false, true)
  expect are_alike("branch a, out; branch b, out", "branch b, out; branch a, out") == (true, true)
}

test "a loop's tests are part of the way if they're fixed, or it can be left for somewhere else" {
  waiting = "wait:; c = read c; branch c, OUT; branch a, wait; on:"
  for (out, is_alike) in [("on", true), ("out", false)] {
    code = waiting.replace("OUT", out)
    expect not are_alike(code, code.replace("branch a", "branch b")).0
    rereading = code.replace("wait:", "wait:; a = read d; b = read e")
    expect are_alike(rereading, rereading.replace("branch a", "branch b")).0 == is_alike
  }
}

test "whatever goes into a nest of branches and loops comes out" (seed: u32) {
  var rng = random.new(seed)
  nest = samples.nest(edit rng, "l", depth: 4, has_checkpoint: false).replace("@", "")
  expect printed(["int x\nbool c\nx = 0\n{nest}\ncheckpoint p\nkeep x"])[0].0 == one
}

test "so does whatever goes into a tangle, if all of its tests take new readings" (seed: u32) {
  var rng = random.new(seed)
  lines = samples.tangle(edit rng, 24).lines().map(line => {
    if line.starts_with("checkpoint") or line.starts_with("jump") {
      ""
    } else {
      line.replace("branch", "c = read key\nbranch")
    }
  })

  expect printed(["{lines.join("\n")}\ncheckpoint p\nkeep v0"])[0].0 == one
}
