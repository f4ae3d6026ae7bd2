// A variable keeps its namesake's value, even if the code works out another alike, since earlier
// advice may have set the two apart.
import random { Rng }
import server/scenarios
import ../advice
import ../main { with_tool }
import ../plan
import ../testing/commands { approved, plan_for, saved_update }
import ../testing/switches { converted }
import ../update
import ../version { Version }

test "limits that were set from one reading keep their own values when they're reordered"
    with scenarios {
  with_tool(() => {
    code = "t = read dial; hi = t; lo = t; track:; checkpoint p; t = read clock; write high, hi; write low, lo; jump track"
    expect plan_for("int t, hi, lo; {code}", "int t, lo, hi; {code}")
      == approved("3 steps", "  copied: lo, hi")
    expect converted(saved_update(), [0, 9, 1])[1..] == [1, 9]
  })
}

test "a full frame doesn't refill one of those limits from the other" with scenarios {
  with_tool(() => {
    code = "a = read dial; hi = a; lo = a; a = 0; b = 0; track:; checkpoint p; write high, hi; write low, lo; write a, a; write b, b; a = add a, 1; b = read clock; jump track"
    expect plan_for("int hi, lo, a, b; {code}", "int hi, lo, b, a; {code}", options: "--slots 4")
      == approved("3 steps", "  carried on: b, a\n  copied: hi, lo")
    expect converted(saved_update(), [9, 1, 20, 30]) == [9, 1, 30, 20]
  })
}

test "constants that advice has replaced keep their given values too" with scenarios {
  with_tool(() => {
    code = "bool c; t = 5; hi = t; lo = t; c = read cold; branch c, on; t = 1; on:; checkpoint p; keep t; keep hi; keep lo"
    fixed = code.replace("t = 1", "t = 2")
    expect plan_for("int t, hi, lo; {code}", "int t, hi, lo; {fixed}", "t = 7; hi = 9; lo = 1")
      == approved("3 steps", "  given: t, hi, lo")
    expect plan_for("int t, hi, lo; {fixed}", "int t, lo, hi; {fixed}")
      == approved("3 steps", "  copied: t, lo, hi")
    expect converted(saved_update(), [7, 9, 1])[..3] == [7, 1, 9]
  })
}

// Sets each of v0 to v4 in one of a few ways, so that many are worked out alike, and then `y`.
// They're declared in any order, and `kept` are live at `p`.
fn with_twins(edit rng: Rng, ways: [Int], y: Str, kept: [Int]) -> Version {
  var names: List<Text> = ["int v0", "int v1", "int v2", "int v3", "int v4", "int y", "bool c"]
  for _ in 0..rng.below(5) { names.swap(rng.below(7), rng.below(7)) }
  var code =
    "{names.join("\n")}\ny = 0\nsum:\ny = add y, 3\nc = read more\nbranch c, sum\nc = read cold\n"
  for n, way in ways {
    code.add(match way {
      0 => "v{n} = y\n"
      1 => "v{n} = mul y, 2\n"
      else => "v{n} = 0\nbranch c, on{n}\nv{n} = 1\non{n}:\n"
    })
  }

  code.add("{y}\ntop:\ncheckpoint p\nkeep y\nkeep c\n")
  for n in kept { code.add("keep v{n}\n") }
  version.load("{code}jump top")
}

// Earlier advice may have given them any values.
test "a variable keeps its namesake's value, even if others were worked out alike" (seed: u32) {
  var rng = random.new(seed)
  (ways, all) = (List.filled_by(5, _ => rng.below(3)), [0, 1, 2, 3, 4])
  (kept, chosen) = (all.filter(_ => rng.chance(0.8)), rng.below(5))
  is_given = rng.chance(0.5)
  y: Text = if is_given { "y = read other" } else { "y = add v{chosen}, 1\ny = mul y, v0" }
  outgoing = with_twins(edit rng, ways, "y = 7", all)
  incoming = with_twins(edit rng, ways, y, kept)
  advised = advice.parse("y = old.v{chosen}", outgoing.routine, incoming.routine)
  var pairs = kept.map(n => ("v{n}", "v{n}"))
  if is_given { pairs.push(("v{chosen}", "y")) }
  for slots in [7, 8, plan.unlimited] {
    verdicts = plan.plan(outgoing, incoming, advised, slots)
    pending = update.parse(update.write(verdicts, outgoing, incoming), outgoing, incoming)
    frame = converted(pending, List.filled_by(pending.slots, slot => u64(slot)))
    for (was, now) in pairs {
      (some(from), some(to)) =
        (outgoing.routine.slot(was), incoming.routine.slot(now)) else panic("they're declared")
      expect frame[to] == from
    }
  }
}
