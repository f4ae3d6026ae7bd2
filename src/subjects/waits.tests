// A startup loop with a fixed test may hold the routine for good, so that test is part of startup's
// way to the checkpoint.
import random { Rng }
import server/scenarios { CommandResult, read_file }
import ../main { with_tool }
import ../testing/commands { plan_for, unusable }
import ../testing/routines { counting_to, starting }
import ../testing/verdicts { is_approved, outcome }

test "a switch doesn't go on tracking where a fixed wind limit would stay parked" with scenarios {
  with_tool(() => {
    code = "int wind, tick; bool calm; wind = read wind; calm = lt wind, 30; parked:; branch calm, track; tick = read clock; write park, 1; jump parked; track:; checkpoint p; tick = read clock; write motor, 5; jump track"
    expect plan_for(code, code.replace("30", "10"))
      == unusable("  Startup's way to it has changed, and can't be taken again.")
    expect read_file("update") is none
  })
}

// Stays parked until it's calm or someone overrides that. Each pass then jumps back to `again`.
fn parking(limit: Int, again: Str) -> Text {
  "int wind, tick; bool calm, key; star:; wind = read wind; calm = lt wind, {limit}; "
    + "parked:; branch calm, track; key = read override; branch key, track; write park, 1; "
    + "jump parked; track:; checkpoint p; tick = read clock; write motor, 5; jump {again}"
}

test "a fixed test counts though its loop has another way out" with scenarios {
  with_tool(() => {
    expect plan_for(parking(30, "track"), parking(10, "track"))
      == unusable("  Startup's way to it has changed, and can't be taken again.")
  })
}

test "a fixed test doesn't count inside a larger loop that holds the checkpoint" with scenarios {
  with_tool(() => {
    expect plan_for(parking(30, "star"), parking(10, "star"))
      == CommandResult { stdout: "p: approved, 0 steps\n1 of 1 checkpoint can be used.\n" }
  })
}

test "a fixed test counts wherever it has a say in leaving a startup loop" {
  for code in [
    "wait:; c = lt x, 30; branch c, wait",
    "a = lt x, 30; wait:; c = read c; branch c, top; branch a, wait",
    "a = lt x, 30; wait:; branch a, wait; c = read c; branch c, wait",
    "a = lt x, 30; wait:; c = read c; c = or c, a; branch c, wait",
    "wait:; branch a, top; a = lt x, 30; jump wait",
    "wait:; a = lt x, 30; c = true; branch a, on; c = false; on:; branch c, wait",
    "retry:; x = read y; a = lt x, 30; wait:; branch a, wait; c = read c; branch c, retry",
    "a = lt x, 30; retry:; c = read c; branch c, top; wait:; branch a, wait; jump retry",
    "a = lt x, 30; branch b, side; a = true; wait:; write park, 1; side:; branch a, wait",
    "a = lt x, 30; retry:; c = read c; branch c, wait; side:; c = read d; c = or c, a; branch c, retry; wait:; branch b, side",
    "a = lt x, 30; retry:; c = read c; branch c, top; wait:; c = read d; c = and c, a; branch c, retry; hold:; branch b, hold; jump wait",
    "{counting_to(30)}; a = lt x, i; wait:; branch a, wait",
  ] {
    expect outcome(starting(code), starting(code.replace("wait", "park"))) == "no values in 0"
    expect outcome(starting(code), starting(code.replace("30", "10"))) == "way changed"
  }
}

test "it matters which of several loops a fixed test goes round" {
  code = "outer:; middle:; branch a, inner; side:; @; inner:; c = read c; branch c, outer; c = read d; branch c, side"
  expect outcome(
    starting(code.replace("@", "branch b, middle")),
    starting(code.replace("@", "c = not b; branch c, side")),
  ) == "way changed"
}

test "a loop's other tests and work may change, and its fixed test may move to just before it" {
  parking = "wait:; branch a, top; write park, 1; jump wait"
  for (first, second) in [
    (parking, "branch a, top; wait:; write park, 1; jump wait"),
    (parking, "c = not a; wait:; write lamp, 2; branch c, wait"),
    (parking, parking.replace("write", "branch b, wait; {counting_to(3)}; write")),
    (parking, "branch b, side; {parking.replace("write", "side:; write")}"),
    ("i = 30; wait:; x = read y; c = lt i, x; branch c, wait", ""),
    ("wait:; c = read c; c = and c, a; branch c, wait", ""),
    (
      "branch b, side; wait:; branch a, on; side:; write log, 1; on:; c = read c; branch c, wait",
      "",
    ),
    ("wait:; branch a, on; write log, 1; on:; c = read c; branch c, wait", ""),
  ] {
    expect outcome(starting(first), starting(second)) == "no values in 0"
    expect outcome(starting(second), starting(first)) == "no values in 0"
  }
}

// What a gate tests: one of startup's flags, a new reading, both of those or either.
type Test = flag | reading | both | either | nothing

// A line of a startup that may wait for ever. It jumps to the gate `target` if its test comes out
// as `when`, or if it has none. The checkpoint follows the last gate.
data Gate { tests: Test, flag: Int, when: Bool, target: Int }

const gate_count = 5

fn any_gate(edit rng: Rng) -> Gate {
  Gate {
    tests: if rng.chance(0.3) { :flag } else { Test.all[rng.below(Test.all.size)] },
    flag: rng.below(3),
    when: rng.chance(0.5),
    target: rng.between(0, gate_count),
  }
}

// Each flag says whether a wind is below its limit.
fn gated(gates: [Gate], limits: [Int]) -> Text {
  var code = "int wind; bool c, f0, f1, f2"
  for n, limit in limits { code.add("; wind = read wind{n}; f{n} = lt wind, {limit}") }
  for at, Gate { tests, flag, when, target } in gates {
    branch = "{if when { "" } else { "c = not c" }}; branch c, g{target}"
    code.add("; g{at}:; ")
    code.add(match tests {
      :flag => "c = f{flag}; {branch}"
      :reading => "c = read key{at}; {branch}"
      :both => "c = read key{at}; c = and c, f{flag}; {branch}"
      :either => "c = read key{at}; c = or f{flag}, c; {branch}"
      :nothing => "jump g{target}"
    })
  }

  "{code}; g{gate_count}:; checkpoint p"
}

// Returns true if some readings would get the routine past the gates.
fn can_pass(gates: [Gate], limits: [Int], winds: [Int]) -> Bool {
  var reached = Set<Int>(), waiting: List<Int> = [0]
  while waiting.pop() is some(at) {
    if not reached.add(at) { continue }
    Gate { tests, flag, when, target } = gates.get(at) else return true
    is_calm = winds[flag] < limits[flag]
    for key in [false, true] {
      found = match tests {
        :flag => is_calm
        :reading => key
        :both => is_calm and key
        :either => is_calm or key
        :nothing => when
      }

      waiting.push(if found == when { target } else { at + 1 })
    }
  }

  false
}

// Returns true if the switch was approved.
fn check_gate_fix(edit rng: Rng) -> Bool {
  (old_gates, old_limits) = (List.filled_by(gate_count, _ => any_gate(edit rng)), [30, 30, 30])
  var gates = copy old_gates, limits = copy old_limits
  match rng.below(3) {
    0 => limits[rng.below(3)] = 10
    1 => gates[rng.below(gate_count)].target = rng.between(0, gate_count)
    else => gates[rng.below(gate_count)] = any_gate(edit rng)
  }

  if not is_approved(gated(old_gates, old_limits), gated(gates, limits)) { return false }
  for night in 0..27 {
    winds = [1, 3, 9].map(place => night / place % 3 * 20)
    expect can_pass(gates, limits, winds) == can_pass(old_gates, old_limits, winds)
  }

  true
}

test "a switch is approved only if both startups can get past their loops on the same nights" (
  seed: u32,
) {
  var rng = random.new(seed)
  for _ in 0..20 { _ = check_gate_fix(edit rng) }
}

test "many fixes to those startups are approved" {
  var rng = random.new(1)
  expect List.filled_by(300, _ => check_gate_fix(edit rng)).count(was_approved => was_approved) > 60
}
