// A value is copied if the old version worked it out in the same way, and is otherwise
// recalculated.
import random { Rng }
import ../machine
import ../plan
import ../testing/routines { counter }
import ../testing/switches { run_pass, update_between }
import ../testing/verdicts { outcome }
import ../version { Version }

test "the same code needs no steps" {
  expect outcome(counter, counter) == "n carried, step copied in 0"
}

test "a corrected constant is recalculated, and the running value beside it is kept" {
  expect outcome(counter, counter.replace("step = 2", "step = 1; step = mul step, 3"))
    == "n carried, step recalculated in 1"
}

test "a value of another type is recalculated if the new code says how" {
  expect outcome(
    "int raw, x; raw = read a; x = raw; checkpoint p; write out, x",
    "int raw; float x; raw = read a; x = to_float raw; checkpoint p; write out, x",
  ) == "x recalculated in 1"
}

const calibrated = "int raw, zero; raw = read a; zero = add raw, 5; checkpoint p; write out, zero"

test "a corrected formula needs its operands to be live, and `keep` makes them so" {
  corrected = calibrated.replace("5", "7")
  expect outcome(calibrated, calibrated) == "zero copied in 0"
  expect outcome(calibrated, corrected) == "zero differs, lost reading raw"
  expect outcome("{calibrated}; keep raw", corrected) == "zero recalculated in 1"
}

test "a result that the old frame has under another name is copied, and not recalculated" {
  code = "int x, y; x = read a; y = mul x, x; y = add y, x; checkpoint p; write out, y; keep x"
  expect outcome(code, code.replace("y", "z")) == "x copied, z copied in 0"
}

test "a part that two formulas share is calculated once" {
  expect outcome(
    "int x; x = read a; checkpoint p; keep x",
    "int x, y, z; x = read a; y = mul x, x; z = mul x, x; y = add y, 1; z = add z, 2; checkpoint p; keep y; keep z",
  ) == "y recalculated, z recalculated in 3"
}

test "a value that a corrected branch would choose isn't carried over" {
  sign = "int h, s; bool c; h = read a; c = lt h, 0; s = 1; branch c, on; s = -1; on:; checkpoint p; write out, s"
  expect outcome(sign, sign) == "s copied in 0"
  expect outcome(sign, sign.replace("lt h, 0", "lt 0, h")) == "s differs, lost choice s"
}

test "two values that a branch chooses alike are copied, in whatever order they're declared" {
  code = "int x, y; bool c; c = read a; x = 0; y = 0; branch c, on; x = 1; y = 1; on:; write out, x; checkpoint p; write out, y"
  expect outcome(code, code.replace("int x, y", "int y, x")) == "y copied in 1"
}

fn any_operand(edit rng: Rng) -> Text {
  match rng.below(8) {
    0 => "{rng.below(4)}"
    1 => "clock"
    else => "v{rng.below(4)}"
  }
}

// Returns a line for position `at` of a loop's body. It only jumps forward, and doesn't set
// `clock`.
fn any_statement(edit rng: Rng, at: Int, size: Int) -> Text {
  (a, b, to) = (any_operand(edit rng), any_operand(edit rng), "v{rng.below(4)}")
  match rng.below(10) {
    0..=1 => "c = lt {a}, {b}\nbranch c, l{at + 1 + rng.below(min(4, size - at))}"
    2 => "{to} = read in{rng.below(2)}"
    3 => "{to} = {a}"
    4 => "write out, {a}"
    5 => "{to} = add {a}, {b}"
    6 => "{to} = mul {a}, {b}"
    7 => "{to} = sub {a}, {b}"
    else => "keep {to}"
  }
}

// A loop whose only running value is `clock`, with a checkpoint before each statement.
fn loop_around(statements: [Text]) -> Version {
  var text = "int clock, v0, v1, v2, v3\nbool c\nclock = 0\ntop:\nclock = add clock, 1\n"
  text.add("v0 = read in0\nv1 = read in1\nv2 = 2\nv3 = clock\n")
  for at, statement in statements { text.add("l{at}:\ncheckpoint p{at}\n{statement}\n") }
  text.add("l{statements.size}:\nwrite out, v0\nwrite out, v1\ncheckpoint end\njump top")
  version.load(text)
}

// Returns how many times it compared the frames.
fn check_random_fix(seed: Int) -> Int {
  var rng = random.new(seed), compared = 0
  size = 10
  var statements = List.filled_by(size, at => any_statement(edit rng, at, size))
  outgoing = loop_around(statements)
  for _ in 0..1 + rng.below(2) {
    at = rng.below(size)
    statements[at] = any_statement(edit rng, at, size)
  }

  incoming = loop_around(statements)
  verdicts = plan.plan(outgoing, incoming)
  pending = update_between(outgoing, incoming) else return 0
  var old_run = machine.start(outgoing), new_run = machine.start(incoming)
  for _ in 0..3 {
    dials = [0, 1].map(n => "in{n}{" {rng.between(-5, 5)}".repeat(size + 1)}").join("\n")
    old_states = run_pass(edit old_run, outgoing, dials)
    new_states = run_pass(edit new_run, incoming, dials)
    for verdict in verdicts {
      :approved(_, supplies, _) = verdict.outcome else continue
      var switched = copy old_states.get(verdict.checkpoint) else continue
      expected = new_states.get(verdict.checkpoint) else continue
      expect switched.switch(verdict.checkpoint, pending, incoming.routine) is not none
      expect switched.address == expected.address
      for supply in supplies {
        expect switched.frame[supply.slot] == expected.frame[supply.slot]
      }

      compared += 1
    }
  }

  compared
}

test "after a fix, the frame is what the new code would have had if it had run all along" (
  seed: u32,
) {
  _ = check_random_fix(seed)
}

test "those random fixes leave many checkpoints to compare" {
  expect List.filled_by(50, seed => check_random_fix(seed)).sum() > 500
}
