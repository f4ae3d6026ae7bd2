// A value that a loop around the checkpoint hands from pass to pass is carried on by its name.
import random { Rng }
import ../bytecode { Routine }
import ../machine { Machine }
import ../ops { Op, Type }
import ../plan
import ../testing/routines { counter, pass_of, started, summed, used }
import ../testing/samples
import ../testing/switches { check_first_switch, run_pass, run_to_end, update_between }
import ../testing/typed { running_values, typed_operand, typed_startup }
import ../testing/verdicts { outcome }
import ../version { Version }

test "a new running value has no source" {
  expect outcome(
    counter,
    counter
      .replace("n, step; n = 0", "n, step, sum; n = 0; sum = 0")
      .replace("jump", "sum = add sum, n; jump"),
  ) == "sum no_namesake, lost earlier_pass sum"
}

test "a running value isn't taken from a variable of another type" {
  as_float = "float n; n = 0.0; top:; n = add n, 2.0; checkpoint p; jump top"
  expect outcome(counter, as_float) == "n other_type(int), lost earlier_pass n"
}

test "a value that was fixed may start running" {
  fixed = "int n; n = 5; top:; checkpoint p; write out, n; jump top"
  expect outcome(fixed, fixed.replace("jump", "n = add n, 1; jump")) == "n carried in 0"
}

test "a running value is carried on, whichever operand it is and whichever arm resets it" {
  for body in [
    "n = add 1, n",
    "n = add n, 1; branch c, on; n = 0; on:",
    "branch c, other; n = 0; jump on; other:; n = add n, 1; on:",
    "branch c, other; n = add n, 1; jump on; other:; n = 0; on:",
  ] {
    code = pass_of("{body}; checkpoint p")
    expect outcome(code, code.replace("add", "sub")) == "n carried in 0"
  }
}

test "an update is in place if it takes a copy of what the variable still holds" {
  code = "int n, last; n = 0; top:; last = n; n = add last, 1; checkpoint p; jump top"
  expect outcome(code, code.replace("last, 1", "last, 2")) == "n carried in 0"
}

test "a formula agrees with the running value that's carried on beside it" {
  code = "int n, twice; n = 0; top:; n = add n, 1; twice = mul n, 2; n = add n, 5; checkpoint p; write out, twice; jump top"
  expect outcome(code, code.replace("n = add n, 5; ", "")) == "n carried, twice recalculated in 1"
}

test "it still agrees if another running value's update is fixed too" {
  code = "int n, m, twice; n = 0; m = 0; top:; n = add n, 1; twice = mul n, 2; n = add n, 5; m = add m, 1; checkpoint p; write out, twice; jump top"
  expect outcome(code, code.replace("n = add n, 5; m = add m, 1", "m = add m, 2"))
    == "n carried, m carried, twice recalculated in 1"
}

test "it's copied instead if it also takes a reading that's gone" {
  code = "int n, gap; n = 0; top:; n = add n, 1; gap = read a; gap = sub n, gap; n = add n, 5; checkpoint p; keep gap; jump top"
  expect outcome(code, code.replace("n = add n, 5; ", "")) == "n carried, gap copied in 0"
}

test "a copy of a running value is kept, though another one that it adds up is fixed" {
  code = "int n, sum, saved; n = 0; sum = 0; top:; n = add n, 1; sum = add sum, n; saved = sum; sum = add sum, 1; checkpoint p; keep saved; jump top"
  expect outcome(code, code.replace("add n, 1", "add n, 2"))
    == "n carried, sum carried, saved copied in 0"
}

test "a formula of a running value and a lost reading is copied, though the value's step changes" {
  code = "int n, gap; n = 0; top:; n = add n, 1; gap = read a; gap = sub n, gap; checkpoint p; keep gap; jump top"
  expect outcome(code, code.replace("add n, 1", "add n, 2")) == "n carried, gap copied in 0"
  expect outcome(code, code.replace("sub n, gap", "sub gap, n")) == "gap differs, lost reading gap"
}

test "a result that a later loop updates is carried on, once that loop has begun" {
  drifting = used.replace("jump", "z = add z, 1; jump")
  code = "{started}; {summed}; z = div z, 3; {drifting}"
  expect outcome(code, code.replace("div z, 3", "div z, 2")) == "z carried in 0"
  expect outcome(code, code.replace("z = div z, 3", "")) == "z carried in 0"
  expect outcome(code.replace("z = add z, 1", ""), code.replace("z = div z, 3", ""))
    == "z carried in 0"

  early = code.replace("top:; checkpoint p", "checkpoint p; top:")
  expect outcome(early, early) == "z copied in 0"
  expect outcome(early, early.replace("div z, 3", "div z, 2")) == "z differs, lost earlier_pass z"

  // Carrying it on would skip the division, or repeat it.
  earlier = code.replace("checkpoint p", "").replace("z = div", "checkpoint p; z = div")
  expect outcome(earlier, code) == "z differs, lost earlier_pass z"
  expect outcome(code, earlier) == "z differs, lost earlier_pass z"
}

test "a running value that starts from a fixed result is carried on, but a formula of it isn't" {
  code = "{started}; {summed}; saved = mul z, 2; top:; checkpoint p; write out, saved; jump top"
  expect outcome(code, code.replace("read more", "read other"))
    == "saved differs, lost earlier_pass z"

  drifting = code.replace("jump", "saved = add saved, 1; jump")
  expect outcome(drifting, drifting.replace("read more", "read other")) == "saved carried in 0"
}

// Saves what a loop has summed in `z`, and then tracks with a pass that may use `z` again.
fn after_saving(pass: Str) -> Text {
  "{started}; {summed}; saved = z; top:; {pass}; write out, z; jump top"
}

test "a variable that's set afresh isn't running, though it's from a copy of what it once held" {
  reading = after_saving("z = read b; z = add z, saved; checkpoint p")
  expect outcome(reading, reading.replace("add z, saved", "sub z, saved"))
    == "z differs, lost reading z"

  expect outcome(
    after_saving("z = mul saved, 2; checkpoint p"),
    after_saving("z = saved; checkpoint p"),
  ) == "z copied, saved copied in 1"
}

test "what a finished loop left isn't taken from a variable that the old pass only works in" {
  old_code = after_saving("z = read b; checkpoint p; z = sub z, saved")
  new_code = after_saving("checkpoint p; e = read b; e = sub e, z; write out, e")
  expect outcome(old_code, new_code) == "z copied in 1"
  expect outcome(old_code.replace("sub z, saved", "sub z, 1"), new_code)
    == "z differs, lost earlier_pass z"
}

test "a reading that each pass took may start running, but isn't a new loop's result" {
  old_code = pass_of("n = read b; checkpoint p")
  expect outcome(old_code, pass_of("branch c, on; n = read b; on:; checkpoint p"))
    == "n carried in 0"
  retrying = "n = read b; again:; c = lt 0, n; branch c, on; n = read b; jump again; on:"
  expect outcome(old_code, pass_of("{retrying}; checkpoint p")) == "n differs, lost earlier_pass n"
}

// Returns a line for position `at` of a pass, which sets t0 or t1 and reads neither until it's set.
// The sums that startup left are s0 and s1.
fn scratch_step(edit rng: Rng, at: Int) -> Text {
  operands = ["s0", "s1", "e", "2", "t0", "t1"]
  known = min(4 + at, operands.size)
  (a, b) = (operands[rng.below(known)], operands[rng.below(known)])
  value: Text = match rng.below(4) {
    0 => a
    1 => "sub {a}, {b}"
    else => "add {a}, {b}"
  }

  "t{if at < 2 { at } else { rng.below(2) }} = {value}"
}

// Sums readings in v0 and v1, saves them in w0 and w1, and tracks. The steps take the sums from the
// variables that begin with `sums`, and work in those that begin with `scratch`.
fn tracking_with(sampling: Str, steps: [Text], sums: Str, scratch: Str, ending: Str) -> Text {
  pass = "{steps.join("\n")}\ncheckpoint p\nwrite a, t0\nwrite b, t1\nwrite c, s0\nwrite d, s1"
  var named: Text = pass
  for n in 0..2 {
    named = named.replace("s{n}", "{sums}{n}").replace("t{n}", "{scratch}{n}")
  }

  [
    "{samples.prologue}\nint t0, t1\nstar:\nv0 = 0\nv1 = 1\n{sampling}\nw0 = v0\nw1 = v1",
    "top:\ne = read dial\n{named}\n{ending}",
  ].join("\n")
}

test "a fix to a pass takes effect, whichever variables it works in" (seed: u32) {
  var rng = random.new(seed)
  (sampling, dials) = (samples.sampling(edit rng), samples.dials(edit rng))
  steps = List.filled_by(4, at => scratch_step(edit rng, at))
  var fixed = copy steps
  at = rng.below(steps.size)
  fixed[at] = scratch_step(edit rng, at)
  for ending in ["jump top", "c = lt e, 5\nbranch c, top\njump star"] {
    apart = check_first_switch(
      tracking_with(sampling, steps, "w", "t", ending),
      tracking_with(sampling, fixed, "w", "t", ending),
      dials,
    )
    reused = check_first_switch(
      tracking_with(sampling, steps, "w", "v", ending),
      tracking_with(sampling, fixed, "w", "v", ending),
      dials,
    )
    expect reused == apart
  }
}

test "moving a pass's work to other variables is approved, and changes no output" (seed: u32) {
  var rng = random.new(seed)
  (sampling, dials) = (samples.sampling(edit rng), samples.dials(edit rng))
  steps = List.filled_by(4, at => scratch_step(edit rng, at))
  codes = [("w", "t"), ("w", "v"), ("v", "t"), ("v", "w")].map(((sums, scratch)) => {
    tracking_with(sampling, steps, sums, scratch, "jump top")
  })

  for old_code in codes {
    for new_code in codes { expect check_first_switch(old_code, new_code, dials) }
  }
}

// Updates a running value in place, perhaps only on some passes.
fn typed_update(edit rng: Rng, at: Int, of: Type, name: Str) -> Text {
  choices = Op.all.filter(op => op.takes == of and op.gives == of)
  op = choices[rng.below(choices.size)]
  var operands: List<Text> = [name]
  if op.arity == 2 { operands.insert(rng.below(2), typed_operand(edit rng, of)) }
  line = "{name} = {op.mnemonic} {operands.join(", ")}"
  if rng.chance(0.3) { "branch bool{rng.below(2)}, skip{at}\n{line}\nskip{at}:" } else { line }
}

// Every third line of this loop updates a running value, and no branch passes one of those.
fn typed_statement(edit rng: Rng, at: Int) -> Text {
  if at % 3 == 2 {
    (of, name) = running_values[at / 3]
    return typed_update(edit rng, at, of, name)
  }

  of = samples.any_type(edit rng)
  to = "{of.name}{rng.below(2)}"
  match rng.below(10) {
    0 => "branch bool{rng.below(2)}, l{at / 3 * 3 + 2}"
    1 => "{to} = read {of.name}_dial"
    2..=3 => "write out, {to}"
    4 => "keep {to}"
    else => "{to} = {samples.expression(edit rng, of, typed_operand)}"
  }
}

fn typed_loop(edit rng: Rng, startup: [Text], statements: [Text]) -> Version {
  var text = "{startup.join("\n")}\ntop:\n"
  for of in Type.all {
    text.add(
      "{of.name} {of.name}0, {of.name}1\n{of.name}0 = read {of.name}_dial\n{of.name}1 = fixed_{of.name}\n"
    )
  }

  for at, statement in statements { text.add("l{at}:\ncheckpoint p{at}\n{statement}\n") }
  text.add(
    "checkpoint p{statements.size}\nkeep int1\nkeep float1\nkeep bool1\ncheckpoint end\njump top"
  )
  version.load(samples.reordered(edit rng, text))
}

// Runs one pass of the new version, but has each running value take the steps that it took in the
// old one. That's the frame which a switch should give, however the updates have been fixed.
fn run_pass_following(
  edit running: Machine,
  incoming: Version,
  dials: Str,
  old_states: Map<Text, Machine>,
  outgoing: Version,
) -> Map<Text, Machine> {
  var seen = Map<Text, Machine>()
  expect run_to_end(edit running, incoming, dials, (name, edit state) => {
    if old_states.get(name) is some(old_state) {
      take_running_values(edit state, incoming.routine, old_state, outgoing.routine)
    }

    seen[name] = state
  })

  seen
}

fn take_running_values(edit running: Machine, own: Routine, other: Machine, its: Routine) {
  for (_, name) in running_values {
    (some(to), some(from)) = (own.slot(name), its.slot(name)) else panic("both declare it")
    machine.overwrite(edit running, to, other.frame[from])
  }
}

// Returns how many values it compared that had been recalculated.
fn check_typed_fix(seed: Int) -> Int {
  var rng = random.new(seed), recalculated = 0
  var startup = typed_startup(edit rng)
  var statements = List.filled_by(3 * running_values.size, at => typed_statement(edit rng, at))
  outgoing = typed_loop(edit rng, startup, statements)
  for _ in 0..1 + rng.below(3) {
    at = rng.below(statements.size)
    statements[at] = typed_statement(edit rng, at)
  }

  setting = rng.below(startup.size)
  startup[setting] = typed_startup(edit rng)[setting]
  incoming = typed_loop(edit rng, startup, statements)
  verdicts = plan.plan(outgoing, incoming)
  expect not verdicts.any(verdict => verdict.outcome is :out_of_step(_))
  pending = update_between(outgoing, incoming) else return 0

  var old_run = machine.start(outgoing), new_run = machine.start(incoming)
  for _ in 0..3 {
    dials =
      Type.all.map(of => "{of.name}_dial{" {samples.literal(edit rng, of)}".repeat(16)}").join("\n")
    old_states = run_pass(edit old_run, outgoing, dials)
    new_states = run_pass_following(edit new_run, incoming, dials, old_states, outgoing)
    for verdict in verdicts {
      :approved(_, supplies, _) = verdict.outcome else continue
      var switched = copy old_states.get(verdict.checkpoint) else continue
      expected = new_states.get(verdict.checkpoint) else continue
      expect switched.switch(verdict.checkpoint, pending, incoming.routine) is not none
      for supply in supplies {
        name = incoming.routine.name(supply.slot)
        expect (supply.means is :carried) == running_values.any(value => value.1 == name)
        expect (name, switched.frame[supply.slot]) == (name, expected.frame[supply.slot])
        if supply.means is :recalculated { recalculated += 1 }
      }
    }
  }

  recalculated
}

test "running values of every type are carried on, and the rest follow the fix" (seed: u32) {
  _ = check_typed_fix(seed)
}

test "those fixes leave many recalculated values to compare" {
  expect List.filled_by(30, seed => check_typed_fix(seed)).sum() > 500
}
