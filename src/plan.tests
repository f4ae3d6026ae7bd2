import random { Rng }
import ./advice
import ./testing/listings { load, load_advice, renamed }
import ./testing/routines {
  aiming, counter, counting_to, nudge, pass_of, started, starting, summed, used,
}
import ./testing/samples
import ./testing/verdicts { is_approved, outcome }

test "a checkpoint has to be reachable in both versions" {
  (there, cut_off) = ("checkpoint p", "stop; checkpoint p")
  expect outcome(there, there) == "no values in 0"
  expect outcome(there, "") == "absent_from(incoming)"
    and outcome("", there) == "absent_from(outgoing)"
  expect outcome(there, cut_off) == "unreachable_in(incoming)"
  expect outcome(cut_off, there) == "unreachable_in(outgoing)"
}

// Everything about an outcome but the order of its steps.
fn effect(found: Outcome) -> (List<Gap>, List<(Supply, u64)>) {
  match found {
    :approved(made, supplies, _) => {
      var frame = List.filled_by(200, slot => u64(slot * slot + 7))
      conversion.apply(made.steps, edit frame)
      ([], supplies.map(supply => (supply, frame[supply.slot])))
    }
    :lacking(gaps) => (gaps, [])
    else => ([], [])
  }
}

fn with_only(checkpoint: Str, listing: Str) -> Version {
  kept = listing.lines().map(line => {
    if line.starts_with("checkpoint") and line != "checkpoint {checkpoint}" { "" } else { line }
  })

  version.load(kept.join("\n"))
}

test "what's remembered from other checkpoints changes no verdict" (seed: u32) {
  var rng = random.new(seed)
  old_code = samples.looping(edit rng, 30)
  new_code = samples.with_a_fix(edit rng, old_code)
  for verdict in plan(version.load(old_code), version.load(new_code)) {
    alone = plan(with_only(verdict.checkpoint, old_code), with_only(verdict.checkpoint, new_code))
    expect effect(alone[0].outcome) == effect(verdict.outcome)
  }
}

test "a value with no source is reported before the other reasons" {
  expect outcome(
    counter.replace("top:", "write g, 1; top:"),
    counter
      .replace("n, step; n = 0", "n, step, x; x = read a; n = 0")
      .replace("jump", "keep x; jump"),
  ) == "x no_namesake, lost reading x"
}

test "advice is ignored for a value that's copied or recalculated, even from another given one" {
  code = aiming("e = read dial; a = mul t, 2; b = 3", "a b e")
  expect outcome(code, code, "a = 1; b = 1; e = 1; c = old.c") == outcome(code, code)
  expect outcome(code, code, "{nudge}; a = 1") == "t given, a recalculated, b copied, e copied in 2"
  expect outcome(aiming("", ""), aiming("b = read dial; a = b", "a b"), "a = 1; b = 2")
    == "t carried, a recalculated, b given in 2"
}

test "a formula that a given value leaves with no source may be given too" {
  code = aiming("e = read dial; a = sub t, e; b = mul a, 2", "a b")
  expect outcome(code, code, nudge) == "a differs, lost reading e; b differs, lost reading e"
  expect outcome(code, code, "{nudge}; b = 0; a = add old.a, 1")
    == "t given, a given, b recalculated in 3"
  expect outcome(code, code, "{nudge}; a = old.a") == "t given, a given, b copied in 1"
  expect outcome(code, renamed(code, "t", "aim"), "aim = old.t")
    == "aim given, a copied, b copied in 0"
}

test "giving a copy or a twin gives no other variable a source" {
  none_yet = aiming("", "")
  expect outcome(none_yet, aiming("a = read dial; b = a", "a b"), "b = 1")
    == "a not_live, lost reading a"
  expect outcome(none_yet, aiming("e = read dial; a = mul e, 2; b = mul e, 2", "a b"), "a = 1")
    == "b not_live, lost reading e"
}

test "a choice that tests a given value is refused, unless that's the value that it tested" {
  code = aiming("a = 0; c = lt t, 9; branch c, on; a = 1; on:", "a")
  expect outcome(code, code, nudge) == "a differs, lost choice a"
  expect outcome(code, code, "{nudge}; a = old.a") == "t given, a given in 1"
  expect outcome(code, code, "t = old.t; a = 7") == "t given, a copied in 0"
}

test "a running value that uses a given one is carried on, and its formulas go with it" {
  code = "int sum; sum = 0; {aiming("sum = add sum, t; a = mul sum, 2", "a")}"
  expect outcome(code, code, nudge) == "sum carried, t given, a copied in 1"
}

test "a finished loop's result is refused only if the given value went into it" {
  code = "int z, w, i; bool c; z = 0; w = 0; i = 0; cal:; z = add z, 3; w = add w, z; i = add i, 1; c = lt i, 4; branch c, cal; checkpoint p; keep z; keep w; keep i"
  expect outcome(code, code, "z = 1") == "w differs, lost earlier_pass w"
  expect outcome(code, code, "z = 1; w = 2") == "z given, w given, i carried in 2"
  expect outcome(code, code, "z = old.z") == "z given, w carried, i carried in 0"
  expect outcome(code, code, "w = 1") == "z carried, w given, i carried in 1"

  // Renamed, it's copied, and so takes its advice only if that copy won't do.
  expect outcome(code, code.replace("w", "v"), "v = 2") == "z carried, v copied, i carried in 0"
  expect outcome(code, code.replace("w", "v"), "v = 2; z = 1") == "z given, v given, i carried in 2"
}

test "a value can't be given from old variables that aren't live, and the first is named" {
  code = aiming("a = mul t, 2", "a")
  expect outcome(code, code, "a = add old.e, old.b; t = add a, old.t") == "t lacks b"
  expect outcome(code, code, "t = old.e; t = 4") == "t given, a recalculated in 2"
  expect outcome(code, aiming("b = read dial", "b"), "t = old.e")
    == "t lacks e; b not_live, lost reading b"
}

// A loop that counts in `k`, and runs `pass` with `name` in place of each N.
fn stepping(name: Str, pass: Str) -> Text {
  "int N, k, d; N = 0; k = 0; d = read a; top:; k = add k, d; {pass}; jump top".replace("N", name)
}

test "updates are compared if a running value is given from just one, of its name or a dropped one" {
  (first, last) = ("N = add N, 5; checkpoint p", "checkpoint p; N = add N, 5")
  for name in ["n", "m"] {
    (old_code, new_code) = (stepping("n", first), stepping(name, last))
    for value in ["old.n", "mul old.n, old.n", "add old.n, old.d"] {
      expect outcome(old_code, new_code, "{name} = {value}") == "{name} out of step"
    }

    for value in ["0", "old.d", "old.k", "add old.n, old.k"] {
      expect outcome(old_code, new_code, "{name} = {value}")
        == "{name} given, k carried, d copied in 1"
    }
  }

  as_float = "float n; n = 0.0; top:; checkpoint p; n = add n, 2.0; jump top"
  expect outcome(counter, as_float, "n = to_float old.n") == "n out of step"
  before_loop = "int n; n = 0; checkpoint p; top:; n = add n, 2; jump top"
  expect outcome(before_loop, counter, "n = old.n") == "n out of step"
}

test "a renamed value's updates may not trade places, or be cut short" {
  in_order = "N = add N, 5; checkpoint p; N = min N, 99"
  traded = "N = min N, 99; checkpoint p; N = add N, 5"
  old_code = stepping("n", in_order)
  expect outcome(old_code, stepping("m", in_order), "m = old.n")
    == "m given, k carried, d copied in 0"
  expect outcome(old_code, stepping("m", traded), "m = old.n") == "m out of step"
  expect outcome(old_code, stepping("n", traded), "n = add old.n, 1") == "n out of step"

  both = "l = min l, 99; {in_order}; l = add l, 5"
  expect outcome(old_code, "int l; l = 0; {stepping("m", both)}", "m = old.n; l = m")
    == "l out of step"

  code = "int n; bool c; n = 0; top:; A; n = add n, 1; c = read a; branch c, top; B; keep n"
  expect outcome(
    code.replace("A", "checkpoint p").replace("B", ""),
    code.replace("A", "").replace("B", "checkpoint p").replace(" n", " m"),
    "m = old.n",
  ) == "m out of step"
}

fn moved_slots(verdict: Verdict) -> List<Slot> {
  if verdict.outcome is :out_of_step(slots) { slots } else { [] }
}

test "running values that are renamed by advice have moved just where carried ones would have" (
  seed: u32,
) {
  var rng = random.new(seed)
  var pass: List<Text> = [
    "checkpoint p",
    "checkpoint q",
    "v0 = add v0, v1",
    "v0 = add v0, v2",
    "v0 = min v0, 9",
    "v1 = add v1, 1",
    "v2 = add v2, 1",
    "c = lt v0, 3\nbranch c, on\nv1 = add v1, 1\non:",
  ]
  start = "int v0, v1, v2\nbool c\nv0 = 0\nv1 = 0\nv2 = 0\ntop:"
  old_code = "{start}\n{samples.shuffled(edit rng, edit pass)}\njump top"
  new_code = "{start}\n{samples.shuffled(edit rng, edit pass)}\njump top"
  (outgoing, incoming) = (version.load(old_code), version.load(new_code.replace("v", "w")))
  advised =
    advice.parse("w0 = old.v0\nw1 = old.v1\nw2 = old.v2", outgoing.routine, incoming.routine)
  expect plan(outgoing, incoming, advised).map(moved_slots)
    == plan(outgoing, version.load(new_code)).map(moved_slots)
}

test "a changed loop's result that's given as it is lets its old formulas be copied" {
  code = "int z, e, d, y; bool c; z = 0; cal:; z = add z, 3; c = read a; branch c, cal; wait:; e = read b; d = sub e, z; checkpoint p; c = lt d, 7; branch c, wait; checkpoint q; keep z; keep d"
  fixed = code.replace("3", "4")
  expect outcome(code, fixed, "z = old.z") == "z given, d copied in 0"
  expect outcome(code, fixed, "z = add old.z, 1") == "d differs, lost reading e"
  expect outcome(code, fixed.replace("d = sub e, z", "y = sub e, z; d = mul y, 2"), "z = old.z")
    == "z given, d recalculated in 1"

  // But not once the reading is a changed loop's result too.
  (was, now) = ("c = lt d,", "y = read a; c = lt y,")
  outgoing = load(code.replace(was, now))
  incoming = load(fixed.replace("7", "8").replace(was, now))
  advised = load_advice("z = old.z", outgoing, incoming)
  expect plan(outgoing, incoming, advised).map(verdict => verdict.outcome is :lacking(_))
    == [false, true]
}

test "a finished loop's results aren't in doubt if the value that went into them is only renamed" {
  code = aiming(
    "a = 0; settle:; e = read dial; b = sub t, e; a = add a, b; c = lt 3, b; branch c, settle",
    "a b",
  )
  new_code = renamed(code, "t", "aim")
  expect outcome(code, new_code, "aim = old.t") == "aim given, a carried, b copied in 0"
  expect outcome(code, new_code, "aim = add old.t, 1")
    == "a differs, lost earlier_pass a; b differs, lost reading e"
}

test "what may be a copy of one given value isn't recalculated from another" {
  code = aiming("a = add t, 1; b = a; c = read key; branch c, on; a = 0; on:", "a b")
  expect outcome(code, code, "{nudge}; a = old.a") == "b differs, lost choice a"
  expect outcome(code, code, "{nudge}; a = old.a; b = old.b") == "t given, a given, b given in 1"
}

test "a result's advice is ignored if it can be recalculated from a given copy of what it held" {
  code = "int z, last; bool c; z = 0; cal:; last = z; z = add last, 3; c = read a; branch c, cal; checkpoint p; keep z; keep last"
  expect outcome(code, code.replace("3", "4"), "last = 1; z = 2")
    == "z recalculated, last given in 2"
  expect outcome(code, code, "last = 1; z = 2") == "z given, last given in 2"
}

test "a full frame lends only the slot of a constant, or of a copy that has no namesake" {
  code = "int n, a, b, c; n = 0; a = read dial; b = B; c = C; top:; checkpoint p; n = add n, a; keep b; keep c; jump top"
  advised = "n = add old.n, 1; n = mul n, old.n"
  for (b, c, expected) in [
    ("1", "2", "n given, a copied, b copied, c copied in 3"),
    ("a", "a", "no room in 4"),
    ("read dial", "read dial", "no room in 4"),
  ] {
    filled = code.replace("B", b).replace("C", c)
    expect outcome(filled, filled, advised, 4) == expected
  }

  copies = code.replace("B", "a").replace("C", "a")
  expect outcome(copies, copies.replace(" b", " e"), advised, 4)
    == "n given, a copied, e copied, c copied in 3"
}

test "an old copy of a value that stays in place takes no room" {
  code = "int a, b; a = read dial; b = a; checkpoint p; keep a; keep b"
  fixed = code.replace("b = a", "b = add a, 1; b = mul b, a")
  expect outcome(code, fixed, frame: 2) == "a copied, b recalculated in 2"
}

test "a value that isn't running has its updates compared if it's given from one dropped name" {
  step = "int next; next = add N, 5; N = next"
  (old_code, new_code) =
    (stepping("n", "{step}; checkpoint p"), stepping("m", "checkpoint p; {step}"))
  for value in ["old.n", "sub old.n, 5"] {
    expect outcome(old_code, new_code, "m = {value}") == "m out of step"
  }

  for value in ["0", "old.d", "sub old.n, old.d"] {
    expect outcome(old_code, new_code, "m = {value}") == "m given, k carried, d copied in 1"
  }

  // Each pass starts it afresh, and two of its updates trade places.
  other = "next = mul N, 2; N = next"
  expect outcome(
    stepping("n", "N = read b; {step}; checkpoint p; {other}"),
    stepping("m", "N = read b; int next; {other}; checkpoint p; next = add N, 5; N = next"),
    "m = old.n",
  ) == "m out of step"

  // No loop around the checkpoint sets this `m`.
  waiting = "int m; bool c; wait:; m = read a; c = read b; branch c, wait; top:; checkpoint p; keep m; jump top"
  expect outcome(stepping("n", "checkpoint p; {step}"), waiting, "m = old.n") == "m given in 0"
}
