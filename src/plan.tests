import random { Rng }
import ./advice
import ./testing/listings { load, load_advice, renamed }
import ./testing/routines {
  aiming, counter, counting_to, nudge, pass_of, started, starting, summed, used,
}
import ./testing/samples
import ./testing/verdicts { is_approved, outcome }

test "a checkpoint has to be reachable in both versions" {
  (there, cut_off) = ("checkpoint p", "stop; checkpoint p")
  expect outcome(there, there) == "no values in 0"
  expect outcome(there, "") == "absent_from(incoming)"
    and outcome("", there) == "absent_from(outgoing)"
  expect outcome(there, cut_off) == "unreachable_in(incoming)"
  expect outcome(cut_off, there) == "unreachable_in(outgoing)"
}

// Everything about an outcome but the order of its steps.
fn effect(found: Outcome) -> (List<Gap>, List<(Supply, u64)>) {
  match found {
    :approved(made, supplies, _) => {
      var frame = List.filled_by(200, slot => u64(slot * slot + 7))
      conversion.apply(made.steps, edit frame)
      ([], supplies.map(supply => (supply, frame[supply.slot])))
    }
    :lacking(gaps) => (gaps, [])
    else => ([], [])
  }
}

fn with_only(checkpoint: Str, listing: Str) -> Version {
  kept = listing.lines().map(line => {
    if line.starts_with("checkpoint") and line != "checkpoint {checkpoint}" { "" } else { line }
  })

  version.load(kept.join("\n"))
}

test "what's remembered from other checkpoints changes no verdict" (seed: u32) {
  var rng = random.new(seed)
  old_code = samples.looping(edit rng, 30)
  new_code = samples.with_a_fix(edit rng, old_code)
  for verdict in plan(version.load(old_code), version.load(new_code)) {
    alone = plan(with_only(verdict.checkpoint, old_code), with_only(verdict.checkpoint, new_code))
    expect effect(alone[0].outcome) == effect(verdict.outcome)
  }
}

test "a value with no source is reported before the other reasons" {
  expect outcome(
    counter.replace("top:", "write g, 1; top:"),
    counter
      .replace("n, step; n = 0", "n, step, x; x = read a; n = 0")
      .replace("jump", "keep x; jump"),
  ) == "x no_namesake, lost reading x"
}

// A loop that counts in `k`, and runs `pass` with `name` in place of each N.
fn stepping(name: Str, pass: Str) -> Text {
  "int N, k, d; N = 0; k = 0; d = read a; top:; k = add k, d; {pass}; jump top".replace("N", name)
}

test "updates are compared if a running value is given from just one, of its name or a dropped one" {
  (first, last) = ("N = add N, 5; checkpoint p", "checkpoint p; N = add N, 5")
  for name in ["n", "m"] {
    (old_code, new_code) = (stepping("n", first), stepping(name, last))
    for value in ["old.n", "mul old.n, old.n", "add old.n, old.d"] {
      expect outcome(old_code, new_code, "{name} = {value}") == "{name} out of step"
    }

    for value in ["0", "old.d", "old.k", "add old.n, old.k"] {
      expect outcome(old_code, new_code, "{name} = {value}")
        == "{name} given, k carried, d copied in 1"
    }
  }

  as_float = "float n; n = 0.0; top:; checkpoint p; n = add n, 2.0; jump top"
  expect outcome(counter, as_float, "n = to_float old.n") == "n out of step"
  before_loop = "int n; n = 0; checkpoint p; top:; n = add n, 2; jump top"
  expect outcome(before_loop, counter, "n = old.n") == "n out of step"
}

test "a renamed value's updates may not trade places, or be cut short" {
  in_order = "N = add N, 5; checkpoint p; N = min N, 99"
  traded = "N = min N, 99; checkpoint p; N = add N, 5"
  old_code = stepping("n", in_order)
  expect outcome(old_code, stepping("m", in_order), "m = old.n")
    == "m given, k carried, d copied in 0"
  expect outcome(old_code, stepping("m", traded), "m = old.n") == "m out of step"
  expect outcome(old_code, stepping("n", traded), "n = add old.n, 1") == "n out of step"

  both = "l = min l, 99; {in_order}; l = add l, 5"
  expect outcome(old_code, "int l; l = 0; {stepping("m", both)}", "m = old.n; l = m")
    == "l out of step"

  code = "int n; bool c; n = 0; top:; A; n = add n, 1; c = read a; branch c, top; B; keep n"
  expect outcome(
    code.replace("A", "checkpoint p").replace("B", ""),
    code.replace("A", "").replace("B", "checkpoint p").replace(" n", " m"),
    "m = old.n",
  ) == "m out of step"
}

fn moved_slots(verdict: Verdict) -> List<Slot> {
  if verdict.outcome is :out_of_step(slots) { slots } else { [] }
}

test "running values that are renamed by advice have moved just where carried ones would have" (
  seed: u32,
) {
  var rng = random.new(seed)
  var pass: List<Text> = [
    "checkpoint p",
    "checkpoint q",
    "v0 = add v0, v1",
    "v0 = add v0, v2",
    "v0 = min v0, 9",
    "v1 = add v1, 1",
    "v2 = add v2, 1",
    "c = lt v0, 3\nbranch c, on\nv1 = add v1, 1\non:",
  ]
  start = "int v0, v1, v2\nbool c\nv0 = 0\nv1 = 0\nv2 = 0\ntop:"
  old_code = "{start}\n{samples.shuffled(edit rng, edit pass)}\njump top"
  new_code = "{start}\n{samples.shuffled(edit rng, edit pass)}\njump top"
  (outgoing, incoming) = (version.load(old_code), version.load(new_code.replace("v", "w")))
  advised =
    advice.parse("w0 = old.v0\nw1 = old.v1\nw2 = old.v2", outgoing.routine, incoming.routine)
  expect plan(outgoing, incoming, advised).map(moved_slots)
    == plan(outgoing, version.load(new_code)).map(moved_slots)
}

test "a finished loop's results aren't in doubt if the value that went into them is only renamed" {
  code = aiming(
    "a = 0; settle:; e = read dial; b = sub t, e; a = add a, b; c = lt 3, b; branch c, settle",
    "a b",
  )
  new_code = renamed(code, "t", "aim")
  expect outcome(code, new_code, "aim = old.t") == "aim given, a carried, b copied in 0"
  expect outcome(code, new_code, "aim = add old.t, 1")
    == "a differs, lost earlier_pass a; b differs, lost reading e"
}

test "a full frame lends only the slot of a constant, or of a copy that has no namesake" {
  code = "int n, a, b, c; n = 0; a = read dial; b = B; c = C; top:; checkpoint p; n = add n, a; keep b; keep c; jump top"
  advised = "n = add old.n, 1; n = mul n, old.n"
  for (b, c, expected) in [
    ("1", "2", "n given, a copied, b copied, c copied in 3"),
    ("a", "a", "no room in 4"),
    ("read dial", "read dial", "no room in 4"),
  ] {
    filled = code.replace("B", b).replace("C", c)
    expect outcome(filled, filled, advised, 4) == expected
  }

  copies = code.replace("B", "a").replace("C", "a")
  expect outcome(copies, copies.replace(" b", " e"), advised, 4)
    == "n given, a copied, e copied, c copied in 3"
}

test "an old copy of a value that stays in place takes no room" {
  code = "int a, b; a = read dial; b = a; checkpoint p; keep a; keep b"
  fixed = code.replace("b = a", "b = add a, 1; b = mul b, a")
  expect outcome(code, fixed, frame: 2) == "a copied, b recalculated in 2"
}

test "a value that isn't running has its updates compared if it's given from one dropped name" {
  step = "int next; next = add N, 5; N = next"
  (old_code, new_code) =
    (stepping("n", "{step}; checkpoint p"), stepping("m", "checkpoint p; {step}"))
  for value in ["old.n", "sub old.n, 5"] {
    expect outcome(old_code, new_code, "m = {value}") == "m out of step"
  }

  for value in ["0", "old.d", "sub old.n, old.d"] {
    expect outcome(old_code, new_code, "m = {value}") == "m given, k carried, d copied in 1"
  }

  // Each pass starts it afresh, and two of its updates trade places.
  other = "next = mul N, 2; N = next"
  expect outcome(
    stepping("n", "N = read b; {step}; checkpoint p; {other}"),
    stepping("m", "N = read b; int next; {other}; checkpoint p; next = add N, 5; N = next"),
    "m = old.n",
  ) == "m out of step"

  // No loop around the checkpoint sets this `m`.
  waiting = "int m; bool c; wait:; m = read a; c = read b; branch c, wait; top:; checkpoint p; keep m; jump top"
  expect outcome(stepping("n", "checkpoint p; {step}"), waiting, "m = old.n") == "m given in 0"
}
