import random { Rng }
import ./advice
import ./ops { Type }
import ./testing/samples
import ./report
import ./testing/switches { converted }

const old_code = "int n\nfloat x\nn = read a\nx = read b\ncheckpoint p\nkeep n\nkeep x"
const new_code = """
  float x, root, zero
  int n
  n = read a
  x = read b
  root = sqrt x
  zero = mul 0.0, -1.0
  n = sub -3, n
  checkpoint p
  keep n
  keep x
  keep root
  keep zero
  """

fn planned() -> Text {
  (outgoing, incoming) = (version.load(old_code), version.load(new_code))
  write(plan.plan(outgoing, incoming), outgoing, incoming)
}

fn read_back(text: Str) -> Update { parse(text, version.load(old_code), version.load(new_code)) }

test "an update reads back as the steps that were planned" {
  verdicts = plan.plan(version.load(old_code), version.load(new_code))
  :approved(made, _, _) = verdicts[0].outcome else panic("it's approved")
  expect made.steps.size == 4 and read_back(planned()).conversions["p"] == made.steps
}

// Reads int0, int1, float0 and so on, which are declared in any order, and keeps them at `p`.
fn around(edit rng: Rng, calculations: [Text]) -> Version {
  var variables = Type.all.flat_map(of => [0, 1].map(n => (of, "{of.name}{n}")))
  rng.shuffle(edit variables)
  code = variables.map(((of, name)) => "{of.name} {name}\n{name} = read {name}")
    + calculations
    + ["checkpoint p", "checkpoint q"]
    + variables.map(((_, name)) => "keep {name}")
  version.load(code.join("\n"))
}

fn any_operand(edit rng: Rng, of: Type) -> Text {
  if rng.chance(0.3) { samples.literal(edit rng, of) } else { "{of.name}{rng.below(2)}" }
}

// Returns the steps that it has checked, and the size of their frame.
fn check_reading_back(edit rng: Rng) -> (List<Step>, Slot) {
  calculations = any_calculations(edit rng, 12)
  (outgoing, incoming) = (around(edit rng, []), around(edit rng, calculations))
  verdicts = plan.plan(outgoing, incoming)
  pending = parse(text_of(verdicts, outgoing, incoming), outgoing, incoming)
  :approved(made, _, _) = verdicts[0].outcome else panic("all of its operands are kept")
  expect pending.conversions == Map.of_pairs([("p", made.steps), ("q", made.steps)])
  (made.steps, pending.slots)
}

test "any conversion reads back as it was planned" (seed: u32) {
  var rng = random.new(seed)
  for _ in 0..5 { _ = check_reading_back(edit rng) }
}

test "those conversions use every operation, and spare slots" {
  var rng = random.new(1)
  checked = List.filled_by(200, _ => check_reading_back(edit rng))
  steps = checked.flat_map(((made, _)) => made)
  expect Op.all.all(op => steps.any(step => step.expression is :apply(used, _, _) and used == op))
  expect checked.any(((_, slots)) => slots > 7)
}

fn any_calculations(edit rng: Rng, most: Int) -> List<Text> {
  List.filled_by(rng.below(most), _ => {
    of = samples.any_type(edit rng)
    "{of.name}{rng.below(2)} = {samples.expression(edit rng, of, any_operand)}"
  })
}

// Sets int0, int1, float0 and so on from earlier passes, and then makes the calculations. They fill
// the frame at `p`, where they're declared in nearly the same order each time.
fn crowded(edit rng: Rng, calculations: [Text]) -> Version {
  var variables = Type.all.flat_map(of => [0, 1].map(n => (of, "{of.name}{n}")))
  for _ in 0..rng.below(3) { variables.swap(rng.below(6), rng.below(6)) }
  code = variables.map(((of, name)) => "{of.name} {name}\n{name} = read {name}")
    + ["top:"]
    + calculations
    + ["checkpoint p"]
    + variables.map(((_, name)) => "keep {name}\n{name} = read {name}")
    + ["jump top"]
  version.load(code.join("\n"))
}

fn frame_at_checkpoint(edit rng: Rng, running: Version) -> List<u64> {
  var frame = running.routine.types.map(of => {
    (ops.parse_literal(samples.literal(edit rng, of)) else panic("it's a literal")).bits
  })

  for instruction in running.routine.code {
    if instruction is :checkpoint(_) { break }
    if instruction is :assign(slot, expression) { frame[slot] = expression.evaluate(frame) }
  }

  frame
}

type Fit = unchanged | packed | refused

fn check_fit(edit rng: Rng) -> Fit {
  (common, added) = (any_calculations(edit rng, 4), any_calculations(edit rng, 8))
  (outgoing, incoming) = (crowded(edit rng, common), crowded(edit rng, common + added))
  starts = incoming.routine.variables.map(name => "{name} = old.{name}")
  advised = advice.parse(
    (starts + any_calculations(edit rng, 20)).join("\n"),
    outgoing.routine,
    incoming.routine,
  )
  slots = 6 + rng.below(2)
  usual = plan.plan(outgoing, incoming, advised)
  fitted = plan.plan(outgoing, incoming, advised, slots)
  :approved(_, supplies, _) = usual[0].outcome else {
    expect report.report(fitted, outgoing.routine, incoming.routine)
      == report.report(usual, outgoing.routine, incoming.routine)
    return :unchanged
  }

  usual_text = text_of(usual, outgoing, incoming)
  roomy = parse(usual_text, outgoing, incoming)
  if roomy.slots <= slots { expect text_of(fitted, outgoing, incoming) == usual_text }
  if fitted[0].outcome is :no_room(_) { return :refused }
  expect fitted[0].outcome is :approved(_, others, _) and others == supplies

  tight = parse(text_of(fitted, outgoing, incoming), outgoing, incoming)
  expect tight.slots <= slots
  frame = frame_at_checkpoint(edit rng, outgoing)
  expect converted(tight, frame)[..6] == converted(roomy, frame)[..6]
  if roomy.slots <= slots { :unchanged } else { :packed }
}

test "an update runs in the frame that it was planned for, and leaves what the usual one does" (
  seed: u32,
) {
  var rng = random.new(seed)
  for _ in 0..5 { _ = check_fit(edit rng) }
}

test "many of those updates are unchanged, many are packed and hardly any are refused" {
  var rng = random.new(1)
  fits = List.filled_by(400, _ => check_fit(edit rng))
  expect fits.count(fit => fit is :unchanged) > 100 and fits.count(fit => fit is :packed) > 100
  expect fits.count(fit => fit is :refused) < 3
}

test "an update doesn't match a plan with other steps or other checkpoints" {
  (outgoing, incoming) = (version.load(old_code), version.load(new_code))
  verdicts = plan.plan(outgoing, incoming)
  pending = read_back(planned())
  expect pending.matches(verdicts)
  expect not pending.matches([])
  expect not pending.matches(plan.plan(outgoing, outgoing))
  expect not pending.matches(verdicts + [Verdict { ..verdicts[0], checkpoint: "q" }])
}

test "an update with any byte changed, or cut short anywhere, is refused" {
  text = planned()
  for at in 0..text.size {
    expect read_back(text[..at]) fails BadLine { .. }
    changed = if text[at] == '1' { "2" } else { "1" }
    expect read_back("{text[..at]}{changed}{text[at + 1..]}") fails BadLine { .. }
  }
}

// Puts these lines after a true header, and gives them a true checksum.
fn forged(rest: Str) -> Text {
  body = "switchover 1\nold {version.digest(old_code)}\nnew {version.digest(new_code)}\n{rest}\n"
  _ = read_back(sealed(body)) catch e { return e.message }
  "accepted"
}

test "a true checksum doesn't excuse impossible contents" {
  expect forged("slots 4\nat p\ns3 = s0") == "accepted"
  expect forged("slots 4\nat p\ns4 = s0") == "`s4` isn't a slot of the frame"
  expect forged("slots 4\nat p\ns0 = add_int s0, s4") == "`s4` isn't a slot of the frame"
  expect forged("slots 4\nat p\ns0 = add_int s0") == "`add_int s0` isn't an operation"
  expect forged("slots 3\nat p") == "the frame can't have 3 slots"
  expect forged("slots 4000000000\nat p") == "the frame can't have 4000000000 slots"
  expect forged("slots 4\nat q") == "checkpoint `q` is unknown, or comes twice"
  expect forged("slots 4\nat p\nat p") == "checkpoint `p` is unknown, or comes twice"
  expect forged("slots 4\ns0 = s1") == "this doesn't belong in an update"
  expect forged("at p") == "this doesn't belong in an update"
  expect forged("slots 4") == "the update has no checkpoint"
}

// Gives these lines a true checksum.
fn sealed(body: Str) -> Text { "{body}end {version.digest(body)}\n" }

test "an update has to begin by naming both versions, each in its place" {
  (old_line, new_line) = ("old {version.digest(old_code)}\n", "new {version.digest(new_code)}\n")
  rest = "slots 4\nat p\n"
  expect read_back(sealed("switchover 1\n{old_line}{new_line}{rest}")) succeeds
  for (header, line) in [
    ("switchover 2\n{old_line}{new_line}", 1),
    ("switchover 1\n{new_line}{old_line}", 2),
    ("switchover 1\n{old_line}", 3),
    ("switchover 1\n{old_line}{new_line.replace("\n", "0\n")}", 3),
  ] {
    _ = read_back(sealed(header + rest)) catch e {
      expect e.line == line
      continue
    }

    panic("it was accepted")
  }
}

test "an update can't be run backward, or for a listing with another comment" {
  (outgoing, incoming) = (version.load(old_code), version.load(new_code))
  expect parse(planned(), incoming, outgoing) fails BadLine { line: 2, .. }
  expect parse(planned(), version.load("{old_code} ; same"), incoming) fails BadLine { line: 2, .. }
  expect parse(planned(), outgoing, version.load("{new_code} ; same")) fails BadLine { line: 3, .. }
}

test "a version's digest is its SHA-256" {
  expect version.digest("abc") == "ba7816bf8f01cfea414140de5dae2223b00361a396177a9cb410ff61f20015ad"
}

// Sets each of v0 to v4 in one of a few ways, so that many are worked out alike, and then `y`.
// They're declared in any order, and `kept` are live at `p`.
fn with_twins(edit rng: Rng, ways: [Int], y: Str, kept: [Int]) -> Version {
  var names: List<Text> = ["int v0", "int v1", "int v2", "int v3", "int v4", "int y", "bool c"]
  for _ in 0..rng.below(5) { names.swap(rng.below(7), rng.below(7)) }
  var code =
    "{names.join("\n")}\ny = 0\nsum:\ny = add y, 3\nc = read more\nbranch c, sum\nc = read cold\n"
  for n, way in ways {
    code.add(match way {
      0 => "v{n} = y\n"
      1 => "v{n} = mul y, 2\n"
      else => "v{n} = 0\nbranch c, on{n}\nv{n} = 1\non{n}:\n"
    })
  }

  code.add("{y}\ntop:\ncheckpoint p\nkeep y\nkeep c\n")
  for n in kept { code.add("keep v{n}\n") }
  version.load("{code}jump top")
}

// Earlier advice may have given them any values.
test "a variable keeps its namesake's value, even if others were worked out alike" (seed: u32) {
  var rng = random.new(seed)
  (ways, all) = (List.filled_by(5, _ => rng.below(3)), [0, 1, 2, 3, 4])
  (kept, chosen) = (all.filter(_ => rng.chance(0.8)), rng.below(5))
  is_given = rng.chance(0.5)
  y: Text = if is_given { "y = read other" } else { "y = add v{chosen}, 1\ny = mul y, v0" }
  outgoing = with_twins(edit rng, ways, "y = 7", all)
  incoming = with_twins(edit rng, ways, y, kept)
  advised = advice.parse("y = old.v{chosen}", outgoing.routine, incoming.routine)
  var pairs = kept.map(n => ("v{n}", "v{n}"))
  if is_given { pairs.push(("v{chosen}", "y")) }
  for slots in [7, 8, plan.unlimited] {
    verdicts = plan.plan(outgoing, incoming, advised, slots)
    pending = parse(text_of(verdicts, outgoing, incoming), outgoing, incoming)
    frame = converted(pending, List.filled_by(pending.slots, slot => u64(slot)))
    for (was, now) in pairs {
      (some(from), some(to)) =
        (outgoing.routine.slot(was), incoming.routine.slot(now)) else panic("they're declared")
      expect frame[to] == from
    }
  }
}
