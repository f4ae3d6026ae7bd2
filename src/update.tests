import random { Rng }
import ./ops { Type }
import ./testing/samples

const old_code = "int n\nfloat x\nn = read a\nx = read b\ncheckpoint p\nkeep n\nkeep x"

const new_code = """
  float x, root, zero
  int n
  n = read a
  x = read b
  root = sqrt x
  zero = mul 0.0, -1.0
  n = sub -3, n
  checkpoint p
  keep n
  keep x
  keep root
  keep zero
  """

fn planned() -> Text {
  (outgoing, incoming) = (version.load(old_code), version.load(new_code))
  write(plan.plan(outgoing, incoming), outgoing, incoming)
}

fn read_back(text: Str) -> Update { parse(text, version.load(old_code), version.load(new_code)) }

test "an update reads back as the steps that were planned" {
  verdicts = plan.plan(version.load(old_code), version.load(new_code))
  :approved(made, _, _) = verdicts[0].outcome else panic("it's approved")
  expect made.steps.size == 4 and read_back(planned()).conversions["p"] == made.steps
}

// Reads int0, int1, float0 and so on, which are declared in any order, and keeps them at `p`.
fn around(edit rng: Rng, calculations: [Text]) -> Version {
  var variables = Type.all.flat_map(of => [0, 1].map(n => (of, "{of.name}{n}")))
  rng.shuffle(edit variables)
  code = variables.map(((of, name)) => "{of.name} {name}\n{name} = read {name}")
    + calculations
    + ["checkpoint p", "checkpoint q"]
    + variables.map(((_, name)) => "keep {name}")
  version.load(code.join("\n"))
}

// Returns the steps that it has checked, and the size of their frame.
fn check_reading_back(edit rng: Rng) -> (List<Step>, Slot) {
  calculations = samples.any_calculations(edit rng, 12)
  (outgoing, incoming) = (around(edit rng, []), around(edit rng, calculations))
  verdicts = plan.plan(outgoing, incoming)
  pending = parse(text_of(verdicts, outgoing, incoming), outgoing, incoming)
  :approved(made, _, _) = verdicts[0].outcome else panic("all of its operands are kept")
  expect pending.conversions == Map.of_pairs([("p", made.steps), ("q", made.steps)])
  (made.steps, pending.slots)
}

test "any conversion reads back as it was planned" (seed: u32) {
  var rng = random.new(seed)
  for _ in 0..5 { _ = check_reading_back(edit rng) }
}

test "those conversions use every operation, and spare slots" {
  var rng = random.new(1)
  checked = List.filled_by(200, _ => check_reading_back(edit rng))
  steps = checked.flat_map(((made, _)) => made)
  expect Op.all.all(op => steps.any(step => step.expression is :apply(used, _, _) and used == op))
  expect checked.any(((_, slots)) => slots > 7)
}

test "an update doesn't match a plan with other steps or other checkpoints" {
  (outgoing, incoming) = (version.load(old_code), version.load(new_code))
  verdicts = plan.plan(outgoing, incoming)
  pending = read_back(planned())
  expect pending.matches(verdicts)
  expect not pending.matches([])
  expect not pending.matches(plan.plan(outgoing, outgoing))
  expect not pending.matches(verdicts + [Verdict { ..verdicts[0], checkpoint: "q" }])
}

test "an update with any byte changed, or cut short anywhere, is refused" {
  text = planned()
  for at in 0..text.size {
    expect read_back(text[..at]) fails BadLine { .. }
    changed = if text[at] == '1' { "2" } else { "1" }
    expect read_back("{text[..at]}{changed}{text[at + 1..]}") fails BadLine { .. }
  }
}

// Puts these lines after a true header, and gives them a true checksum.
fn forged(rest: Str) -> Text {
  body = "switchover 1\nold {version.digest(old_code)}\nnew {version.digest(new_code)}\n{rest}\n"
  _ = read_back(sealed(body)) catch e { return e.message }
  "accepted"
}

test "a true checksum doesn't excuse impossible contents" {
  expect forged("slots 4\nat p\ns3 = s0") == "accepted"
  expect forged("slots 4\nat p\ns4 = s0") == "`s4` isn't a slot of the frame"
  expect forged("slots 4\nat p\ns0 = add_int s0, s4") == "`s4` isn't a slot of the frame"
  expect forged("slots 4\nat p\ns0 = add_int s0") == "`add_int s0` isn't an operation"
  expect forged("slots 3\nat p") == "the frame can't have 3 slots"
  expect forged("slots 4000000000\nat p") == "the frame can't have 4000000000 slots"
  expect forged("slots 4\nat q") == "checkpoint `q` is unknown, or comes twice"
  expect forged("slots 4\nat p\nat p") == "checkpoint `p` is unknown, or comes twice"
  expect forged("slots 4\ns0 = s1") == "this doesn't belong in an update"
  expect forged("at p") == "this doesn't belong in an update"
  expect forged("slots 4") == "the update has no checkpoint"
}

// Gives these lines a true checksum.
fn sealed(body: Str) -> Text { "{body}end {version.digest(body)}\n" }

test "an update has to begin by naming both versions, each in its place" {
  (old_line, new_line) = ("old {version.digest(old_code)}\n", "new {version.digest(new_code)}\n")
  rest = "slots 4\nat p\n"
  expect read_back(sealed("switchover 1\n{old_line}{new_line}{rest}")) succeeds
  for (header, line) in [
    ("switchover 2\n{old_line}{new_line}", 1),
    ("switchover 1\n{new_line}{old_line}", 2),
    ("switchover 1\n{old_line}", 3),
    ("switchover 1\n{old_line}{new_line.replace("\n", "0\n")}", 3),
  ] {
    _ = read_back(sealed(header + rest)) catch e {
      expect e.line == line
      continue
    }

    panic("it was accepted")
  }
}

test "an update can't be run backward, or for a listing with another comment" {
  (outgoing, incoming) = (version.load(old_code), version.load(new_code))
  expect parse(planned(), incoming, outgoing) fails BadLine { line: 2, .. }
  expect parse(planned(), version.load("{old_code} ; same"), incoming) fails BadLine { line: 2, .. }
  expect parse(planned(), outgoing, version.load("{new_code} ; same")) fails BadLine { line: 3, .. }
}

test "a version's digest is its SHA-256" {
  expect version.digest("abc") == "ba7816bf8f01cfea414140de5dae2223b00361a396177a9cb410ff61f20015ad"
}
