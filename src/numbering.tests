import random { Rng }
import ./machine
import ./testing/listings { load }
import ./testing/samples

// Whether x has the same term in both at the end of the code.
fn are_alike(first: Str, second: Str) -> Bool {
  var table = Terms(), known = Baseline()
  found = [first, second].map(code => {
    loaded = load("int x, y; bool c, d; {code}; checkpoint end; keep x")
    (number_against(edit known, loaded, edit table).snapshots.last() else none)?.first()?.term
      else panic("x is live")
  })

  found[0] == found[1]
}

test "terms see through copies, constants and the names of intermediate values" {
  expect are_alike("x = 6", "y = 2; x = mul y, 3")
  expect are_alike("y = read a; x = add y, 1", "y = read a; y = add y, 1; x = y")
  expect not are_alike("y = read a; x = add y, 1", "y = read a; x = add y, 2")
}

test "readings are alike if it's plain which read made each" {
  expect are_alike("x = read a", "y = read a; x = read a")
  expect not are_alike("x = read a", "x = read b")
  expect not are_alike("x = read a", "x = read a; y = x; x = read a; x = y")
}

test "choices are alike if their values and their conditions are" {
  base = "c = read a; d = read b; x = 1; branch c, on; x = 2; on:"
  expect are_alike(base, "c = read a; x = 1; branch c, on; checkpoint new; extra:; x = 2; on:")
  expect not are_alike(base, base.replace("x = 2", "x = 3"))
  expect not are_alike(base, base.replace("branch c", "branch d"))
  expect not are_alike(base, "c = read a; x = 2; branch c, on; x = 1; on:")

  chain = "c = read a; d = read b; x = 1; branch c, on; x = 2; branch d, on; x = 3; on:"
  expect are_alike(chain, chain) and not are_alike(chain, chain.replace("read b", "read e"))

  // The same values come by the same conditions, but not each by its own.
  expect not are_alike(base, "c = read a; branch c, other; x = 1; jump on; other:; x = 2; on:")
  expect not are_alike(chain.replace("x = 2", "x = 1"), chain.replace("x = 2", "x = 3"))

  fixed = "c = true; x = 1; branch c, on; x = 2; on:"
  expect not are_alike(fixed, fixed.replace("true", "false"))
}

// Either way the loop has a counterpart, which is a looser match.
test "a loop's value keeps its term if the loop is renamed, but not if another comes before it" {
  counting = "x = 0; one:; x = add x, 1; c = read a; branch c, one"
  expect are_alike(counting, counting.replace("one", "two"))
  expect not are_alike(counting, "{counting.replace("one", "two")}; {counting}")
}

// Returns a line for position `at` of code that only jumps forward.
fn any_choice(edit rng: Rng, at: Int, size: Int) -> Text {
  label = "l{rng.between(at + 1, size)}"
  match rng.below(10) {
    0..=4 => "branch c{rng.below(3)}, {label}"
    5 => "jump {label}"
    else => "x = {rng.below(3)}"
  }
}

fn choosing(statements: [Text]) -> Version {
  var text = "int x\nbool c0, c1, c2\nc0 = read a\nc1 = read b\nc2 = read c\nx = 0\n"
  for at, statement in statements { text.add("l{at}:\n{statement}\n") }
  version.load("{text}l{statements.size}:\ncheckpoint end\nkeep x")
}

// Returns what x ends up as, for each way that the three conditions can be.
fn choices_of(loaded: Version) -> List<u64> {
  List.filled_by(8, n => {
    var running = machine.start(loaded)
    var readings = machine.parse_readings("a {n & 1 != 0}\nb {n & 2 != 0}\nc {n & 4 != 0}")
    _ = running.advance(loaded.routine, edit readings, (_, _) => {})
    running.frame[0]
  })
}

test "if a fix to some branches leaves a value's term the same, the value is the same" (seed: u32) {
  var rng = random.new(seed), table = Terms(), known = Baseline(), seen = Map<TermId, List<u64>>()
  size = 7
  original = List.filled_by(size, at => any_choice(edit rng, at, size))
  for _ in 0..20 {
    var statements = copy original
    at = rng.below(size)
    statements[at] = any_choice(edit rng, at, size)
    loaded = choosing(statements)
    values = number_against(edit known, loaded, edit table)
    term = values.snapshots[0]?.first()?.term else panic("x is live")
    choices = choices_of(loaded)
    expect seen.get_or_insert(term, choices) == choices
  }
}

// Returns a term's value, if it follows from constants and from terms whose values are known.
fn derive(table: Terms, id: TermId, known: Map<TermId, u64>) -> u64? {
  match table.at(id).form {
    :constant(value) => value.bits
    :apply(op, a, b) => op.evaluate(
      try (known.get(a) else derive(table, a, known)),
      try (known.get(b) else derive(table, b, known)),
    )
    else => none
  }
}

test "what the terms say is true each time that a running routine passes a checkpoint" (seed: u32) {
  var rng = random.new(seed), table = Terms()
  loaded = version.load(samples.with_checkpoint_at_each_label(samples.tangle(edit rng, 20)))
  numbering = number_alone(loaded, edit table)
  var running = machine.start(loaded), readings = machine.parse_readings(samples.dials(edit rng))
  for _ in 0..60 {
    name = running.advance(loaded.routine, edit readings, (_, _) => {}) else break
    at = loaded.routine.checkpoints.position(name) else panic("it was passed")
    snapshot = numbering.snapshots[at] else panic("it was reached")
    known = Map.of(snapshot, held => (held.term, running.frame[held.slot]))
    for held in snapshot {
      expect known[held.term] == running.frame[held.slot]
      if derive(table, held.term, known) is some(bits) { expect bits == running.frame[held.slot] }
    }
  }
}
