// Random listings for the tests.
import random { Rng }
import ../ops { Op, Type }

// Returns `size` lines of code with jumps in all directions, so loops overlap and have several ways
// in. It uses the ints v0 to v4, which straddle the end of the first 64 slots, and sets them first.
pub fn tangle(edit rng: Rng, size: Int) -> Text {
  var text =
    "bool c\nint {List.filled_by(61, n => "unused{n}").join(", ")}\nint v0, v1, v2, v3, v4\n"
  for n in 0..5 {
    text.add("v{n} = {if rng.chance(0.5) { "read dial" } else { "{n}" }}\n")
  }

  label_count = size / 4 + 1
  var body = List.filled_by(label_count, n => "l{n}:")
  for n in 0..size {
    (a, b, to) = ("v{rng.below(5)}", "v{rng.below(5)}", "v{rng.below(5)}")
    label = "l{rng.below(label_count)}"
    body.push(match rng.below(16) {
      0..=2 => "checkpoint p{n}"
      3..=5 => "c = lt {a}, {b}\nbranch c, {label}"
      6 => "jump {label}"
      7 => "{to} = read dial"
      8 => "{to} = {a}"
      9 => "{to} = {rng.below(3)}"
      10 => "{to} = add {a}, {rng.below(3)}"
      11 => "{to} = mul {a}, {b}"
      12 => "{to} = sub {a}, {b}"
      else => "write out, {a}"
    })
  }

  rng.shuffle(edit body)
  text + body.join("\n")
}

// How many lines of a tangle declare its variables, and how many declare them and set them.
pub const tangle_declarations = 3

pub const tangle_start = 8

// With these, even a loop that never ends keeps returning to the test.
pub fn with_checkpoint_at_each_label(listing: Str) -> Text {
  listing.lines()
    .map(line => {
      if line.strip_suffix(":") is some(label) { "{line}\ncheckpoint {label}" } else { "{line}" }
    })
    .join("\n")
}

// Shuffles the lines, and returns them as a listing.
pub fn shuffled(edit rng: Rng, edit lines: List<Text>) -> Text {
  rng.shuffle(edit lines)
  lines.join("\n")
}

pub fn dials(edit rng: Rng) -> Text {
  "dial {List.filled_by(100, _ => "{rng.between(-9, 9)}").join(" ")}"
}

// Returns a loop of arithmetic, with many checkpoints and few branches, so that its formulas are
// deep.
pub fn looping(edit rng: Rng, size: Int) -> Text {
  var text = "int v0, v1, v2, v3, v4\n"
  for n in 0..5 { text.add("v{n} = read dial\n") }
  text.add("top:\n")
  for n in 0..size {
    (a, b, to) = ("v{rng.below(5)}", "v{rng.below(5)}", "v{rng.below(5)}")
    text.add(match rng.below(10) {
      0..=2 => "checkpoint p{n}\n"
      3 => "{to} = read dial\n"
      4..=5 => "{to} = add {to}, 1\n"
      6..=7 => "{to} = sub {a}, {b}\n"
      8 => "{to} = {a}\n"
      else => "write out, {a}\n"
    })
  }

  text + "jump top"
}

// Returns a line that sets v0, v1 or v2 in place, from the others or to a constant.
pub fn calculation(edit rng: Rng) -> Text {
  (a, b, to) = ("v{rng.below(3)}", "v{rng.below(3)}", "v{rng.below(3)}")
  match rng.below(6) {
    0 => "{to} = {rng.below(3)}"
    1 => "{to} = {a}"
    2 => "{to} = sub {a}, {b}"
    3 => "{to} = add {a}, e"
    else => "{to} = add {a}, 5"
  }
}

// Returns a short loop with a checkpoint among its calculations. There are so few variables that
// one is often read and then set again.
pub fn calculating(edit rng: Rng) -> Text {
  var body = List.filled_by(6, _ => calculation(edit rng))
  body.insert(3, "checkpoint p")
  "{prologue}\ntop:\ne = read dial\n{body.join("\n")}\nwrite a, v0\nwrite b, v1\njump top"
}

// Changes or drops a few of the additions and subtractions.
pub fn with_a_fix(edit rng: Rng, listing: Str) -> Text {
  changed = listing.lines().map(line => {
    match rng.below(8) {
      0 => line.replace(", 1", ", 2")
      1 => line.replace("sub", "mul")
      2 if line.contains("add") => ""
      else => "{line}"
    }
  })

  changed.join("\n")
}

// Returns code that sets one of v0 to v3 in no loop, perhaps only on some nights. It may instead do
// nothing, or wait in a loop that sets none of them. Its label has the number `at`.
pub fn startup_step(edit rng: Rng, at: Int) -> Text {
  (a, to) = ("v{rng.below(4)}", "v{rng.below(4)}")
  setting = match rng.below(8) {
    0 => "{to} = {rng.below(3)}"
    1 => "{to} = {a}"
    2 => "{to} = read fixed{rng.below(2)}"
    3 => "{to} = sub {to}, {a}"
    4 => "{to} = add {a}, {rng.below(3)}"
    else => "{to} = mul {to}, {2 + rng.below(3)}"
  }

  match rng.below(8) {
    0 => ""
    1 => "i = 0\nwait{at}:\ni = add i, 1\nc = lt i, 2\nbranch c, wait{at}"
    2..=3 => "c = lt e, {rng.between(-4, 4)}\nbranch c, past{at}\n{setting}\npast{at}:"
    else => setting
  }
}

// Returns a loop that adds two readings to each of v0, v1 and v2, and tests for its end first or
// last.
pub fn sampling(edit rng: Rng) -> Text {
  body = "e = read dial\nv0 = add v0, e\nv1 = sub v1, e\nv2 = add v2, v0\ni = add i, 1"
  if rng.chance(0.5) {
    "i = 0\nsample:\n{body}\nc = lt i, 2\nbranch c, sample"
  } else {
    "i = 0\nsample:\nc = eq i, 2\nbranch c, sampled\n{body}\njump sample\nsampled:"
  }
}

// What comes before and after that startup code. The variables w0 to w3 are spare.
pub const prologue =
  "int i, e, v0, w0, v1, w1, v2, w2, v3, w3\nbool c\ne = read dial\nv0 = 0\nv1 = 1\nv2 = e\nv3 = 3"

pub const tracking =
  "top:\ncheckpoint p\nwrite a, v0\nwrite b, v1\nwrite c, v2\nwrite d, v3\njump top"

// Returns nested branches and loops that set nothing. A line `@` marks each place for an update,
// and those come in the order that they run. If the code has the checkpoint, the arms that don't
// lead to it have `|` instead. Its labels begin with `name`.
pub fn nest(edit rng: Rng, name: Str, depth: Int, has_checkpoint: Bool) -> Text {
  if depth == 0 {
    return if has_checkpoint { "@\ncheckpoint p\n@" } else { "@" }
  }

  is_in_first = has_checkpoint and rng.chance(0.5)
  first = nest(edit rng, "{name}a", depth - 1, is_in_first)
  second = nest(edit rng, "{name}b", depth - 1, has_checkpoint and not is_in_first)
  (head, body, end) = ("{name}_head", "{name}_body", "{name}_end")
  branch = "c = read a\nbranch c,"
  match rng.below(6) {
    0 => "{first}\n{second}"
    1 => "{branch} {end}\n{first}\n{end}:\n{second}"
    2 => {
      one = if has_checkpoint and not is_in_first { first.replace("@", "|") } else { first }
      other = if is_in_first { second.replace("@", "|") } else { second }
      "@\n{branch} {body}\n{one}\njump {end}\n{body}:\n{other}\n{end}:\n@"
    }
    3 => "{head}:\n{first}\n{branch} {head}\n{second}"
    4 => "{head}:\n{first}\n{branch} {end}\n{second}\njump {head}\n{end}:\n@"
    else => "{head}:\n{branch} {body}\njump {end}\n{body}:\n{first}\njump {head}\n{end}:\n{second}"
  }
}

// Literals of each type, with those that are the hardest to write down or to calculate with.
pub fn literal(edit rng: Rng, of: Type) -> Text {
  awkward = match of {
    :int => "0 -1 9223372036854775807 -9223372036854775808 {Int.wrap(rng.next())}"
    :float => "0.0 -0.0 nan inf -inf 5e-324 1.7976931348623157e308 1e21 1e-7 0.1"
    :bool => "true false"
  }

  if of is :int and rng.chance(0.7) { return "{rng.between(-4, 4)}" }
  if of is :float and rng.chance(0.7) { return "{rng.between(-4, 4)}.{rng.below(1000)}" }
  rng.choice(awkward.words().list()) else panic("there are some")
}

// Returns any operation that gives this type, or else a copy. `operand` picks an operand of a type.
pub fn expression(edit rng: Rng, gives: Type, operand: fn(edit Rng, Type) -> Text) -> Text {
  if rng.chance(0.15) { return operand(edit rng, gives) }
  choices = Op.all.filter(op => op.gives == gives)
  op = choices[rng.below(choices.size)]
  "{op.mnemonic} {List.filled_by(op.arity, _ => operand(edit rng, op.takes)).join(", ")}"
}

pub fn any_type(edit rng: Rng) -> Type { Type.all[rng.below(3)] }

// Returns a step for position `at` of a pass that has `size` steps and then the label `s{size}`. It
// may skip some of the later ones, end the loop, or run a loop of its own. It sets only `j`, `c`
// and the variables that begin with `letter`.
pub fn loop_step(edit rng: Rng, letter: Str, at: Int, size: Int) -> Text {
  (a, b, to) = ("{letter}{rng.below(3)}", "{letter}{rng.below(3)}", "{letter}{rng.below(3)}")
  match rng.below(12) {
    0 => "c = lt {a}, {b}\nbranch c, s{rng.between(at + 1, size)}"
    1 => "c = lt e, {rng.between(-4, 4)}\nbranch c, s{rng.between(at + 1, size)}"
    2 => "c = lt {a}, {rng.between(-9, 0)}\nbranch c, done"
    3 => "j = 0\nt{at}:\n{to} = add {to}, {a}\nj = add j, 1\nc = lt j, {2 + rng.below(2)}\nbranch c, t{at}"
    4 => "{to} = {a}"
    5 => "{to} = e"
    6 => "{to} = sub {a}, {b}"
    7..=8 => "{to} = add {to}, {1 + rng.below(2)}"
    else => "{to} = add {to}, e"
  }
}

// A startup loop with each part of its work apart, so that a test can fix any of them.
pub data Calibration {
  starts: List<Int>,  // of v0, v1 and v2
  skip_below: Int?,
  passes: Int,
  tests_first: Bool,
  steps: List<Text>,
}

pub fn calibration(edit rng: Rng) -> Calibration {
  Calibration {
    starts: List.filled_by(3, _ => rng.below(3)),
    skip_below: if rng.chance(0.3) { rng.between(-6, 2) } else { none },
    passes: 2 + rng.below(3),
    tests_first: rng.chance(0.5),
    steps: List.filled_by(5, at => loop_step(edit rng, "v", at, 5)),
  }
}

pub fn Calibration.with_a_fix(self, edit rng: Rng) -> Calibration {
  other = calibration(edit rng)
  var fixed = copy self
  at = rng.below(@steps.size)
  match rng.below(8) {
    0 => fixed.starts[at % 3] = other.starts[0]
    1 => fixed.skip_below = other.skip_below
    2 => fixed.passes = other.passes
    3 => fixed.tests_first = other.tests_first
    else => fixed.steps[at] = other.steps[at]
  }

  fixed
}

// It follows the prologue, and ends at the label `done`.
pub fn Calibration.code(self) -> Text {
  var text = "int j\ni = 0\ne = read level\n"
  for n, start in @starts { text.add("v{n} = {start}\n") }
  if @skip_below is some(limit) { text.add("c = lt e, {limit}\nbranch c, done\n") }
  text.add("cal:\n")
  if @tests_first { text.add("c = le {@passes}, i\nbranch c, done\n") }
  text.add("e = read dial\n")
  for at, step in @steps { text.add("s{at}:\n{step}\n") }
  text.add("s{@steps.size}:\ni = add i, 1\n")
  text.add(if @tests_first { "jump cal" } else { "c = lt i, {@passes}\nbranch c, cal" })
  "{text}\ndone:"
}

// Declares the same variables in another order, so that they have other slots.
pub fn reordered(edit rng: Rng, listing: Str) -> Text {
  var declarations = List<Text>(), code = List<Text>()
  for line in listing.lines() {
    (first, rest) = line.cut(' ')
    if Type.from_name(first) is not none and rest is some(names) {
      for name in names.split_text(", ") {
        if not name.starts_with("unused") { declarations.push("{first} {name}") }
      }
    } else {
      code.push(line)
    }
  }

  rng.shuffle(edit declarations)
  (declarations + code).join("\n")
}

fn any_operand(edit rng: Rng, of: Type) -> Text {
  if rng.chance(0.3) { literal(edit rng, of) } else { "{of.name}{rng.below(2)}" }
}

// Returns fewer than `most` lines that set int0, int1, float0 and so on from each other.
pub fn any_calculations(edit rng: Rng, most: Int) -> List<Text> {
  List.filled_by(rng.below(most), _ => {
    of = any_type(edit rng)
    "{of.name}{rng.below(2)} = {expression(edit rng, of, any_operand)}"
  })
}
