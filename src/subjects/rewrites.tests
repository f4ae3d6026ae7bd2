// Switching to code that does the same thing in another way changes no output.
import random { Rng }
import ../testing/samples
import ../testing/switches { check_first_switch, run_alone, run_ring }
import ../testing/verdicts { outcome }
import ../version

// Moves some calculations from just after a checkpoint to just before it, by way of a new variable.
fn hoisted(edit rng: Rng, listing: Str) -> Text {
  var code: List<Text> = ["int early"]
  for line in listing.lines() {
    (target, value) = line.cut_text(" = ")
    last = code.size - 1
    is_movable = target.starts_with("v") and code[last].starts_with("checkpoint")
    if is_movable
        and value is some(formula)
        and not formula.starts_with("read")
        and rng.chance(0.7) {
      code.insert(last, "early = {formula}")
      code.push("{target} = early")
    } else {
      code.push(line)
    }
  }

  code.join("\n")
}

test "a new frame layout is approved everywhere, and switching changes no output" (seed: u32) {
  var rng = random.new(seed)
  listing = samples.with_checkpoint_at_each_label(samples.tangle(edit rng, 20))
  dials = samples.dials(edit rng)
  ring = List.filled_by(3, _ => version.load(samples.reordered(edit rng, listing)))
  night = run_ring(ring, dials)
  expect night.output == run_alone(listing, dials) and night.refusals == 0
}

test "switching again and again among versions that do the same changes no output" (seed: u32) {
  var rng = random.new(seed)
  listing = samples.with_checkpoint_at_each_label(samples.tangle(edit rng, 20))
  dials = samples.dials(edit rng)
  ring = List.filled_by(3, _ => {
    moved = hoisted(edit rng, listing)
    version.load(samples.reordered(edit rng, moved))
  })

  expect run_ring(ring, dials).output == run_alone(listing, dials)
}

// Cuts a tangle into pieces, and lists them in another order, with jumps to run them as before.
fn listed_in_pieces(edit rng: Rng, tangle: Str) -> Text {
  code = tangle.lines()
  var pieces: List<Text> = ["piece0:"]
  for line in code[samples.tangle_declarations..] {
    last = pieces.size - 1
    pieces[last].add("\n{line}")
    if rng.chance(0.3) {
      pieces[last].add("\njump piece{last + 1}")
      pieces.push("piece{last + 1}:")
    }
  }

  pieces[pieces.size - 1].add("\nstop")
  rng.shuffle(edit pieces)
  "{code[..samples.tangle_declarations].join("\n")}\njump piece0\n{pieces.join("\n")}"
}

// Has v0 take more readings, and the other variables save them, so that there are some to confuse.
fn with_more_readings(edit rng: Rng, tangle: Str) -> Text {
  var code = tangle.lines().map(line => "{line}")
  for _ in 0..5 {
    at = rng.between(samples.tangle_start, code.size)
    code.insert(at, "v0 = read dial\nv{rng.below(5)} = v0")
  }

  samples.with_checkpoint_at_each_label(code.join("\n"))
}

// Returns how many chances to switch were refused.
fn check_listing_order(seed: Int) -> Int {
  var rng = random.new(seed)
  listing = with_more_readings(edit rng, samples.tangle(edit rng, 20))
  dials = samples.dials(edit rng)
  ring = List.filled_by(3, _ => version.load(listed_in_pieces(edit rng, listing)))
  night = run_ring(ring, dials)
  expect night.output == run_alone(listing, dials)
  night.refusals
}

test "switching to code that's listed in another order changes no output" (seed: u32) {
  _ = check_listing_order(seed)
}

// An added jump can reorder the ways into a label, and then what they choose isn't recognized.
test "nearly all such code is approved everywhere" {
  expect List.filled_by(40, seed => check_listing_order(seed)).count(refused => refused == 0) >= 36
}

// Tests some conditions the other way round, and keeps some variables that nothing needs.
fn with_branches_turned(edit rng: Rng, tangle: Str) -> Text {
  var code = List<Text>()
  for at, line in tangle.lines() {
    if line.strip_prefix("branch c, ") is some(label) and rng.chance(0.5) {
      code.push("c = not c\nbranch c, turned{at}\njump {label}\nturned{at}:")
    } else {
      code.push(line)
    }

    if line.starts_with("checkpoint") and rng.chance(0.5) { code.push("keep v{rng.below(5)}") }
  }

  code.join("\n")
}

test "branches that are turned round, and values that are kept, change no output" (seed: u32) {
  var rng = random.new(seed)
  listing = with_more_readings(edit rng, samples.tangle(edit rng, 20))
  dials = samples.dials(edit rng)
  ring = List.filled_by(3, _ => version.load(with_branches_turned(edit rng, listing)))
  expect run_ring(ring, dials).output == run_alone(listing, dials)
}

// Rewrites some of the lines that set a variable, in longer ways that leave the same in it.
fn with_detours(edit rng: Rng, listing: Str) -> Text {
  rewritten = listing.lines().map(line => {
    (to, some(value)) = line.cut_text(" = ") else return "{line}"
    if not to.starts_with("v") { return "{line}" }
    spare = "spare{rng.below(2)}"
    match rng.below(8) {
      0..=2 => "{spare} = {value}\n{to} = {spare}"
      3 => "{line}\n{spare} = {to}\n{to} = 7\n{to} = {spare}"
      4 => "{line}\n{to} = add {to}, 0"
      else => "{line}"
    }
  })

  "int spare0, spare1\n{rewritten.join("\n")}"
}

test "code that reaches the same values by other steps changes no output" (seed: u32) {
  var rng = random.new(seed)
  dials = samples.dials(edit rng)
  for code in [
    samples.tangle(edit rng, 20),
    samples.looping(edit rng, 12),
    samples.calculating(edit rng),
  ] {
    listing = samples.with_checkpoint_at_each_label(code)
    ring = List.filled_by(3, _ => version.load(with_detours(edit rng, listing)))
    expect run_ring(ring, dials).output == run_alone(listing, dials)
  }
}

test "a step isn't taken again when the old version took the first one before its loop" {
  (start, step) = ("int t, next; t = read a", "next = add t, 5; t = next")
  expect outcome(
    "{start}; {step}; top:; checkpoint p; write out, t; {step}; jump top",
    "{start}; top:; {step}; checkpoint p; write out, t; jump top",
  ) == "t differs, lost earlier_pass t"
}

// Returns the lines of a pass, which adds 1 to `i` and can't end the loop until that's 2 or more.
fn counted_pass(edit rng: Rng) -> List<Text> {
  ways_out = 1 + rng.below(3)
  var pass: List<Text> = ["i = add i, 1", "checkpoint inside"]
  for _ in 0..ways_out { pass.push("c = le {2 + rng.below(3)}, i\nbranch c, done") }
  for _ in 0..4 { pass.push(samples.calculation(edit rng)) }
  rng.shuffle(edit pass)
  pass
}

// Runs the first `cut` lines of the pass before the loop, which then begins with the rest.
fn rotated(pass: [Text], cut: Int, rest: Str) -> Text {
  before = pass[..cut].filter(line => not line.contains("branch")).join("\n")
  body = "{pass[cut..].join("\n")}\n{pass[..cut].join("\n")}"
  "{samples.prologue}\ni = 0\n{before}\nagain:\n{body}\njump again\ndone:\n{rest}"
}

test "a loop that begins at another point in its pass changes no output" (seed: u32) {
  var rng = random.new(seed)
  pass = counted_pass(edit rng)
  saved = ["i", "v0", "v1", "v2"].filter(_ => rng.chance(0.6))
  var rest = ""
  for n, name in saved { rest.add("w{n} = {name}\n") }
  rest.add("checkpoint after\n")
  for n in 0..saved.size { rest.add("write out, w{n}\n") }

  last_cut = pass.find("checkpoint inside") else panic("it has one")
  for checkpoint in ["inside", "after"] {
    codes = List.filled_by(last_cut + 1, cut => {
      rotated(pass, cut, rest).replace("checkpoint {checkpoint}", "")
    })

    for old_code in codes {
      for new_code in codes {
        expect check_first_switch(old_code, new_code, "dial 7") or old_code != new_code
      }
    }
  }
}
