// A checkpoint can't move out of its loop, and a switch at one that has moved changes no output.
import random { Rng }
import server/scenarios { read_file }
import ../main { with_tool }
import ../ops { Type }
import ../testing/commands { plan_for, unusable }
import ../testing/routines { counting, pass_of, started, summed }
import ../testing/samples
import ../testing/switches { rehearsed, run_alone, run_ring, too_late, update_between }
import ../testing/typed { running_values, typed_operand, typed_startup }
import ../testing/verdicts { is_approved, outcome }
import ../version

test "a loop isn't started again when its checkpoint moves to just before it" with scenarios {
  with_tool(() => {
    pass = "e = read encoder; n = add n, 1; write count, n"
    (inside, before) = (counting("", "checkpoint p; {pass}"), counting("checkpoint p", pass))
    expect plan_for(inside, before)
      == unusable("  It has moved out of its loop, which would start again.")
    expect plan_for(before, inside).stdout.starts_with("p: approved, 0 steps\n  carried on: n\n")
  })
}

test "a wait isn't cut short when its checkpoint moves to just after it" with scenarios {
  with_tool(() => {
    wait = "shut = read shut; branch shut, opening"
    for (was, now) in [("write lamp, 1", "write dome, 1"), ("", "write dome, 1"), ("", "")] {
      expect plan_for(
        "bool shut; opening:; checkpoint p; {was}; {wait}; write slew, 90",
        "bool shut; opening:; {now}; {wait}; checkpoint p; write slew, 90",
      ) == unusable("  It has moved out of its loop, which would be cut short.")
    }

    expect read_file("update") is none
  })
}

// Places 0 to 3 are before both loops, in just the outer one, in the inner one and after both.
fn among_two_loops(place: Int) -> Text {
  code = "bool c; @0; outer:; @1; inner:; @2; c = read a; branch c, inner; c = read b; branch c, outer; @3"
  var placed = code.replace("@{place}", "checkpoint p")
  for other in 0..4 { placed = placed.replace("@{other}", "") }
  placed
}

test "a checkpoint can't move out of any loop that it was in, even a renamed one" {
  for was in 0..4 {
    for now in 0..4 {
      (old_code, new_code) = (among_two_loops(was), among_two_loops(now))
      expected = if now < was < 3 {
        "loop restarted"
      } else if 0 < was < now and now == 3 {
        "loop cut short"
      } else {
        "no values in 0"
      }

      expect outcome(old_code, new_code) == expected
      expect outcome(old_code, new_code.replace("er", "most")) == expected
    }
  }
}

test "a loop's remaining work isn't skipped when its checkpoint moves to after it" {
  expect outcome(
    pass_of("inner:; n = add n, 1; checkpoint p; c = read b; branch c, inner"),
    pass_of("inner:; n = add n, 1; c = read b; branch c, inner; checkpoint p"),
  ) == "n out of step"

  pass = "bool c; top:; write g, 1"
  expect outcome(
    "{pass}; checkpoint p; c = read a; branch c, top",
    "{pass}; c = read a; branch c, top; checkpoint p",
  ) == "write to g moved"
}

test "a result isn't handed on from a loop that the old version is still in" {
  for (name, lost) in [("z", "earlier_pass"), ("e", "reading")] {
    rest = "write out, {name}"
    expect outcome(
      "{started}; {summed.replace("c =", "checkpoint p; c =")}; {rest}",
      "{started}; {summed}; checkpoint p; {rest}",
    ) == "{name} differs, lost {lost} {name}"
  }
}

// Returns a loop that waits, with its test first or last, and perhaps a second way in.
fn any_wait(edit rng: Rng, label: Str, body: Str) -> Text {
  work = ["", "write out{rng.below(3)}, 1", "n = read dial", "n = add n, 1"][rng.below(4)]
  branch = "c = read {label}; branch c,"
  code = match rng.below(3) {
    0 => "{label}:; {body}; {work}; {branch} {label}"
    1 => "{label}:; {branch} {label}_end; {work}; {body}; jump {label}"
    else => "{branch} {label}; jump {label}_side; {label}:; {work}; {label}_side:; {body}; {branch} {label}"
  }

  "{code}; {label}_end:"
}

// Puts the loops l0 to l3 in and after each other in any way, with the checkpoint among them.
fn any_waits(edit rng: Rng) -> Text {
  var labels = List.filled_by(4, n => "l{n}"), parts: List<Text> = ["checkpoint p"]
  rng.shuffle(edit labels)
  for label in labels {
    start = rng.between(0, parts.size)
    end = rng.between(start, parts.size)
    wait = any_wait(edit rng, label, parts[start..end].join("; "))
    parts.remove_range(start, end)
    parts.insert(start, wait)
  }

  "int n; bool c; n = 0; {parts.join("; ")}"
}

fn waits_around_checkpoint(code: Str) -> Set<Int> {
  (before, _) = code.cut_text("checkpoint")
  Set.of([0, 1, 2, 3].filter(n => before.contains("l{n}:") and not before.contains("l{n}_end:")))
}

test "a checkpoint is never approved outside a loop that it was in, whatever the loops do" (
  seed: u32,
) {
  var rng = random.new(seed)
  codes = List.filled_by(6, _ => any_waits(edit rng))
  for old_code in codes {
    for new_code in codes {
      has_stayed = waits_around_checkpoint(new_code).has_all(waits_around_checkpoint(old_code))
      expect if is_approved(old_code, new_code) { has_stayed } else { old_code != new_code }
    }
  }
}

fn is_calculation_or_write(line: Str) -> Bool {
  line.starts_with("write") or (line.contains(" = ") and not line.contains("read"))
}

// Moves each checkpoint up or down a few lines, past nothing but calculations and writes.
fn with_checkpoints_moved(edit rng: Rng, listing: Str) -> Text {
  var code = listing.lines().map(line => "{line}")
  for checkpoint in code.filter(line => line.starts_with("checkpoint")) {
    var at = code.find(checkpoint) else panic("it was listed")
    step = if rng.chance(0.5) { 1 } else { -1 }
    for _ in 0..rng.below(4) {
      if not is_calculation_or_write(code.get(at + step) else break) { break }
      code.swap(at, at + step)
      at += step
    }
  }

  code.join("\n")
}

// A run is cut off at a checkpoint, so it's compared with the version that it was in by then.
fn check_moved_ring(listings: [Text], dials: Str) {
  night = run_ring(listings.map(code => version.load(code)), dials)
  expect night.output == run_alone(listings[night.switches % listings.size], dials)
}

test "wherever checkpoints stand among calculations and writes, switching changes no output" (
  seed: u32,
) {
  var rng = random.new(seed)
  steps = List.filled_by(3, at => "{samples.startup_step(edit rng, at)}\ncheckpoint s{at}")
  startup = [samples.prologue, samples.sampling(edit rng), steps.join("\n"), samples.tracking]
  dials = "{samples.dials(edit rng)}\nfixed0 7 7 7\nfixed1 8 8 8"
  loops = List.filled_by(6, _ => samples.calculating(edit rng))
  for code in loops + [samples.tangle(edit rng, 20), startup.join("\n")] {
    listing = samples.with_checkpoint_at_each_label(code)
    ring = List.filled_by(3, _ => with_checkpoints_moved(edit rng, listing))
    check_moved_ring(ring, dials)
  }
}

// Returns a loop that sets running values and others of every type, in any way.
fn typed_calculating(edit rng: Rng) -> Text {
  var code = typed_startup(edit rng)
  for of in Type.all {
    code.push("{of.name} {of.name}0, {of.name}1\n{of.name}1 = fixed_{of.name}")
  }

  code.push("top:")
  for of in Type.all { code.push("{of.name}0 = read {of.name}_dial") }
  for at in 0..9 {
    (of, name) = running_values[rng.below(running_values.size)]
    to = if rng.chance(0.6) { "{name}" } else { "{of.name}{rng.below(2)}" }
    code.push("{to} = {samples.expression(edit rng, of, typed_operand)}")
    if at % 3 == 1 { code.push("checkpoint p{at}") }
  }

  for (_, name) in running_values { code.push("write {name}, {name}") }
  "{code.join("\n")}\njump top"
}

test "moving checkpoints among calculations of every type changes no output" (seed: u32) {
  var rng = random.new(seed)
  listing = samples.with_checkpoint_at_each_label(typed_calculating(edit rng))
  dials = Type.all
    .map(of => "{of.name}_dial {List.filled_by(20, _ => samples.literal(edit rng, of)).join(" ")}")
    .join("\n")
  ring = List.filled_by(3, _ => {
    moved = with_checkpoints_moved(edit rng, listing)
    samples.reordered(edit rng, moved)
  })

  check_moved_ring(ring, dials)
}

// Returns a loop that ends after three passes, and may be in a larger one, with a checkpoint before
// line `at`.
fn with_checkpoint_at(pass: [Text], ending: Str, at: Int) -> Text {
  var code = ["star:", "v0 = 1", "write start, v1", "i = 0", "top:"].map(line => "{line}")
  code.extend(pass)
  code.extend(["i = add i, 1", "c = lt i, 3", "branch c, top", "write end, v0", "v1 = add v1, 1"])
  code.insert(at, "checkpoint p")
  "{samples.prologue}\n{code.join("\n")}\ne = read dial\n{ending}"
}

test "a checkpoint may move to any line in or around a loop, and a switch changes no output" (
  seed: u32,
) {
  var rng = random.new(seed)
  pass = List.filled_by(4, _ => {
    if rng.chance(0.4) {
      "write out{rng.below(2)}, v{rng.below(3)}"
    } else {
      samples.calculation(edit rng)
    }
  })

  ending = if rng.chance(0.5) { "jump star" } else { "" }
  versions = List.filled_by(14, at => version.load(with_checkpoint_at(pass, ending, at + 1)))
  for outgoing in versions {
    unchanged = update_between(outgoing, outgoing) else panic("it's the same code")
    expected = rehearsed(outgoing, outgoing, unchanged, too_late)
    for incoming in versions {
      pending = update_between(outgoing, incoming) else continue
      for nth in 0..4 {
        expect rehearsed(outgoing, incoming, pending, nth) == expected
      }
    }
  }
}
