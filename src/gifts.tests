// These tests give random advice for random routines, and judge it only by running the code.
import random { Rng }
import ./bytecode { Routine }
import ./conversion
import ./listing
import ./plan { Outcome, Verdict }
import ./prints { mix }
import ./testing/listings { load }
import ./testing/samples
import ./testing/verdicts { verdicts }

const declarations = "int v0, v1, v2, e, j\nbool c"
const old_declarations = "bool c\nint j, e, v2, v1, v0"

// A loop with branches and inner loops, and a checkpoint before each step.
fn tracker(edit rng: Rng) -> Text {
  size = 7
  var text = "v0 = read a\nv1 = read a\nv2 = read a\ntop:\ne = read b\n"
  for n in 1..3 {
    if rng.chance(0.7) {
      text.add("v{n} = {if rng.chance(0.5) { "add v0, 1" } else { "read b" }}\n")
    }
  }

  for at in 0..size {
    step = if rng.chance(0.2) {
      samples.calculation(edit rng)
    } else {
      samples.loop_step(edit rng, "v", at, size)
    }

    text.add("s{at}:\ncheckpoint p{at}\n{step}\n")
  }

  "{text}s{size}:\ncheckpoint end\nkeep v0\nkeep v1\nkeep v2\njump top\ndone:"
}

// Returns no line or a few for each of v0, v1 and v2. One variable's lines don't use another's.
fn any_advice(edit rng: Rng) -> List<Text> {
  List.filled_by(3, n => match rng.below(6) {
    0 => ""
    1 => "v{n} = {rng.between(-9, 9)}"
    2 => "v{n} = old.v{n}"
    3 => "v{n} = old.v{rng.below(3)}"
    else => "v{n} = mul old.v{n}, 2\nv{n} = sub old.v{rng.below(3)}, v{n}"
  })
}

// Runs the advice as a listing, with the old values set aside.
fn given_values(advised: Str, frame: [u64]) -> List<u64> {
  var values = frame[..3] + frame[..3]
  for instruction in listing.parse(
    "int v0, v1, v2, was0, was1, was2\n{advised.replace("old.v", "was")}"
  ).code {
    if instruction is :assign(slot, expression) { values[slot] = expression.evaluate(values) }
  }

  values
}

// The nth time in a pass that the instruction at `address` sets a slot. At 0, the pass began with
// it.
data Event { slot: Slot, address: Int = 0, nth: Int = 0 }

// `chains` has the events by which each slot came by its value, from the original through its
// copies.
data Pass { frame: List<u64>, chains: List<List<Event>> }

fn Pass.set_by(self, slot: Slot) -> Event { @chains[slot].last() else panic("it began with one") }

// Returns the lines that copy a running value back to its variable, which goes on running.
fn copies_back(code: Str) -> List<Int> {
  var probed = ""
  for at, line in code.lines() {
    probed.add("{line}\n")
    if line.words().list() is [name, "=", _] {
      probed.add("checkpoint line{at + 1}\nkeep {name}\n")
    }
  }

  var table = Terms()
  loaded = version.load(probed)
  values = numbering.number_alone(loaded, edit table)
  loaded.routine.checkpoints.filter_map((name, address) => {
    line = try (try name.strip_prefix("line")).to_int()
    [:checkpoint(nth), :keep(slot), ..] = loaded.routine.code[address..] else panic("it's a probe")
    held = try numbering.held_in(try values.snapshots[nth], slot)
    if held.standing.history.is_running() { line } else { none }
  })
}

// Runs one pass as far as a checkpoint, if it gets there, with some events' values replaced.
fn run_pass(
  routine: Routine,
  copied_back: [Int],
  night: u64,
  checkpoint: Str,
  replaced: Map<Event, u64>,
) -> Pass? {
  chains: List<List<Event>> =
    List.filled_by(routine.types.size, slot => [Event { slot: Slot(slot) }])
  frame = chains.map(chain => replaced.get(chain[0]) else reading(night, chain[0]))
  var pass = Pass { frame, chains }, counts = Map<Int, Int>()
  var next = Int(routine.labels["top"]) + 1
  while next != routine.checkpoints[checkpoint] {
    address = replace(edit next, next + 1)
    instruction = routine.code[address]
    if instruction is :stop | :jump(_) { return none }
    if instruction is :branch(condition, target) and pass.frame[condition] != 0 { next = target }
    slot = instruction.slot_written() else continue
    counts.increment(address)
    event = Event { slot, address, nth: counts[address] }
    earlier: List<Event> = if instruction is :assign(_, :just(:slot(from))) {
      pass.chains[from]
    } else {
      []
    }

    if copied_back.has(routine.lines[address]) {
      own = earlier.find_last_where(other => other.slot == slot) else panic("it was copied out")
      pass.chains[slot] = earlier[..own + 1]
    } else {
      pass.chains[slot] = earlier + [event]
    }

    value = if instruction is :assign(_, formula) {
      formula.evaluate(pass.frame)
    } else {
      reading(night, event)
    }

    pass.frame[slot] = replaced.get(pass.set_by(slot)) else value
  }

  pass
}

fn reading(night: u64, event: Event) -> u64 {
  (mix(mix(night, event.slot), u64(event.address)) % 11) -% 5
}

// Goes through the pass again as if each given variable had had its given value since it was last
// set, and each running value had still come to what it did. The converted frame has to be the
// frame that this leaves. Returns how many values that changed, apart from the given ones.
fn check_random_advice(seed: Int) -> Int {
  var rng = random.new(seed), table = Terms(), changed = 0
  code = tracker(edit rng)
  advised = any_advice(edit rng).join("\n")
  old_name = if rng.chance(0.3) { "u0" } else { "v0" }
  outgoing = version.load("{old_declarations}\n{code}".replace("v0", old_name))
  incoming = version.load("{declarations}\n{code}")
  values = numbering.number_alone(incoming, edit table)
  copied_back = copies_back("{declarations}\n{code}")
  for nth, Verdict { checkpoint, outcome } in verdicts(
    outgoing,
    incoming,
    advised.replace("old.v0", "old.{old_name}"),
  ) {
    :approved(made, supplies, _) = outcome else continue
    needed = values.snapshots[nth] else panic("it's approved")
    position = values.outline.nest.position(values.blocks[table.name(checkpoint)])
    for _ in 0..4 {
      night = rng.next()
      actual = run_pass(incoming.routine, copied_back, night, checkpoint, Map()) else continue
      var converted = actual.frame.reversed(), replaced = Map<Event, u64>()
      converted.grow_to(64, 0)
      conversion.apply(made.steps, edit converted)
      for at, supply in supplies {
        (slot, history) = (supply.slot, needed[at].standing.history)
        if supply.means is :given {
          expect converted[slot] == given_values(advised, actual.frame)[slot]
        } else if history.runs_until > position {
          expect converted[slot] == actual.frame[slot]
        } else {
          continue
        }

        replaced[actual.set_by(slot)] = converted[slot]
      }

      // There's nothing to compare with if the given values would have sent the pass elsewhere.
      again = run_pass(incoming.routine, copied_back, night, checkpoint, replaced) else continue
      if not replaced.all((event, _) => again.set_by(event.slot) == event) { continue }
      for supply in supplies {
        expect converted[supply.slot] == again.frame[supply.slot]
        if supply.means is not :given and converted[supply.slot] != actual.frame[supply.slot] {
          changed += 1
        }
      }
    }
  }

  changed
}

test "advice changes just what it gives and what came from that, and leaves them agreeing" (
  seed: u32,
) {
  _ = check_random_advice(seed)
}

test "that random advice changes many values that it doesn't give" {
  expect List.filled_by(200, seed => check_random_advice(seed)).sum() > 500
}

// A tangle or a tracker, and perhaps a fix to it.
fn any_versions(edit rng: Rng) -> (Version, Version) {
  code = if rng.chance(0.5) {
    samples.tangle(edit rng, 20)
  } else {
    "{declarations}\n{tracker(edit rng)}"
  }

  (
    version.load(code),
    version.load(if rng.chance(0.5) { code } else { code.replace(", 1", ", 2") }),
  )
}

fn summary(outcome: Outcome) -> Text {
  match outcome {
    :approved(_, supplies, _) => "{supplies}"
    :lacking(gaps) => "{gaps}"
    else => "refused"
  }
}

test "the advice for other checkpoints changes no verdict" (seed: u32) {
  var rng = random.new(seed)
  (outgoing, incoming) = any_versions(edit rng)
  everywhere = any_advice(edit rng).join("\n")
  sections = outgoing.routine.checkpoints.map(
    (
      name,
      _,
    ) => "at {name}\n{if rng.chance(0.7) { everywhere } else { any_advice(edit rng).join("\n") }}"
  )
  for nth, verdict in verdicts(outgoing, incoming, sections.join("\n")) {
    expect summary(verdict.outcome)
      == summary(verdicts(outgoing, incoming, sections[nth])[nth].outcome)
  }
}

test "a variable is given just if, without its own lines, it's carried on or has no source" (
  seed: u32,
) {
  var rng = random.new(seed)
  (outgoing, incoming) = any_versions(edit rng)
  advised = any_advice(edit rng)
  n = rng.below(3)
  slot = incoming.routine.slot("v{n}")
  without = verdicts(outgoing, incoming, (advised[..n] + advised[n + 1..]).join("\n"))
  for nth, verdict in verdicts(outgoing, incoming, advised.join("\n")) {
    if verdict.outcome is :lacking(gaps) and not advised[n].is_empty() {
      expect not gaps.any(gap => gap.slot == slot and gap.cause is :not_found(_, _, _))
    }

    :approved(_, supplies, _) = verdict.outcome else continue
    other = without[nth].outcome
    if not supplies.any(supply => supply.slot == slot and supply.means is :given) {
      expect summary(other) == summary(verdict.outcome)
    } else if other is :approved(_, others, _) {
      expect others.any(supply => supply.slot == slot and supply.means is :carried)
    }
  }
}

test "a choice whose arms bring the same value isn't taken for that value at the next checkpoint" {
  code = "{declarations}; v0 = 0; top:; v1 = add v0, 1; c = read a; branch c, two; c = read a; branch c, one; v0 = v0; one:; checkpoint p; v0 = add v0, 1; two:; checkpoint q; keep v1; jump top"
  loaded = load(code)
  expect verdicts(loaded, loaded, "v0 = 7").all(verdict => verdict.outcome is :lacking(_))
}
