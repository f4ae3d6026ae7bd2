// Runs routines, with and without switches, so that a test can judge a plan by what the code does.
import ../conversion
import ../machine { Machine }
import ../update { Update }
import ../version { Version }
import ./listings { load }
import ./verdicts { verdicts }

// Goes through the file, as a real update would. Returns none if no checkpoint can be used.
pub fn update_between(outgoing: Version, incoming: Version, advised: Str = "") -> Update? {
  planned = verdicts(outgoing, incoming, advised)
  if not planned.any(verdict => verdict.outcome is :approved(_, _, _)) { return none }
  update.parse(update.write(planned, outgoing, incoming), outgoing, incoming)
}

// Applies the conversion at `p` to a frame, which grows only as far as the update says.
pub fn converted(pending: Update, take frame: List<u64>) -> List<u64> {
  frame.grow_to(pending.slots, 0)
  conversion.apply(pending.conversions["p"], edit frame)
  frame
}

// Most random routines never end, so a run is cut off after it has passed this many checkpoints.
const most_checkpoints = 60

// What a run wrote, and at how many of the checkpoints that it passed it did or didn't switch.
pub data Night { output: Text = "", switches: Int = 0, refusals: Int = 0 }

// Runs the first version, and switches at every chance. Each version's update leads to the next,
// and the last one's leads back to the first.
fn run(versions: [Version], updates: [Update?], dials: Str) -> Night {
  var running = machine.start(versions[0]), readings = machine.parse_readings(dials)
  var night = Night {}
  for _ in 0..most_checkpoints {
    (at, next) = (night.switches % versions.size, (night.switches + 1) % versions.size)
    checkpoint = running.advance(
      versions[at].routine,
      edit readings,
      (channel, value) => night.output.add("{channel} {value.literal()}\n"),
    ) else break
    if updates[at] is some(pending)
        and running.switch(checkpoint, pending, versions[next].routine) is not none {
      night.switches += 1
    } else {
      night.refusals += 1
    }
  }

  night
}

pub fn run_alone(listing: Str, dials: Str) -> Text { run([load(listing)], [none], dials).output }

// Goes round and round the versions.
pub fn run_ring(ring: [Version], dials: Str) -> Night {
  run(
    ring,
    List.filled_by(ring.size, n => update_between(ring[n], ring[(n + 1) % ring.size])),
    dials,
  )
}

// Switches at the first chance, and stays in the new version. Returns none if there's no update.
pub fn run_one_way(old_code: Str, new_code: Str, dials: Str) -> Night? {
  (outgoing, incoming) = (load(old_code), load(new_code))
  run([outgoing, incoming], [try update_between(outgoing, incoming), none], dials)
}

// For a switch that comes before anything is written, so that the output has to be the new
// version's own. Returns true if it was approved.
pub fn check_first_switch(old_code: Str, new_code: Str, dials: Str) -> Bool {
  night = run_one_way(old_code, new_code, dials) else return false
  expect night.output == run_alone(new_code, dials)
  true
}

// Lets `delay` checkpoints pass before it switches, and returns all that's written.
pub fn rehearsed(outgoing: Version, incoming: Version, pending: Update, delay: Size) -> Text {
  var readings = machine.parse_readings("dial 3 4 5"), output = ""
  _ = machine.rehearse(outgoing, incoming, pending, delay, edit readings, line => {
    if not line.starts_with(";") { output.add(line) }
  })

  output
}

// A delay that outlasts a rehearsal's readings.
pub const too_late: Size = 99

// Runs until it has passed the checkpoint `end`, and calls `visit` at each one on the way. Returns
// false if it doesn't soon get there.
pub fn run_to_end(
  edit running: Machine,
  loaded: Version,
  dials: Str,
  visit: fn(Str, edit Machine),
) -> Bool {
  var readings = machine.parse_readings(dials)
  for _ in 0..most_checkpoints {
    checkpoint = running.advance(loaded.routine, edit readings, (_, _) => {}) else break
    visit(checkpoint, edit running)
    if checkpoint == "end" { return true }
  }

  false
}

// Runs one pass of a loop that has `end` last, and returns the machine as it was at each
// checkpoint.
pub fn run_pass(edit running: Machine, loaded: Version, dials: Str) -> Map<Text, Machine> {
  var seen = Map<Text, Machine>()
  expect run_to_end(edit running, loaded, dials, (name, edit state) => seen[name] = state)
  seen
}

// On each night that both versions get to `end`, a switch there has to leave the variable as the
// new version would have. Returns how many nights it compared.
pub fn check_value_at_end(
  outgoing: Version,
  incoming: Version,
  variable: Str,
  night_count: Int,
  next_dials: fn() -> Text,
) -> Int {
  pending = update_between(outgoing, incoming) else return 0
  if not pending.conversions.has("end") { return 0 }
  slot = incoming.routine.slot(variable) else panic("it's declared")
  var compared = 0
  for _ in 0..night_count {
    dials = next_dials()
    var switched = machine.start(outgoing), expected = machine.start(incoming)
    if not run_to_end(edit switched, outgoing, dials, (_, edit _) => {}) { continue }
    if not run_to_end(edit expected, incoming, dials, (_, edit _) => {}) { continue }
    expect switched.switch("end", pending, incoming.routine) is not none
    expect switched.frame[slot] == expected.frame[slot]
    compared += 1
  }

  compared
}
