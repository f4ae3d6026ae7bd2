// Runs a routine on recorded readings, so that an update can be tried away from the telescope.
import ./bytecode { Routine }
import ./conversion
import ./lines { BadLine, Mistake }
import ./ops { Type, Value }
import ./update { Update }
import ./version { Version }

data RecordedValue { value: Value, line: Int }

// What each channel will give, in order.
pub type Readings { queues: Map<Text, Deque<RecordedValue>> = Map() }

// Each line has a channel's name, and one or more values for it.
pub fn parse_readings(text: Str) -> Readings fails BadLine {
  var readings = Readings {}
  lines.each_line(text, (line, words) => {
    lines.check_name(words[0])
    for word in words[1..] {
      value = ops.parse_literal(word) else fail Mistake { message: "`{word}` isn't a literal" }
      readings.queues
        .get_or_insert_by(words[0], () => Deque())
        .push_back(RecordedValue { value, line })
    }
  })

  readings
}

// Returns none if the channel has run out.
fn Readings.next(edit self, channel: Str, wanted: Type) -> u64? fails BadLine {
  edit queue = @queues.get(channel) else return none
  RecordedValue { value, line } = try queue.pop_front()
  if value.of != wanted {
    fail BadLine {
      line,
      message: "`{channel}` is read as {wanted.name}, but has {value.literal()}",
    }
  }

  value.bits
}

// `routine` is the code that the frame and the address belong to.
pub type Machine { frame: List<u64>, address: Int, pub readonly routine: ProofOnly<Routine> }
  claim @frame.size == @routine.types.size and @routine.lists_its_checkpoints()

pub fn start(version: Version) -> Machine {
  claim identical(result.routine, version.routine)

  frame = List.filled(version.routine.types.size, u64(0))
  Machine { frame, address: 0, routine: proof_only(version.routine) }
}

pub spec fn Machine.has_just_passed(self, checkpoint: Str) -> Bool {
  @routine.checkpoints.get(checkpoint) is some(address) and @address == address + 1
}

// Runs until it has just passed a checkpoint, and returns that checkpoint's name. Returns none once
// the routine stops, or wants a reading that isn't there.
pub fn Machine.advance<E>(
  edit self,
  routine: Routine,
  edit readings: Readings,
  write: fn(Str, Value) fails E,
) -> Str? {
  proved require identical(@routine, routine)
  claim if succeeds and result is some(checkpoint) { @has_just_passed(checkpoint) }

  loop {
    var next = @address + 1
    match routine.code[@address] {
      :assign(slot, expression) => @frame[slot] = expression.evaluate(@frame)
      :input(slot, channel) =>
        @frame[slot] = try readings.next(routine.channels.key_at(channel), routine.types[slot])
      :output(channel, operand) => {
        value = Value { of: operand.type_in(routine.types), bits: operand.bits_in(@frame) }
        write(routine.channels.key_at(channel), value)
      }
      :checkpoint(id) => {
        @address = next
        return routine.checkpoints.key_at(id)
      }
      :jump(target) => next = target
      :branch(condition, target) => if @frame[condition] != 0 { next = target }
      :keep(_) | :label => {}
      :stop => return none
    }

    @address = next
  }
}

// If the update has a conversion for the checkpoint that was just passed, this converts the frame,
// moves to the same checkpoint of the new routine, and returns the number of steps that it took.
pub fn Machine.switch(edit self, checkpoint: Str, pending: Update, incoming: Routine) -> Size? {
  // An update is applied only between the two versions that it names.
  proved require identical(pending.outgoing.routine, @routine)
    and identical(pending.incoming.routine, incoming)
  proved require @has_just_passed(checkpoint)
  claim (result is none) == not pending.conversions.has(checkpoint)
  claim if result is none { identical(self, old self) }

  // It runs just the update's steps, and goes on from the same checkpoint of the new code.
  claim if pending.conversions.get(checkpoint) is some(steps) {
    identical(@routine, incoming)
      and @has_just_passed(checkpoint)
      and every slot in 0..incoming.types.size {
        @frame[slot] == conversion.slot_after(steps, old @frame, slot)
      }
  }

  // It can't stop halfway, and leave a frame that belongs to neither version.
  claim never panics

  steps = try pending.conversions.get(checkpoint)
  @frame.grow_to(pending.slots, 0)
  proof conversion.spare_slots_change_nothing(steps, old @frame, @frame)
  conversion.apply(steps, edit @frame)
  @frame.truncate(incoming.types.size)
  @address = incoming.checkpoints[checkpoint] + 1
  @routine = proof_only(incoming)
  steps.size
}

// Runs to the end, and prints a line for each value that the routine writes.
pub fn Machine.finish<E>(
  edit self,
  routine: Routine,
  edit readings: Readings,
  print: fn(Str) fails E,
) {
  proved require identical(@routine, routine)

  loop {
    _ = @advance(routine, edit readings, (to, value) => print(output_line(to, value))) else break
  }

  if @ending(routine) is some(note) { print(note) }
}

// Says why a routine has ended, unless it came to a stop.
fn Machine.ending(self, routine: Routine) -> Text? {
  :input(_, channel) = routine.code[@address] else return none
  "; line {routine.lines[@address]}: no more readings of {routine.channels.key_at(channel)}\n"
}

// Runs the old version past `delay` checkpoints, and switches at the next one that the update has.
// Returns false if it ends without switching.
pub fn rehearse<E>(
  outgoing: Version,
  incoming: Version,
  pending: Update,
  delay: Size,
  edit readings: Readings,
  print: fn(Str) fails E,
) -> Bool {
  proved require identical(pending.outgoing, outgoing) and identical(pending.incoming, incoming)

  var running = start(outgoing), passed = 0
  loop {
    checkpoint = running.advance(
      outgoing.routine,
      edit readings,
      (to, value) => print(output_line(to, value)),
    ) else break
    passed += 1
    if passed > delay and running.switch(checkpoint, pending, incoming.routine) is some(steps) {
      print("; switched at {checkpoint} in {Int(steps).with_noun("step")}\n")
      running.finish(incoming.routine, edit readings, line => print(line))
      return true
    }
  }

  if running.ending(outgoing.routine) is some(note) { print(note) }
  false
}

fn output_line(channel: Str, value: Value) -> Text { "{channel} {value.literal()}\n" }
