// Decides, for each checkpoint, whether a routine can switch versions there, and checks how.
import ./advice { Advice }
import ./bytecode { Routine, Slot }
import ./changes
import ./conversion { Conversion, Proposal }
import ./counterparts { Counterparts }
import ./crossings { Crossings }
import ./liveness { is_live }
import ./moves { Writes }
import ./numbering { Numbering }
import ./packing
import ./points { Point }
import ./recipe { Layout, Recipe }
import ./schedule
import ./startup { Startups }
import ./supplies { Gap, Search, Supplier, Supply }
import ./terms { Name, Terms }
import ./version { Version }

pub data Verdict { checkpoint: Text, outcome: Outcome }

pub type Outcome =
  | approved(Conversion, List<Supply>, not_written: List<Text>)
  | ruled_out
  | lacking(List<Gap>)
  | out_of_step(List<Slot>)
  | loop_restarted
  | write_moved(channel: Text)
  | way_changed
  | writes_changed(channel: Text)
  | loop_cut_short
  | no_room(slots: Size)
  | absent_from(Side)
  | unreachable_in(Side)

pub type Side = outgoing | incoming

type Planner {
  outgoing: read Routine,
  incoming: read Routine,
  advice: read Advice,
  slots: Size,
  table: Terms,
  old_values: read Numbering,
  new_values: read Numbering,
  loops: read Counterparts,
  supplier: Supplier,
  crossings: Crossings,
  writes: Writes,
  startups: Startups,
}

// Every variable that the new code may read before setting it has a source of its own type, and
// gets that source's value. The sources use only the old variables that are live in the same sense.
pub spec fn is_safe(
  made: Conversion,
  checkpoint: Str,
  outgoing: Routine,
  incoming: Routine,
) -> Bool {
  old_address = outgoing.checkpoints.get(checkpoint) else return false
  new_address = incoming.checkpoints.get(checkpoint) else return false
  (every slot, of in incoming.types {
    if is_live(incoming.code, new_address, slot) { made.supplies(slot, of) }
  })
    and every slot, of in made.available {
      outgoing.types.get(slot) == of and is_live(outgoing.code, old_address, slot)
    }
}

// The size of a frame that can grow as far as any conversion needs.
pub const unlimited: Size = Size.largest()

// Returns the verdicts on the old version's checkpoints, and then on any that only the new one has.
// The frame's `slots` have to be enough for each version's variables.
pub fn plan(
  outgoing: Version,
  incoming: Version,
  advised: Advice = Advice(),
  slots: Size = unlimited,
) -> List<Verdict> {
  // A checkpoint is approved only if every value that the new code needs has a source of the right
  // type, and its conversion overwrites no old value before its last use.
  claim every verdict in result {
    if verdict.outcome is :approved(made, _, _) {
      is_safe(made, verdict.checkpoint, outgoing.routine, incoming.routine)
    }
  }

  var table = Terms()
  (old_values, new_values) = numbering.number_both(outgoing, incoming, edit table)
  loops = counterparts.find(outgoing, old_values.outline.nest, incoming, new_values.outline.nest)
  var changed = changes.find(old_values, new_values, loops, table)
  var planner = Planner {
    outgoing: outgoing.routine,
    incoming: incoming.routine,
    advice: advised,
    slots,
    startups: startup.find(old_values, new_values, edit changed, table),
    supplier: Supplier(advised, outgoing, old_values, incoming, new_values, changed, edit table),
    crossings: crossings.find(advised, outgoing, old_values, incoming, new_values, edit table),
    writes: moves.of_writes(old_values, new_values),
    table,
    old_values,
    new_values,
    loops,
  }

  var names = Set.of(outgoing.routine.checkpoints.keys())
  names.extend(incoming.routine.checkpoints.keys())
  names.map(name => Verdict { checkpoint: name, outcome: planner.judge(name) })
}

spec fn Planner.knows_what_is_live(self) -> Bool {
  liveness.are_live_at_checkpoints(@old_values.live_slots, @outgoing)
    and liveness.are_live_at_checkpoints(@new_values.live_slots, @incoming)
}

// This has every reason to refuse a checkpoint, in the order that NOTES.md gives them.
fn Planner.judge(edit self, checkpoint: Str) -> Outcome {
  proved require @knows_what_is_live()
  claim @knows_what_is_live()
  claim if result is :approved(made, _, _) { is_safe(made, checkpoint, @outgoing, @incoming) }

  if @advice.skips(checkpoint) { return :ruled_out }
  old_at = @outgoing.checkpoints.position(checkpoint) else return :absent_from(:outgoing)
  new_at = @incoming.checkpoints.position(checkpoint) else return :absent_from(:incoming)
  kept = @old_values.snapshots[old_at] else return :unreachable_in(:outgoing)
  needed = @new_values.snapshots[new_at] else return :unreachable_in(:incoming)
  point = Point(@table.name(checkpoint), kept, needed, @old_values, @new_values, @loops)

  given = @supplier.enter(point, checkpoint, new_at, edit @table)
  moved = @crossings.by_count(point, @supplier.frame, given)
  if not moved.is_empty() { return :out_of_step(moved) }
  found = @supplier.search(point, given, edit @table)
  if not found.gaps.is_empty() { return :lacking(take found.gaps) }
  traded = @crossings.by_kind(point, @supplier.frame, given)
  if not traded.is_empty() { return :out_of_step(traded) }
  if point.restarts_its_loop { return :loop_restarted }
  if @writes.moved(point) is some(channel) { return :write_moved(@table.text(channel)) }
  if @startups.is_way_changed(point) { return :way_changed }
  (unaccepted, not_written) = @changed_channels(point, checkpoint)
  if unaccepted is some(channel) { return :writes_changed(@table.text(channel)) }
  if point.cuts_its_loop_short() { return :loop_cut_short }

  made = @supplier.recipe(found, @table)
  checked = @convert(made, found, checkpoint) else return :no_room(@slots)
  :approved(checked, found.supplies(given, made), not_written)
}

// Of the channels that the startups write differently, returns one that the advice doesn't accept,
// or else all of them.
fn Planner.changed_channels(self, point: Point, checkpoint: Str) -> (Name?, List<Text>) {
  var accepted = List<Text>()
  unaccepted = @startups.changed_channel(point, channel => {
    is_accepted = @advice.accepts(checkpoint, @table.text(channel))
    if is_accepted { accepted.push(@table.text(channel)) }
    not is_accepted
  })

  (unaccepted, accepted.sorted().sorted_by(channel => channel.lower_ascii()))
}

// Keeps the usual steps wherever they fit the frame. Returns none if no steps are found that do.
fn Planner.convert(edit self, made: Recipe, found: Search, checkpoint: Str) -> Conversion? {
  proved require @knows_what_is_live()
  claim @knows_what_is_live()
  claim if result is some(checked) { is_safe(checked, checkpoint, @outgoing, @incoming) }

  usual = schedule.schedule(made)
  if usual.stays_within(@slots) { return @certify(usual, made, checkpoint) }

  var lean = @supplier.lean_recipe(found, @table)
  in_place = made.goals.filter(goal => goal.source == :original(goal.slot)).map(goal => goal.slot)
  packed = try packing.pack(lean, @slots, Set.of(in_place))

  // A slot that wasn't borrowed after all is still its own source.
  written = Set.of(packed.steps.map(step => step.slot))
  for at, goal in made.goals {
    if not written.has(goal.slot) { lean.goals[at] = goal }
  }

  @certify(packed, lean, checkpoint)
}

// Checks the conversion against what `liveness` found, so that it takes nothing else on trust.
fn Planner.certify(self, take proposal: Proposal, made: Recipe, checkpoint: Str) -> Conversion {
  proved require @knows_what_is_live()
  claim is_safe(result, checkpoint, @outgoing, @incoming)

  needed = layout(@new_values.live_slots, @incoming, checkpoint) else panic("it can be reached")
  available = layout(@old_values.live_slots, @outgoing, checkpoint) else panic("it can be reached")
  conversion.certify(proposal, made, needed, available)
    else panic("the conversion at {checkpoint} failed its check")
}

// Returns the variables that are live at a checkpoint, with their types.
fn layout(live_slots: [List<Slot>?], routine: Routine, checkpoint: Str) -> Layout? {
  proved require liveness.are_live_at_checkpoints(live_slots, routine)
  claim if result is some(found) {
    routine.checkpoints.get(checkpoint) is some(address)
      and (every slot, of in found {
        routine.types.get(slot) == of and is_live(routine.code, address, slot)
      })
      and every slot, of in routine.types {
        if is_live(routine.code, address, slot) {
          any other, given in found { other == slot and given == of }
        }
      }
  }

  at = try routine.checkpoints.position(checkpoint)
  slots = try live_slots[at]
  prove routine.checkpoints.get(checkpoint) is some(address)
    and liveness.are_live(slots, routine, address)
  Map.of(slots, slot => (slot, routine.types[slot]))
}
