// Decides, for each checkpoint, whether a routine can switch versions there, and how.
import ./bytecode { Routine, Slot }
import ./conversion { Conversion }
import ./history
import ./liveness { is_live }
import ./marks { Marks }
import ./numbering { Held, Numbering, Origin }
import ./ops { Type }
import ./recipe { Layout, Recipe, Source }
import ./schedule
import ./sources { Finder, Need }
import ./terms { Form, TermId, Terms }
import ./version { Version }

pub data Verdict { checkpoint: Text, outcome: Outcome }

pub type Outcome =
  | approved(Conversion, List<Supply>)
  | lacking(List<Gap>)
  | out_of_step(List<Slot>)
  | absent_from(Side)
  | unreachable_in(Side)

pub type Side = outgoing | incoming

// How a variable of the new version gets its value.
pub data Supply { slot: Slot, means: Means }
pub type Means = carried | copied | recalculated

// A variable of the new version that has no source. `obstacle` is why its namesake won't do, and
// `lost` is something that recalculating it would take, which comes from `origin`.
pub data Gap { slot: Slot, obstacle: Obstacle, lost: Lost, origin: Origin }
pub type Obstacle = no_namesake | other_type(Type) | not_live | differs
pub type Lost = reading | earlier_pass | choice

type Planner {
  outgoing: read Routine,
  incoming: read Routine,
  table: Terms,
  old_values: Numbering,
  new_values: Numbering,
  namesakes: List<Slot?>,               // the old slot with the name of each new one
  old_held: Marks<Held> = marks.new(),  // by old slot, at the checkpoint in hand
  finder: Finder = Finder(),
}

// Every variable that the new code may read before setting it has a source of its own type, and
// gets that source's value. The sources use only the old variables that are live in the same sense.
pub spec fn is_safe(
  made: Conversion,
  checkpoint: Str,
  outgoing: Routine,
  incoming: Routine,
) -> Bool {
  old_address = outgoing.checkpoints.get(checkpoint) else return false
  new_address = incoming.checkpoints.get(checkpoint) else return false
  (every slot, of in incoming.types {
    if is_live(incoming.code, new_address, slot) { made.supplies(slot, of) }
  })
    and every slot, of in made.available {
      outgoing.types.get(slot) == of and is_live(outgoing.code, old_address, slot)
    }
}

// Returns the verdicts on the old version's checkpoints, and then on any that only the new one has.
pub fn plan(outgoing: Version, incoming: Version) -> List<Verdict> {
  // A checkpoint is approved only if every value that the new code needs has a source of the right
  // type, and its conversion overwrites no old value before its last use.
  claim every verdict in result {
    if verdict.outcome is :approved(made, _) {
      is_safe(made, verdict.checkpoint, outgoing.routine, incoming.routine)
    }
  }

  var table = Terms()
  old_values = numbering.number(outgoing, edit table)
  new_values = numbering.number(incoming, edit table)
  var planner = Planner {
    outgoing: outgoing.routine,
    incoming: incoming.routine,
    table,
    old_values,
    new_values,
    namesakes: incoming.routine.variables.map(name => outgoing.routine.slot(name)),
  }

  var names = Set.of(outgoing.routine.checkpoints.keys())
  names.extend(incoming.routine.checkpoints.keys())
  names.map(name => Verdict { checkpoint: name, outcome: planner.judge(name) })
}

spec fn Planner.knows_what_is_live(self) -> Bool {
  liveness.are_live_at_checkpoints(@old_values.live_slots, @outgoing)
    and liveness.are_live_at_checkpoints(@new_values.live_slots, @incoming)
}

fn Planner.judge(edit self, checkpoint: Str) -> Outcome {
  proved require @knows_what_is_live()
  claim @knows_what_is_live()
  claim if result is :approved(made, _) { is_safe(made, checkpoint, @outgoing, @incoming) }

  old_at = @outgoing.checkpoints.position(checkpoint) else return :absent_from(:outgoing)
  new_at = @incoming.checkpoints.position(checkpoint) else return :absent_from(:incoming)
  available = @old_values.snapshots[old_at].take() else return :unreachable_in(:outgoing)
  needed = @new_values.snapshots[new_at].take() else return :unreachable_in(:incoming)

  @old_held.clear()
  for held in available { @old_held.put(held.slot, held) }
  needs = needed.map(held => @need(held))
  moved = needed.filter_map(held => if @is_out_of_step(held) { held.slot } else { none })
  if not moved.is_empty() { return :out_of_step(moved) }

  var wanted = List<Held>(), gaps = List<Gap>()
  for at, finding in @finder.find(needs, available, edit @table) {
    wanted.push(Held { ..needed[at], term: finding.term })
    if finding.lost is some(lost) { gaps.push(@gap(needs[at], lost)) }
  }

  if not gaps.is_empty() { return :lacking(gaps) }

  made = @finder.recipe(wanted, @table)
  checked = @certify(made, checkpoint)
  supplies =
    List.filled_by(needs.size, at => @supply(needs[at], wanted[at].term, made.goals[at].source))
  :approved(checked else panic("the conversion at {checkpoint} failed its check"), supplies)
}

// Checks the conversion against what `liveness` found, so that it takes nothing else on trust.
fn Planner.certify(self, made: Recipe, checkpoint: Str) -> Conversion? {
  proved require @knows_what_is_live()
  claim if result is some(checked) { is_safe(checked, checkpoint, @outgoing, @incoming) }

  needed = try layout(@new_values.live_slots, @incoming, checkpoint)
  available = try layout(@old_values.live_slots, @outgoing, checkpoint)
  conversion.certify(schedule.schedule(made), made, needed, available)
}

// Returns the variables that are live at a checkpoint, with their types.
fn layout(live_slots: [List<Slot>?], routine: Routine, checkpoint: Str) -> Layout? {
  proved require liveness.are_live_at_checkpoints(live_slots, routine)
  claim if result is some(found) {
    routine.checkpoints.get(checkpoint) is some(address)
      and (every slot, of in found {
        routine.types.get(slot) == of and is_live(routine.code, address, slot)
      })
      and every slot, of in routine.types {
        if is_live(routine.code, address, slot) {
          any other, given in found { other == slot and given == of }
        }
      }
  }

  at = try routine.checkpoints.position(checkpoint)
  slots = try live_slots[at]
  prove routine.checkpoints.get(checkpoint) is some(address)
    and liveness.are_live(slots, routine, address)
  Map.of(slots, slot => (slot, routine.types[slot]))
}

fn Planner.namesake(self, held: Held) -> Held? { @old_held.get(try @namesakes[held.slot]) }

fn Planner.need(self, held: Held) -> Need {
  namesake = @namesake(held)
  is_carried = namesake is some(old_held) and @is_carried(old_held, held)
  Need { slot: held.slot, term: held.term, is_carried, namesake }
}

// A running value can't be worked out again, so it goes by its name and type.
fn Planner.is_carried(self, namesake: Held, held: Held) -> Bool {
  held.standing.history.is_running
    and @table.at(held.term).of == @table.at(namesake.term).of
    and history.may_carry(namesake.standing, held.standing)
}

// Returns true if one version updates a running value more often before the checkpoint, and less
// often after it. An update has then moved across, and a switch might repeat it or skip it.
fn Planner.is_out_of_step(self, held: Held) -> Bool {
  namesake = @namesake(held) else return false
  (was, now) = (namesake.standing, held.standing)
  @is_carried(namesake, held) and (history.is_ahead(was, now) or history.is_ahead(now, was))
}

fn Planner.supply(self, need: Need, found: TermId, source: Source) -> Supply {
  means: Means = if need.is_carried {
    :carried
  } else if need.namesake?.term == found or source is :original(_) {
    :copied
  } else {
    :recalculated
  }

  Supply { slot: need.slot, means }
}

fn Planner.gap(self, need: Need, lost: TermId) -> Gap {
  obstacle: Obstacle = match @namesakes[need.slot] {
    none => :no_namesake
    some(slot) if @outgoing.types[slot] != @incoming.types[need.slot] =>
      :other_type(@outgoing.types[slot])
    some(_) => if need.namesake is none { :not_live } else { :differs }
  }

  Gap {
    slot: need.slot,
    obstacle,
    lost: kind_of(@table.at(lost).form),
    origin: @new_values.origins[lost],
  }
}

fn kind_of(form: Form) -> Lost {
  match form {
    :reading(_, _) => :reading
    :earlier_pass(_, _) => :earlier_pass
    :choice(_, _) => :choice
    :constant(_) | :apply(_, _, _) | :pair(_, _) =>
      panic("only a value with no formula can be lost")
  }
}
