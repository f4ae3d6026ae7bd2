// Decides, for each checkpoint, whether a routine can switch versions there, and how.
import ./advice { Advice }
import ./bytecode { Routine, Slot }
import ./changes { Changes }
import ./constants { Constants }
import ./conversion { Conversion, Proposal }
import ./counterparts { Counterparts }
import ./crossings { Crossings }
import ./frames { Obstacle, OldFrame }
import ./gifts { Gifts, Giver, Unadvised }
import ./liveness { is_live }
import ./moves { Writes }
import ./numbering { Held, Numbering, Origin }
import ./offers { Offer }
import ./packing
import ./points { Point }
import ./prints { Print }
import ./recipe { Layout, Recipe, Source }
import ./schedule
import ./sources { SourceFinder, Need, Wanted }
import ./startup { Startups }
import ./terms { Form, Name, TermId, Terms }
import ./version { Version }

pub data Verdict { checkpoint: Text, outcome: Outcome }

pub type Outcome =
  | approved(Conversion, List<Supply>, not_written: List<Text>)
  | ruled_out
  | lacking(List<Gap>)
  | out_of_step(List<Slot>)
  | loop_restarted
  | write_moved(channel: Text)
  | way_changed
  | writes_changed(channel: Text)
  | loop_cut_short
  | no_room(slots: Size)
  | absent_from(Side)
  | unreachable_in(Side)

pub type Side = outgoing | incoming

// How a variable of the new version gets its value.
pub data Supply { slot: Slot, means: Means }
pub type Means = carried | copied | recalculated | given

// A variable of the new version that has no source.
pub data Gap { slot: Slot, cause: Cause }

pub type Cause =
  // Why its namesake won't do, something that recalculating it would take, and where that comes
  // from.
  | not_found(Obstacle, Lost, Origin)
  | not_given(Slot)  // Its given value uses this old variable, which isn't live.

pub type Lost = reading | earlier_pass | choice

// The work behind each old variable at a checkpoint, and a variable for each that's a running value
// or a copy of one.
data Results { works: Map<Slot, Print> = Map(), holders: Map<Print, Slot> = Map() }

type Planner {
  outgoing: read Routine,
  incoming: read Routine,
  advice: read Advice,
  slots: Size,
  table: Terms,
  old_values: read Numbering,
  new_values: read Numbering,
  loops: read Counterparts,
  changes: Changes,
  constants: Constants,  // of the old version
  startups: Startups,
  crossings: Crossings,
  writes: Writes,
  frame: OldFrame,
  giver: Giver?,  // if the advice gives any values
  finder: SourceFinder,
}

// Every variable that the new code may read before setting it has a source of its own type, and
// gets that source's value. The sources use only the old variables that are live in the same sense.
pub spec fn is_safe(
  made: Conversion,
  checkpoint: Str,
  outgoing: Routine,
  incoming: Routine,
) -> Bool {
  old_address = outgoing.checkpoints.get(checkpoint) else return false
  new_address = incoming.checkpoints.get(checkpoint) else return false
  (every slot, of in incoming.types {
    if is_live(incoming.code, new_address, slot) { made.supplies(slot, of) }
  })
    and every slot, of in made.available {
      outgoing.types.get(slot) == of and is_live(outgoing.code, old_address, slot)
    }
}

// The size of a frame that can grow as far as any conversion needs.
pub const unlimited: Size = Size.largest()

// Returns the verdicts on the old version's checkpoints, and then on any that only the new one has.
// The frame's `slots` have to be enough for each version's variables.
pub fn plan(
  outgoing: Version,
  incoming: Version,
  advised: Advice = Advice(),
  slots: Size = unlimited,
) -> List<Verdict> {
  // A checkpoint is approved only if every value that the new code needs has a source of the right
  // type, and its conversion overwrites no old value before its last use.
  claim every verdict in result {
    if verdict.outcome is :approved(made, _, _) {
      is_safe(made, verdict.checkpoint, outgoing.routine, incoming.routine)
    }
  }

  var table = Terms()
  (old_values, new_values) = numbering.number_both(outgoing, incoming, edit table)
  giver: Giver? = if advised.has_values { Giver(incoming, new_values, edit table) } else { none }
  crossed = crossings.find(advised, outgoing, old_values, incoming, new_values, edit table)
  loops = counterparts.find(outgoing, old_values.outline.nest, incoming, new_values.outline.nest)
  var changed = changes.find(old_values, new_values, loops, table)
  var planner = Planner {
    outgoing: outgoing.routine,
    incoming: incoming.routine,
    advice: advised,
    slots,
    startups: startup.find(old_values, new_values, edit changed, table),
    finder: if advised.has_values { SourceFinder(changed.term_expiries) } else { SourceFinder([]) },
    changes: changed,
    constants: constants.find(outgoing, old_values.outline),
    crossings: crossed,
    writes: moves.of_writes(old_values, new_values),
    giver,
    table,
    old_values,
    new_values,
    loops,
    frame: OldFrame(outgoing.routine, incoming.routine),
  }

  var names = Set.of(outgoing.routine.checkpoints.keys())
  names.extend(incoming.routine.checkpoints.keys())
  names.map(name => Verdict { checkpoint: name, outcome: planner.judge(name) })
}

spec fn Planner.knows_what_is_live(self) -> Bool {
  liveness.are_live_at_checkpoints(@old_values.live_slots, @outgoing)
    and liveness.are_live_at_checkpoints(@new_values.live_slots, @incoming)
}

// This has every reason to refuse a checkpoint, in the order that NOTES.md gives them.
fn Planner.judge(edit self, checkpoint: Str) -> Outcome {
  proved require @knows_what_is_live()
  claim @knows_what_is_live()
  claim if result is :approved(made, _, _) { is_safe(made, checkpoint, @outgoing, @incoming) }

  if @advice.skips(checkpoint) { return :ruled_out }
  old_at = @outgoing.checkpoints.position(checkpoint) else return :absent_from(:outgoing)
  new_at = @incoming.checkpoints.position(checkpoint) else return :absent_from(:incoming)
  kept = @old_values.snapshots[old_at] else return :unreachable_in(:outgoing)
  needed = @new_values.snapshots[new_at] else return :unreachable_in(:incoming)
  point = Point(@table.name(checkpoint), kept, needed, @old_values, @new_values, @loops)

  available = kept.map(held => Held { ..held, term: @term_at(point, held) })
  @frame.fill(available)
  given = @gifts(checkpoint, new_at, point, needed, kept, available)
  moved = @crossings.by_count(point, @frame, given)
  if not moved.is_empty() { return :out_of_step(moved) }

  needs = @needs(point, needed, kept)
  var wanted = List<Wanted>(), gaps = List<Gap>()
  for at, unadvised in @finder.find(needs, available, edit @table) {
    slot = needed[at].slot
    finding = if given.terms.get(slot) is some(term) {
      @finder.resolve(term, edit @table)
    } else {
      unadvised
    }

    from = @own_source(needs[at], given, finding.term)
    wanted.push(Wanted { slot, term: finding.term, from })
    if given.taken.get(slot)?.value is some(:not_kept(old_slot)) {
      gaps.push(Gap { slot, cause: :not_given(old_slot) })
    } else if finding.lost is some(lost) {
      gaps.push(@gap(needs[at], lost))
    }
  }

  if not gaps.is_empty() { return :lacking(gaps) }
  traded = @crossings.by_kind(point, @frame, given)
  if not traded.is_empty() { return :out_of_step(traded) }
  if point.restarts_its_loop { return :loop_restarted }
  if @writes.moved(point) is some(channel) { return :write_moved(@table.text(channel)) }
  if @startups.is_way_changed(point) { return :way_changed }
  (unaccepted, not_written) = @changed_channels(point, checkpoint)
  if unaccepted is some(channel) { return :writes_changed(@table.text(channel)) }
  if point.cuts_its_loop_short() { return :loop_cut_short }

  made = @finder.recipe(wanted, @table)
  checked = @convert(made, wanted, checkpoint) else return :no_room(@slots)
  supplies = List.filled_by(
    needs.size,
    at => @supply(needs[at], given, wanted[at].term, made.goals[at].source),
  )
  :approved(checked, supplies, not_written)
}

fn Planner.gifts(
  edit self,
  checkpoint: Str,
  nth: Size,
  point: Point,
  needed: [Held],
  kept: [Held],
  available: [Held],
) -> Gifts {
  offered = offers.find(@advice, checkpoint, needed, available, edit @table)
  if offered.is_empty() { return Gifts {} }
  needs = @needs(point, needed, kept)
  @finder.move_to(point.position_for_results())
  findings = @finder.find(needs, available, edit @table)
  var same_work = Set<Slot>()
  for held in needed {
    if @is_same_work(point, held, offered.get(held.slot) else continue, kept) {
      same_work.add(held.slot)
    }
  }

  here = Unadvised { nth, position: point.position, needed, needs, findings, same_work }
  edit giver = @giver else panic("the advice has values")
  giver.give(offered, here, edit @finder, edit @table)
}

// Returns true if the offer is just an old variable, which came from the work that the new one
// does.
fn Planner.is_same_work(edit self, point: Point, held: Held, offer: Offer, kept: [Held]) -> Bool {
  :just(slot) = offer.used else return false
  old_held = numbering.held_in(kept, slot) else panic("only a live one counts as used")
  if offer.value != :term(@term_at(point, old_held)) or point.is_unfinished(old_held) {
    return false
  }

  @changes.new_work(held.term, point.position, @table) == @changes.old_work(old_held.term, @table)
}

// Of the channels that the startups write differently, returns one that the advice doesn't accept,
// or else all of them.
fn Planner.changed_channels(self, point: Point, checkpoint: Str) -> (Name?, List<Text>) {
  var accepted = List<Text>()
  unaccepted = @startups.changed_channel(point, channel => {
    is_accepted = @advice.accepts(checkpoint, @table.text(channel))
    if is_accepted { accepted.push(@table.text(channel)) }
    not is_accepted
  })

  (unaccepted, accepted.sorted().sorted_by(channel => channel.lower_ascii()))
}

// Keeps the usual steps wherever they fit the frame. Returns none if no steps are found that do.
fn Planner.convert(edit self, made: Recipe, wanted: [Wanted], checkpoint: Str) -> Conversion? {
  proved require @knows_what_is_live()
  claim @knows_what_is_live()
  claim if result is some(checked) { is_safe(checked, checkpoint, @outgoing, @incoming) }

  usual = schedule.schedule(made)
  if usual.stays_within(@slots) { return @certify(usual, made, checkpoint) }

  var lean = @finder.lean_recipe(wanted, @table)
  in_place = made.goals.filter(goal => goal.source == :original(goal.slot)).map(goal => goal.slot)
  packed = try packing.pack(lean, @slots, Set.of(in_place))

  // A slot that wasn't borrowed after all is still its own source.
  written = Set.of(packed.steps.map(step => step.slot))
  for at, goal in made.goals {
    if not written.has(goal.slot) { lean.goals[at] = goal }
  }

  @certify(packed, lean, checkpoint)
}

// Checks the conversion against what `liveness` found, so that it takes nothing else on trust.
fn Planner.certify(self, take proposal: Proposal, made: Recipe, checkpoint: Str) -> Conversion {
  proved require @knows_what_is_live()
  claim is_safe(result, checkpoint, @outgoing, @incoming)

  needed = layout(@new_values.live_slots, @incoming, checkpoint) else panic("it can be reached")
  available = layout(@old_values.live_slots, @outgoing, checkpoint) else panic("it can be reached")
  conversion.certify(proposal, made, needed, available)
    else panic("the conversion at {checkpoint} failed its check")
}

// Returns the variables that are live at a checkpoint, with their types.
fn layout(live_slots: [List<Slot>?], routine: Routine, checkpoint: Str) -> Layout? {
  proved require liveness.are_live_at_checkpoints(live_slots, routine)
  claim if result is some(found) {
    routine.checkpoints.get(checkpoint) is some(address)
      and (every slot, of in found {
        routine.types.get(slot) == of and is_live(routine.code, address, slot)
      })
      and every slot, of in routine.types {
        if is_live(routine.code, address, slot) {
          any other, given in found { other == slot and given == of }
        }
      }
  }

  at = try routine.checkpoints.position(checkpoint)
  slots = try live_slots[at]
  prove routine.checkpoints.get(checkpoint) is some(address)
    and liveness.are_live(slots, routine, address)
  Map.of(slots, slot => (slot, routine.types[slot]))
}

// Keeps an old value from being taken for a new one with the same term, unless they share their
// work.
fn Planner.term_at(edit self, point: Point, old_held: Held) -> TermId {
  term = old_held.term
  if @table.at(term).form is :constant(_) { return term }
  is_outdated = point.is_unfinished(old_held) or @changes.is_outdated(term, point.position)
  if is_outdated { @table.outdated(term) } else { term }
}

fn Planner.needs(edit self, point: Point, needed: [Held], kept: [Held]) -> List<Need> {
  has_results = needed.any(held => is_result(point, held))
  results = if has_results { @results(point, kept) } else { Results {} }
  needed.map(held => @need(point, held, results))
}

// A running value goes by its name if a loop around the checkpoint hands it from pass to pass. One
// that a finished loop has left goes by its work.
fn Planner.need(edit self, point: Point, held: Held, results: Results) -> Need {
  by_name = @frame.carrier(held)?.slot
  source: Slot? = if not is_result(point, held) {
    by_name
  } else if @changes.new_work(held.term, point.position, @table) is some(work) {
    results.holder(work, preferred: by_name)
  } else {
    none
  }

  Need {
    slot: held.slot,
    term: held.term,
    stand_in: if source is some(slot) { @frame.get(slot)?.term } else { none },
    is_carried: source is not none and source == by_name,
    namesake: @frame.namesake(held.slot),
  }
}

fn is_result(point: Point, held: Held) -> Bool {
  held.standing.history.has_finished(point.position)
}

fn Planner.results(edit self, point: Point, kept: [Held]) -> Results {
  var found = Results {}
  for held in kept {
    if point.is_unfinished(held) { continue }
    work = @changes.old_work(held.term, @table)
    found.works[held.slot] = work
    if @table.at(held.term).owner is not none { found.holders[work] = held.slot }
  }

  found
}

// Returns an old variable that has come from this work, and the preferred one if that has.
fn Results.holder(self, work: Print, preferred: Slot?) -> Slot? {
  if preferred is some(slot) and @works.get(slot) == work { slot } else { @holders.get(work) }
}

// Returns the old variable that a new one is given from, or else its namesake, if that holds the
// value which was found for it. A constant that's certain may as well be written afresh.
fn Planner.own_source(edit self, need: Need, given: Gifts, found: TermId) -> Slot? {
  own = try match given.taken.get(need.slot)?.used {
    none => need.namesake
    some(:just(slot)) => @frame.get(slot)
    some(_) => none
  }

  if @constants.is_certain(own) { return none }
  if own.term == found or @are_held_alike(own.term, found) { own.slot } else { none }
}

// Choices that look alike are told apart only by their order, so one may be found for the other.
fn Planner.are_held_alike(edit self, first: TermId, second: TermId) -> Bool {
  [first, second].all(term => @finder.is_held(term) and @table.at(term).form is not :outdated(_))
    and @changes.old_work(first, @table) == @changes.old_work(second, @table)
}

fn Planner.supply(self, need: Need, given: Gifts, found: TermId, source: Source) -> Supply {
  means: Means = if given.taken.has(need.slot) {
    :given
  } else if need.is_carried and not given.terms.has(need.slot) {
    :carried
  } else if need.namesake?.term == found or source is :original(_) {
    :copied
  } else {
    :recalculated
  }

  Supply { slot: need.slot, means }
}

fn Planner.gap(self, need: Need, lost: TermId) -> Gap {
  obstacle = @frame.obstacle(need.slot)
  Gap {
    slot: need.slot,
    cause: :not_found(obstacle, kind_of(@table.at(lost).form), @new_values.origins[lost]),
  }
}

fn kind_of(form: Form) -> Lost {
  match form {
    :reading(_, _) => :reading
    :earlier_pass(_, _) => :earlier_pass
    :choice(_, _) => :choice
    :constant(_)
      | :apply(_, _, _)
      | :pair(_, _)
      | :outdated(_)
      | :given(_)
      | :doubted(_)
      | :assigned(_, _) => panic("only a value with no formula can be lost")
  }
}
