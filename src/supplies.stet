// Finds how each variable that the new code needs at a checkpoint gets its value, or why it can't.
import ./advice { Advice }
import ./bytecode { Slot }
import ./changes { Changes }
import ./constants { Constants }
import ./frames { Obstacle, OldFrame }
import ./gifts { Gifts, Giver, Unadvised }
import ./numbering { Held, Numbering, Origin }
import ./offers { Offer }
import ./points { Point }
import ./prints { Print }
import ./recipe { Recipe }
import ./sources { Need, SourceFinder, Wanted }
import ./terms { Form, TermId, Terms }
import ./version { Version }

// How a variable of the new version gets its value.
pub data Supply { slot: Slot, means: Means }
pub type Means = carried | copied | recalculated | given

// A variable of the new version that has no source.
pub data Gap { slot: Slot, cause: Cause }

pub type Cause =
  // Why its namesake won't do, something that recalculating it would take, and where that comes
  // from.
  | not_found(Obstacle, Lost, Origin)
  | not_given(Slot)  // Its given value uses this old variable, which isn't live.

pub type Lost = reading | earlier_pass | choice

// `needs` and `wanted` have an item for each needed variable, in order.
pub type Search { needs: List<Need>, wanted: List<Wanted>, pub gaps: List<Gap> }

// The work behind each old variable at a checkpoint, and a variable for each that's a running value
// or a copy of one.
data Results { works: Map<Slot, Print> = Map(), holders: Map<Print, Slot> = Map() }

pub type Supplier {
  advice: read Advice,
  origins: read Map<TermId, Origin>,  // of the new version's values
  constants: Constants,               // of the old version
  changes: Changes,
  giver: Giver?,  // if the advice gives any values
  finder: SourceFinder,
  pub readonly frame: OldFrame,
}

pub fn Supplier.new(
  advised: Advice,
  outgoing: Version,
  was: Numbering,
  incoming: Version,
  now: Numbering,
  take changed: Changes,
  edit table: Terms,
) -> Supplier {
  from advised, outgoing, incoming, now, changed

  Supplier {
    advice: advised,
    origins: now.origins,
    constants: constants.find(outgoing, was.outline),
    giver: if advised.has_values { Giver(incoming, now, edit table) } else { none },
    finder: if advised.has_values { SourceFinder(changed.term_expiries) } else { SourceFinder([]) },
    changes: changed,
    frame: OldFrame(outgoing.routine, incoming.routine),
  }
}

// Moves to a checkpoint, which is the new version's nth, and returns what the advice gives there.
// The other methods are about the last one that was entered.
pub fn Supplier.enter(
  edit self,
  point: Point,
  checkpoint: Str,
  nth: Size,
  edit table: Terms,
) -> Gifts {
  @frame.fill(point.kept.map(held => Held { ..held, term: @term_at(point, held, edit table) }))
  offered = offers.find(@advice, checkpoint, point.needed, @frame.live, edit table)
  if offered.is_empty() { return Gifts {} }
  needs = @needs(point, table)
  @finder.move_to(point.position_for_results())
  findings = @finder.find(needs, @frame.live, edit table)
  var same_work = Set<Slot>()
  for held in point.needed {
    if @is_same_work(point, held, offered.get(held.slot) else continue, edit table) {
      same_work.add(held.slot)
    }
  }

  here = Unadvised {
    nth,
    position: point.position,
    needed: point.needed,
    needs,
    findings,
    same_work,
  }

  edit giver = @giver else panic("the advice has values")
  giver.give(offered, here, edit @finder, edit table)
}

pub fn Supplier.search(edit self, point: Point, given: Gifts, edit table: Terms) -> Search {
  needs = @needs(point, table)
  var wanted = List<Wanted>(), gaps = List<Gap>()
  for at, unadvised in @finder.find(needs, @frame.live, edit table) {
    slot = needs[at].slot
    finding = if given.terms.get(slot) is some(term) {
      @finder.resolve(term, edit table)
    } else {
      unadvised
    }

    from = @own_source(needs[at], given, finding.term, table)
    wanted.push(Wanted { slot, term: finding.term, from })
    if given.taken.get(slot)?.value is some(:not_kept(old_slot)) {
      gaps.push(Gap { slot, cause: :not_given(old_slot) })
    } else if finding.lost is some(lost) {
      cause: Cause = :not_found(@frame.obstacle(slot), kind_of(table.at(lost).form), @origins[lost])
      gaps.push(Gap { slot, cause })
    }
  }

  Search { needs, wanted, gaps }
}

// These two are for a search that left no gaps.
pub fn Supplier.recipe(edit self, found: Search, table: Terms) -> Recipe {
  @finder.recipe(found.wanted, table)
}

pub fn Supplier.lean_recipe(edit self, found: Search, table: Terms) -> Recipe {
  @finder.lean_recipe(found.wanted, table)
}

pub fn Search.supplies(self, given: Gifts, made: Recipe) -> List<Supply> {
  List.filled_by(@needs.size, at => {
    need = @needs[at]
    means: Means = if given.taken.has(need.slot) {
      :given
    } else if need.is_carried and not given.terms.has(need.slot) {
      :carried
    } else if need.namesake?.term == @wanted[at].term or made.goals[at].source is :original(_) {
      :copied
    } else {
      :recalculated
    }

    Supply { slot: need.slot, means }
  })
}

// Returns true if the offer is just an old variable, which came from the work that the new one
// does.
fn Supplier.is_same_work(
  edit self,
  point: Point,
  held: Held,
  offer: Offer,
  edit table: Terms,
) -> Bool {
  :just(slot) = offer.used else return false
  old_held = numbering.held_in(point.kept, slot) else panic("only a live one counts as used")
  if offer.value != :term(@term_at(point, old_held, edit table)) or point.is_unfinished(old_held) {
    return false
  }

  @changes.new_work(held.term, point.position, table) == @changes.old_work(old_held.term, table)
}

// Keeps an old value from being taken for a new one with the same term, unless they share their
// work.
fn Supplier.term_at(self, point: Point, old_held: Held, edit table: Terms) -> TermId {
  term = old_held.term
  if table.at(term).form is :constant(_) { return term }
  is_outdated = point.is_unfinished(old_held) or @changes.is_outdated(term, point.position)
  if is_outdated { table.outdated(term) } else { term }
}

fn Supplier.needs(edit self, point: Point, table: Terms) -> List<Need> {
  has_results = point.needed.any(held => is_result(point, held))
  results = if has_results { @results(point, table) } else { Results {} }
  point.needed.map(held => @need(point, held, results, table))
}

// A running value goes by its name if a loop around the checkpoint hands it from pass to pass. One
// that a finished loop has left goes by its work.
fn Supplier.need(edit self, point: Point, held: Held, results: Results, table: Terms) -> Need {
  by_name = @frame.carrier(held)?.slot
  source: Slot? = if not is_result(point, held) {
    by_name
  } else if @changes.new_work(held.term, point.position, table) is some(work) {
    results.holder(work, preferred: by_name)
  } else {
    none
  }

  Need {
    slot: held.slot,
    term: held.term,
    stand_in: if source is some(slot) { @frame.get(slot)?.term } else { none },
    is_carried: source is not none and source == by_name,
    namesake: @frame.namesake(held.slot),
  }
}

fn is_result(point: Point, held: Held) -> Bool {
  held.standing.history.has_finished(point.position)
}

fn Supplier.results(edit self, point: Point, table: Terms) -> Results {
  var found = Results {}
  for held in point.kept {
    if point.is_unfinished(held) { continue }
    work = @changes.old_work(held.term, table)
    found.works[held.slot] = work
    if table.at(held.term).owner is not none { found.holders[work] = held.slot }
  }

  found
}

// Returns an old variable that has come from this work, and the preferred one if that has.
fn Results.holder(self, work: Print, preferred: Slot?) -> Slot? {
  if preferred is some(slot) and @works.get(slot) == work { slot } else { @holders.get(work) }
}

// Returns the old variable that a new one is given from, or else its namesake, if that holds the
// value which was found for it. A constant that's certain may as well be written afresh.
fn Supplier.own_source(edit self, need: Need, given: Gifts, found: TermId, table: Terms) -> Slot? {
  own = try match given.taken.get(need.slot)?.used {
    none => need.namesake
    some(:just(slot)) => @frame.get(slot)
    some(_) => none
  }

  if @constants.is_certain(own) { return none }
  if own.term == found or @are_held_alike(own.term, found, table) { own.slot } else { none }
}

// Choices that look alike are told apart only by their order, so one may be found for the other.
fn Supplier.are_held_alike(edit self, first: TermId, second: TermId, table: Terms) -> Bool {
  [first, second].all(term => @finder.is_held(term) and table.at(term).form is not :outdated(_))
    and @changes.old_work(first, table) == @changes.old_work(second, table)
}

fn kind_of(form: Form) -> Lost {
  match form {
    :reading(_, _) => :reading
    :earlier_pass(_, _) => :earlier_pass
    :choice(_, _) => :choice
    :constant(_)
      | :apply(_, _, _)
      | :pair(_, _)
      | :outdated(_)
      | :given(_)
      | :doubted(_)
      | :assigned(_, _) => panic("only a value with no formula can be lost")
  }
}
