// Decides which variables take the values that the advice offers them at a checkpoint, and what
// that does to the others.
import ./bytecode { Slot }
import ./lineage { Effect, Lineage, Setting }
import ./loops { Loops }
import ./numbering { Held, Numbering }
import ./offers { Offer }
import ./sources { SourceFinder, Finding, Need }
import ./terms { TermId, Terms }
import ./version { Version }

// Both are by slot. `terms` has the values that the advice changes, as formulas of what's given.
pub data Gifts { taken: Map<Slot, Offer> = Map(), terms: Map<Slot, TermId> = Map() }

// The new version's nth checkpoint, with what each needed variable would get without advice.
pub data Unadvised {
  nth: Size,
  position: u32,
  needed: [Held],
  needs: [Need],
  findings: [Finding],
  same_work: Set<Slot>,  // Each is offered an old variable that has come from the work that it has.
}

// A variable that takes its offer only if the rest of the advice leaves it with no source, or with
// the value that's `carried` on. If it `reaches_back`, giving it can change values set before it.
data Candidate { slot: Slot, setting: Setting, gift: Effect?, carried: TermId?, reaches_back: Bool }

pub type Giver { nest: read Loops, lineage: Lineage }

pub fn Giver.new(incoming: Version, values: Numbering, edit table: Terms) -> Giver {
  Giver { nest: values.outline.nest, lineage: Lineage(incoming, values, edit table) }
}

// The finder has to be at this checkpoint.
pub fn Giver.give(
  edit self,
  offered: Map<Slot, Offer>,
  here: Unadvised,
  edit finder: SourceFinder,
  edit table: Terms,
) -> Gifts {
  settings = copy @lineage.settings[here.nth]
  copied_runs = Set.of(here.needed.filter_map(held => {
    is_copy = offered.has(held.slot) and not held.standing.history.is_running()
    if is_copy { table.at(held.term).owner } else { none }
  }))

  var pins = Map<Setting, Effect>(), taken = Set<Slot>(), candidates = List<Candidate>()
  for at, held in here.needed {
    setting = settings[at]
    runs_here = held.standing.history.runs_until > here.position
    if runs_here { pins[setting] = Effect {} }
    gift = here.gift(at, offered.get(held.slot) else continue, edit table)
    carried = if here.needs[at].is_carried { here.needs[at].stand_in } else { none }
    has_offered_copy = table.at(held.term).owner is some(name) and copied_runs.has(name)
    is_decided = runs_here or not @may_get_source(here, at, has_offered_copy)
    if is_decided and (carried is not none or here.findings[at].lost is not none) {
      taken.add(held.slot)
      if gift is some(effect) { pins[setting] = effect }
    } else if not runs_here {
      reaches_back = @reaches_back(here, at)
      candidates.push(Candidate { slot: held.slot, setting, gift, carried, reaches_back })

      // Its pin can't sway its own verdict, and keeping it saves following its formulas again.
      if not reaches_back and @lineage.pins.get(setting) is some(last) { pins[setting] = last }
    }
  }

  @lineage.enter(here.position, pins)
  candidates.sort_by_int(candidate => candidate.setting)
  while not @settle(candidates, edit taken, edit finder, edit table) {}

  var gifts = Gifts { taken: Map.of(taken.keys(), slot => (slot, offered[slot])) }
  for at, held in here.needed {
    term = @lineage.effect(settings[at], edit table).term else continue

    // A finished loop's result goes by its work, and not by its last formula.
    has_stand_in = here.needs[at].stand_in is not none and not taken.has(held.slot)
    if not has_stand_in or @lineage.has_other_work(settings[at]) { gifts.terms[held.slot] = term }
  }

  gifts
}

// Returns none if the value can't be given. One that the variable would have had anyway changes
// nothing, unless the old version came by it in another way.
fn Unadvised.gift(self, at: Size, offer: Offer, edit table: Terms) -> Effect? {
  :term(given) = offer.value else return none
  is_same_work = given == @needed[at].term or @same_work.has(@needed[at].slot)
  if is_same_work and @findings[at] == Finding { term: given } { return Effect {} }
  Effect { term: table.given(given), is_same_work }
}

// Only a formula or a copy can get a source from another variable's advice. A finished loop's last
// update can't, unless a copy of what it updated is given.
fn Giver.may_get_source(self, here: Unadvised, at: Size, has_offered_copy: Bool) -> Bool {
  held = here.needed[at]
  is_last_update = held.standing.history.is_running() and @is_in_finished_loop(here, at)
  @is_worked_out(here, at) and (has_offered_copy or not is_last_update)
}

// What a finished loop has set may have gone into any of its other results, and a merge has a
// trail.
fn Giver.reaches_back(self, here: Unadvised, at: Size) -> Bool {
  @is_in_finished_loop(here, at) or not @is_worked_out(here, at)
}

fn Giver.is_worked_out(self, here: Unadvised, at: Size) -> Bool {
  @lineage.is_worked_out(@lineage.settings[here.nth][at])
}

fn Giver.is_in_finished_loop(self, here: Unadvised, at: Size) -> Bool {
  @nest.innermost[here.needed[at].set_in] is some(head) and @nest.spans[head].end <= here.position
}

// Judges the candidates in the order that they were set. Returns false if one that reaches back has
// taken its offer, so that the others have to be judged again.
fn Giver.settle(
  edit self,
  candidates: [Candidate],
  edit taken: Set<Slot>,
  edit finder: SourceFinder,
  edit table: Terms,
) -> Bool {
  var is_settled = true
  for Candidate { slot, setting, gift, carried, reaches_back } in candidates {
    if reaches_back and taken.has(slot) { continue }
    term = @lineage.derive(setting, edit table).term else @lineage.term_of(setting)
    finding = finder.resolve(term, edit table)
    if finding.lost is none and finding.term != carried {
      _ = taken.swap_remove(slot)
      @lineage.pin(setting, none)
    } else {
      taken.add(slot)
      @lineage.pin(setting, gift)
      if reaches_back { is_settled = false }
    }
  }

  is_settled
}
