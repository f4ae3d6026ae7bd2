// Finds what the new code has worked out from the values that are given at a checkpoint.
//
// A term can't say, since a copy has the same one as its original, and so does a formula that's
// worked out twice. So this numbers the version again, with a term for each setting of a variable.
import ./influence { Influence }
import ./marks { Marks }
import ./memo { Memo }
import ./numbering { Numbering }
import ./prints { Print, Prints }
import ./side_entries { OpenChoices }
import ./terms { TermId, Terms }
import ./trails { Trails }
import ./version { Version }
import ./walk
import ./work { Aliases }

// A term of that second numbering.
pub type Setting = TermId

// `term` is the value as a formula of what's given, or none if the advice leaves it as it was. A
// pin that `is_same_work` only says where to find a value, so it puts nothing in doubt.
pub data Effect { term: TermId? = none, is_same_work: Bool = false }

fn Effect.is_change(self) -> Bool { @term is not none and not @is_same_work }

// Effects last from one checkpoint to the next, until something that they depend on changes.
pub type Lineage {
  traced: Terms,
  pub readonly settings: List<List<Setting>>,  // by checkpoint, for each live variable in order
  plain: Marks<TermId> = marks.new(),          // each setting's term in the first numbering
  prints: Marks<Print> = marks.new(),
  open_choices: OpenChoices,
  influence: Influence,
  trails: Trails,  // of the pins
  position: u32 = 0,
  effects: Memo<Effect> = memo.new(),  // The prints are numbered after the settings, for its links.
  pub readonly pins: Map<Setting, Effect> = Map(),
}

pub fn Lineage.new(incoming: Version, values: Numbering, edit table: Terms) -> Lineage {
  var traced = Terms(), made = Prints(), plain = marks.new<TermId>(), prints = marks.new<Print>()

  // Merges are taken in the order of their names' numbers, and both walks have to keep in step.
  for name in values.names.sorted() { _ = traced.name(table.text(name)) }
  again = numbering.number_alone(incoming, edit traced, :by_setting)
  outline = again.outline
  end = u32(outline.nest.spans.size)

  // A given value plays no part in startup's way, so it doesn't matter whether a loop ends.
  var behind = work.trace(outline, Aliases {}, end, :always_end, traced, edit made)
  for at, setting in again.settings {
    plain.put(setting, values.settings[at])
    prints.put(setting, behind.of(setting, traced, edit made))
    if traced.at(setting).form is :assigned(value, _) and traced.at(value).form is :reading(_, _) {
      plain.put(value, values.settings[at])
      prints.put(value, behind.of(value, traced, edit made))
    }
  }

  var lineage = Lineage {
    settings: again.snapshots.map(live => (live else []).map(held => held.term)),
    traced,
    plain,
    prints,
    open_choices: outline.open_choices,
    influence: Influence(made, behind.unknowns),
    trails: Trails(outline),
  }

  for id in 0..lineage.traced.count() { lineage.link(Setting(id), edit table) }
  lineage
}

fn Lineage.link(edit self, id: Setting, edit table: Terms) {
  form = @traced.at(id).form
  form.each_part(part => @effects.link(id, depends_on: part))
  if form is :constant(value) { @plain.put(id, table.constant(value)) }
  if @prints.get(id) is some(print) { @effects.link(id, depends_on: u32(@traced.count()) + print) }
}

// Returns true for a formula or a copy, and false for a reading or a merge.
pub fn Lineage.is_worked_out(self, setting: Setting) -> Bool {
  @traced.at(setting).form is :assigned(value, _) and @traced.at(value).form is not :reading(_, _)
}

pub fn Lineage.term_of(self, setting: Setting) -> TermId {
  @plain.get(setting) else panic("it's a value")
}

fn Lineage.print_of(self, setting: Setting) -> Print {
  @prints.get(setting) else panic("it's a value")
}

// Moves to a checkpoint's position, with just these pins.
pub fn Lineage.enter(edit self, position: u32, pins: Map<Setting, Effect>) {
  first_print = u32(@traced.count())
  @position = position
  @influence.move_to(position, print => @effects.forget(first_print + print))
  for setting, effect in pins { @pin(setting, effect) }
  for setting in @pins.keys() {
    if not pins.has(setting) { @pin(setting, none) }
  }
}

// A setting that's pinned has this effect, whatever it was worked out from.
pub fn Lineage.pin(edit self, setting: Setting, effect: Effect?) {
  var touched = if effect is some(wanted) {
    @trails.follow(setting, wanted.is_change(), @position)
  } else {
    @trails.remove(setting)
  }

  if @pins.get(setting) != effect { touched.push(setting) }
  if effect is some(pinned) { @pins[setting] = pinned } else { _ = @pins.swap_remove(setting) }
  for other in touched { @refresh(other) }
}

fn Lineage.refresh(edit self, setting: Setting) {
  first_print = u32(@traced.count())
  var is_changed = @pins.get(setting).map(effect => effect.is_change())
  if is_changed is none and @trails.find(setting)?.is_changed == true { is_changed = true }
  @effects.forget(setting)
  @influence.pin(@print_of(setting), is_changed, print => @effects.forget(first_print + print))
}

pub fn Lineage.effect(edit self, setting: Setting, edit table: Terms) -> Effect {
  @pins.get(setting) else @derive(setting, edit table)
}

// Returns the effect that a setting has from its parts, apart from any pin of its own.
pub fn Lineage.derive(edit self, root: Setting, edit table: Terms) -> Effect {
  walk.answer(root, id => {
    if id == root { return @decide(id, edit table) }
    effect = @decide_with_pins(id, edit table)
    @effects.put(id, effect)
    effect
  })
}

// A setting on a trail is the pinned value on only some paths. So it's in doubt if the advice
// changes either of the two.
fn Lineage.decide_with_pins(edit self, id: Setting, edit table: Terms) -> Effect {
  if @pins.get(id) is some(effect) { return effect }
  if @trails.find(id) is some(on_trail) and @has_other_work(id) {
    return Effect { term: table.doubted(@term_of(on_trail.merge)) }
  }

  @decide(id, edit table)
}

fn Lineage.decide(edit self, id: Setting, edit table: Terms) -> Effect {
  match @traced.at(id).form {
    :constant(_) => Effect {}
    :assigned(value, _) => {
      effect = walk.part(@effects, value)
      if effect.term is none { return effect }
      :apply(op, a, b) = @traced.at(value).form else return effect
      first = walk.part(@effects, a).term else @term_of(a)
      second = walk.part(@effects, b).term else @term_of(b)
      owner = table.at(@term_of(id)).owner
      Effect { term: table.apply(op, first, second, owner) }
    }

    // Of these, it only matters whether some part has changed.
    :apply(_, a, b) | :pair(a, b) => Effect {
      term: walk.part(@effects, a).term else walk.part(@effects, b).term,
    }

    // Its paths leave out the branches on the way to it, and its work those that make no
    // difference. But an open choice's paths don't have all that may have gone into it.
    :choice(paths, _) => {
      is_touched = walk.part(@effects, paths).term is not none
      if is_touched or @open_choices.by_term.has(id) {
        @by_its_work(id, edit table)
      } else {
        Effect {}
      }
    }
    :reading(_, _) | :earlier_pass(_, _) => @by_its_work(id, edit table)
    :outdated(_) | :given(_) | :doubted(_) => panic("no version has such a value")
  }
}

pub fn Lineage.has_other_work(edit self, setting: Setting) -> Bool {
  @influence.is_changed(@print_of(setting))
}

fn Lineage.by_its_work(edit self, id: Setting, edit table: Terms) -> Effect {
  if @has_other_work(id) { Effect { term: table.doubted(@term_of(id)) } } else { Effect {} }
}
