// Works out, in the old version's terms, what the advice's lines would give at a checkpoint.
import ./advice { Advice }
import ./bytecode { Slot }
import ./numbering { Held }
import ./recipe { Source }
import ./terms { TermId, Terms }

// `used` is the live old variables that the value uses, and `running` is those that are running
// values.
pub data Offer { value: Offered, used: Few = :nothing, running: Few = :nothing }

pub type Few = nothing | just(Slot) | several

fn Few.union(self, other: Few) -> Few {
  if self is :nothing {
    other
  } else if other is :nothing or other == self {
    self
  } else {
    :several
  }
}

// `not_kept` has the first old variable that the value uses, of those that aren't live.
pub type Offered = term(TermId) | not_kept(Slot)

// Returns an offer for each needed variable that has advice. `available` is in rising slots.
pub fn find(
  advised: Advice,
  checkpoint: Str,
  needed: [Held],
  available: [Held],
  edit table: Terms,
) -> Map<Slot, Offer> {
  if not advised.has_values { return Map() }
  wanted = needed.filter_map(held => (held.slot, try advised.value(checkpoint, held.slot)))
  var results = Map<u32, Offer>()
  for index in formulas_used(advised, wanted.map(((_, source)) => source)) {
    formula = advised.formulas.key_at(index)
    (first, second) = (
      offer(formula.a, available, results, edit table),
      offer(formula.b, available, results, edit table),
    )
    value: Offered = match (first.value, second.value) {
      (:term(a), :term(b)) => :term(table.apply(formula.op, a, b))
      (:not_kept(a), :not_kept(b)) => :not_kept(min(a, b))
      (:not_kept(slot), _) | (_, :not_kept(slot)) => :not_kept(slot)
    }

    results[index] = Offer {
      value,
      used: first.used.union(second.used),
      running: first.running.union(second.running),
    }
  }

  Map.of(wanted, ((slot, source)) => (slot, offer(source, available, results, edit table)))
}

// Returns each once, after those that it uses.
fn formulas_used(advised: Advice, take waiting: List<Source>) -> List<u32> {
  var found = Set<u32>()
  while waiting.pop() is some(source) {
    :formula(index) = source else continue
    formula = advised.formulas.key_at(index)
    if found.add(index) { waiting.extend([formula.a, formula.b]) }
  }

  found.keys().sorted()
}

fn offer(source: Source, available: [Held], results: Map<u32, Offer>, edit table: Terms) -> Offer {
  match source {
    :formula(index) => results[index]
    :literal(value) => Offer { value: :term(table.constant(value)) }
    :original(slot) => {
      held = numbering.held_in(available, slot) else return Offer { value: :not_kept(slot) }
      running: Few = if held.standing.history.is_running() { :just(slot) } else { :nothing }
      Offer { value: :term(held.term), used: :just(slot), running }
    }
  }
}
