// Gives terms to the values that have no parts to compare: readings, and what a loop brings from an
// earlier pass. The first version to be numbered is the baseline, and a later one shares its term
// for such a value only where the two match. So the old version has to be numbered first.
import ./bytecode { Routine }
import ./dominators { Tree }
import ./flow { BlockId }
import ./loops { Loops, Span }
import ./ops { Type }
import ./passes { Timing }
import ./sites { Site }
import ./terms { Name, Reading, Term, TermId, Terms }
import ./version { Version }

// How a loop's first pass begins for a variable: with what, and after it has been set how often.
pub data FirstPass { values: TermId, times_set: u32 }

// Each entry comes from the first version that has its key.
pub type Baseline {
  loops: Map<Text, Span>? = none,                // all of the first version's, by label
  changing_loops: Map<Text, Set<Text>> = Map(),  // the labels of those that change a variable
  sites: Map<Reading, Site> = Map(),
  beginnings: Map<TermId, (FirstPass, Timing)> = Map(),  // of each earlier pass
}

pub fn Baseline.new() -> Baseline { Baseline {} }

// Has to be called for each version, before the other methods.
pub fn Baseline.note_loops(edit self, version: Version, nest: Loops) {
  if @loops is not none { return }
  var by_label = Map<Text, Span>()
  for id, span in nest.spans {
    if nest.is_head(BlockId(id)) { by_label[version.label_of(BlockId(id))] = span }
  }

  @loops = by_label
}

fn Baseline.span(self, label: Str) -> Span? { (try @loops).get(label) }

// Returns a number for each loop that changes a variable, given their labels in the order that they
// run. A loop shares its number with the baseline's loop in the same position only if it has that
// loop's label, or if the label was just renamed.
//
// `counterparts.find` matches loops too, but far more freely, and neither can stand in for the
// other. Loops that match here give their values one term, so an old value may be copied with no
// further test. A guess would give a loop that's added, dropped or moved its neighbor's values.
pub fn Baseline.number_loops(
  edit self,
  variable: Str,
  labels: [Text],
  routine: Routine,
) -> List<u32> {
  known = @changing_loops.get_or_insert_by(variable, () => Set.of(labels))
  List.filled_by(labels.size, nth => {
    is_same = match known.position(labels[nth]) {
      some(position) => position == nth
      none => known.size == labels.size
        and not routine.labels.has(known.key_at(nth))
        and @span(labels[nth]) is none
    }

    u32(if is_same { nth } else { known.size + nth })
  })
}

// If the loop's pass begins at another point than it did, the variable's value there is another
// one.
pub fn Baseline.earlier_pass(
  edit self,
  owner: Name,
  of: Type,
  loop_number: u32,
  start: FirstPass,
  timing: Timing,
  edit table: Terms,
) -> TermId {
  id = table.add(Term { form: :earlier_pass(loop_number, false), of, owner })
  (former_start, former_timing) = @beginnings.get_or_insert(id, (start, timing))
  is_shifted = timing.is_shifted_from(former_timing, is_start_changed: start != former_start)
  table.add(Term { form: :earlier_pass(loop_number, is_shifted), of, owner })
}

// Returns the term of each reading that can be reached, by address. A reading goes by its variable,
// so that a version can add or drop others. But it's displaced if it has moved among them.
pub fn Baseline.readings(
  edit self,
  version: Version,
  tree: Tree,
  nest: Loops,
  edit table: Terms,
) -> Map<Int, TermId> {
  routine = version.routine
  found = sites.find(routine, version.graph, tree, nest)
  readings = found.map((address, site) => {
    slot = routine.code[address].slot_written() else panic("a reading sets a variable")
    Reading {
      variable: table.name(routine.name(slot)),
      of: routine.types[slot],
      channel: table.name(routine.channels.key_at(site.channel)),
      rank: site.in_variable,
      is_in_loop: site.in_loop is not none,
    }
  })

  with_formers = List.filled_by(found.size, at => (@sites.get(readings[at]), found.value_at(at)))
  var numbered = Map<Int, TermId>()
  for at, is_reordered in sites.are_reordered(with_formers) {
    (reading, (former, site)) = (readings[at], with_formers[at])
    is_displaced = is_reordered or (former is some(was) and @has_moved(was, site, version))
    if former is none { @sites[reading] = site }
    numbered[found.key_at(at)] =
      table.add(Term { form: :reading(reading, is_displaced), of: reading.of })
  }

  numbered
}

// A reading has moved if it's now in a loop that it was outside of. If the channel is read as often
// as it was, any change of place counts too.
fn Baseline.has_moved(self, former: Site, site: Site, version: Version) -> Bool {
  former_loop = if site.in_loop is some(head) { @span(version.label_of(head)) } else { none }
  (former_loop is some(span) and not span.has(former.position))
    or (site.on_channel.count == former.on_channel.count and site.on_channel != former.on_channel)
}
