// Follows a variable's present value back through the merges that it has come by. Each setting on
// that trail is the present value on some paths, and an earlier one on others.
import ./bytecode { Slot }
import ./lineage { Setting }
import ./loops { Span, forever }
import ./numbering { Outline }

// A trail goes back through the head of a loop only once that loop has finished.
data Join { slot: Slot, arrivals: List<Setting>, opens_at: u32 }

// `positions` are those at which the same start would give the same trail.
data Trail {
  start: Setting? = none,
  is_changed: Bool = false,  // The advice changes the value that it starts from.
  settings: Set<Setting> = Set(),
  positions: Span = Span { start: 0, end: forever },
}

pub type Trails {
  joins: Map<Setting, Join> = Map(),
  // a merge that each setting comes to, and a choice if any is
  next: Map<Setting, Setting> = Map(),
  by_slot: Map<Slot, Trail> = Map(),
}

pub fn Trails.new(outline: Outline) -> Trails {
  var trails = Trails {}
  for merged in outline.merged {
    is_running = merged.merge.kind is :running
    arrivals = merged.arrivals.map(arrival => arrival.term)
    for setting in arrivals {
      if not (is_running and trails.next.has(setting)) { trails.next[setting] = merged.term }
    }

    opens_at = if is_running { outline.nest.spans[merged.merge.join].end } else { 0 }
    trails.joins[merged.term] = Join { slot: merged.merge.slot, arrivals, opens_at }
  }

  trails
}

// A setting on a trail has a merge that it comes to, and that trail's `is_changed`.
pub data OnTrail { merge: Setting, is_changed: Bool }

pub fn Trails.find(self, setting: Setting) -> OnTrail? {
  merge = try @next.get(setting)
  trail = try @by_slot.get(@joins[merge].slot)
  if trail.settings.has(setting) { OnTrail { merge, is_changed: trail.is_changed } } else { none }
}

// Starts its variable's trail from this setting, and returns those that may have come onto the
// trail or off it. If it leads to the last start, the rest needn't be followed again.
pub fn Trails.follow(edit self, start: Setting, is_changed: Bool, position: u32) -> List<Setting> {
  slot = @joins.get(start)?.slot else return []
  var last = @by_slot.swap_remove(slot) else Trail {}, trail = Trail { start, is_changed }
  var waiting: List<Setting> = [start], leads_to_last = false
  while waiting.pop() is some(setting) {
    if setting == last.start and is_changed == last.is_changed and last.positions.has(position) {
      leads_to_last = true
    } else if trail.settings.add(setting) and @joins.get(setting) is some(join) {
      if join.opens_at <= position {
        waiting.extend(join.arrivals)
        trail.positions.start = max(trail.positions.start, join.opens_at)
      } else {
        trail.positions.end = min(trail.positions.end, join.opens_at)
      }
    }
  }

  var touched = trail.settings.keys()
  if leads_to_last {
    trail.positions.start = max(trail.positions.start, last.positions.start)
    trail.positions.end = min(trail.positions.end, last.positions.end)
    trail.settings = take last.settings
    trail.settings.extend(touched)
  } else {
    touched.extend(last.settings.keys())
  }

  @by_slot[slot] = trail
  touched
}

// Drops any trail that starts from this setting, and returns what was on it.
pub fn Trails.remove(edit self, start: Setting) -> List<Setting> {
  slot = @joins.get(start)?.slot else return []
  edit trail = @by_slot.get(slot) else return []
  if trail.start == start { replace(edit trail, Trail {}).settings.keys() } else { [] }
}
