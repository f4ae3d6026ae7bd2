// Decides whether an update of a variable has moved across a checkpoint, so that a switch might
// repeat it or skip it.
//
// Only a new variable that goes on from an old one, its forerunner, can be out of step. The two are
// compared twice, since a value with no source is reported in between:
//
// - `by_count` finds that one has more updates before the checkpoint, and fewer after it.
// - `by_kind` finds that some one update has changed sides, even if another has made up for it, or
//   that it's in a pass which the switch would skip.
import ./advice { Advice }
import ./bytecode { Slot }
import ./frames { OldFrame }
import ./gifts { Gifts }
import ./history
import ./kinds
import ./moves { UpdateCounts }
import ./numbering { Held, Numbering }
import ./points { Point }
import ./renames { Renames }
import ./terms { Name, Terms }
import ./version { Version }

pub type Crossings {
  names: [Name],          // by new slot
  by_name: UpdateCounts,  // for the variables whose forerunners are their namesakes
  renames: Renames,       // for the others
}

pub fn find(
  advised: Advice,
  outgoing: Version,
  was: Numbering,
  incoming: Version,
  now: Numbering,
  edit table: Terms,
) -> Crossings {
  from now

  old_updates = kinds.find(outgoing, was, Map(), edit table)
  new_updates = kinds.find(incoming, now, Map(), edit table)
  Crossings {
    names: now.names,
    by_name: moves.of_running_values(was, old_updates, now, new_updates),
    renames: renames.find(advised, outgoing, was, incoming, now, new_updates, edit table),
  }
}

// That's the namesake of a variable that's carried on, or that would be and is given from just that
// one. For any other that's given, it depends on the advice.
fn Crossings.forerunner(self, held: Held, frame: OldFrame, given: Gifts) -> Held? {
  carrier = frame.carrier(held)
  offer = given.taken.get(held.slot) else return carrier
  if carrier is some(namesake) and offer.used == :just(namesake.slot) { return namesake }
  frame.get(try @renames.handed_on_by(offer, held, @names[held.slot]))
}

pub fn Crossings.by_count(self, point: Point, frame: OldFrame, given: Gifts) -> List<Slot> {
  point.needed.filter_map(held => {
    (was, now) = ((try @forerunner(held, frame, given)).standing, held.standing)
    if history.is_ahead(was, now) or history.is_ahead(now, was) { held.slot } else { none }
  })
}

pub fn Crossings.by_kind(self, point: Point, frame: OldFrame, given: Gifts) -> List<Slot> {
  (old_block, new_block) = (point.old_block, point.new_block)
  by_name = @by_name.crossing(old_block, new_block)
  renamed = @renames.counts_at(new_block)?.crossing(old_block, new_block) else Set<Name>()
  skipped = point.skipped_updates()
  point.needed.filter_map(held => {
    name = @names[held.slot]
    if not (by_name.has(name) or renamed.has(name) or skipped.has(name)) { return none }
    forerunner = try @forerunner(held, frame, given)
    crossed = if frame.are_namesakes(forerunner.slot, held.slot) { by_name } else { renamed }
    if crossed.has(name) or skipped.has(name) { held.slot } else { none }
  })
}
