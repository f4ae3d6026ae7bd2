// Where a checkpoint stands in the two versions, and what follows if it has moved out of a loop.
import ./counterparts { Counterparts }
import ./flow { BlockId }
import ./loops { Span }
import ./numbering { Held, Numbering }
import ./terms { Name }

// The outermost loop that holds the checkpoint in the old version, and has finished in the new. A
// switch would cut it short, and is always refused. The other reasons come first in the report, so
// they have to allow for the passes that would be skipped.
data CutLoop { old_head: BlockId, new_head: BlockId }

pub type Point {
  was: read Numbering,
  now: read Numbering,
  pub readonly kept: [Held],    // the old version's live variables, in rising slots
  pub readonly needed: [Held],  // and the new one's
  pub readonly old_block: BlockId,
  pub readonly new_block: BlockId,
  pub readonly position: u32,  // in the new version
  // A loop that holds it in the old version is still to come in the new.
  pub readonly restarts_its_loop: Bool,
  cut: CutLoop?,
}

pub fn Point.new(
  checkpoint: Name,
  kept: [Held],
  needed: [Held],
  was: Numbering,
  now: Numbering,
  loops: Counterparts,
) -> Point {
  from kept, needed, was, now

  (old_block, new_block, nest) = (was.blocks[checkpoint], now.blocks[checkpoint], now.outline.nest)
  position = nest.position(new_block)
  left = loops.left(old_block, new_block)
  finished = left.last_where(((_, head)) => nest.position(head) < position)
  Point {
    was,
    now,
    kept,
    needed,
    old_block,
    new_block,
    position,
    restarts_its_loop: left.any(((_, head)) => nest.position(head) > position),
    cut: finished.map(((old_head, new_head)) => CutLoop { old_head, new_head }),
  }
}

pub fn Point.cuts_its_loop_short(self) -> Bool { @cut is not none }

// Returns true for an old value that the new version would take for a result, though its loop
// hasn't finished.
pub fn Point.is_unfinished(self, old_held: Held) -> Bool {
  @cut is some(cut) and @was.outline.nest.has(cut.old_head, old_held.set_in)
}

// Returns the position at which advice may make the old version's outdated results good again.
// There's none if the old frame may have unfinished values, which are no results whatever is given.
pub fn Point.position_for_results(self) -> u32? {
  if @cut is none { @position } else { none }
}

// Returns the new version's blocks whose remaining passes a switch would skip. It's usually empty.
pub fn Point.skipped_passes(self) -> Span {
  if @cut is some(cut) { @now.outline.nest.spans[cut.new_head] } else { Span { start: 0, end: 0 } }
}

// Returns the variables that those passes would have handed on.
pub fn Point.skipped_updates(self) -> Set<Name> {
  var found = Set<Name>()
  cut = @cut else return found
  for at in @now.outline.merged_at.of(cut.new_head) {
    merge = @now.outline.merged[at].merge
    if merge.kind is :running { found.add(@now.names[merge.slot]) }
  }

  found
}
