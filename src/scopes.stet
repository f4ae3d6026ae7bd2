// Something about each variable, at one point in a walk down the dominator tree. Going on to
// another branch of the tree undoes what was set in the last. It's only right for a live variable.
import ./bytecode { Slot }
import ./dominators { Tree }
import ./flow { BlockId }

pub type Scopes<T> {
  current: List<T?>,  // by slot
  undo: List<(Slot, T?)> = [],
  // The blocks from the entry down to the one in hand, with the size of `undo` as each began.
  path: List<(BlockId, Size)> = [],
}

pub fn new<T: Plain + Copy>(slot_count: Size) -> Scopes<T> {
  Scopes { current: List.filled(slot_count, none) }
}

// Has to be called for the blocks in the tree's order.
pub fn Scopes.enter<T: Plain + Copy>(edit self, block: BlockId, tree: Tree) {
  while @path.last() is some((above, size)) and above != tree.parents[block] {
    for (slot, value) in reverse @undo[size..] { @current[slot] = value }
    @undo.truncate(size)
    @path.truncate(@path.size - 1)
  }

  @path.push((block, @undo.size))
}

pub fn Scopes.get<T: Plain + Copy>(self, slot: Slot) -> T? { @current[slot] }

pub fn Scopes.live<T: Plain + Copy>(self, slot: Slot) -> T {
  @current[slot] else panic("a Version sets a variable before it's live")
}

pub fn Scopes.set<T: Plain + Copy>(edit self, slot: Slot, value: T) {
  @undo.push((slot, replace(edit @current[slot], value)))
}
