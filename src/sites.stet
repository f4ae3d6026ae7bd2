// Tells apart the instructions that read one channel into one variable, in a way that another
// version can match. It goes by the paths through the code, and not by the order of the listing.
import ./bytecode { Routine, Slot }
import ./dominators { Tree }
import ./flow { Graph }

// The nth of `count` such instructions, of which `earlier` are on every path to it. If a version
// adds one there's no telling which is which, so the count keeps them all from matching. If the
// arms of a branch change places, `earlier` keeps one from being taken for its neighbor.
pub data Site { nth: u32, count: u32, earlier: u32 }

// `open` counts those that dominate the block in hand.
data Alike { addresses: List<Int> = [], open: u32 = 0 }

// Returns the site of each reading that can be reached, by address.
pub fn find(routine: Routine, graph: Graph, tree: Tree) -> Map<Int, Site> {
  var groups = Map<(Slot, u32), Alike>(), found = Map<Int, Site>()
  var depths = List.filled(graph.blocks.size, u32(0))

  // The readings from the entry down to the block in hand, each with its depth in the tree.
  var above = List<(u32, (Slot, u32))>()
  for id in tree.order {
    depths[id] = depths[tree.parents[id]] + 1
    while above.last() is some((depth, key)) and depth >= depths[id] {
      groups[key].open -= 1
      above.truncate(above.size - 1)
    }

    for address in graph.blocks[id].start..graph.blocks[id].end {
      :input(slot, channel) = routine.code[address] else continue
      edit alike = groups.get_or_insert((slot, channel), Alike {})
      found[address] = Site { nth: u32(alike.addresses.size), count: 0, earlier: alike.open }
      alike.addresses.push(address)
      alike.open += 1
      above.push((depths[id], (slot, channel)))
    }
  }

  for _, alike in groups {
    for address in alike.addresses { found[address].count = u32(alike.addresses.size) }
  }

  found
}
