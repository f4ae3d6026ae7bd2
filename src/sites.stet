// Tells apart a routine's readings, in a way that another version can match. It goes by the paths
// through the code, and not by the order of the listing.
import ./bytecode { Routine, Slot }
import ./dominators { Tree }
import ./flow { BlockId, Graph }
import ./loops { Loops }

// The nth of `count` instructions, of which `earlier` are on every path to it. If a version adds
// one there's no telling which is which, so the count keeps them all from matching. If the arms of
// a branch change places, `earlier` keeps one from being taken for its neighbor.
pub data Rank { nth: u32, count: u32, earlier: u32 }

pub data Site {
  channel: u32,
  in_variable: Rank,  // among the readings of its channel into its variable
  on_channel: Rank,   // among all of its channel's
  position: u32,      // of its block
  in_loop: BlockId?,  // the innermost
}

// `open` counts those that dominate the block in hand.
data Alike { addresses: List<Int> = [], open: u32 = 0 }

// Returns the site of each reading that can be reached, by address and in their order.
pub fn find(routine: Routine, graph: Graph, tree: Tree, nest: Loops) -> Map<Int, Site> {
  in_variable = ranks(routine, graph, tree, (slot, channel) => (slot, channel))
  on_channel = ranks(routine, graph, tree, (_, channel) => (none, channel))
  var found = Map<Int, Site>()
  for block in tree.order {
    for address in graph.blocks[block].start..graph.blocks[block].end {
      :input(_, channel) = routine.code[address] else continue
      found[address] = Site {
        channel,
        in_variable: in_variable[address],
        on_channel: on_channel[address],
        position: nest.position(block),
        in_loop: nest.innermost[block],
      }
    }
  }

  found
}

// Takes a version's sites in order, each after the one that its reading had before, if any. Returns
// true for those that have changed places with another of their channel, as two do when they trade
// variables.
pub fn are_reordered(found: [(Site?, Site)]) -> List<Bool> {
  var moved = List.filled(found.size, false)
  var latest = Map<u32, u32>(), earliest = Map<u32, u32>()  // by channel, of the former places
  for at, (former, site) in found {
    was = former?.on_channel else continue
    edit nth = latest.get_or_insert(site.channel, was.nth)
    if was.nth < nth { moved[at] = true } else { nth = was.nth }
  }

  for at, (former, site) in reverse found {
    was = former?.on_channel else continue
    edit nth = earliest.get_or_insert(site.channel, was.nth)
    if was.nth > nth { moved[at] = true } else { nth = was.nth }
  }

  moved
}

// A channel, and a variable or else any.
type Group = (Slot?, u32)

fn ranks(
  routine: Routine,
  graph: Graph,
  tree: Tree,
  group_of: fn(Slot, u32) -> Group,
) -> Map<Int, Rank> {
  var groups = Map<Group, Alike>(), found = Map<Int, Rank>()
  var depths = List.filled(graph.blocks.size, u32(0))

  // The readings from the entry down to the block in hand, each with its depth in the tree.
  var above = List<(u32, Group)>()
  for id in tree.order {
    depths[id] = depths[tree.parents[id]] + 1
    while above.last() is some((depth, group)) and depth >= depths[id] {
      groups[group].open -= 1
      above.truncate(above.size - 1)
    }

    for address in graph.blocks[id].start..graph.blocks[id].end {
      :input(slot, channel) = routine.code[address] else continue
      group = group_of(slot, channel)
      edit alike = groups.get_or_insert(group, Alike {})
      found[address] = Rank { nth: u32(alike.addresses.size), count: 0, earlier: alike.open }
      alike.addresses.push(address)
      alike.open += 1
      above.push((depths[id], group))
    }
  }

  for _, alike in groups {
    for address in alike.addresses { found[address].count = u32(alike.addresses.size) }
  }

  found
}
