import random
import ./listing
import ./testing/samples

// Returns, for each block, whether it's cut off from the entry once `gate` is removed.
fn dominated_by(graph: Graph, gate: Int) -> List<Bool> {
  var is_cut_off = List.filled(graph.blocks.size, true), waiting: List<BlockId> = [0]
  while waiting.pop() is some(id) {
    if id == gate or not is_cut_off[id] { continue }
    is_cut_off[id] = false
    graph.blocks[id].each_successor(to => waiting.push(to))
  }

  is_cut_off
}

test "the tree and the frontiers agree with their definitions" (seed: u32) {
  var rng = random.new(seed)
  graph = flow.graph(listing.parse(samples.tangle(edit rng, 24)).code)
  found = tree(graph)
  meetings = frontiers(graph, found.parents)
  ids = List.filled_by(graph.blocks.size, id => BlockId(id))
  dominates = ids.map(id => dominated_by(graph, id))
  expect found.order.sorted() == ids

  for id in ids {
    if id > 0 {
      expect found.parents[id] == ids.filter(other => other != id and dominates[other][id]).max()
    }

    frontier = ids.filter(join => {
      not dominates[id][join] and graph.predecessors.of(join).any(from => dominates[id][from])
    })

    expect meetings.of(id).map(meeting => meeting.join) == frontier

    for meeting in meetings.of(id) {
      sources = graph.predecessors.of(meeting.join).filter(from => dominates[id][from])
      expect meeting.closes_loop == sources.any(from => from >= meeting.join)
    }

    for from in graph.predecessors.of(id).filter(from => from < id) {
      expect (found.order.find(from) else 0) < (found.order.find(id) else 0)
    }
  }
}
