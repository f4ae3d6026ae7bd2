import random
import ./listing
import ./testing/samples

// Returns, for each block, whether a path of one edge or more leads there from `start`, without
// passing a block before `first`.
fn reached_from(graph: Graph, start: Int, first: Int = 0) -> List<Bool> {
  var is_reached = List.filled(graph.blocks.size, false), waiting = List<BlockId>()
  graph.blocks[start].each_successor(to => waiting.push(to))
  while waiting.pop() is some(id) {
    if id < first or replace(edit is_reached[id], true) { continue }
    graph.blocks[id].each_successor(to => waiting.push(to))
  }

  is_reached
}

test "a block's outermost loop begins at the first block that it can go to and return from" (
  seed: u32,
) {
  var rng = random.new(seed)
  graph = flow.graph(listing.parse(samples.tangle(edit rng, 24)).code)
  ids = List.filled_by(graph.blocks.size, id => BlockId(id))
  reaches = ids.map(id => reached_from(graph, id))
  expect find(graph).outermost
    == ids.map(id => ids.filter(other => reaches[id][other] and reaches[other][id]).min())
}

test "a loop has the blocks that its head can go to and return from, by no earlier one" (
  seed: u32,
) {
  var rng = random.new(seed)
  graph = flow.graph(listing.parse(samples.tangle(edit rng, 24)).code)
  ids = List.filled_by(graph.blocks.size, id => BlockId(id))
  nest = find(graph)
  for id in ids {
    heads = ids.filter(head => {
      reached_from(graph, head, head)[id] and reached_from(graph, id, head)[head]
    })

    expect nest.innermost[id] == heads.max()
    expect ids.filter(head => nest.innermost[head] == head and nest.has(head, id)) == heads
    graph.blocks[id].each_successor(to => {
      expect (nest.position(to) > nest.position(id)) == (to > id)
    })
  }
}
