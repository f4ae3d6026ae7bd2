import random
import ./flow { Block }
import ./testing/samples

// Returns the nodes that a path of one edge or more leads to from `start`.
fn reached_from(edges: [(u32, u32)], start: u32) -> Set<u32> {
  var reached = Set<u32>(), waiting: List<u32> = [start]
  while waiting.pop() is some(node) {
    for (from, to) in edges {
      if from == node and not reached.has(to) {
        reached.add(to)
        waiting.push(to)
      }
    }
  }

  reached
}

test "the tallies agree with a search from each checkpoint, in an order with no cycle" (seed: u32) {
  var rng = random.new(seed)
  loaded = version.load(samples.with_checkpoint_at_each_label(samples.tangle(edit rng, 24)))
  Version { routine, graph, .. } = loaded
  nest = loops.find(graph)
  slots = List.filled_by(5, n => routine.slot("v{n}") else panic("it's declared"))
  found = count(loaded, nest, sweeps.both(nest), List.filled(routine.checkpoints.size, slots))

  reaches = List.filled_by(graph.blocks.size, id => reached_from(nest.order, u32(id)))
  for id, block in graph.blocks {
    expect not reaches[id].has(u32(id))
    :checkpoint(number) = routine.code[block.start] else continue
    for (slot, tally) in found[number] {
      var expected = Tally {}
      for other, Block { start, end, .. } in graph.blocks {
        if nest.outermost[other] is none { continue }
        writes = u32(routine.code[start..end].count(line => line.slot_written() == slot))
        if reaches[other].has(u32(id)) { expected.before += writes }
        if other == id or reaches[id].has(u32(other)) { expected.after += writes }
      }

      expect tally == expected
    }
  }
}
