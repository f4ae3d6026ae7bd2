import random
import ./flow { Block }
import ./testing/samples

test "the timings agree with a count of every pair in each loop" (seed: u32) {
  var rng = random.new(seed)
  loaded = version.load(samples.tangle(edit rng, 24))
  Version { routine, graph, .. } = loaded
  nest = loops.find(graph)
  found = find(loaded, nest)
  slot = routine.slot("v0") else panic("it's declared")
  ids = List.filled_by(graph.blocks.size, id => BlockId(id))
  for head in ids.filter(id => nest.innermost[id] == id) {
    members = ids.filter(id => nest.has(head, id))
    var exits = Pairs {}, checkpoints = Pairs {}, can_end = false
    for id in members {
      var earlier = 0, here = 0, later = 0
      for other in members {
        Block { start, end, .. } = graph.blocks[other]
        count = routine.code[start..end].count(line => line.slot_written() == slot)
        if nest.position(other) < nest.position(id) { earlier += count }
        if other == id { here += count }
        if nest.position(other) > nest.position(id) { later += count }
      }

      if routine.code[graph.blocks[id].start] is :checkpoint(_) {
        checkpoints.earlier += earlier
        checkpoints.later += here + later
      }

      graph.blocks[id].each_successor(to => {
        if not members.has(to) { can_end = true }
        if not nest.has(nest.innermost[id] else panic("it's in one"), to) {
          exits.earlier += earlier + here
          exits.later += later
        }
      })
    }

    expect found.timing(nest, head, slot)
      == Timing { exits: if can_end { exits } else { Pairs {} }, checkpoints }
  }
}
