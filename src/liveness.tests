import random
import ./listing
import ./testing/samples

// Follows every path from an address, one instruction at a time.
fn is_live(routine: Routine, start: Int, slot: Slot) -> Bool {
  var seen = Set<Int>(), waiting: List<Int> = [start]
  while waiting.pop() is some(address) {
    if not seen.add(address) { continue }
    match routine.code[address] {
      :assign(to, :just(a)) => {
        if a == :slot(slot) { return true }
        if to != slot { waiting.push(address + 1) }
      }
      :assign(to, :apply(_, a, b)) => {
        if a == :slot(slot) or b == :slot(slot) { return true }
        if to != slot { waiting.push(address + 1) }
      }
      :input(to, _) => if to != slot { waiting.push(address + 1) }
      :output(_, :slot(used)) | :keep(used) | :branch(used, _) if used == slot => return true
      :branch(_, target) => waiting.extend([address + 1, Int(target)])
      :jump(target) => waiting.push(target)
      :stop => {}
      else => waiting.push(address + 1)
    }
  }

  false
}

test "agrees with a search of every path" (seed: u32) {
  var rng = random.new(seed)
  routine = listing.parse(samples.tangle(edit rng, 24))
  graph = flow.graph(routine.code)
  found = find(routine, graph, List.filled_by(graph.blocks.size, id => BlockId(id)), (_, _) => {})
  slots: List<Slot> = [0, 62, 63, 64, 65, 66]
  for id, block in graph.blocks {
    expect found[id] == slots.filter(slot => is_live(routine, block.start, slot))
  }
}
