import random
import ./loops
import ./rows
import ./testing/samples
import ./sweeps
import ./version

// Returns the nodes that lead to `node`.
fn all_behind(sweep: Sweep, node: Node) -> Set<Node> {
  var found = Set<Node>(), waiting = copy sweep.behind.of(node)
  while waiting.pop() is some(other) {
    if found.has(other) { continue }
    found.add(other)
    waiting.extend(sweep.behind.of(other))
  }

  found
}

// Follows every path to a node, and returns how often each has the key.
fn on_paths(sweep: Sweep, keys: Rows<u32>, key: u32, node: Node, counts_own: Bool) -> List<u32> {
  own = if counts_own { u32(keys.of(node).count(other => other == key)) } else { u32(0) }
  earlier = sweep.behind.of(node).flat_map(other => on_paths(sweep, keys, key, other, true))
  if earlier.is_empty() { [own] } else { Set.of(earlier).map(count => count + own) }
}

test "totals, ranges and differences agree with a search from each node" (seed: u32) {
  var rng = random.new(seed), books = Ledgers(5)
  nest = loops.find(version.load(samples.tangle(edit rng, 10)).graph)
  swept = sweeps.both(nest)
  sweep = if rng.chance(0.5) { swept.before } else { swept.after }
  entries = List.filled_by(12, _ => (u32(rng.below(nest.node_count)), u32(rng.below(5))))
  keys = rows.group(nest.node_count, entries)
  amounts = rows.group(nest.node_count, entries.map(((node, key)) => (node, (key, u64(1)))))
  totals = books.totals(sweep, amounts, sweep.order)
  ranges = books.ranges(sweep, keys)
  all_keys = List.filled_by(5, key => u32(key))
  for node in sweep.order {
    var counted = all_behind(sweep, node)
    if sweep.counts_own { counted.add(node) }
    for key in all_keys {
      expect books.get(totals[node], key)
        == u64(entries.count(entry => counted.has(entry.0) and entry.1 == key))
      counts = on_paths(sweep, keys, key, node, sweep.counts_own)
      range = books.range(ranges[node], key)
      expect (counts.min(), counts.max()) == (range.least, range.most)
    }

    other = sweep.order[rng.below(sweep.order.size)]
    pairs = [Pair { was: totals[node], now: totals[other] }, Pair { was: ranges[node], now: empty }]
    expected = all_keys.filter(key => {
      key != 1 and pairs.all(pair => books.get(pair.was, key) != books.get(pair.now, key))
    })

    expect books.find(pairs[0], pairs[1], key => key != 1) == expected.min()
  }
}
