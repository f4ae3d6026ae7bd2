// A ledger has a number for each key, such as a channel. It's a binary tree that shares its
// unchanged parts with the ledger that it was made from. So every checkpoint can have its own, and
// comparing two costs only as much as they differ.
import ./loops { Node }
import ./prints { mix }
import ./rows { Rows }
import ./sweeps { Sweep }

pub type Ledger = u32

// Every key has 0 in it.
pub const empty: Ledger = 0

// A leaf has its key's number, and any other fork has a digest of all that's below it.
data Fork { low: Ledger = empty, high: Ledger = empty, value: u64 = 0 }

pub type Ledgers {
  depth: Int,
  forks: List<Fork>,
  sealed: Size = 1,  // Later forks belong to just one ledger, and can be changed in place.
  joins: Map<(Ledger, Ledger), Ledger> = Map(),
}

pub fn Ledgers.new(key_count: Size) -> Ledgers {
  var depth = 0
  while 1 << depth < key_count { depth += 1 }
  Ledgers { depth, forks: [Fork {}] }
}

pub fn Ledgers.get(self, ledger: Ledger, key: u32) -> u64 {
  var at = ledger
  for level in reverse 0..@depth {
    at = if (key >> level) & 1 == 0 { @forks[at].low } else { @forks[at].high }
  }

  @forks[at].value
}

// Returns the ledger with `amount` added for the key. The sum wraps, so an amount may be a digest.
fn Ledgers.add(edit self, ledger: Ledger, key: u32, amount: u64, level: Int) -> Ledger {
  Fork { low, high, value } = @forks[ledger]
  fork = if level == 0 {
    Fork { value: value +% amount }
  } else if (key >> (level - 1)) & 1 == 0 {
    @fork_of(@add(low, key, amount, level - 1), high)
  } else {
    @fork_of(low, @add(high, key, amount, level - 1))
  }

  if ledger < @sealed { return @push(fork) }
  @forks[ledger] = fork
  ledger
}

fn Ledgers.fork_of(self, low: Ledger, high: Ledger) -> Fork {
  (a, b) = (@forks[low].value, @forks[high].value)
  Fork { low, high, value: if a == 0 and b == 0 { 0 } else { mix(a, b) } }
}

fn Ledgers.push(edit self, fork: Fork) -> Ledger {
  @forks.push(fork)
  Ledger(@forks.size - 1)
}

// Keeps all the ledgers so far as they are.
fn Ledgers.seal(edit self) { @sealed = @forks.size }

// Returns, for each of the `wanted` nodes, the sums of the amounts in those that the sweep counts.
pub fn Ledgers.totals(
  edit self,
  sweep: Sweep,
  amounts: Rows<(u32, u64)>,
  wanted: [Node],
) -> Map<Node, Ledger> {
  var found = Map.of(wanted, node => (node, empty)), ledger = empty
  sweep.run(step => match step {
    :count(node) => for (key, amount) in amounts.of(node) {
      ledger = @add(ledger, key, amount, @depth)
    }
    :uncount(node) => for (key, amount) in amounts.of(node) {
      ledger = @add(ledger, key, 0 -% amount, @depth)
    }
    :visit(node) => if edit found.get(node) is some(total) {
      total = ledger
      @seal()
    }
  })

  @seal()
  found
}

// How often something happens on the path with the least of it, and on the one with the most.
pub data Range { least: u32, most: u32 }

fn Range.packed(self) -> u64 { (u64(@least) << 32) | u64(@most) }

fn unpack(value: u64) -> Range { Range { least: u32(value >> 32), most: u32.wrap(value) } }

// Reads a ledger that `ranges` made.
pub fn Ledgers.range(self, ledger: Ledger, key: u32) -> Range { unpack(@get(ledger, key)) }

// Returns, for each node, how often each key comes on the paths through those that the sweep
// counts.
pub fn Ledgers.ranges(edit self, sweep: Sweep, keys: Rows<u32>) -> List<Ledger> {
  var found = List.filled(sweep.order.size, empty), passed = List.filled(sweep.order.size, empty)
  for node in sweep.order {
    var ledger = empty
    for at, other in sweep.behind.of(node) {
      ledger = if at == 0 { passed[other] } else { @join(ledger, passed[other], @depth) }
    }

    @seal()
    found[node] = ledger
    for key in keys.of(node) {
      ledger = @add(ledger, key, Range { least: 1, most: 1 }.packed(), @depth)
    }

    passed[node] = ledger
  }

  @seal()
  if sweep.counts_own { passed } else { found }
}

// Remembering the answer, where both halves differ, keeps nested branches from joining the same
// parts at every level.
fn Ledgers.join(edit self, a: Ledger, b: Ledger, level: Int) -> Ledger {
  if a == b { return a }
  (first, second) = (@forks[a], @forks[b])
  is_wide = first.low != second.low and first.high != second.high
  if is_wide and @joins.get((a, b)) is some(known) { return known }
  fork = if level == 0 {
    (x, y) = (unpack(first.value), unpack(second.value))
    Fork { value: Range { least: min(x.least, y.least), most: max(x.most, y.most) }.packed() }
  } else {
    @fork_of(@join(first.low, second.low, level - 1), @join(first.high, second.high, level - 1))
  }

  joined = if fork == first { a } else if fork == second { b } else { @push(fork) }
  if is_wide { @joins[(a, b)] = joined }
  joined
}

pub data Pair { was: Ledger, now: Ledger }

// Returns the first key that differs in both pairs, and that `accept` returns true for.
pub fn Ledgers.find(self, first: Pair, second: Pair, accept: fn(u32) -> Bool) -> u32? {
  if not (@differs(first) and @differs(second)) { return none }
  var waiting: List<(Pair, Pair, u32, Int)> = [(first, second, 0, @depth)]
  while waiting.pop() is some((one, other, key, level)) {
    if not (@differs(one) and @differs(other)) { continue }
    if level == 0 {
      if accept(key) { return key }
      continue
    }

    waiting.push((@highs(one), @highs(other), 2 * key + 1, level - 1))
    waiting.push((@lows(one), @lows(other), 2 * key, level - 1))
  }

  none
}

fn Ledgers.differs(self, pair: Pair) -> Bool { @forks[pair.was].value != @forks[pair.now].value }

fn Ledgers.lows(self, pair: Pair) -> Pair {
  Pair { was: @forks[pair.was].low, now: @forks[pair.now].low }
}

fn Ledgers.highs(self, pair: Pair) -> Pair {
  Pair { was: @forks[pair.was].high, now: @forks[pair.now].high }
}
