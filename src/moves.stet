// Finds the updates and the writes that have moved across each checkpoint.
import ./flow { BlockId }
import ./kinds { VariableUpdate }
import ./ledgers { Ledger, Ledgers, Pair, Range }
import ./loops { Span }
import ./numbering { Numbering }
import ./points { Point }
import ./prints { mix }
import ./rows
import ./terms { Name }

// What one version does on each side of a checkpoint.
data Sides { before: Ledger = ledgers.empty, after: Ledger = ledgers.empty }

// By the checkpoint's block.
data Counted { was: Map<BlockId, Sides>, now: Map<BlockId, Sides> }

// Returns the versions' ledgers from before a checkpoint, and those from after it.
fn Counted.at(self, old_block: BlockId, new_block: BlockId) -> (Pair, Pair) {
  (was, now) = (@was.get(old_block) else Sides {}, @now.get(new_block) else Sides {})
  (Pair { was: was.before, now: now.before }, Pair { was: was.after, now: now.after })
}

// Counts the instructions that have each key.
fn count(edit books: Ledgers, numbering: Numbering, keys: [(BlockId, u32)]) -> Map<BlockId, Sides> {
  if keys.is_empty() { return Map() }
  (outline, blocks) = (numbering.outline, numbering.blocks.values())
  amounts = rows.group(outline.nest.node_count, keys.map(((block, key)) => (block, (key, u64(1)))))
  before = books.totals(outline.sweeps.before, amounts, blocks)
  after = books.totals(outline.sweeps.after, amounts, blocks)
  Map.of(blocks, block => (block, Sides { before: before[block], after: after[block] }))
}

// Each kind of update that both versions have is counted by itself, so two can't make up for each
// other by trading places.
pub type UpdateCounts {
  variables: List<Name>,
  variable_count: Size,
  books: Ledgers,
  counted: Counted,
}

// Counts the updates of each variable that a new loop hands from pass to pass.
pub fn of_running_values(
  was: Numbering,
  old_updates: [VariableUpdate],
  now: Numbering,
  new_updates: [VariableUpdate],
) -> UpdateCounts {
  var running = Set<Name>()
  for merged in now.outline.merged {
    if merged.merge.kind is :running { running.add(now.names[merged.merge.slot]) }
  }

  of_updates(running, was, old_updates, now, new_updates)
}

pub fn of_updates(
  variables: Set<Name>,
  was: Numbering,
  old_updates: [VariableUpdate],
  now: Numbering,
  new_updates: [VariableUpdate],
) -> UpdateCounts {
  (old_layouts, new_layouts) = (layouts(was, old_updates), layouts(now, new_updates))
  changed = variables.filter(name => old_layouts.get(name) != new_layouts.get(name))

  var by_kind = Map<u64, Name>()
  var old_keys = List<(BlockId, u32)>()
  var new_keys = List<(BlockId, u32)>()
  for update in new_updates {
    if not changed.has(update.variable) { continue }
    key = by_kind.position_or_insert(update.kind, update.variable)
    new_keys.push((update.block, u32(key)))
  }

  var is_shared = List.filled(by_kind.size, false)
  for update in old_updates {
    if not changed.has(update.variable) { continue }
    key = by_kind.position(update.kind) else continue
    old_keys.push((update.block, u32(key)))
    is_shared[key] = true
  }

  new_keys.retain(((_, key)) => is_shared[key])
  var books = Ledgers(by_kind.size)
  counted = Counted { was: count(edit books, was, old_keys), now: count(edit books, now, new_keys) }
  variable_count = Set.of(old_keys.map(((_, key)) => by_kind.value_at(key))).size
  UpdateCounts { variables: by_kind.values(), variable_count, books, counted }
}

// Returns a digest of each variable's updates, and of the checkpoints that come before each. Most
// variables have the same in both versions, and need no counting.
fn layouts(numbering: Numbering, updates: [VariableUpdate]) -> Map<Name, u64> {
  var own = List.filled(numbering.outline.nest.node_count, u64(0)), passed = copy own, sum = u64(0)
  for name, block in numbering.blocks { own[block] = mix(0, name) }
  numbering.outline.sweeps.before.run(step => match step {
    :count(node) => sum = sum +% own[node]
    :uncount(node) => sum = sum -% own[node]
    :visit(node) => passed[node] = sum +% own[node]
  })

  var found = Map<Name, u64>()
  for update in updates {
    edit digest = found.get_or_insert(update.variable, 0)
    digest = digest +% mix(update.kind, passed[update.block])
  }

  found
}

// Returns the variables with an update that one version makes more often before the checkpoint, and
// less often after it.
pub fn UpdateCounts.crossing(self, old_block: BlockId, new_block: BlockId) -> Set<Name> {
  (before, after) = @counted.at(old_block, new_block)
  var found = Set<Name>()
  _ = @books.find(before, after, key => {
    if @has_grown(before, key) != @has_grown(after, key) { found.add(@variables[key]) }
    found.size == @variable_count
  })

  found
}

fn UpdateCounts.has_grown(self, pair: Pair, key: u32) -> Bool {
  @books.get(pair.now, key) > @books.get(pair.was, key)
}

pub type Writes {
  channels: Set<Name>,
  books: Ledgers,
  counted: Counted,
  ranged: Counted,
  placed: List<(u32, Name)>,  // the new version's, in the order of their positions
}

pub fn of_writes(was: Numbering, now: Numbering) -> Writes {
  var channels = Set.of(was.outline.writes.map(write => write.channel))
  channels = channels.intersection(Set.of(now.outline.writes.map(write => write.channel)))
  (old_keys, new_keys) = (keys_of(was, channels), keys_of(now, channels))
  var books = Ledgers(channels.size)
  counted = Counted { was: count(edit books, was, old_keys), now: count(edit books, now, new_keys) }
  ranged = Counted { was: range(edit books, was, old_keys), now: range(edit books, now, new_keys) }
  placed = new_keys.map(((block, key)) => (now.outline.nest.position(block), channels.key_at(key)))
  Writes { channels, books, counted, ranged, placed: placed.sorted() }
}

fn keys_of(numbering: Numbering, channels: Set<Name>) -> List<(BlockId, u32)> {
  numbering.outline.writes.filter_map(
    write => (write.block, u32(try channels.position(write.channel)))
  )
}

// Counts each key along the paths.
fn range(edit books: Ledgers, numbering: Numbering, keys: [(BlockId, u32)]) -> Map<BlockId, Sides> {
  if keys.is_empty() { return Map() }
  outline = numbering.outline
  by_node = rows.group(outline.nest.node_count, keys)
  before = books.ranges(outline.sweeps.before, by_node)
  after = books.ranges(outline.sweeps.after, by_node)
  Map.of(
    numbering.blocks.values(),
    block => (block, Sides { before: before[block], after: after[block] }),
  )
}

// How often a version writes a channel on one side of a checkpoint.
data Amount { instructions: u64, on_paths: Range }

// Instructions settle only what the paths can't, since a write in each arm of a branch is made
// once.
fn Amount.exceeds(self, other: Amount) -> Bool {
  (own, its) = (@on_paths, other.on_paths)
  if own != its { return own.least > its.least or own.most > its.most }
  own.least < own.most and @instructions > other.instructions
}

fn Writes.amounts(self, counts: Pair, ranges: Pair, key: u32) -> (Amount, Amount) {
  (
    Amount { instructions: @books.get(counts.was, key), on_paths: @books.range(ranges.was, key) },
    Amount { instructions: @books.get(counts.now, key), on_paths: @books.range(ranges.now, key) },
  )
}

// Returns a channel with a write that has moved across the checkpoint, or that's in a pass which a
// switch would skip.
pub fn Writes.moved(self, point: Point) -> Name? {
  @crossing(point.old_block, point.new_block) else @in_loop(point.skipped_passes())
}

// Returns a channel that one version writes more often before the checkpoint, and less often after.
fn Writes.crossing(self, old_block: BlockId, new_block: BlockId) -> Name? {
  (counts, ranges) = (@counted.at(old_block, new_block), @ranged.at(old_block, new_block))
  for before in [counts.0, ranges.0] {
    for after in [counts.1, ranges.1] {
      found = @books.find(before, after, key => {
        (old_before, new_before) = @amounts(counts.0, ranges.0, key)
        (old_after, new_after) = @amounts(counts.1, ranges.1, key)
        (old_before.exceeds(new_before) and new_after.exceeds(old_after))
          or (new_before.exceeds(old_before) and old_after.exceeds(new_after))
      })

      if found is some(key) { return @channels.key_at(key) }
    }
  }

  none
}

// Returns a channel that both versions write, and that the new one writes in this loop.
fn Writes.in_loop(self, span: Span) -> Name? {
  (position, channel) = try @placed.get(@placed.partition_point(write => write.0 < span.start))
  if span.has(position) { channel } else { none }
}
