// Compares the versions' startups, by their way to each checkpoint and by what they write. Startup
// is the code that's in no loop, on the way to a checkpoint, and a switch can't run it again.
import ./changes { Changes }
import ./flow { BlockId }
import ./ledgers { Ledger, Ledgers, Pair }
import ./loops { Loops, Node }
import ./numbering { Numbering, Write }
import ./points { Point }
import ./prints { Print, mix }
import ./rows
import ./terms { Name, Terms }

// The maps are by the checkpoint's block.
pub type Startups {
  old_ways: Map<BlockId, Print> = Map(),
  new_ways: Map<BlockId, Print?> = Map(),  // none if it depends on work that has changed
  channels: Set<Name>,
  books: Ledgers,  // Each channel has the sum of its writes' digests.
  was: Map<BlockId, Ledger> = Map(),
  now: Map<BlockId, Ledger> = Map(),
}

pub fn find(was: Numbering, now: Numbering, edit changes: Changes, table: Terms) -> Startups {
  (old_writes, new_writes) = (writes_of(was), writes_of(now))
  channels = Set.of((old_writes + new_writes).map(write => write.channel))
  var found = Startups { channels, books: Ledgers(channels.size) }
  for _, block in was.blocks { found.old_ways[block] = changes.old_way(block) }
  for _, block in now.blocks {
    found.new_ways[block] = changes.new_way(block, now.outline.nest.position(block))
  }

  found.was = found.add_up(was, old_writes, write => {
    mix(changes.old_way(write.block), changes.old_work(write.value, table))
  })

  found.now = found.add_up(now, new_writes, write => {
    position = now.outline.nest.position(write.block)
    way = changes.new_way(write.block, position) else return outdated
    mix(way, changes.new_work(write.value, position, table) else return outdated)
  })

  found
}

// In place of the digest of a write that depends on a finished loop whose work has changed.
const outdated: u64 = 0

fn writes_of(numbering: Numbering) -> List<Write> {
  nest = numbering.outline.nest
  last = numbering.blocks.map((_, block) => nest.position(block)).max() else return []
  numbering.outline.writes.filter(write => {
    nest.outermost[write.block] is none and nest.position(write.block) < last
  })
}

// `digest` stands for when a write is made and with what. This adds its turn on its channel.
fn Startups.add_up(
  edit self,
  numbering: Numbering,
  writes: [Write],
  digest: fn(Write) -> u64,
) -> Map<BlockId, Ledger> {
  (nest, sweep) = (numbering.outline.nest, numbering.outline.sweeps.before)
  if writes.is_empty() {
    return Map.of(numbering.blocks.values(), block => (block, ledgers.empty))
  }

  keys = writes.map(
    write => (write.block, u32(@channels.position(write.channel) else panic("it's listed")))
  )
  earlier = @books.ranges(sweep, rows.group(nest.node_count, keys))
  var in_block = Map<(BlockId, u32), u32>(), amounts = List<(u32, (u32, u64))>()
  for at, (block, key) in keys {
    edit turn = in_block.get_or_insert((block, key), @books.range(earlier[block], key).most)
    turn += 1
    amounts.push((block, (key, mix(digest(writes[at]), turn))))
  }

  blocks = numbering.blocks.values()
  totals = @books.totals(
    sweep,
    rows.group(nest.node_count, amounts),
    blocks.map(id => after_startup(nest, id)),
  )
  Map.of(blocks, block => (block, totals[after_startup(nest, block)]))
}

// Every way into a loop leads to a checkpoint in it, so those ways are taken from its end.
fn after_startup(nest: Loops, block: BlockId) -> Node {
  if nest.outermost[block] is some(head) { nest.ends[head] } else { block }
}

pub fn Startups.is_way_changed(self, point: Point) -> Bool {
  @new_ways[point.new_block] != @old_ways[point.old_block]
}

// Returns the first channel that the startups write differently, on the way to a checkpoint, and
// that `matters` returns true for.
pub fn Startups.changed_channel(self, point: Point, matters: fn(Name) -> Bool) -> Name? {
  pair = Pair { was: @was[point.old_block], now: @now[point.new_block] }
  @channels.key_at(try @books.find(pair, pair, key => matters(@channels.key_at(key))))
}
