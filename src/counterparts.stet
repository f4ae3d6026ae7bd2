// Finds each loop's counterpart in the other version, and the loops that a checkpoint has left.
//
// `Baseline.number_loops` matches loops too, but strictly, since a match there lets a value be
// copied. A match here only says which two loops to compare, so it pairs as many as it can. A wrong
// guess shows up as changed work, while a loop with no counterpart loses its results, and lets a
// checkpoint leave it unnoticed.
import ./flow { BlockId }
import ./loops { Loops }
import ./pairing { Pairing }
import ./prints { mix }
import ./version { Version }

pub type Counterparts {
  old_nest: read Loops,
  new_nest: read Loops,
  of_old: Map<BlockId, BlockId>,
  of_new: Map<BlockId, BlockId>,
  // For each old loop in `of_old`, the largest around it up to which the versions nest alike.
  nested_alike: Map<BlockId, BlockId> = Map(),
}

data Described {
  heads: Set<BlockId>,
  labels: List<Text>,
  operations: List<u64>,        // a digest of those in no inner loop, without their operands
  channels: List<List<Text>>,   // those that it reads, in no inner loop
  checkpoints: Map<Text, u32>,  // the innermost loop of each that's in one
}

fn Described.bodies(self) -> List<(u64, List<Text>)> {
  List.filled_by(@heads.size, at => (@operations[at], @channels[at]))
}

// A loop goes by its label. One that's been renamed goes by its operations and readings, or else by
// a checkpoint that it holds, its readings alone or its order.
pub fn find(
  outgoing: Version,
  old_nest: Loops,
  incoming: Version,
  new_nest: Loops,
) -> Counterparts {
  (was, now) = (describe(outgoing, old_nest), describe(incoming, new_nest))
  var paired = Pairing(was.heads.size, now.heads.size)
  paired.pair_by(was.labels, now.labels)
  paired.pair_by(was.bodies(), now.bodies())
  for name, old_loop in was.checkpoints {
    if now.checkpoints.get(name) is some(new_loop) { paired.pair(old_loop, new_loop) }
  }

  paired.pair_by(was.channels, now.channels)
  paired.pair_by(List.filled(was.heads.size, 0), List.filled(now.heads.size, 0))

  var found = Counterparts { old_nest, new_nest, of_old: Map(), of_new: Map() }
  for at, partner in paired.of_old {
    (old_head, new_head) = (was.heads.key_at(at), now.heads.key_at(partner else continue))
    found.of_old[old_head] = new_head
    found.of_new[new_head] = old_head
    found.nested_alike[old_head] = found.alike_around(old_head, new_head) else old_head
  }

  found
}

// The loops around this pair have to have been noted.
fn Counterparts.alike_around(self, old_head: BlockId, new_head: BlockId) -> BlockId? {
  outer = try @old_nest.parents[old_head]
  if @new_nest.has(try @of_old.get(outer), new_head) { @nested_alike[outer] } else { none }
}

fn describe(version: Version, nest: Loops) -> Described {
  Version { routine, graph, .. } = version
  var found = Described {
    heads: Set(),
    labels: [],
    operations: [],
    channels: [],
    checkpoints: Map(),
  }

  for id in nest.blocks() {
    head = nest.innermost[id] else continue
    block = graph.blocks[id]
    if head == id {
      found.heads.add(head)
      found.labels.push(version.label_of(head))
      found.operations.push(0)
      found.channels.push([])
    }

    at = found.heads.position(head) else panic("a loop begins with its head")
    for instruction in routine.code[block.start..block.end] {
      if instruction is :assign(_, :apply(op, _, _)) {
        found.operations[at] = mix(found.operations[at], u64(Int(op)))
      } else if instruction is :input(_, channel) {
        found.channels[at].push(routine.channels.key_at(channel))
      } else if instruction is :checkpoint(number) {
        found.checkpoints[routine.checkpoints.key_at(number)] = u32(at)
      }
    }
  }

  found
}

// Gives a new loop its counterpart's head, or else a number that no old loop has.
pub fn Counterparts.number(self, new_head: BlockId) -> u32 {
  @of_new.get(new_head) else u32(@old_nest.spans.size) + new_head
}

// Returns the loops that hold a checkpoint in the old version and not in the new, from the inside
// out, each with its counterpart.
pub fn Counterparts.left(self, old_block: BlockId, new_block: BlockId) -> List<(BlockId, BlockId)> {
  var found = List<(BlockId, BlockId)>(), around = @old_nest.innermost[old_block]
  while around is some(head) {
    around = @old_nest.parents[head]
    new_head = @of_old.get(head) else continue
    if @new_nest.has(new_head, new_block) {
      around = @old_nest.parents[@nested_alike[head]]
    } else {
      found.push((head, new_head))
    }
  }

  found
}
