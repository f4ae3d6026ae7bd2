// A routine that has passed every check, so that it can be run or planned for.
import codec
import sha256
import ./bytecode { Routine, Slot }
import ./flow { BlockId, Graph }
import ./lines { BadLine }
import ./listing
import ./liveness

// No path through it reads a variable before setting it. So a live variable always has a value.
pub type Version {
  pub readonly routine: Routine,
  pub readonly graph: Graph,
  pub readonly digest: Text,
}
  claim flow.cover(@graph.blocks, @routine.code) and @graph.lists_predecessors()
  claim @routine.lists_its_checkpoints()
  claim every slot in 0..@routine.types.size { not liveness.is_live(@routine.code, 0, slot) }

// For a block that's a label, as the head of a loop is.
pub fn Version.label_of(self, block: BlockId) -> Str {
  @routine.label_at(@graph.blocks[block].start)
}

pub fn Version.line_of(self, block: BlockId) -> u32 { @routine.lines[@graph.blocks[block].start] }

// The text's SHA-256, in hex.
pub spec fn digest_of(text: [u8]) -> [u8] { codec.hex_of(sha256.sha256_of(text)) }

pub fn digest(text: Str) -> Text {
  claim result == digest_of(text)

  codec.hex(sha256.sha256(text))
}

pub fn load(text: Str) -> Version fails BadLine {
  claim if succeeds {
    result.digest == digest_of(text) and identical(result.routine, listing.parse(text))
  }

  routine = listing.parse(text)
  graph = flow.graph(routine.code)
  unset = liveness.find(routine, graph, [0], (_, _) => {})[0]
  if unset.first() is some(slot) {
    fail BadLine {
      line: routine.lines[early_read(routine, graph, slot)],
      message: "`{routine.name(slot)}` may be read before it's set",
    }
  }

  Version { routine, graph, digest: digest(text) }
}

// Returns the address of a read that can come before the variable is set.
fn early_read(routine: Routine, graph: Graph, slot: Slot) -> Int {
  var is_seen = List.filled(graph.blocks.size, false)
  var waiting: List<BlockId> = [0]
  while waiting.pop() is some(id) {
    if replace(edit is_seen[id], true) { continue }
    block = graph.blocks[id]
    var is_read = false, is_set = false
    for address in block.start..block.end {
      routine.code[address].each_slot_read(other => if other == slot { is_read = true })
      if is_read and not is_set { return address }
      if routine.code[address].slot_written() == slot { is_set = true }
    }

    if not is_set { block.each_successor(to => waiting.push(to)) }
  }

  panic("a variable that's live at the entry has a read that it reaches")
}
