// Finds the constants that are certain, since no earlier advice can have replaced them. Advice is
// taken for one only if it came from a variable that's set again on some paths, and so has a merge.
import ./bytecode { Slot }
import ./flow { BlockId }
import ./numbering { Held, Outline }
import ./scopes
import ./version { Version }

// Has each block with the variables in which it leaves a certain constant.
pub type Constants { certain: Set<(BlockId, Slot)> }

pub fn find(version: Version, outline: Outline) -> Constants {
  Version { routine, graph, .. } = version
  var has_merge = List.filled(routine.types.size, false)
  for merged in outline.merged { has_merge[merged.merge.slot] = true }

  var holds_one = scopes.new<Bool>(routine.types.size), certain = Set<(BlockId, Slot)>()
  for id in outline.tree.order {
    holds_one.enter(id, outline.tree)
    code = routine.code[graph.blocks[id].start..graph.blocks[id].end]
    for instruction in code {
      slot = instruction.slot_written() else continue
      var is_certain = instruction is :assign(_, _)
      instruction.each_slot_read(operand => {
        if has_merge[operand] or not holds_one.live(operand) { is_certain = false }
      })

      holds_one.set(slot, is_certain)
    }

    for instruction in code {
      if instruction.slot_written() is some(slot) and holds_one.live(slot) {
        certain.add((id, slot))
      }
    }
  }

  Constants { certain }
}

pub fn Constants.is_certain(self, held: Held) -> Bool { @certain.has((held.set_in, held.slot)) }
