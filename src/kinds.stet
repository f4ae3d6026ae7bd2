// Lists a version's updates of its variables, each with a kind that another version's can match.
//
// A kind comes from shapes. A shape is a digest of a formula, in which a variable that a loop hands
// from pass to pass goes by its name. So unlike a term, it doesn't depend on which of that
// variable's updates came before.
import ./bytecode { Instruction, Operand, Routine, Slot }
import ./flow { BlockId }
import ./numbering { Numbering }
import ./prints { mix }
import ./scopes { Scopes }
import ./terms { Name, Terms }
import ./version { Version }

// An instruction in a loop that sets a variable. Two with the same kind make the same update. One
// that follows a branch is listed again, with that branch's outcome as part of its kind.
pub data VariableUpdate { block: BlockId, variable: Name, kind: u64 }

type Shapes {
  names: List<Name>,         // by slot
  goes_by_name: List<Bool>,  // by slot
  held: Scopes<u64>,
}

// Each variable in `aliases` goes by the name that it has there, whether or not it's running.
pub fn find(
  version: Version,
  values: Numbering,
  aliases: Map<Slot, Name>,
  edit table: Terms,
) -> List<VariableUpdate> {
  (Version { routine, graph, .. }, outline) = (version, values.outline)
  if outline.nest.ends.is_empty() { return [] }
  var shapes = Shapes(values, aliases), found = List<VariableUpdate>()

  // By block, the shape of the nearest outcome of a branch that it needs.
  var guards: List<u64?> = List.filled(graph.blocks.size, none)
  for id in outline.tree.order {
    block = graph.blocks[id]
    guards[id] = guards[id] else guards[outline.tree.parents[id]]
    shapes.held.enter(id, outline.tree)
    for at in outline.merged_at.of(id) {
      slot = outline.merged[at].merge.slot
      shapes.held.set(slot, shapes.of_name(slot))
    }

    for instruction in routine.code[block.start..block.end] {
      (slot, shape) = shapes.of_setting(instruction, routine, edit table) else continue
      shapes.held.set(slot, shape)
      if outline.nest.outermost[id] is none { continue }
      kind = mix(shapes.names[slot], shape)
      update = VariableUpdate { block: id, variable: values.names[slot], kind }
      found.push(update)
      if guards[id] is some(guard) {
        found.push(VariableUpdate { ..update, kind: mix(kind, guard) })
      }
    }

    :branch(condition, _) = routine.code[block.end - 1] else continue
    block.each_edge((to, is_taken) => if graph.predecessors.of(to).size == 1 {
      guards[to] = mix(shapes.held.live(condition), u64(is_taken))
    })
  }

  found
}

fn Shapes.new(values: Numbering, aliases: Map<Slot, Name>) -> Shapes {
  var names = copy values.names, goes_by_name = List.filled(names.size, false)
  for merged in values.outline.merged {
    if merged.merge.kind is :running { goes_by_name[merged.merge.slot] = true }
  }

  for slot, name in aliases {
    names[slot] = name
    goes_by_name[slot] = true
  }

  Shapes { held: scopes.new(names.size), names, goes_by_name }
}

// Returns the variable that an instruction sets, if any, and the shape of what it gets.
fn Shapes.of_setting(
  self,
  instruction: Instruction,
  routine: Routine,
  edit table: Terms,
) -> (Slot, u64)? {
  match instruction {
    :assign(slot, :just(a)) => (slot, @of_operand(a, slot))
    :assign(slot, :apply(op, a, b)) =>
      (slot, mix(mix(u64(Int(op)), @of_operand(a, slot)), @of_operand(b, slot)))
    :input(slot, channel) =>
      (slot, mix(@of_name(slot), table.name(routine.channels.key_at(channel))))
    :output(_, _) | :keep(_) | :checkpoint(_) | :label | :jump(_) | :branch(_, _) | :stop => none
  }
}

fn Shapes.of_name(self, slot: Slot) -> u64 { mix(0, @names[slot]) }

// For an operand of an instruction that sets `target`.
fn Shapes.of_operand(self, operand: Operand, target: Slot) -> u64 {
  match operand {
    :slot(slot) if slot == target or @goes_by_name[slot] => @of_name(slot)
    :slot(slot) => @held.live(slot)
    :literal(value) => mix(1, value.bits)
  }
}
