// Reads a routine from its listing, which has an instruction on each line, and checks its types.
import ./bytecode { Expression, Instruction, Operand, Routine, Slot }
import ./lines { BadLine, Mistake, check_name }
import ./ops { Op, Type }

type Assembler {
  routine: Routine = Routine {},
  jumps: List<(Int, Text)> = [],  // the address of each jump or branch, and the label that it names
}

pub fn parse(text: Str) -> Routine fails BadLine {
  claim if succeeds {
    bytecode.is_linked(result.code) and result.lists_its_checkpoints()
  }

  var assembler = Assembler {}
  assembler.emit(:label, 0)
  lines.each_line(text, (line, words) => {
    match words {
      [first, _, ..]
        if words[1] != "=" and Type.from_name(first) is some(of) => for name in words[1..] {
          assembler.declare(name, of)
        }
      else => assembler.add(words, line)
    }
  })

  assembler.emit(:stop, 0)
  assembler.link()
  take assembler.routine
}

// Each label and checkpoint is where its list says, and each jump is listed for `link`.
spec fn Assembler.is_in_order(self) -> Bool {
  code = @routine.code
  @routine.lists_its_checkpoints()
    and (every _, address in @routine.labels { address < code.size and code[address] is :label })
    and (every jump in @jumps {
      0 <= jump.0 < code.size and code[jump.0].target() is not none
    })
    and every address, instruction in code {
      if instruction.target() is not none {
        any jump in @jumps { jump.0 == address }
      }
    }
}

fn Assembler.add(edit self, words: [Str], line: Int) {
  proved require @is_in_order()
  claim if succeeds {
    @is_in_order() and (old @routine.code).is_prefix_of(@routine.code)
  }

  @emit(@instruction(words), line)
}

fn Assembler.emit(edit self, instruction: Instruction, line: Int) {
  @routine.code.push(instruction)
  @routine.lines.push(u32(line))
}

fn Assembler.declare(edit self, name: Str, of: Type) {
  check_name(name)
  if ops.parse_literal(name) is not none { fail Mistake { message: "`{name}` is a literal" } }
  if not @routine.variables.add(name) { fail Mistake { message: "`{name}` is declared twice" } }
  @routine.types.push(of)
}

fn Assembler.instruction(edit self, words: [Str]) -> Instruction {
  address = @routine.code.size
  match words {
    [name, "=", "read", channel] => :input(@variable(name), @channel(channel))
    [name, "=", _, ..] => @assignment(name, words[2..])
    ["write", channel, value] => :output(@channel(channel), @operand(value))
    ["keep", name] => :keep(@variable(name))
    ["checkpoint", name] => {
      name_address(edit @routine.checkpoints, "checkpoint", name, address)
      :checkpoint(u32(@routine.checkpoints.size - 1))
    }
    ["jump", label] => {
      @jumps.push((address, label))
      :jump(0)
    }
    ["branch", name, label] => {
      condition = @variable(name)
      if @routine.types[condition] != :bool { fail Mistake { message: "`{name}` isn't a bool" } }
      @jumps.push((address, label))
      :branch(condition, 0)
    }
    ["stop"] => :stop
    [word] if word.strip_suffix(":") is some(label) => {
      name_address(edit @routine.labels, "label", label, address)
      :label
    }
    else => fail Mistake { message: "`{words.join(" ")}` isn't an instruction" }
  }
}

fn name_address(edit addresses: Map<Text, u32>, kind: Str, name: Str, address: Int) {
  check_name(name)
  if addresses.has(name) {
    fail Mistake { message: "there's already a {kind} `{name}`" }
  }

  addresses[name] = u32(address)
}

fn Assembler.assignment(self, name: Str, words: [Str]) -> Instruction {
  slot = @variable(name)
  :assign(slot, parse_value(name, slot, words, @routine.types, word => @operand(word)))
}

// Reads the words after an assignment's `=`, and checks that they give its variable's type.
pub fn parse_value(
  name: Str,
  slot: Slot,
  words: [Str],
  types: [Type],
  operand: fn(Str) -> Operand fails Mistake,
) -> Expression {
  expression = if words is [word] {
    Expression.just(operand(word))
  } else {
    parse_operation(words, types, operand)
  }

  given = match expression {
    :just(only) => only.type_in(types)
    :apply(op, _, _) => op.gives
  }

  declared = types[slot]
  if given != declared {
    fail Mistake { message: "`{name}` has type {declared.name}, but is given {given.name}" }
  }

  expression
}

fn parse_operation(
  words: [Str],
  types: [Type],
  operand: fn(Str) -> Operand fails Mistake,
) -> Expression {
  mnemonic = words[0]
  a = operand(words[1])
  b = if words.size > 2 { operand(words[2]) } else { a }
  (first, second) = (a.type_in(types), b.type_in(types))
  for op in Op.all {
    if op.takes == first == second and op.arity == words.size - 1 and op.mnemonic == mnemonic {
      return :apply(op, a, b)
    }
  }

  names = words[1..].map(word => operand(word).type_in(types).name)
  fail Mistake { message: "there's no operation `{mnemonic} {names.join(", ")}`" }
}

fn Assembler.operand(self, word: Str) -> Operand {
  if @routine.slot(word) is some(slot) { return :slot(slot) }
  value = ops.parse_literal(word)
    else fail Mistake { message: "`{word}` isn't a declared variable or a literal" }

  :literal(value)
}

fn Assembler.variable(self, name: Str) -> Slot {
  @routine.slot(name) else fail Mistake { message: "`{name}` isn't declared" }
}

fn Assembler.channel(edit self, name: Str) -> u32 {
  if @routine.channels.position(name) is some(known) { return u32(known) }
  check_name(name)
  @routine.channels.add(name)
  u32(@routine.channels.size - 1)
}

// Points each jump at its label, which may come later in the listing.
fn Assembler.link(edit self) {
  proved require @is_in_order()
    and @routine.code.first() is some(:label)
    and @routine.code.last() is some(:stop)
  claim if succeeds {
    bytecode.is_linked(@routine.code) and @routine.lists_its_checkpoints()
  }

  for done, (address, label) in @jumps {
    invariant every at, instruction in @routine.code {
      instruction == (old @routine.code)[at]
        or (instruction.target() is not none and (old @routine.code)[at].target() is not none)
    }

    invariant every jump in @jumps[..done] {
      @routine.code[jump.0].target() is some(target)
        and target < @routine.code.size
        and (old @routine.code)[target] is :label
    }

    target = @routine.labels.get(label)
      else fail BadLine { line: @routine.lines[address], message: "there's no label `{label}`" }

    edit jump = @routine.code[address]
    jump = if jump is :branch(condition, _) { :branch(condition, target) } else { :jump(target) }
  }
}
