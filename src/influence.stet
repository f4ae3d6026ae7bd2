// Finds the work that a changed value has gone into.
//
// A print depends on its parts, and an unknown on its definition once its loop has finished, so
// there are cycles. Answers last from one checkpoint to the next, until something below them
// changes.
import ./prints { Print, Prints, zero }
import ./rows { Rows }
import ./work { Unknown }

// `pin` says whether it has changed, whatever it was made from.
data Node {
  a: Print,
  b: Print,
  definition: Print = zero,
  pin: Bool? = none,
  is_changed: Bool? = none,
}

pub type Influence {
  nodes: List<Node>,  // by print
  users: Rows<Print>,
  unknowns: List<Unknown>,  // in the order that their loops finish
  finished: Size = 0,       // Only this many of those have their definitions in their nodes.
}

pub fn Influence.new(made: Prints, take unknowns: List<Unknown>) -> Influence {
  var nodes = List<Node>(), uses = unknowns.map(unknown => (unknown.definition, unknown.print))
  for id in 0..made.count() {
    (a, b) = made.parts_of(Print(id))
    nodes.push(Node { a, b })
    uses.extend([(a, Print(id)), (b, Print(id))])
  }

  unknowns.sort_by_int(unknown => unknown.finished_at)
  Influence { users: rows.group(nodes.size, uses), nodes, unknowns }
}

fn Node.parts(self) -> [Print; 3] {
  if @pin is none { [@a, @b, @definition] } else { [zero; 3] }
}

// This and `pin` call `forgotten` with each print whose answer may no longer hold.
pub fn Influence.move_to(edit self, position: u32, forgotten: fn(Print)) {
  finished = @unknowns.partition_point(unknown => unknown.finished_at <= position)
  for at in min(finished, @finished)..max(finished, @finished) {
    Unknown { print, definition, .. } = @unknowns[at]
    @nodes[print].definition = if at < finished { definition } else { zero }
    @forget(print, forgotten)
  }

  @finished = finished
}

pub fn Influence.pin(edit self, print: Print, is_changed: Bool?, forgotten: fn(Print)) {
  if replace(edit @nodes[print].pin, is_changed) != is_changed { @forget(print, forgotten) }
}

fn Influence.forget(edit self, print: Print, forgotten: fn(Print)) {
  var waiting: List<Print> = [print]
  while waiting.pop() is some(id) {
    if @nodes[id].is_changed.take() is none { continue }
    forgotten(id)
    @push_users(id, edit waiting)
  }
}

fn Influence.push_users(self, print: Print, edit waiting: List<Print>) {
  for user in @users.of(print) {
    if @nodes[user].is_changed is not none and @nodes[user].parts().has(print) {
      waiting.push(user)
    }
  }
}

// First takes all that's below the print to be unchanged, and then spreads the changes back up.
pub fn Influence.is_changed(edit self, print: Print) -> Bool {
  var waiting: List<Print> = [print], changed = List<Print>()
  while waiting.pop() is some(id) {
    node = @nodes[id]
    if node.is_changed is not none { continue }
    @nodes[id].is_changed = false
    waiting.extend(node.parts())
    if node.pin == true or node.parts().any(part => @nodes[part].is_changed == true) {
      changed.push(id)
    }
  }

  while changed.pop() is some(id) {
    if replace(edit @nodes[id].is_changed, true) == false { @push_users(id, edit changed) }
  }

  @nodes[print].is_changed == true
}
