// A table indexed by small numbers, which can be emptied in constant time. So the work at one
// checkpoint depends on what's live there, and not on the size of the routine.

pub type Marks<T> { entries: List<(u32, T)?> = [], round: u32 = 0 }

pub fn new<T: Plain + Copy>() -> Marks<T> { Marks {} }

pub fn Marks.clear(edit self) { @round += 1 }

pub fn Marks.get<T: Plain + Copy>(self, index: u32) -> T? {
  (round, value) = try try @entries.get(index)
  if round == @round { value } else { none }
}

pub fn Marks.put<T: Plain + Copy>(edit self, index: u32, value: T) {
  if index >= @entries.size { @entries.grow_to(Int(index) + 1, none) }
  @entries[index] = (@round, value)
}

test "a mark lasts until the table is cleared" {
  var table = new<Int>()
  table.put(3, 30)
  expect table.get(3) == 30 and table.get(2) is none and table.get(4) is none
  table.clear()
  expect table.get(3) is none
}
