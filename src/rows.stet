// Many short lists, stored end to end in one allocation.

pub type Rows<T> { starts: List<u32>, items: List<T> }

// Puts each item in the row that its pair names, keeping their order. It's a counting sort.
pub fn group<T: Plain + Copy>(row_count: Size, pairs: [(u32, T)]) -> Rows<T> {
  var starts = List.filled(row_count + 1, u32(0))
  for (row, _) in pairs { starts[row] += 1 }
  for row in 0..row_count { starts[row + 1] += starts[row] }

  var items = pairs.map(((_, item)) => item)
  for (row, item) in reverse pairs {
    starts[row] -= 1
    items[starts[row]] = item
  }

  Rows { starts, items }
}

pub fn Rows.of(self, row: Int) -> [T] { @items[@starts[row]..@starts[row + 1]] }

test "each row has its own items, in order" (given: List<(Bool, u8)>) {
  pairs = given.map(((is_last, item)) => (if is_last { u32(2) } else { u32(0) }, item))
  rows = group(3, pairs)
  for row in 0..3 {
    expect rows.of(row) == pairs.filter(pair => pair.0 == row).map(pair => pair.1)
  }
}
