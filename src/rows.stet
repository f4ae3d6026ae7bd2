// Many short lists, stored end to end in one allocation.
part proofs/rows

pub type Rows<T> { starts: List<u32>, items: List<T> }

// The items that belong in a row, in order.
pub spec fn in_row<T: Exact>(pairs: [(u32, T)], row: Int) -> [T] {
  pairs.filter(pair => pair.0 == row).map(pair => pair.1)
}

// What `of` gives, or no items where that would panic.
pub spec fn Rows.row(self, row: Int) -> [T] {
  opaque
  is_there = 0 <= row < @starts.size - 1 and @starts[row] <= @starts[row + 1] <= @items.size
  if is_there { @items[@starts[row]..@starts[row + 1]] } else { [] }
}

// Puts each item in the row that its pair names, keeping their order. It's a counting sort.
pub fn group<T: Plain + Copy>(row_count: Size, pairs: [(u32, T)]) -> Rows<T> {
  claim every row in 0..row_count { identical(result.row(row), in_row(pairs, row)) }

  var starts = List.filled(row_count + 1, u32(0))
  for at, (row, _) in pairs {
    invariant every other in 0..=row_count { starts[other] == in_row(pairs[..at], other).size }

    starts[row] += 1
  }

  for row in 0..row_count {
    invariant every other in 0..=row { starts[other] == count_before(pairs, other + 1) }
    invariant every other in row + 1..=row_count { starts[other] == in_row(pairs, other).size }

    starts[row + 1] += starts[row]
  }

  var items = pairs.map(((_, item)) => item)
  proof none_filled(pairs, items, starts)
  for at, (row, item) in reverse pairs {
    invariant starts.size == row_count + 1 and are_filled(pairs, at, items, starts)

    spec (old_items, old_starts) = (items, starts)
    starts[row] -= 1
    items[starts[row]] = item
    proof one_more_filled(pairs, at, old_items, old_starts, items, starts)
  }

  proof all_filled(pairs, items, starts)
  Rows { starts, items }
}

pub fn Rows.of(self, row: Int) -> [T] {
  claim identical(result, @row(row))

  @items[@starts[row]..@starts[row + 1]]
}

test "each row has its own items, in order" (given: List<(Bool, u8)>) {
  pairs = given.map(((is_last, item)) => (if is_last { u32(2) } else { u32(0) }, item))
  rows = group(3, pairs)
  for row in 0..3 {
    expect rows.of(row) == pairs.filter(pair => pair.0 == row).map(pair => pair.1)
  }
}
