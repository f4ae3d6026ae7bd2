// Why the counting sort puts each item in its row.
part of rows

// How many items belong in the rows before this one.
spec fn count_before<T: Exact>(pairs: [(u32, T)], row: Int) -> Int {
  pairs.count(pair => pair.0 < row)
}

proof fn rows_are_adjacent<T: Exact>(pairs: [(u32, T)], row: Int) {
  about count_before(pairs, row), in_row(pairs, row)
  claim count_before(pairs, row + 1) == count_before(pairs, row) + in_row(pairs, row).size
}

// The row's items from `pairs[from..]` are at its end, where they begin at `start`.
spec fn is_filled<T: Exact>(
  pairs: [(u32, T)],
  from: Int,
  row: Int,
  items: [T],
  start: Int,
) -> Bool {
  opaque
  end = count_before(pairs, row + 1)
  0 <= from <= pairs.size
    and 0 <= start <= end <= items.size
    and identical(items[start..end], in_row(pairs[from..], row))
}

spec fn are_filled<T: Exact>(pairs: [(u32, T)], from: Int, items: [T], starts: [u32]) -> Bool {
  opaque
  every row, start in starts { is_filled(pairs, from, row, items, start) }
}

proof fn none_filled<T: Exact>(pairs: [(u32, T)], items: [T], starts: [u32]) {
  require items.size == pairs.size
  require every row, start in starts { start == count_before(pairs, row + 1) }
  claim are_filled(pairs, pairs.size, items, starts)
}

proof fn stays_in_its_row<T: Exact>(pairs: [(u32, T)], from: Int, row: Int) {
  require 0 <= from <= pairs.size
  claim count_before(pairs, row) + in_row(pairs[from..], row).size <= count_before(pairs, row + 1)

  // The next row begins just where this one ends.
  rows_are_adjacent(pairs, row)
}

proof fn one_more_filled<T: Exact>(
  pairs: [(u32, T)],
  at: Int,
  old_items: [T],
  old_starts: [u32],
  items: [T],
  starts: [u32],
) {
  require 0 <= at < pairs.size, are_filled(pairs, at + 1, old_items, old_starts)

  (row, item) = (pairs[at].0, pairs[at].1)

  require row < starts.size == old_starts.size, starts[row] == old_starts[row] - 1
  require every other, start in starts { other == row or start == old_starts[other] }
  require starts[row] < old_items.size, identical(items, old_items.with_item_at(starts[row], item))

  claim are_filled(pairs, at, items, starts)

  prove is_filled(pairs, at + 1, row, old_items, old_starts[row])
  stays_in_its_row(pairs, at, row)
  prove every other, start in starts {
    if other != row { is_filled(pairs, at, other, items, start) }
  } by {
    prove identical(in_row(pairs[at..], other), in_row(pairs[at + 1..], other))
    stays_in_its_row(pairs, at, other)
  }
}

proof fn all_filled<T: Exact>(pairs: [(u32, T)], items: [T], starts: [u32]) {
  require are_filled(pairs, 0, items, starts)
  claim every row in 0..starts.size - 1 {
    starts[row] <= starts[row + 1] <= items.size
      and identical(items[starts[row]..starts[row + 1]], in_row(pairs, row))
  }
}
