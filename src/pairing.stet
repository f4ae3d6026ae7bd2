// Pairs the items of one version with those of the other, by one kind of likeness after another.

pub type Pairing {
  pub readonly of_old: List<u32?>,  // the new item that each old one is paired with
  pub readonly of_new: List<u32?>,
}

pub fn Pairing.new(old_count: Size, new_count: Size) -> Pairing {
  Pairing { of_old: List.filled(old_count, none), of_new: List.filled(new_count, none) }
}

// Does nothing if either has a partner already.
pub fn Pairing.pair(edit self, was: u32, now: u32) {
  if @of_old[was] is not none or @of_new[now] is not none { return }
  @of_old[was] = now
  @of_new[now] = was
}

// Of the items that are left, pairs the nth old one that has some key with the nth new one.
pub fn Pairing.pair_by<K: Key + Copy>(edit self, old_keys: [K], new_keys: [K]) {
  var waiting = Map<K, List<u32>>()
  for was, key in reverse old_keys {
    if @of_old[was] is none { waiting.get_or_insert(key, []).push(u32(was)) }
  }

  for now, key in new_keys {
    if @of_new[now] is not none { continue }
    edit alike = waiting.get(key) else continue
    if alike.pop() is some(was) { @pair(was, u32(now)) }
  }
}

test "earlier likenesses come first, and what's alike is paired in order" {
  var made = Pairing(3, 4)
  made.pair_by([1, 2, 3], [7, 3, 8, 9])
  made.pair_by([0, 0, 0], [0, 0, 0, 0])
  expect made.of_new == [0, 2, 1, none] and made.of_old == [0, 2, 1]
}
