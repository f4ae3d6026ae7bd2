import random { Rng }

// Neither 0 nor 1, which nothing can change.
fn any_print(edit rng: Rng, made: Prints) -> Print { Print(2 + rng.below(made.count() - 2)) }

// Remembers nothing, and goes round until nothing more can have changed.
fn plainly_changed(made: Prints, finished: [Unknown], pins: [Bool?]) -> List<Bool> {
  var changed = List.filled(pins.size, false)
  for _ in pins {
    for id, pin in pins {
      (a, b) = made.parts_of(Print(id))
      is_redefined = finished.any(unknown => unknown.print == id and changed[unknown.definition])
      changed[id] = pin else (changed[a] or changed[b] or is_redefined)
    }
  }

  changed
}

test "its answers match a plain search's, as pins and the position change" (seed: u32) {
  var rng = random.new(seed), made = Prints()
  leaves = List.filled_by(6, n => made.unknown(u64(n)))
  for _ in 0..12 {
    _ = made.unknown(9, any_print(edit rng, made), any_print(edit rng, made))
  }

  unknowns = leaves.map(print => Unknown {
    print,
    definition: any_print(edit rng, made),
    finished_at: u32(rng.below(4)),
  })

  var influence = Influence(made, unknowns), pins: List<Bool?> = List.filled(made.count(), none)
  var answered = Map<Print, Bool>()
  for _ in 0..20 {
    (position, pinned, asked) =
      (u32(rng.below(4)), any_print(edit rng, made), any_print(edit rng, made))
    pins[pinned] = if rng.chance(0.5) { none } else { rng.chance(0.5) }
    influence.move_to(position, print => { _ = answered.swap_remove(print) })
    influence.pin(pinned, pins[pinned], print => { _ = answered.swap_remove(print) })
    answered[asked] = influence.is_changed(asked)
    expected =
      plainly_changed(made, unknowns.filter(unknown => unknown.finished_at <= position), pins)
    for print, is_changed in answered { expect is_changed == expected[print] }
  }
}
