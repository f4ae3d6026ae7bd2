test "each needed variable has to have a source of its type" {
  available: Layout = Map.of_pairs([(Slot(0), Type.int), (Slot(1), Type.float)])
  needed: Layout = Map.of_pairs([(Slot(4), Type.float)])
  formulas: List<Formula> = [Formula { op: :to_float, a: :original(0), b: :original(0) }]
  sources: List<(Source, Bool)> = [
    (:original(1), true),
    (:formula(0), true),
    (:literal(ops.float(1.0)), true),
    (:original(0), false),
    (:original(2), false),
    (:formula(1), false),
    (:literal(ops.int(1)), false),
  ]
  for (source, is_right) in sources {
    recipe = Recipe { formulas, goals: [Goal { slot: 4, source }] }
    expect recipe.supplies(needed, available) == is_right
  }

  expect not Recipe {}.supplies(needed, available)
  expect not Recipe { goals: [Goal { slot: 3, source: :original(1) }] }.supplies(needed, available)

  mistyped = Formula { op: :add_float, a: :original(1), b: :original(0) }
  expect not Recipe { formulas: [mistyped] }.supplies(Map(), available)

  circular = Formula { op: :add_float, a: :original(1), b: :formula(0) }
  expect not Recipe { formulas: [circular] }.supplies(Map(), available)
}
