import ./recipe { Goal }

fn move(to: Slot, from: Slot) -> Step { Step { slot: to, expression: :just(:slot(from)) } }

const swapped = Recipe {
  goals: [Goal { slot: 0, source: :original(1) }, Goal { slot: 1, source: :original(0) }],
}

test "a swap through a spare slot is accepted, and works" {
  steps: List<Step> = [move(2, 0), move(0, 1), move(1, 2)]
  expect Proposal { steps, results: [:original(0), :original(1), :original(0)] }.carries_out(
    swapped
  )

  var frame: List<u64> = [10, 20, 0]
  apply(steps, edit frame)
  expect frame == [20, 10, 10]
}

test "a swap that overwrites a value too early is refused, whatever it says that it does" {
  results: List<Source?> = [:original(1), :original(each(Slot(0), Slot(1)))]
  expect not Proposal { steps: [move(0, 1), move(1, 0)], results }.carries_out(swapped)
  expect not Proposal {}.carries_out(swapped)
}

test "a formula has to be given its own operation and operands" {
  difference = Recipe {
    formulas: [Formula { op: :sub_int, a: :original(0), b: :original(1) }],
    goals: [Goal { slot: 0, source: :formula(0) }],
  }

  expressions: List<(Expression, Bool)> = [
    (:apply(:sub_int, :slot(0), :slot(1)), true),
    (:apply(:sub_int, :slot(1), :slot(0)), false),
    (:apply(:add_int, :slot(0), :slot(1)), false),
    (:just(:slot(0)), false),
  ]
  for (expression, is_right) in expressions {
    proposal = Proposal { steps: [Step { slot: 0, expression }], results: [:formula(0)] }
    expect proposal.carries_out(difference) == is_right
  }
}

test "a trade swaps any bits" (a: u64, b: u64) {
  var frame = [a, b]
  apply(trade(0, 1), edit frame)
  expect frame == [b, a]
}

fn as_trades(steps: [Step]) -> Proposal {
  Proposal { steps, results: List.filled(steps.size, none) }
}

test "a trade has to be whole, and between two slots" {
  steps = trade(0, 1)
  expect as_trades(steps).carries_out(swapped)
  expect not as_trades(steps[..2]).carries_out(swapped)
  expect not as_trades([steps[0], steps[1], steps[0]]).carries_out(swapped)

  kept = Recipe { goals: [Goal { slot: 0, source: :original(0) }] }
  expect not as_trades(trade(0, 0)).carries_out(kept)
}
