import ./model { stack_of }

fn inversion_in(stack: [Container]) -> Inversion {
  var batch = Batch.new(stack.size), trial = Trial.new(stack.size)
  batch.load(3, stack)
  trial.record(batch)
  trial.inversion(3)
}

test "every short stack of three weights has the model's inversion and worst pair" {
  height = each(0..=6)
  for weights in 0..Int(3).pow(height) {
    stack = stack_of(List.filled_by(height, tier => (0, weights / Int(3).pow(tier) % 3, 9)), [1])
    found = inversion_in(stack)
    expect found.kilograms == model.inversion(stack)
    if model.worst_pair(stack) is some(pair) {
      expect (stack[found.heavy_tier], stack[found.light_tier]) == pair
    }
  }
}

test "the largest inversion fits in a lane" {
  expect inversion_in(stack_of([(0, 0, 0), (0, max_kilograms, 0)]))
    == Inversion { kilograms: max_kilograms, heavy_tier: 1, light_tier: 0 }
  expect inversion_in(stack_of([(0, max_kilograms, 0), (0, 0, 0)])).kilograms == 0
}
