import ./model { Sample, stack_of }

test "a load may equal the limit, and doesn't include the container itself" {
  expect is_within_limits(stack_of([(0, 30, 20), (0, 12, 8), (0, 8, 0)]))
  expect not is_within_limits(stack_of([(0, 30, 19), (0, 12, 8), (0, 8, 0)]))
  expect not is_within_limits(stack_of([(0, 30, 20), (0, 12, 7), (0, 8, 0)]))
  expect is_within_limits([])
}

test "loads agree with the model" (samples: List<Sample>) {
  stack = model.from_samples(samples)
  expect is_within_limits(stack) == model.is_safe(stack)
}
