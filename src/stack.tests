import ./model { Sample, stack_of }

test "a load may equal the limit, and doesn't include the container itself" {
  expect find_overload(stack_of([(0, 30, 20), (0, 12, 8), (0, 8, 0)])) is none
  expect find_overload(stack_of([(0, 30, 19), (0, 12, 8), (0, 8, 0)]))
    == Overload { tier: 0, load: 20 }
  expect find_overload(stack_of([(0, 30, 20), (0, 12, 7), (0, 8, 0)]))
    == Overload { tier: 1, load: 8 }
  expect find_overload([]) is none
}

test "a container is lifted once at each port where it's in the way" {
  stack = stack_of([(0, 1, 9), (0, 1, 9), (1, 1, 9), (2, 1, 9)])
  var by_port = [0; 3]
  add_lifts(stack, edit by_port)
  expect by_port == [2, 1, 0]
  expect count_lifts(stack) == 3
}

test "loads and lifts agree with the model" (samples: List<Sample>) {
  stack = model.from_samples(samples)
  expect (find_overload(stack) is none) == model.is_safe(stack)

  var by_port = List.filled(model.port_count, 0)
  add_lifts(stack, edit by_port)
  expect by_port == model.sail(stack)
  expect count_lifts(stack) == by_port.sum()
}
