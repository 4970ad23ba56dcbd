import ./model { Sample, SmallWeight, stack_of }
import ./trial { Trial }

// Returns the containers of `draft`, which was loaded into this lane, in their present order.
fn Batch.unload(self, lane: Lane, draft: [Container]) -> List<Container> {
  var trial = Trial.new(draft.size)
  trial.record(self)
  List.filled_by(draft.size, tier => draft[trial.draft_tier(lane, tier)])
}

fn sorted_rows(stack: [Container], ordering: Ordering, allowance: i32 = 0) -> List<Size> {
  var batch = Batch.new(stack.size)
  batch.load(3, stack)
  batch.sort(ordering, [allowance; lanes])
  batch.unload(3, stack).map(container => container.row)
}

test "each ordering has its own idea of what goes low" {
  stack = stack_of([(0, 30, 10), (2, 5, 10), (1, 20, 90), (0, 10, 90)])
  expect sorted_rows(stack, :unloading) == [1, 2, 3, 0]
  expect sorted_rows(stack, :unloading_bearing) == [2, 3, 0, 1]
  expect sorted_rows(stack, :heavy_low) == [0, 2, 3, 1]
  expect sorted_rows(stack, :heavy_low_bearing) == [2, 3, 0, 1]
}

test "the steady ordering holds a light container back until what's left is near its weight" {
  stack = stack_of([(0, 20, 90), (1, 16, 90), (2, 12, 90)])
  expect sorted_rows(stack, :unloading_steady, 3) == [0, 1, 2]
  expect sorted_rows(stack, :unloading_steady, 4) == [1, 0, 2]
  expect sorted_rows(stack, :unloading_steady, 8) == [2, 1, 0]
}

test "the steady ordering counts a pinned container that's above, but not one that's below" {
  light = (1, 10, 90)
  heavy = (0, 14, 90)
  pin = (0, 19, 90)
  expect sorted_rows(stack_of([heavy, light, pin], [2]), :unloading_steady, 5) == [0, 1, 2]
  expect sorted_rows(stack_of([pin, heavy, light], [0]), :unloading_steady, 5) == [0, 2, 1]
}

test "the steady ordering puts bearing the load first" {
  expect sorted_rows(stack_of([(1, 20, 0), (0, 4, 90)]), :unloading_steady, 5) == [1, 0]
}

// A network that sorts every list of zeros and ones sorts every list.
test "the network sorts every stack of two ports, around every set of pins" {
  height = each(0..=6)
  for pins in 0..1 << height {
    pinned = List.filled_by(height, tier => tier).filter(tier => ((pins >> tier) & 1) == 1)
    for ports in 0..1 << height {
      stack = stack_of(List.filled_by(height, tier => ((ports >> tier) & 1, 1, 9)), pinned)
      rows = sorted_rows(stack, :unloading)
      expect pinned.all(tier => rows[tier] == tier)
      expect rows.filter(row => not pinned.has(row)).map(row => -stack[row].port).is_sorted()
    }
  }
}

test "every lane agrees with the model, whatever was sorted before" (
  tiers: List<[Sample; lanes]>,
  first: Ordering,
  second: Ordering,
  limits: [SmallWeight; lanes],
) {
  stacks = List.filled_by(lanes, lane => model.from_samples(tiers.map(tier => tier[lane])))
  var batch = Batch.new(tiers.size)
  var allowances: Row = [0; lanes]
  for lane, stack in stacks {
    batch.load(lane, stack)
    allowances[lane] = i32(try model.allowance(stack, limits[lane]))
  }

  for ordering in [first, second] {
    batch.sort(ordering, allowances)
    for lane, stack in stacks {
      expect batch.unload(lane, stack) == model.arrange(stack, ordering, limits[lane])
    }
  }
}

test "the largest weights and limits fit in a lane" {
  most = max_kilograms
  stack = stack_of([(0, 0, 0), (0, 1, most), (0, most - 1, most)])
  expect sorted_rows(stack, each(Ordering.all), each(0, max_kilograms)) == [2, 1, 0]
}
