import ./sweep { swept_along }

pub fn full_sweep() -> Sweep { swept_along([-45, 45], 160, up_to: 196) }

test "an empty call earns full marks only after a full sweep" {
  expect mark(:empty, 0, [], Sweep()).total() == 50
  expect mark(:empty, 0, [], swept_along([-45, 45], 160, up_to: 104)).total() == 62
  expect mark(:empty, 0, [], swept_along([-45, 45], 160, up_to: 192)).total() == 73
  expect mark(:empty, 0, [], swept_along([-45, 45], 160, up_to: 196)).total() == 100
}

test "a pregnant ewe loses 20 for any unswept cell, but never goes below 0" {
  (sweep, lost) =
    each((full_sweep(), 0), (swept_along([-45, 45], 160, up_to: 192), 20), (Sweep(), 20))
  expect mark(:twins, 2, [:first(1), :first(0)], sweep).total() == 100 - lost
  expect mark(:twins, 2, [], sweep).total() == 50 - lost
  expect mark(:twins, 3, [:first(2), :first(0)], sweep).total() == 33 - lost
  expect mark(:single, 3, [:first(1)], sweep).total() == if lost == 0 { 16 } else { 0 }
  expect mark(:twins, 1, [], sweep).total() == 0
}

expect mark(:triplets, 0, [], full_sweep()).total() == 50
expect mark(:single, 0, [:stray(:bladder)], Sweep()).total() == 0
expect mark(:empty, 1, [:first(0)], Sweep()).total() == 0

test "a right call for the wrong reason loses the missed lamb's marks, and a slip's" {
  marks = mark(:twins, 2, [:first(0), :repeat(0, 0)], full_sweep())
  expect marks == Marks { for_call: 50, for_evidence: 25, slips: 1, is_hasty: false }
  expect marks.total() == 65
}
