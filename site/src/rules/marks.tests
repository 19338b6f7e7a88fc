import ./probe { Probe }

fn swept_up_to(last: Int) -> Sweep {
  var sweep = Sweep()
  for x in [-45, 45] {
    for y in 0..=last by 4 { sweep.add(Probe { x, y, depth: 160 }) }
  }

  sweep
}

test "an empty call earns full marks only after a full sweep" {
  expect mark(:empty, 0, [], Sweep()).total() == 50
  expect mark(:empty, 0, [], swept_up_to(104)).total() == 62
  expect mark(:empty, 0, [], swept_up_to(192)).total() == 73
  expect mark(:empty, 0, [], swept_up_to(196)).total() == 100
}

expect mark(:twins, 2, [:first(1), :first(0)], Sweep()).total() == 100
expect mark(:twins, 2, [], Sweep()).total() == 50
expect mark(:twins, 3, [:first(2), :first(0)], Sweep()).total() == 33
expect mark(:single, 0, [:stray(:bladder)], Sweep()).total() == 0
expect mark(:empty, 1, [:first(0)], Sweep()).total() == 0

test "a right call for the wrong reason loses the missed lamb's marks, and a slip's" {
  expect mark(:twins, 2, [:first(0), :repeat(0, 0)], Sweep())
    == Marks { for_call: 50, for_evidence: 25, slips: 1 }
  expect mark(:twins, 2, [:first(0), :repeat(0, 0)], Sweep()).total() == 65
}
