import ../rules/probe { Probe }

expect surface(Sweep()).all(facing => facing.squares.is_empty())

test "half a sweep is a box of 12 by 7 by 8 cells, with no squares inside it" {
  var sweep = Sweep()
  for x in [-45, 45] {
    for y in 0..=104 by 4 { sweep.add(Probe { x, y, depth: 160 }, []) }
  }

  facings = surface(sweep)
  expect facings.map(facing => facing.squares.size) == [56, 56, 96, 96, 84, 84]
  expect facings[2].squares.all(square => square.all(corner => corner.y == 105.0))
  expect facings[5].squares[0].has(point(-90.0, 0.0, 30.0))
  expect facings[5].squares[0].has(point(-75.0, 15.0, 30.0))
}
