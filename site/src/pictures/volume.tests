import ../rules/sweep { swept_along }

expect surface(Sweep()).all(facing => facing.squares.is_empty())

test "half a sweep is a box of 12 by 7 by 8 cells, with no squares inside it" {
  facings = surface(swept_along([-45, 45], 160, up_to: 104))
  expect facings.map(facing => facing.squares.size) == [56, 56, 96, 96, 84, 84]
  expect facings[2].squares.all(square => square.all(corner => corner.y == 105.0))
  expect facings[5].squares[0].has(point(-90.0, 0.0, 30.0))
  expect facings[5].squares[0].has(point(-75.0, 15.0, 30.0))
}
