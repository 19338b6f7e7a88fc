const from_above = Camera { yaw: 0.0, pitch: 90.0 }
const from_the_side = Camera { yaw: -90.0, pitch: 0.0 }

test "from above and from the side, the model is the same way round as the two maps" {
  at = point(10.0, 125.0, 102.0)
  expect from_above.lens().trace([at]) == "10.0,-20.0"
  expect from_the_side.lens().trace([at]) == "20.0,30.0"
  expect from_above.lens().project(at).z > 0.0
}

test "a rod's outline is as long as the rod looks, and slants the same way" {
  rod = Shape.rod(point(0.0, 0.0, 50.0), point(30.0, 30.0, 50.0), 4.0)
  seen = from_above.lens().outline(rod)
  expect seen.long.is_near(21.21, 0.01) and seen.short.is_near(4.0, 0.01)
  expect seen.degrees.is_near(-45.0, 0.01)
  expect Camera { yaw: 45.0, pitch: 0.0 }.lens().outline(rod).long.is_near(4.0, 0.01)
}

expect Camera {}.turned(0.0, pitch: 500.0).pitch == 90.0
